// The reports for one minute, merged.
import ./report { Report, max_count }
import ./summary { Summary }

pub const max_hosts = 10_000

// `host` is a position in the fleet.
pub data Received { host: Int, report: Report }

// The fewest and the most requests for a path that these reports allow.
pub spec fn least(reports: [Received], path: Text) -> Int {
  reports.sum(each => each.report.least(path))
}

pub spec fn most(reports: [Received], path: Text) -> Int {
  reports.sum(each => each.report.most(path))
}

pub spec fn requests(reports: [Received]) -> Int { reports.sum(each => each.report.total) }

pub spec fn cutoffs(reports: [Received]) -> Int { reports.sum(each => each.report.cutoff) }

pub spec fn is_listed(reports: [Received], path: Text) -> Bool {
  any each in reports { each.report.counts.has(path) }
}

pub spec fn lists_only(reports: [Received], paths: [Text]) -> Bool {
  every path: Text { not is_listed(reports, path) or paths.has(path) }
}

// The reports list at most `capacity` different paths, so none has to be forgotten.
pub spec fn fits(reports: [Received], capacity: Int) -> Bool {
  opaque

  any paths: List<Text> { paths.size <= capacity and lists_only(reports, paths) }
}

// `number` counts minutes from 1970, and `capacity` is the number of paths to keep. The reports
// themselves are kept only in proofs.
pub type Minute {
  pub readonly number: Int,
  pub readonly capacity: Size,
  pub readonly summary: Summary,
  pub readonly has_reported: List<Bool>,
  pub readonly reports: ProofOnly<List<Received>>,
}
  // The bounds admit every count that the reports allow.
  claim every path: Text { @summary.lower(path) <= least(@reports, path) }
  claim every path: Text { @summary.upper(path) >= most(@reports, path) }

  // It keeps only paths that were listed, and forgets none until it's full.
  claim every path: Text { not @summary.keeps(path) or is_listed(@reports, path) }
  claim @summary.size() >= @capacity
    or every path: Text { @summary.keeps(path) == is_listed(@reports, path) }

  // If they all fit, the bounds are no wider than need be.
  claim if fits(@reports, @capacity) {
    @summary.ceiling == cutoffs(@reports)
      and (every path: Text { @summary.lower(path) == least(@reports, path) })
      and (every path: Text { @summary.upper(path) == most(@reports, path) })
      and (every path: Text { @summary.keeps(path) == is_listed(@reports, path) })
  }

  // Forgetting has added at most total / (capacity + 1) to the ceiling.
  claim (@summary.ceiling - cutoffs(@reports)) * (@capacity + 1)
    <= @summary.total - @summary.excess()

  // Each host that is marked has exactly one report, and the others have none.
  claim every host, is_marked in @has_reported {
    @reports.count(each => each.host == host) == Int(is_marked)
  }

  claim @reports.size == @has_reported.count(is_marked => is_marked)
  claim @summary.total == requests(@reports)
  claim @has_reported.size <= max_hosts
  claim @summary.total <= @has_reported.count(is_marked => is_marked) * max_count

pub fn Minute.new(number: Int, hosts: Size, capacity: Size) -> Minute {
  require hosts <= max_hosts
  claim result.number == number
    and result.capacity == capacity
    and result.has_reported.size == hosts
  claim result.reports == [] and result.summary.size() == 0

  has_reported = List.filled(hosts, false)
  Minute { number, capacity, summary: Summary(), has_reported, reports: proof_only([]) }
}

pub fn Minute.add(edit self, host: Size, report: Report) {
  require host < @has_reported.size and not @has_reported[host]
  claim identical(@reports, old @reports + [Received { host, report }])
  claim @number == old @number and @has_reported.size == old @has_reported.size
  claim @capacity == old @capacity and @summary.size() <= @capacity

  @summary.merge(Summary.of(report))
  proof nothing_to_forget(@summary, @reports, Received { host, report }, @capacity)
  @summary.shrink(@capacity)
  @has_reported[host] = true
  @reports = proof_only(@reports + [Received { host, report }])
}

proof fn nothing_to_forget(merged: Summary, earlier: [Received], added: Received, capacity: Int) {
  require every path: Text { not merged.keeps(path) or is_listed(earlier + [added], path) }
  claim if fits(earlier + [added], capacity) {
    fits(earlier, capacity) and merged.size() <= capacity
  }

  prove every paths: List<Text> {
    if lists_only(earlier + [added], paths) {
      lists_only(earlier, paths) and merged.size() <= paths.size
    }
  } by {
    summary.size_is_at_most(merged, paths)
  }
}
