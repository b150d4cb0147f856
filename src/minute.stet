// The reports for one minute, merged, and each host's own list.
import ./report { Report, max_count }
import ./summary { Summary }

pub const max_hosts = 10_000

// `host` is a position in the fleet.
pub data Received { host: Int, report: Report }

// A host is `in_conflict` once it has sent a second report that differs from the one that's
// counted.
pub type Status = absent | reported | in_conflict

// The fewest and the most requests for a path that these reports allow.
pub spec fn least(reports: [Received], path: Text) -> Int {
  reports.sum(each => each.report.least(path))
}

pub spec fn most(reports: [Received], path: Text) -> Int {
  reports.sum(each => each.report.most(path))
}

pub spec fn requests(reports: [Received]) -> Int { reports.sum(each => each.report.total) }

pub spec fn cutoffs(reports: [Received]) -> Int { reports.sum(each => each.report.cutoff) }

pub spec fn is_listed(reports: [Received], path: Text) -> Bool {
  any each in reports { each.report.counts.has(path) }
}

pub spec fn lists_only(reports: [Received], paths: [Text]) -> Bool {
  every path: Text { not is_listed(reports, path) or paths.has(path) }
}

// The reports list at most `capacity` different paths, so none has to be forgotten.
pub spec fn fits(reports: [Received], capacity: Int) -> Bool {
  opaque

  any paths: List<Text> { paths.size <= capacity and lists_only(reports, paths) }
}

// `number` counts minutes from 1970, and `capacity` is the number of paths to keep. The reports
// themselves are kept only in proofs. Each host has a status, and its counted report's fingerprint.
// Unless `host_paths` is 0, `lists` has that many paths from each counted report, by host.
pub type Minute {
  pub readonly number: Int,
  pub readonly capacity: Size,
  pub readonly host_paths: Size,
  pub readonly summary: Summary,
  pub readonly lists: Map<Int, Summary>,
  pub readonly statuses: List<Status>,
  pub readonly fingerprints: List<u64>,
  pub readonly reports: ProofOnly<List<Received>>,
}
  // The bounds admit every count that the reports allow.
  claim every path: Text { @summary.lower(path) <= least(@reports, path) }
  claim every path: Text { @summary.upper(path) >= most(@reports, path) }

  // It keeps only paths that were listed, and forgets none until it's full.
  claim every path: Text { not @summary.keeps(path) or is_listed(@reports, path) }
  claim @summary.size() >= @capacity
    or every path: Text { @summary.keeps(path) == is_listed(@reports, path) }

  // If they all fit, the bounds are no wider than need be.
  claim if fits(@reports, @capacity) {
    @summary.ceiling == cutoffs(@reports)
      and (every path: Text { @summary.lower(path) == least(@reports, path) })
      and (every path: Text { @summary.upper(path) == most(@reports, path) })
      and (every path: Text { @summary.keeps(path) == is_listed(@reports, path) })
  }

  // Forgetting has taken at most total / (capacity + 1) off a count, or added that to the ceiling.
  claim every path: Text { least(@reports, path) <= @summary.most_listed(path) }
  claim @summary.cutoffs == cutoffs(@reports)
  claim @summary.forgotten * (@capacity + 1) <= @summary.total - @summary.leads()

  // A host that is absent has no report, and the others have exactly one.
  claim every host, status in @statuses {
    @reports.count(each => each.host == host) == Int(status != :absent)
  }

  claim @fingerprints.size == @statuses.size
  claim every each in @reports { @fingerprints.get(each.host) == each.report.fingerprint() }

  // Each list comes from its host's counted report, and from nothing else.
  claim every host: Int {
    @lists.has(host) == (@host_paths > 0 and (@statuses.get(host) else :absent) != :absent)
  }

  claim every each in @reports {
    if @lists.get(each.host) is some(list) { list.is_busiest_of(each.report, @host_paths) }
  }

  claim every _, list in @lists { list.size() <= @host_paths and list.total <= max_count }

  claim @reports.size == @statuses.count(status => status != :absent)
  claim @summary.total == requests(@reports)
  claim @statuses.size <= max_hosts
  claim @summary.total <= @statuses.count(status => status != :absent) * max_count

pub fn Minute.new(number: Int, hosts: Size, capacity: Size, host_paths: Size) -> Minute {
  require hosts <= max_hosts
  claim result.number == number and result.capacity == capacity and result.statuses.size == hosts
  claim result.reports == [] and result.summary.size() == 0 and result.host_paths == host_paths
  claim every status in result.statuses { status == :absent }

  Minute {
    number,
    capacity,
    host_paths,
    summary: Summary(),
    lists: Map(),
    statuses: List.filled(hosts, Status.absent),
    fingerprints: List.filled(hosts, u64(0)),
    reports: proof_only([]),
  }
}

pub fn Minute.add(edit self, host: Size, report: Report) {
  require host < @statuses.size and @statuses[host] == :absent
  claim identical(@reports, old @reports + [Received { host, report }])
  claim @number == old @number and @statuses.size == old @statuses.size
  claim every each, status in @statuses {
    status == if each == host { :reported } else { (old @statuses)[each] }
  }

  claim @capacity == old @capacity and @summary.size() <= @capacity
  claim @host_paths == old @host_paths

  @summary.merge(Summary.of(report))
  proof nothing_to_forget(@summary, @reports, Received { host, report }, @capacity)
  @summary.shrink(@capacity)
  if @host_paths > 0 { @lists[host] = Summary.of_busiest(report, @host_paths) }
  @statuses[host] = :reported
  @fingerprints[host] = report.fingerprint()
  @reports = proof_only(@reports + [Received { host, report }])
}

pub fn Minute.mark_conflict(edit self, host: Size) {
  require host < @statuses.size and @statuses[host] != :absent
  claim identical(self, Minute { ..old self, statuses: @statuses })
  claim @statuses.size == old @statuses.size
  claim every each, status in @statuses {
    status == if each == host { :in_conflict } else { (old @statuses)[each] }
  }

  @statuses[host] = :in_conflict
}

proof fn nothing_to_forget(merged: Summary, earlier: [Received], added: Received, capacity: Int) {
  require every path: Text { not merged.keeps(path) or is_listed(earlier + [added], path) }
  claim if fits(earlier + [added], capacity) {
    fits(earlier, capacity) and merged.size() <= capacity
  }

  prove every paths: List<Text> {
    if lists_only(earlier + [added], paths) {
      lists_only(earlier, paths) and merged.size() <= paths.size
    }
  } by {
    summary.size_is_at_most(merged, paths)
  }
}
