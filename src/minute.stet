// The reports for one minute, merged.
import ./report { Report, max_count }
import ./summary { Summary }

pub const max_hosts = 10_000

// `host` is a position in the fleet.
pub data Received { host: Int, report: Report }

// The fewest and the most requests for a path that these reports allow.
pub spec fn least(reports: [Received], path: Text) -> Int {
  reports.sum(each => each.report.least(path))
}

pub spec fn most(reports: [Received], path: Text) -> Int {
  reports.sum(each => each.report.most(path))
}

pub spec fn requests(reports: [Received]) -> Int { reports.sum(each => each.report.total) }

// `number` counts minutes from 1970. The reports themselves are kept only in proofs.
pub type Minute {
  pub readonly number: Int,
  pub readonly summary: Summary,
  pub readonly has_reported: List<Bool>,
  pub readonly reports: ProofOnly<List<Received>>,
}
  // The bounds admit every count that the reports allow.
  claim every path: Text { @summary.lower(path) <= least(@reports, path) }
  claim every path: Text { @summary.upper(path) >= most(@reports, path) }

  // Each host that is marked has exactly one report, and the others have none.
  claim every host, is_marked in @has_reported {
    @reports.count(each => each.host == host) == Int(is_marked)
  }

  claim @reports.size == @has_reported.count(is_marked => is_marked)
  claim @summary.total == requests(@reports)
  claim @has_reported.size <= max_hosts
  claim @summary.total <= @has_reported.count(is_marked => is_marked) * max_count

pub fn Minute.new(number: Int, hosts: Size) -> Minute {
  require hosts <= max_hosts
  claim result.number == number and result.has_reported.size == hosts
  claim result.reports == [] and result.summary.size() == 0

  has_reported = List.filled(hosts, false)
  Minute { number, summary: Summary(), has_reported, reports: proof_only([]) }
}

pub fn Minute.add(edit self, host: Size, report: Report, capacity: Size) {
  require host < @has_reported.size and not @has_reported[host]
  claim identical(@reports, old @reports + [Received { host, report }])
  claim @number == old @number and @has_reported.size == old @has_reported.size
  claim @summary.size() <= capacity

  @summary.merge(Summary.of(report))
  @summary.shrink(capacity)
  @has_reported[host] = true
  @reports = proof_only(@reports + [Received { host, report }])
}
