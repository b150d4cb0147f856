// Bounds on the count of every possible path. A report, a minute and a window each have a summary.
//
// Two things hide a path's requests. Hosts cut their lists short, and a full minute forgets paths.
// So each path has three numbers, and those that have no tally all share theirs:
//
//                                             With no tally   With one
//   `lower`, the least that it can have had   0               lower
//   `most_listed`, the most that was listed   forgotten       forgotten + lead
//   `upper`, the most that it can have had    ceiling         ceiling + surplus
//
// A tally stores the last two as differences, so that a merge raises them for every path without
// visiting it. A surplus is negative if a path was listed below a cutoff.
//
// `cutoffs` is the sum of the reports' cutoffs, so no `upper` is more than that above
// `most_listed`. Until a path is forgotten, `forgotten` is 0, each `lead` is its `lower`, and
// `ceiling` is `cutoffs`. Forgetting raises `forgotten` and the ceiling to cover the paths that go,
// and takes as much off the leads and the surpluses of those that stay.
part merging, forgetting, own_list

import ./bounds { Bounds, Estimates }
import ./partial_sort { sort_first }
import ./report { Report, max_path_size }

pub const max_total = 1 << 60

pub data Tally { lower: Int = 0, surplus: Int = 0, lead: Int = 0 }

// `total` counts all requests, listed or not.
pub type Summary {
  pub readonly total: Int = 0,
  pub readonly ceiling: Int = 0,
  pub readonly forgotten: Int = 0,
  pub readonly cutoffs: ProofOnly<Int> = proof_only(0),
  pub readonly tallies: Map<Text, Tally> = Map(),
}
  claim 0 <= @ceiling <= @total <= max_total and 0 <= @forgotten <= @total
  claim every _, tally in @tallies { 0 <= tally.lower <= @ceiling + tally.surplus <= @total }
  claim every _, tally in @tallies { tally.surplus <= tally.lower }
  claim every _, tally in @tallies {
    0 <= tally.lead <= tally.lower and @forgotten + tally.lead <= @total
  }

  // No upper bound is more than the cutoffs above what can have been listed.
  claim 0 <= @cutoffs <= @ceiling <= @cutoffs + @forgotten
  claim every _, tally in @tallies {
    @ceiling + tally.surplus <= @cutoffs + @forgotten + tally.lead
  }

  claim every path, _ in @tallies { path.size <= max_path_size }
  claim lowers_of(@tallies) <= @total

spec fn lowers_of(tallies: Map<Text, Tally>) -> Int {
  tallies.entry_list().sum(entry => entry.value.lower)
}

pub spec fn Summary.lower(self, path: Text) -> Int { @tallies.get(path)?.lower else 0 }

pub spec fn Summary.upper(self, path: Text) -> Int {
  claim @lower(path) <= result <= @lower(path) + @ceiling

  @ceiling + (@tallies.get(path)?.surplus else 0)
}

pub spec fn Summary.most_listed(self, path: Text) -> Int {
  claim result <= @lower(path) + @forgotten

  @forgotten + (@tallies.get(path)?.lead else 0)
}

pub spec fn Summary.keeps(self, path: Text) -> Bool { @tallies.has(path) }

pub fn Summary.new() -> Summary { Summary {} }

pub fn Summary.of(report: Report) -> Summary {
  claim result.total == report.total and result.ceiling == report.cutoff
  claim result.cutoffs == report.cutoff and result.forgotten == 0
  claim result.leads() <= report.total
  claim every path: Text { result.keeps(path) == report.counts.has(path) }
  claim every path: Text {
    result.lower(path) == report.least(path) and result.upper(path) == report.most(path)
  }

  claim every path: Text { result.most_listed(path) == report.least(path) }

  var tallies = Map<Text, Tally>()
  for path, count in report.counts {
    invariant leads_of(tallies) + _rest.entry_list().sum(entry => entry.value) <= report.total
    invariant lowers_of(tallies) + _rest.entry_list().sum(entry => entry.value) <= report.total
    invariant every each: Text {
      if report.counts.get(each) is some(listed) and not _rest.has(each) {
        tallies.get(each) is some(tally)
          and tally.lower == listed
          and tally.surplus == listed - report.cutoff
          and tally.lead == listed
      } else {
        not tallies.has(each)
      }
    }

    tallies[path] = Tally { lower: count, surplus: count - report.cutoff, lead: count }
  }

  Summary {
    total: report.total,
    ceiling: report.cutoff,
    cutoffs: proof_only(report.cutoff),
    tallies,
  }
}

// The number of paths that it stores.
pub fn Summary.size(self) -> Size { @tallies.size }

pub proof fn size_is_at_most(summary: Summary, paths: [Text]) {
  require every path: Text { not summary.keeps(path) or paths.has(path) }
  claim summary.size() <= paths.size

  pigeonhole(summary.tallies.entry_list(), entry => entry.key, paths)
}

// The length of all those paths together.
pub spec fn Summary.path_bytes(self) -> Int {
  claim result <= @size() * max_path_size

  @tallies.entry_list().sum(entry => entry.key.size)
}

pub fn Summary.bounds(self, path: Str) -> Bounds {
  claim result.lower == @lower(path) and result.upper == @upper(path)
  claim 0 <= result.lower <= result.upper <= @total

  tally = @tallies.get(path) else return Bounds { lower: 0, upper: @ceiling }
  Bounds { lower: tally.lower, upper: @ceiling + tally.surplus }
}

pub fn Summary.estimates(self) -> Estimates {
  claim result.rest.lower == 0 and result.rest.upper == @ceiling
  claim result.named.size == @size()
  claim every path: Text { result.named.has(path) == @keeps(path) }
  claim every path: Text {
    result.for_name(path).lower == @lower(path) and result.for_name(path).upper == @upper(path)
  }

  var named = Map<Text, Bounds>()
  for path, tally in @tallies {
    named[path] = Bounds { lower: tally.lower, upper: @ceiling + tally.surplus }
  }

  Estimates { named, rest: Bounds { lower: 0, upper: @ceiling } }
}

// Bounds on how much each path's count has grown since `earlier`.
pub fn Summary.rises_since(self, earlier: Summary) -> Estimates {
  claim result.rest.lower == -earlier.ceiling and result.rest.upper == @ceiling
  claim result.named.size >= max(@size(), earlier.size())
  claim every path: Text {
    result.named.has(path) == (@keeps(path) or earlier.keeps(path))
  }

  claim every path: Text {
    result.for_name(path).lower == @lower(path) - earlier.upper(path)
  }

  claim every path: Text {
    result.for_name(path).upper == @upper(path) - earlier.lower(path)
  }

  var named = Map<Text, Bounds>()
  for path, _ in @tallies { named[path] = @rise_of(path, earlier) }
  for path, _ in earlier.tallies { named[path] = @rise_of(path, earlier) }
  proof size_is_at_most(self, named.keys())
  proof size_is_at_most(earlier, named.keys())
  Estimates { named, rest: Bounds { lower: -earlier.ceiling, upper: @ceiling } }
}

fn Summary.rise_of(self, path: Str, earlier: Summary) -> Bounds {
  from = earlier.bounds(path)
  to = @bounds(path)
  Bounds { lower: to.lower - from.upper, upper: to.upper - from.lower }
}
