// Bounds on the count of every possible path. A report, a minute and a window each have a summary.
//
// Two things hide a path's requests. Hosts cut their lists short, and a full minute forgets paths.
// So each path has three numbers, and those that have no tally all share theirs:
//
//                                             With no tally   With one
//   `lower`, the least that it can have had   0               lower
//   `most_listed`, the most that was listed   forgotten       forgotten + lead
//   `upper`, the most that it can have had    ceiling         ceiling + surplus
//
// A tally stores the last two as differences, so that a merge raises them for every path without
// visiting it. A surplus is negative if a path was listed below a cutoff.
//
// `cutoffs` is the sum of the reports' cutoffs, so no `upper` is more than that above
// `most_listed`. Until a path is forgotten, `forgotten` is 0, each `lead` is its `lower`, and
// `ceiling` is `cutoffs`. Forgetting raises `forgotten` and the ceiling to cover the paths that go,
// and takes as much off the leads and the surpluses of those that stay.
part merging, forgetting, own_list

import ./bounds { Bounds, Estimates }
import ./partial_sort { sort_first }
import ./report { Report, max_path_size }

pub const max_total = 1 << 60

data Tally { lower: Int = 0, surplus: Int = 0, lead: Int = 0 }

// `total` counts all requests, listed or not.
pub type Summary {
  pub readonly total: Int = 0,
  pub readonly ceiling: Int = 0,
  pub readonly forgotten: Int = 0,
  pub readonly cutoffs: ProofOnly<Int> = proof_only(0),
  tallies: Map<Text, Tally> = Map(),
}
  claim 0 <= @ceiling <= @total <= max_total and 0 <= @forgotten <= @total
  claim every _, tally in @tallies { 0 <= tally.lower <= @ceiling + tally.surplus <= @total }
  claim every _, tally in @tallies { tally.surplus <= tally.lower }
  claim every _, tally in @tallies {
    0 <= tally.lead <= tally.lower and @forgotten + tally.lead <= @total
  }

  // No upper bound is more than the cutoffs above what can have been listed.
  claim 0 <= @cutoffs <= @ceiling <= @cutoffs + @forgotten
  claim every _, tally in @tallies {
    @ceiling + tally.surplus <= @cutoffs + @forgotten + tally.lead
  }

  claim every path, _ in @tallies { path.size <= max_path_size }
  claim lowers_of(@tallies) <= @total

spec fn lowers_of(tallies: Map<Text, Tally>) -> Int {
  tallies.entry_list().sum(entry => entry.value.lower)
}

pub spec fn Summary.lower(self, path: Text) -> Int { @tallies.get(path)?.lower else 0 }

pub spec fn Summary.upper(self, path: Text) -> Int {
  claim @lower(path) <= result <= @lower(path) + @ceiling

  @ceiling + (@tallies.get(path)?.surplus else 0)
}

pub spec fn Summary.most_listed(self, path: Text) -> Int {
  claim result <= @lower(path) + @forgotten

  @forgotten + (@tallies.get(path)?.lead else 0)
}

pub spec fn Summary.keeps(self, path: Text) -> Bool { @tallies.has(path) }

pub fn Summary.new() -> Summary { Summary {} }

pub fn Summary.of(report: Report) -> Summary {
  claim result.total == report.total and result.ceiling == report.cutoff
  claim result.cutoffs == report.cutoff and result.forgotten == 0
  claim result.leads() <= report.total
  claim every path: Text { result.keeps(path) == report.counts.has(path) }
  claim every path: Text {
    result.lower(path) == report.least(path) and result.upper(path) == report.most(path)
  }

  claim every path: Text { result.most_listed(path) == report.least(path) }

  var tallies = Map<Text, Tally>()
  for path, count in report.counts {
    invariant leads_of(tallies) + _rest.entry_list().sum(entry => entry.value) <= report.total
    invariant lowers_of(tallies) + _rest.entry_list().sum(entry => entry.value) <= report.total
    invariant every each: Text {
      if report.counts.get(each) is some(listed) and not _rest.has(each) {
        tallies.get(each) is some(tally)
          and tally.lower == listed
          and tally.surplus == listed - report.cutoff
          and tally.lead == listed
      } else {
        not tallies.has(each)
      }
    }

    tallies[path] = Tally { lower: count, surplus: count - report.cutoff, lead: count }
  }

  Summary {
    total: report.total,
    ceiling: report.cutoff,
    cutoffs: proof_only(report.cutoff),
    tallies,
  }
}

// The number of paths that it stores.
pub fn Summary.size(self) -> Size { @tallies.size }

pub proof fn size_is_at_most(summary: Summary, paths: [Text]) {
  require every path: Text { not summary.keeps(path) or paths.has(path) }
  claim summary.size() <= paths.size

  pigeonhole(summary.tallies.entry_list(), entry => entry.key, paths)
}

// The length of all those paths together.
pub spec fn Summary.path_bytes(self) -> Int {
  claim result <= @size() * max_path_size

  @tallies.entry_list().sum(entry => entry.key.size)
}

pub fn Summary.bounds(self, path: Str) -> Bounds {
  claim result.lower == @lower(path) and result.upper == @upper(path)
  claim 0 <= result.lower <= result.upper <= @total

  tally = @tallies.get(path) else return Bounds { lower: 0, upper: @ceiling }
  Bounds { lower: tally.lower, upper: @ceiling + tally.surplus }
}

pub spec fn is_in_section(path: Text, prefix: Text) -> Bool {
  prefix.bytes.is_prefix_of(path.bytes)
}

// The sum of the lower bounds of the paths in a section, or else of those outside it.
pub spec fn Summary.side_lower(self, prefix: Text, is_inside: Bool) -> Int {
  opaque

  claim @size() > 0 or result == 0

  side_lower_of(@tallies.entry_list(), prefix, is_inside)
}

spec fn side_lower_of(entries: [MapEntry<Text, Tally>], prefix: Text, is_inside: Bool) -> Int {
  entries.sum(entry => {
    if is_in_section(entry.key, prefix) == is_inside { entry.value.lower } else { 0 }
  })
}

// These paths are different, and are all in the section or else all outside it.
pub spec fn are_on_side(paths: [Text], prefix: Text, is_inside: Bool) -> Bool {
  paths.all_distinct(path => path)
    and every path in paths { is_in_section(path, prefix) == is_inside }
}

// Paths that aren't kept add nothing, so any list of one side's paths that has the others will do.
pub proof fn side_adds_up(summary: Summary, prefix: Text, is_inside: Bool, paths: [Text]) {
  require are_on_side(paths, prefix, is_inside)
  require every path: Text {
    if summary.keeps(path) and is_in_section(path, prefix) == is_inside { paths.has(path) }
  }

  claim summary.side_lower(prefix, is_inside) == paths.sum(path => summary.lower(path))

  entries = summary.tallies.entry_list()

  // Make a table of entries by paths, which has a lower bound where they match. A row adds up to
  // what its entry gives to this side.
  prove every entry in entries {
    paths.sum(path => if entry.key == path { entry.value.lower } else { 0 })
      == if is_in_section(entry.key, prefix) == is_inside { entry.value.lower } else { 0 }
  }

  // A column adds up to its path's lower bound.
  prove every path in paths {
    entries.sum(entry => if entry.key == path { entry.value.lower } else { 0 })
      == summary.lower(path)
  }

  sum_by_rows_or_columns(
    entries,
    paths,
    (entry, path) => if entry.key == path { entry.value.lower } else { 0 },
    entry => if is_in_section(entry.key, prefix) == is_inside { entry.value.lower } else { 0 },
    path => summary.lower(path),
  )
}

// Bounds on the requests for all the paths that start with `prefix`. The ceiling is no help here,
// since any number of paths may be under it. So the section may have had every request that isn't
// known to be for a path outside it.
pub fn Summary.section_bounds(self, prefix: Text) -> Bounds {
  claim result.lower == @side_lower(prefix, is_inside: true)
  claim result.upper == @total - @side_lower(prefix, is_inside: false)
  claim 0 <= result.lower <= result.upper <= @total

  var lower = 0, upper = @total
  for path, tally in @tallies {
    spec unread = _rest.entry_list()

    invariant 0 <= lower and lower + unread.sum(entry => entry.value.lower) <= upper <= @total
    invariant lower + side_lower_of(unread, prefix, true) == @side_lower(prefix, true)
    invariant upper - side_lower_of(unread, prefix, false) == @total - @side_lower(prefix, false)

    if path.starts_with(prefix) { lower += tally.lower } else { upper -= tally.lower }
  }

  Bounds { lower, upper }
}

pub fn Summary.estimates(self) -> Estimates {
  claim result.rest.lower == 0 and result.rest.upper == @ceiling
  claim result.named.size == @size()
  claim every path: Text { result.named.has(path) == @keeps(path) }
  claim every path: Text {
    result.for_name(path).lower == @lower(path) and result.for_name(path).upper == @upper(path)
  }

  var named = Map<Text, Bounds>()
  for path, tally in @tallies {
    named[path] = Bounds { lower: tally.lower, upper: @ceiling + tally.surplus }
  }

  Estimates { named, rest: Bounds { lower: 0, upper: @ceiling } }
}

// Bounds on how much each path's count has grown since `earlier`.
pub fn Summary.rises_since(self, earlier: Summary) -> Estimates {
  claim result.rest.lower == -earlier.ceiling and result.rest.upper == @ceiling
  claim result.named.size >= max(@size(), earlier.size())
  claim every path: Text {
    result.named.has(path) == (@keeps(path) or earlier.keeps(path))
  }

  claim every path: Text {
    result.for_name(path).lower == @lower(path) - earlier.upper(path)
  }

  claim every path: Text {
    result.for_name(path).upper == @upper(path) - earlier.lower(path)
  }

  var named = Map<Text, Bounds>()
  for path, _ in @tallies { named[path] = @rise_of(path, earlier) }
  for path, _ in earlier.tallies { named[path] = @rise_of(path, earlier) }
  proof size_is_at_most(self, named.keys())
  proof size_is_at_most(earlier, named.keys())
  Estimates { named, rest: Bounds { lower: -earlier.ceiling, upper: @ceiling } }
}

fn Summary.rise_of(self, path: Str, earlier: Summary) -> Bounds {
  from = earlier.bounds(path)
  to = @bounds(path)
  Bounds { lower: to.lower - from.upper, upper: to.upper - from.lower }
}
