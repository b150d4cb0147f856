// Bounds on the count of every possible path. A report, a minute and a window each have a summary.
import ./bounds { Bounds, Estimates }
import ./partial_sort { sort_first }
import ./report { Report, max_path_size }

pub const max_total = 1 << 60

// A path's upper bound is stored as its `surplus` over the summary's ceiling, which may be
// negative. The most that can have been listed for it is stored as its `lead` over the summary's
// `forgotten`. So a merge raises both for all the paths that it doesn't visit.
data Tally { lower: Int = 0, surplus: Int = 0, lead: Int = 0 }

// `total` counts all requests. For each path that has no tally, `ceiling` is its upper bound, and
// `forgotten` is the most that can have been listed for it. `cutoffs` is the part of the ceiling
// that it would have if nothing had been forgotten.
pub type Summary {
  pub readonly total: Int = 0,
  pub readonly ceiling: Int = 0,
  pub readonly forgotten: Int = 0,
  pub readonly cutoffs: ProofOnly<Int> = proof_only(0),
  tallies: Map<Text, Tally> = Map(),
}
  claim 0 <= @ceiling <= @total <= max_total and 0 <= @forgotten <= @total
  claim every _, tally in @tallies { 0 <= tally.lower <= @ceiling + tally.surplus <= @total }
  claim every _, tally in @tallies { tally.surplus <= tally.lower }
  claim every _, tally in @tallies {
    0 <= tally.lead <= tally.lower and @forgotten + tally.lead <= @total
  }

  // No upper bound is more than the cutoffs above what can have been listed.
  claim 0 <= @cutoffs <= @ceiling <= @cutoffs + @forgotten
  claim every _, tally in @tallies {
    @ceiling + tally.surplus <= @cutoffs + @forgotten + tally.lead
  }

  claim every path, _ in @tallies { path.size <= max_path_size }
  claim lowers_of(@tallies) <= @total

spec fn lowers_of(tallies: Map<Text, Tally>) -> Int {
  tallies.entry_list().sum(entry => entry.value.lower)
}

pub spec fn Summary.lower(self, path: Text) -> Int { @tallies.get(path)?.lower else 0 }

pub spec fn Summary.upper(self, path: Text) -> Int {
  claim @lower(path) <= result <= @lower(path) + @ceiling

  @ceiling + (@tallies.get(path)?.surplus else 0)
}

// The most that the reports can have listed for a path. Unlike `upper`, it leaves out the cutoffs.
pub spec fn Summary.most_listed(self, path: Text) -> Int {
  claim result <= @lower(path) + @forgotten

  @forgotten + (@tallies.get(path)?.lead else 0)
}

pub spec fn Summary.keeps(self, path: Text) -> Bool { @tallies.has(path) }

// The sum of the leads. Each request adds at most 1 to this, and raising `forgotten` uses it up,
// which is why forgetting can only cost so much.
pub spec fn Summary.leads(self) -> Int {
  claim result >= 0

  leads_of(@tallies)
}

spec fn leads_of(tallies: Map<Text, Tally>) -> Int {
  tallies.entry_list().sum(entry => entry.value.lead)
}

pub fn Summary.new() -> Summary { Summary {} }

pub fn Summary.of(report: Report) -> Summary {
  claim result.total == report.total and result.ceiling == report.cutoff
  claim result.cutoffs == report.cutoff and result.forgotten == 0
  claim result.leads() <= report.total
  claim every path: Text { result.keeps(path) == report.counts.has(path) }
  claim every path: Text {
    result.lower(path) == report.least(path) and result.upper(path) == report.most(path)
  }

  claim every path: Text { result.most_listed(path) == report.least(path) }

  var tallies = Map<Text, Tally>()
  for path, count in report.counts {
    invariant leads_of(tallies) + _rest.entry_list().sum(entry => entry.value) <= report.total
    invariant lowers_of(tallies) + _rest.entry_list().sum(entry => entry.value) <= report.total
    invariant every each: Text {
      if report.counts.get(each) is some(listed) and not _rest.has(each) {
        tallies.get(each) is some(tally)
          and tally.lower == listed
          and tally.surplus == listed - report.cutoff
          and tally.lead == listed
      } else {
        not tallies.has(each)
      }
    }

    tallies[path] = Tally { lower: count, surplus: count - report.cutoff, lead: count }
  }

  Summary {
    total: report.total,
    ceiling: report.cutoff,
    cutoffs: proof_only(report.cutoff),
    tallies,
  }
}

// It has the report's total, and the counts of its `limit` busiest paths. Ties go to the first
// path. The ceiling is the larger of the report's cutoff and the highest count that was dropped.
pub spec fn Summary.is_busiest_of(self, report: Report, limit: Int) -> Bool {
  opaque

  @total == report.total
    and @size() == min(limit, report.counts.size)
    and (every path, tally in @tallies {
      report.counts.get(path) == tally.lower and @upper(path) == tally.lower
    })
    and (every dropped, count in report.counts {
      @keeps(dropped)
        or (count <= @ceiling and every path, tally in @tallies {
          tally.lower > count or (tally.lower == count and path < dropped)
        })
    })
    and @ceiling >= report.cutoff
    and (@ceiling == report.cutoff
      or any dropped, count in report.counts { not @keeps(dropped) and @ceiling == count })
}

// Cutting a report down only widens its bounds.
pub proof fn busiest_covers_report(list: Summary, report: Report, limit: Int) {
  require list.is_busiest_of(report, limit)
  claim every path: Text {
    list.lower(path) <= report.least(path) and report.most(path) <= list.upper(path)
  }
}

// A host's own list, which is its report cut down to `limit` paths.
pub fn Summary.of_busiest(report: Report, limit: Size) -> Summary {
  claim result.is_busiest_of(report, limit)

  var entries = report.counts.entry_list()
  kept = min(limit, entries.size)
  sort_first(edit entries, kept + 1, (a, b) => (b.value, a.key[..]) < (a.value, b.key[..]))
  ceiling = max(report.cutoff, entries.get(kept)?.value else 0)

  prove entries.all_distinct(entry => entry.key)
  prove every entry in entries { report.counts.get(entry.key) == entry.value }
  prove every path, count in report.counts {
    any entry in entries { entry.key == path and entry.value == count }
  }

  prove every at in kept..entries.size {
    entries[at].value <= ceiling and every above in 0..kept {
      entries[above].value > entries[at].value
        or (entries[above].value == entries[at].value and entries[above].key < entries[at].key)
    }
  }

  var tallies = Map<Text, Tally>()
  tallies.reserve(kept)
  for at in 0..kept {
    invariant tallies.size == at
    invariant lowers_of(tallies) == entries[..at].sum(entry => entry.value)
    invariant every done in 0..at { tallies.has(entries[done].key) }
    invariant every path, tally in tallies {
      any done in 0..at {
        entries[done].key == path
          and tally.lower == entries[done].value
          and tally.surplus == tally.lower - ceiling
          and tally.lead == tally.lower
      }
    }

    entry = entries[at]
    tallies[entry.key] = Tally {
      lower: entry.value,
      surplus: entry.value - ceiling,
      lead: entry.value,
    }
  }

  prove every at in kept..entries.size { not tallies.has(entries[at].key) }
  Summary { total: report.total, ceiling, cutoffs: proof_only(ceiling), tallies }
}

// The number of paths that it stores.
pub fn Summary.size(self) -> Size { @tallies.size }

pub proof fn size_is_at_most(summary: Summary, paths: [Text]) {
  require every path: Text { not summary.keeps(path) or paths.has(path) }
  claim summary.size() <= paths.size

  pigeonhole(summary.tallies.entry_list(), entry => entry.key, paths)
}

// The length of all those paths together.
pub spec fn Summary.path_bytes(self) -> Int {
  claim result <= @size() * max_path_size

  @tallies.entry_list().sum(entry => entry.key.size)
}

pub fn Summary.bounds(self, path: Str) -> Bounds {
  claim result.lower == @lower(path) and result.upper == @upper(path)
  claim 0 <= result.lower <= result.upper <= @total

  tally = @tallies.get(path) else return Bounds { lower: 0, upper: @ceiling }
  Bounds { lower: tally.lower, upper: @ceiling + tally.surplus }
}

pub spec fn is_in_section(path: Text, prefix: Text) -> Bool {
  prefix.bytes.is_prefix_of(path.bytes)
}

// The sum of the lower bounds of the paths in a section, or else of those outside it.
pub spec fn Summary.side_lower(self, prefix: Text, is_inside: Bool) -> Int {
  opaque

  claim @size() > 0 or result == 0

  side_lower_of(@tallies.entry_list(), prefix, is_inside)
}

spec fn side_lower_of(entries: [MapEntry<Text, Tally>], prefix: Text, is_inside: Bool) -> Int {
  entries.sum(entry => {
    if is_in_section(entry.key, prefix) == is_inside { entry.value.lower } else { 0 }
  })
}

// These paths are different, and are all in the section or else all outside it.
pub spec fn are_on_side(paths: [Text], prefix: Text, is_inside: Bool) -> Bool {
  paths.all_distinct(path => path)
    and every path in paths { is_in_section(path, prefix) == is_inside }
}

// Paths that aren't kept add nothing, so any list of one side's paths that has the others will do.
pub proof fn side_adds_up(summary: Summary, prefix: Text, is_inside: Bool, paths: [Text]) {
  require are_on_side(paths, prefix, is_inside)
  require every path: Text {
    if summary.keeps(path) and is_in_section(path, prefix) == is_inside { paths.has(path) }
  }

  claim summary.side_lower(prefix, is_inside) == paths.sum(path => summary.lower(path))

  entries = summary.tallies.entry_list()

  // Make a table of entries by paths, which has a lower bound where they match. A row adds up to
  // what its entry gives to this side.
  prove every entry in entries {
    paths.sum(path => if entry.key == path { entry.value.lower } else { 0 })
      == if is_in_section(entry.key, prefix) == is_inside { entry.value.lower } else { 0 }
  }

  // A column adds up to its path's lower bound.
  prove every path in paths {
    entries.sum(entry => if entry.key == path { entry.value.lower } else { 0 })
      == summary.lower(path)
  }

  sum_by_rows_or_columns(
    entries,
    paths,
    (entry, path) => if entry.key == path { entry.value.lower } else { 0 },
    entry => if is_in_section(entry.key, prefix) == is_inside { entry.value.lower } else { 0 },
    path => summary.lower(path),
  )
}

// Bounds on the requests for all the paths that start with `prefix`. The ceiling is no help here,
// since any number of paths may be under it. So the section may have had every request that isn't
// known to be for a path outside it.
pub fn Summary.section_bounds(self, prefix: Text) -> Bounds {
  claim result.lower == @side_lower(prefix, is_inside: true)
  claim result.upper == @total - @side_lower(prefix, is_inside: false)
  claim 0 <= result.lower <= result.upper <= @total

  var lower = 0, upper = @total
  for path, tally in @tallies {
    spec unread = _rest.entry_list()

    invariant 0 <= lower and lower + unread.sum(entry => entry.value.lower) <= upper <= @total
    invariant lower + side_lower_of(unread, prefix, true) == @side_lower(prefix, true)
    invariant upper - side_lower_of(unread, prefix, false) == @total - @side_lower(prefix, false)

    if path.starts_with(prefix) { lower += tally.lower } else { upper -= tally.lower }
  }

  Bounds { lower, upper }
}

pub fn Summary.estimates(self) -> Estimates {
  claim result.rest.lower == 0 and result.rest.upper == @ceiling
  claim result.named.size == @size()
  claim every path: Text { result.named.has(path) == @keeps(path) }
  claim every path: Text {
    result.for_name(path).lower == @lower(path) and result.for_name(path).upper == @upper(path)
  }

  var named = Map<Text, Bounds>()
  for path, tally in @tallies {
    named[path] = Bounds { lower: tally.lower, upper: @ceiling + tally.surplus }
  }

  Estimates { named, rest: Bounds { lower: 0, upper: @ceiling } }
}

// It's what merging these summaries gives.
pub spec fn Summary.is_sum_of(self, summaries: [Summary]) -> Bool {
  @total == summaries.sum(each => each.total)
    and @ceiling == summaries.sum(each => each.ceiling)
    and (every path: Text { @lower(path) == summaries.sum(each => each.lower(path)) })
    and (every path: Text { @upper(path) == summaries.sum(each => each.upper(path)) })
    and (every path: Text {
      @keeps(path) == any each in summaries { each.keeps(path) }
    })
    and every each in summaries { each.size() <= @size() }
}

// Adds the other summary's requests to this one's. No precision is lost.
pub fn Summary.merge(edit self, other: Summary) {
  proved require @total + other.total <= max_total
  claim @total == old @total + other.total and @ceiling == old @ceiling + other.ceiling
  claim @forgotten == old @forgotten + other.forgotten and @cutoffs == old @cutoffs + other.cutoffs
  claim @size() >= max((old self).size(), other.size())
  claim @leads() <= (old self).leads() + other.leads()
  claim every path: Text {
    @keeps(path) == ((old self).keeps(path) or other.keeps(path))
  }

  claim every path: Text { @lower(path) == (old self).lower(path) + other.lower(path) }
  claim every path: Text { @upper(path) == (old self).upper(path) + other.upper(path) }
  claim every path: Text {
    @most_listed(path) == (old self).most_listed(path) + other.most_listed(path)
  }

  for path, added in other.tallies {
    invariant leads_of(@tallies) + _rest.entry_list().sum(entry => entry.value.lead)
      <= (old self).leads() + other.leads()
    invariant lowers_of(@tallies) + _rest.entry_list().sum(entry => entry.value.lower)
      <= @total + other.total
    invariant every each: Text {
      if other.tallies.get(each) is some(theirs) and not _rest.has(each) {
        mine = (old @tallies).get(each) else Tally {}
        @tallies.get(each) is some(sum)
          and sum.lower == mine.lower + theirs.lower
          and sum.surplus == mine.surplus + theirs.surplus
          and sum.lead == mine.lead + theirs.lead
      } else {
        @tallies.get(each) == (old @tallies).get(each)
      }
    }

    edit tally = @tallies.get_or_insert(path, Tally {})
    tally.lower += added.lower
    tally.surplus += added.surplus
    tally.lead += added.lead
  }

  prove every path: Text {
    @tallies.has(path) == ((old self).keeps(path) or other.keeps(path))
  }

  @total += other.total
  @ceiling += other.ceiling
  @forgotten += other.forgotten
  @cutoffs = proof_only(@cutoffs + other.cutoffs)
  prove @tallies.size >= (old self).size() by { size_is_at_most(old self, @tallies.keys()) }
  prove @tallies.size >= other.size() by { size_is_at_most(other, @tallies.keys()) }
}

// Forgets the paths that can have been listed least, and raises `forgotten` and the ceiling to
// cover them. As in the Space-Saving algorithm, `forgotten` never passes total / (capacity + 1).
// Upper bounds would be no guide, since a high cutoff raises those of all the paths that it left
// out.
pub fn Summary.shrink(edit self, capacity: Size) {
  claim @size() == min((old self).size(), capacity)
  claim @total == old @total and @cutoffs == old @cutoffs
  claim every path: Text { @lower(path) <= (old self).lower(path) }
  claim every path: Text { @upper(path) >= (old self).upper(path) }
  claim every path: Text { @most_listed(path) >= (old self).most_listed(path) }
  claim every path: Text { not @keeps(path) or (old self).keeps(path) }
  claim (@forgotten - old @forgotten) * (capacity + 1) <= (old self).leads() - @leads()
  claim if (old self).size() <= capacity { identical(self, old self) }

  if @tallies.size <= capacity { return }

  // The highest surplus and the highest lead of the paths that are dropped.
  var surplus = 0, lead = 0
  dropped = weakest(@tallies, @tallies.size - capacity)
  for at, path in dropped {
    invariant every later in at..dropped.size { @tallies.has(dropped[later]) }
    invariant 0 <= surplus <= @total - @ceiling and 0 <= lead <= @total - @forgotten
    invariant @ceiling + surplus <= @cutoffs + @forgotten + lead

    // Each path is either untouched, or will be covered.
    invariant every other: Text {
      if @tallies.has(other) {
        @tallies.get(other) == (old @tallies).get(other)
      } else {
        (old self).upper(other) <= @ceiling + surplus
          and (old self).most_listed(other) <= @forgotten + lead
      }
    }

    // The path that had that lead is gone, and those that will be kept are at least as strong.
    invariant leads_of(@tallies) + lead <= (old self).leads()
    invariant every other, tally in @tallies { dropped.has(other) or lead <= tally.lead }

    invariant every done in 0..at { not @tallies.has(dropped[done]) }
    invariant lowers_of(@tallies) <= @total

    weak = @tallies[path]
    surplus = max(surplus, weak.surplus)
    lead = max(lead, weak.lead)
    @tallies.swap_remove(path)
  }

  // Otherwise each minute would keep the room that its longest report needed.
  if dropped.size > capacity { @tallies.shrink_to_fit() }

  spec kept = @tallies
  prove every _, tally in kept { lead <= tally.lead }
  @ceiling += surplus
  @forgotten += lead
  for _, edit tally in @tallies {
    tally.surplus -= surplus
    tally.lead -= lead
  }

  proof lowering_uses_leads(kept, @tallies, lead)

  // Nothing changes for the paths that were kept.
  prove every path: Text { @tallies.has(path) == kept.has(path) }
  prove every path: Text {
    if kept.has(path) {
      @tallies[path].surplus == kept[path].surplus - surplus
        and @tallies[path].lead == kept[path].lead - lead
    }
  }
}

proof fn lowering_uses_leads(before: Map<Text, Tally>, after: Map<Text, Tally>, lead: Int) {
  require after.size == before.size
  require every at, entry in before.entry_list() {
    after.entry_list()[at].value.lead == entry.value.lead - lead
  }

  claim leads_of(after) == leads_of(before) - lead * before.size
}

// Part of a tally, and its position in the map.
data Candidate { lead: Int, lower: Int, at: Int }

fn weakest(tallies: Map<Text, Tally>, count: Int) -> List<Text> {
  require 0 < count <= tallies.size
  claim result.size == count and result.all_distinct(path => path)
  claim every path in result { tallies.has(path) }
  claim every other, tally in tallies {
    result.has(other) or every path in result { tallies[path].lead <= tally.lead }
  }

  var order = List.filled_by(tallies.size, at => {
    Candidate { lead: tallies.value_at(at).lead, lower: tallies.value_at(at).lower, at }
  })

  sort_first(edit order, count, (a, b) => (a.lead, a.lower, a.at) < (b.lead, b.lower, b.at))
  order[..count].map(each => copy tallies.key_at(each.at))
}

// Bounds on how much each path's count has grown since `earlier`.
pub fn Summary.rises_since(self, earlier: Summary) -> Estimates {
  claim result.rest.lower == -earlier.ceiling and result.rest.upper == @ceiling
  claim result.named.size >= max(@size(), earlier.size())
  claim every path: Text {
    result.named.has(path) == (@keeps(path) or earlier.keeps(path))
  }

  claim every path: Text {
    result.for_name(path).lower == @lower(path) - earlier.upper(path)
  }

  claim every path: Text {
    result.for_name(path).upper == @upper(path) - earlier.lower(path)
  }

  var named = Map<Text, Bounds>()
  for path, _ in @tallies { named[path] = @rise_of(path, earlier) }
  for path, _ in earlier.tallies { named[path] = @rise_of(path, earlier) }
  proof size_is_at_most(self, named.keys())
  proof size_is_at_most(earlier, named.keys())
  Estimates { named, rest: Bounds { lower: -earlier.ceiling, upper: @ceiling } }
}

fn Summary.rise_of(self, path: Str, earlier: Summary) -> Bounds {
  from = earlier.bounds(path)
  to = @bounds(path)
  Bounds { lower: to.lower - from.upper, upper: to.upper - from.lower }
}
