// The whole argument for a section's bounds, in order:
// 1. What is stored for a side of a section is the sum of its paths' lower bounds (`side_adds_up`).
// 2. Those are the ones that `count` gives (`sections_add_up_counts`), and they're what was listed
//    if the paths fit (`sections_are_exact`).
// 3. They're no more than the true counts, and the totals cover both sides (`sections_are_true`).
part of sections

import ./answer { are_honest, is_kept, true_count }
import ./collector { ClockMinute }
import ./minute { Received }
import ./question { Question, Scope, SitePath }
import ./report

// These are different paths, all in the section or else all outside it.
spec fn are_on_side(paths: [Text], prefix: Text, is_inside: Bool) -> Bool {
  paths.all_distinct(path => path)
    and every path in paths { is_in_section(path, prefix) == is_inside }
}

// They also include each path on that side that some host listed.
spec fn covers_side(
  paths: [Text],
  from: Source,
  state: Collector,
  prefix: Text,
  is_inside: Bool,
) -> Bool {
  are_on_side(paths, prefix, is_inside) and every path: Text {
    if from.is_listed(state, path) and is_in_section(path, prefix) == is_inside { paths.has(path) }
  }
}

// Paths that aren't kept add nothing, so any list of one side's paths that has the others will do.
proof fn stored_side_adds_up(stored: Summary, prefix: Text, is_inside: Bool, paths: [Text]) {
  require are_on_side(paths, prefix, is_inside)
  require every path: Text {
    if stored.keeps(path) and is_in_section(path, prefix) == is_inside { paths.has(path) }
  }

  claim stored_on_side(stored, prefix, is_inside) == paths.sum(path => stored.lower(path))

  entries = stored.tallies.entry_list()

  // Make a table of entries by paths, which has a lower bound where they match. A row adds up to
  // what its entry gives to this side.
  prove every entry in entries {
    paths.sum(path => if entry.key == path { entry.value.lower } else { 0 })
      == if is_in_section(entry.key, prefix) == is_inside { entry.value.lower } else { 0 }
  }

  // A column adds up to its path's lower bound.
  prove every path in paths {
    entries.sum(entry => if entry.key == path { entry.value.lower } else { 0 })
      == stored.lower(path)
  }

  sum_by_rows_or_columns(
    entries,
    paths,
    (entry, path) => if entry.key == path { entry.value.lower } else { 0 },
    entry => if is_in_section(entry.key, prefix) == is_inside { entry.value.lower } else { 0 },
    path => stored.lower(path),
  )
}

// The same goes for a whole source.
proof fn side_adds_up(
  from: Source,
  state: Collector,
  prefix: Text,
  is_inside: Bool,
  paths: [Text],
) {
  require covers_side(paths, from, state, prefix, is_inside)
  claim side_lower(from, state, prefix, is_inside) == paths.sum(path => from.lower(state, path))

  summaries = from.summaries(state)
  source.summaries_keep_listed_paths(from, state)
  prove every each in summaries {
    stored_on_side(each, prefix, is_inside) == paths.sum(path => each.lower(path))
  } by {
    stored_side_adds_up(each, prefix, is_inside, paths)
  }

  sum_by_rows_or_columns(
    summaries,
    paths,
    (each, path) => each.lower(path),
    each => stored_on_side(each, prefix, is_inside),
    path => from.lower(state, path),
  )
}

// A section's lower bound is the sum of those that `count` gives for its paths, with the same
// options. `paths` may be any of its paths that include all those that were listed.
pub proof fn sections_add_up_counts(
  prefix: SitePath,
  scope: Scope,
  state: Collector,
  now: ClockMinute,
  paths: [Text],
  counted: fn(Text) -> Int,
) {
  spec asked = Question { topic: :section(prefix), scope }

  require every path in paths {
    path.size <= report.max_path_size
      and answer.to(Question { topic: :count(path), scope }, state, now) returns other
      and other.findings is :count(entry)
      and counted(path) == entry.bounds.lower
  }

  claim if answer.to(asked, state, now) returns found
      and covers_side(paths, found.used.later, state, prefix, is_inside: true) {
    found.findings is :section(entry) and entry.bounds.lower == paths.sum(path => counted(path))
  }

  if answer.to(asked, state, now) returns found
      and covers_side(paths, found.used.later, state, prefix, is_inside: true) {
    side_adds_up(found.used.later, state, prefix, true, paths)
    prove every path in paths { counted(path) == found.used.later.lower(state, path) } by {
      count_uses_same_reports(prefix, path, scope, state, now)
    }
  }
}

proof fn count_uses_same_reports(
  prefix: SitePath,
  path: SitePath,
  scope: Scope,
  state: Collector,
  now: ClockMinute,
) {
  spec section = Question { topic: :section(prefix), scope }
  spec single = Question { topic: :count(path), scope }
  claim if answer.to(section, state, now) returns found
      and answer.to(single, state, now) returns other {
    other.findings is :count(entry) and entry.bounds.lower == found.used.later.lower(state, path)
  }
}

// If no path had to be forgotten, a section is from the requests that were listed in it, up to all
// but those that were listed outside it.
pub proof fn sections_are_exact(
  asked: Question,
  state: Collector,
  now: ClockMinute,
  inside: [Text],
  outside: [Text],
) {
  claim if answer.to(asked, state, now) returns found
      and found.findings is :section(entry)
      and found.used.later.fits(state)
      and covers_side(inside, found.used.later, state, entry.name, is_inside: true)
      and covers_side(outside, found.used.later, state, entry.name, is_inside: false) {
    entry.bounds.lower == inside.sum(path => found.used.later.least(state, path))
      and entry.bounds.upper
        == found.requests - outside.sum(path => found.used.later.least(state, path))
  }

  if answer.to(asked, state, now) returns found
      and found.findings is :section(entry)
      and found.used.later.fits(state)
      and covers_side(inside, found.used.later, state, entry.name, is_inside: true)
      and covers_side(outside, found.used.later, state, entry.name, is_inside: false) {
    from = found.used.later
    side_adds_up(from, state, entry.name, true, inside)
    side_adds_up(from, state, entry.name, false, outside)
    prove every path: Text { from.lower(state, path) == from.least(state, path) } by {
      source.bounds_follow_reports(from, state, path)
    }
  }
}

// A report's total is at least what its host really served for these paths.
spec fn has_honest_total(
  sent: Received,
  number: Int,
  served: fn(Int, Int, Text) -> Int,
  paths: [Text],
) -> Bool {
  paths.sum(path => served(sent.host, number, path)) <= sent.report.total
}

spec fn have_honest_totals(
  state: Collector,
  from: Source,
  served: fn(Int, Int, Text) -> Int,
  paths: [Text],
) -> Bool {
  match from {
    :fleet(window) => every number in window.first..window.end {
      every sent in state.reports(number) { has_honest_total(sent, number, served, paths) }
    }
    :lists(used) => every each in used {
      every sent in state.reports(each.number) {
        sent.host != each.host or has_honest_total(sent, each.number, served, paths)
      }
    }
  }
}

// A section's true count is within its bounds, if the reports and their totals are honest. `inside`
// has its listed paths and any number of others, so it can have all that were ever served.
pub proof fn sections_are_true(
  asked: Question,
  state: Collector,
  now: ClockMinute,
  served: fn(Int, Int, Text) -> Int,
  inside: [Text],
  outside: [Text],
) {
  claim if answer.to(asked, state, now) returns found
      and found.findings is :section(entry)
      and covers_side(inside, found.used.later, state, entry.name, is_inside: true)
      and covers_side(outside, found.used.later, state, entry.name, is_inside: false)
      and are_honest(state, found.used.later, served)
      and have_honest_totals(state, found.used.later, served, inside + outside) {
    entry.bounds.has(inside.sum(path => true_count(state, found.used.later, served, path)))
  }

  if answer.to(asked, state, now) returns found
      and found.findings is :section(entry)
      and covers_side(inside, found.used.later, state, entry.name, is_inside: true)
      and covers_side(outside, found.used.later, state, entry.name, is_inside: false)
      and are_honest(state, found.used.later, served)
      and have_honest_totals(state, found.used.later, served, inside + outside) {
    from = found.used.later
    side_is_true(state, from, served, entry.name, true, inside)
    side_is_true(state, from, served, entry.name, false, outside)
    requests_cover_true_counts(state, from, served, inside + outside)
  }
}

proof fn side_is_true(
  state: Collector,
  from: Source,
  served: fn(Int, Int, Text) -> Int,
  prefix: Text,
  is_inside: Bool,
  paths: [Text],
) {
  require are_honest(state, from, served) and is_kept(state, from)
  require covers_side(paths, from, state, prefix, is_inside)
  claim side_lower(from, state, prefix, is_inside)
    <= paths.sum(path => true_count(state, from, served, path))

  side_adds_up(from, state, prefix, is_inside, paths)
  answer.true_counts_are_allowed(state, from, served)
  prove every path in paths {
    from.lower(state, path) <= true_count(state, from, served, path)
  } by {
    source.bounds_follow_reports(from, state, path)
  }
}

proof fn requests_cover_true_counts(
  state: Collector,
  from: Source,
  served: fn(Int, Int, Text) -> Int,
  paths: [Text],
) {
  require have_honest_totals(state, from, served, paths) and is_kept(state, from)
  claim paths.sum(path => true_count(state, from, served, path)) <= from.requests(state)

  match from {
    :fleet(window) => {
      prove every number in window.minutes() {
        served_in(state.reports(number), number, served, paths)
          <= minute.requests(state.reports(number))
      } by {
        totals_cover_minute(state.reports(number), number, served, paths)
      }

      sum_by_rows_or_columns(
        window.minutes(),
        paths,
        (number, path) => state.reports(number).sum(each => served(each.host, number, path)),
        number => served_in(state.reports(number), number, served, paths),
        path => true_count(state, from, served, path),
      )
    }
    :lists(used) => {
      prove every each in used {
        paths.sum(path => served(each.host, each.number, path)) <= each.list(state).total
      } by {
        total_covers_list(state, each.host, each.number, served, paths)
      }

      sum_by_rows_or_columns(
        used,
        paths,
        (each, path) => served(each.host, each.number, path),
        each => paths.sum(path => served(each.host, each.number, path)),
        path => true_count(state, from, served, path),
      )
    }
  }
}

// The true requests for these paths, on the hosts that sent these reports for a minute.
spec fn served_in(
  reports: [Received],
  number: Int,
  served: fn(Int, Int, Text) -> Int,
  paths: [Text],
) -> Int {
  paths.sum(path => reports.sum(each => served(each.host, number, path)))
}

proof fn totals_cover_minute(
  reports: [Received],
  number: Int,
  served: fn(Int, Int, Text) -> Int,
  paths: [Text],
) {
  require every sent in reports { has_honest_total(sent, number, served, paths) }
  claim served_in(reports, number, served, paths) <= minute.requests(reports)

  sum_by_rows_or_columns(
    reports,
    paths,
    (each, path) => served(each.host, number, path),
    each => paths.sum(path => served(each.host, number, path)),
    path => reports.sum(each => served(each.host, number, path)),
  )
}

proof fn total_covers_list(
  state: Collector,
  host: Int,
  number: Int,
  served: fn(Int, Int, Text) -> Int,
  paths: [Text],
) {
  require state.host_paths > 0 and state.has_report(host, number)
  require every sent in state.reports(number) {
    sent.host != host or has_honest_total(sent, number, served, paths)
  }

  claim state.list(host, number) is some(list)
    and paths.sum(path => served(host, number, path)) <= list.total

  collector.lists_are_from_reports(state, host, number)
}
