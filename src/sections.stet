// Ties a section's bounds to the answers that `count` gives, and to the reports.
part of answer

import ./report

// A section's lower bound is the sum of those that `count` gives for its paths, with the same
// options. `paths` may be any of its paths that include all those that were listed.
pub proof fn sections_add_up_counts(
  prefix: SitePath,
  scope: Scope,
  state: Collector,
  now: ClockMinute,
  paths: [Text],
  counted: fn(Text) -> Int,
) {
  spec asked = Question { topic: :section(prefix), scope }

  require every path in paths {
    path.size <= report.max_path_size
      and to(Question { topic: :count(path), scope }, state, now) returns other
      and other.findings is :count(entry)
      and counted(path) == entry.bounds.lower
  }

  claim if to(asked, state, now) returns found
      and found.used.later.is_covered_by(paths, state, prefix, is_inside: true) {
    found.findings is :section(entry) and entry.bounds.lower == paths.sum(path => counted(path))
  }

  if to(asked, state, now) returns found
      and found.used.later.is_covered_by(paths, state, prefix, is_inside: true) {
    source.known_adds_up(found.used.later, state, prefix, true, paths)
    prove every path in paths { counted(path) == found.used.later.lower(state, path) } by {
      count_uses_same_reports(prefix, path, scope, state, now)
    }
  }
}

proof fn count_uses_same_reports(
  prefix: SitePath,
  path: SitePath,
  scope: Scope,
  state: Collector,
  now: ClockMinute,
) {
  spec section = Question { topic: :section(prefix), scope }
  spec count = Question { topic: :count(path), scope }
  claim if to(section, state, now) returns found and to(count, state, now) returns other {
    other.findings is :count(entry) and entry.bounds.lower == found.used.later.lower(state, path)
  }

  if to(section, state, now) returns found and to(count, state, now) returns other {
    prove found.window == other.window
    prove every host: Int { found.chosen.has(host) == other.chosen.has(host) }
    if found.used.later is :lists(mine) and other.used.later is :lists(theirs) {
      source.order_is_ignored(mine, theirs, state, path)
    }
  }
}

// If no path had to be forgotten, a section is from the requests that were listed in it, up to all
// but those that were listed outside it.
pub proof fn sections_are_exact(
  asked: Question,
  state: Collector,
  now: ClockMinute,
  inside: [Text],
  outside: [Text],
) {
  claim if to(asked, state, now) returns found
      and found.findings is :section(entry)
      and found.used.later.fits(state)
      and found.used.later.is_covered_by(inside, state, entry.path, is_inside: true)
      and found.used.later.is_covered_by(outside, state, entry.path, is_inside: false) {
    entry.bounds.lower == inside.sum(path => found.used.later.least(state, path))
      and entry.bounds.upper
        == found.requests - outside.sum(path => found.used.later.least(state, path))
  }

  if to(asked, state, now) returns found
      and found.findings is :section(entry)
      and found.used.later.fits(state)
      and found.used.later.is_covered_by(inside, state, entry.path, is_inside: true)
      and found.used.later.is_covered_by(outside, state, entry.path, is_inside: false) {
    from = found.used.later
    source.known_adds_up(from, state, entry.path, true, inside)
    source.known_adds_up(from, state, entry.path, false, outside)
    prove every path: Text { from.lower(state, path) == from.least(state, path) } by {
      source.lowers_follow_reports(from, state, path)
    }
  }
}
