// Answers an operator's question. The claims here tie what is stated to the reports received.
part truth, sections

import ./bounds { Bounds, Entry, Order }
import ./breakdown
import ./choice
import ./collector { Absence, ClockMinute, Collector, Window }
import ./measure { Measure }
import ./minute { Received }
import ./question { Question, Scope, SitePath, Topic }
import ./ranking { Ranking }
import ./refusal { Refusal }
import ./selection { Selection }
import ./source { Source }
import ./summary { Summary }

pub type Findings =
  | count(Entry)
  | section(Entry)
  | compare(Entry, Entry, Order)
  | top(Ranking)
  | risers(Ranking)
  | where(Ranking)

// How many pairs of reports were used, and how many would have been if none were lost or in
// conflict.
pub data Pairs { used: Int, possible: Int }

// `requests` is the total of the reports that are `used`. `hosts` says how many were chosen, if
// the question made a choice.
pub data Answer {
  window: Window,
  requests: Int,
  missing: List<Absence>,
  hosts: Int?,
  pairs: Pairs?,
  findings: Findings,
  used: ProofOnly<Selection>,
}

pub spec fn Findings.are_about(self, topic: Topic) -> Bool {
  match topic {
    :count(path) => self is :count(entry) and entry.name == path
    :section(prefix) => self is :section(entry) and entry.name == prefix
    :compare(a, b) => self is :compare(left, right, _) and left.name == a and right.name == b
    :top => self is :top(_)
    :risers => self is :risers(_)
    :where(_) => self is :where(_)
  }
}

// The bounds admit every count or rise for the path that the reports allow.
pub spec fn admits(bounds: Bounds, reported: Measure, path: Text) -> Bool {
  bounds.lower <= reported.least(path) and reported.most(path) <= bounds.upper
}

// The rows that are about single paths.
pub spec fn Findings.path_rows(self) -> [Entry] {
  match self {
    :count(entry) => [entry]
    :compare(left, right, _) => [left, right]
    :top(ranked) | :risers(ranked) => ranked.leaders
    :section(_) | :where(_) => []
  }
}

// The ranking of paths, if there is one.
pub spec fn Findings.path_ranking(self) -> Ranking? {
  match self {
    :count(_) | :section(_) | :compare(_, _, _) | :where(_) => none
    :top(ranked) | :risers(ranked) => ranked
  }
}

// What an answer's bounds are about.
pub spec fn Answer.measure(self, state: Collector) -> Measure { @used.measure(state) }

// The reports allow both ends of each row's bounds.
pub spec fn are_exact(rows: [Entry], reported: Measure) -> Bool {
  every row in rows {
    row.bounds.lower == reported.least(row.name) and row.bounds.upper == reported.most(row.name)
  }
}

// They allow each end of `others` for some path that has no row.
pub spec fn has_exact_others(ranked: Ranking, reported: Measure) -> Bool {
  (ranked.others.lower == reported.least_unlisted() or any path: Text {
    not ranked.shows(path) and ranked.others.lower == reported.least(path)
  })
    and (ranked.others.upper == reported.most_unlisted() or any path: Text {
      not ranked.shows(path) and ranked.others.upper == reported.most(path)
    })
}

// A listed path has no row only if the rows are full. If no path had to be forgotten, every row is
// also at least as strong.
pub spec fn leaves_out_fairly(ranked: Ranking, reported: Measure, limit: Int) -> Bool {
  every path: Text {
    if reported.is_listed(path) and not ranked.shows(path) {
      if reported.fits() {
        ranked.leaders.size == limit
          and every leader in ranked.leaders { leader.bounds.lower >= reported.least(path) }
      } else {
        ranked.leaders.size >= min(limit, reported.state.capacity)
      }
    }
  }
}

// A path that has no row is at most the margin above zero, or above the weakest of `limit` rows.
pub spec fn hides_nothing_large(ranked: Ranking, reported: Measure, limit: Int) -> Bool {
  ranked.others.upper <= reported.margin()
    or (ranked.leaders.size == limit and every leader in ranked.leaders {
      ranked.others.upper <= leader.bounds.lower + reported.margin()
    })
}

// A path that has no row was listed at most the allowance above zero, or above the weakest of
// `limit` rows. The cutoffs play no part.
pub spec fn shows_busiest(ranked: Ranking, reported: Measure, limit: Int) -> Bool {
  every path: Text {
    ranked.shows(path)
      or reported.least(path) <= reported.allowance()
      or (ranked.leaders.size == limit and every leader in ranked.leaders {
        reported.least(path) <= leader.bounds.lower + reported.allowance()
      })
  }
}

pub fn to(asked: Question, state: Collector, now: ClockMinute) -> Answer fails Refusal {
  // The answer is to the question that was asked, and is given whenever the settings allow.
  claim succeeds == selection.is_answerable(asked, state, now)
  claim if succeeds {
    result.used.is_for(asked, state, now) and result.window == result.used.window
  }

  claim if succeeds { result.findings.are_about(asked.topic) }
  claim if succeeds {
    state.are_absences(result.used.hosts, result.window, result.missing)
  }

  claim if succeeds { result.requests == result.measure(state).requests() }
  claim if succeeds {
    if asked.scope.hosts is none {
      result.hosts is none
    } else {
      result.hosts == result.used.hosts.size
    }
  }

  claim if succeeds { (result.pairs is not none) == asked.scope.is_paired }
  claim if succeeds and result.pairs is some(pairs) {
    result.used.later is :lists(later)
      and pairs.used == later.size
      and pairs.possible == result.used.hosts.size * asked.scope.minutes
  }

  claim if succeeds {
    every row in result.findings.path_rows() { admits(row.bounds, result.measure(state), row.name) }
  }

  claim if succeeds and result.findings.path_ranking() is some(ranked) {
    every path: Text {
      ranked.shows(path) or admits(ranked.others, result.measure(state), path)
    }
  }

  claim if succeeds and result.findings is :compare(left, right, order) {
    (order == :ahead) == (left.bounds.lower > right.bounds.upper)
      and (order == :behind) == (right.bounds.lower > left.bounds.upper)
  }

  // If no path had to be forgotten, the bounds are exactly what the reports allow.
  claim if succeeds and result.measure(state).fits() {
    are_exact(result.findings.path_rows(), result.measure(state))
  }

  claim if succeeds
      and result.measure(state).fits()
      and result.findings.path_ranking() is some(ranked) {
    has_exact_others(ranked, result.measure(state))
  }

  // However much was forgotten, there's a limit to how wide a row's bounds are.
  claim if succeeds {
    every row in result.findings.path_rows() {
      0 <= row.bounds.upper - row.bounds.lower <= result.measure(state).margin()
    }
  }

  // However high the cutoffs, there's a limit to how far a count is below what was listed.
  claim if succeeds and asked.topic is not :risers {
    every row in result.findings.path_rows() {
      result.measure(state).least(row.name) - row.bounds.lower <= result.measure(state).allowance()
    }
  }

  claim if succeeds and result.findings is :top(ranked) {
    shows_busiest(ranked, result.measure(state), asked.scope.limit)
  }

  claim if succeeds and result.findings is :count(entry) {
    entry.bounds.lower == result.used.later.lower(state, entry.name)
  }

  // A section has the requests that are known to be in it, and may have any that aren't known to be
  // outside it.
  claim if succeeds and result.findings is :section(entry) {
    from = result.used.later
    entry.bounds.lower == from.side_lower(state, entry.name, is_inside: true)
      and entry.bounds.upper
        == result.requests - from.side_lower(state, entry.name, is_inside: false)
      and 0 <= entry.bounds.lower <= entry.bounds.upper <= result.requests
  }

  // A ranking's rows are different paths, in order, and each was on some host's list.
  claim if succeeds and result.findings.path_ranking() is some(ranked) {
    ranked.leaders.all_distinct(leader => leader.name)
      and ranking.are_in_order(ranked.leaders)
      and every leader in ranked.leaders { result.measure(state).is_listed(leader.name) }
  }

  // They're the strongest of the paths that are stored, and as many as the limit allows.
  claim if succeeds and result.findings is :top(ranked) {
    ranked.has_strongest(result.used.later.summarize(state).estimates(), asked.scope.limit)
  }

  claim if succeeds and result.findings is :risers(ranked) {
    after = result.used.later.summarize(state)
    ranked.has_strongest(after.rises_since(result.used.earlier.summarize(state)), asked.scope.limit)
  }

  // What is stored could be the wrong paths, so the reports have to bear the ranking out too.
  claim if succeeds and result.findings.path_ranking() is some(ranked) {
    leaves_out_fairly(ranked, result.measure(state), asked.scope.limit)
  }

  claim if succeeds and result.findings.path_ranking() is some(ranked) {
    hides_nothing_large(ranked, result.measure(state), asked.scope.limit)
  }

  // `where` ranks the chosen hosts that reported, by their own counts for the path that it names.
  claim if succeeds and asked.topic is :where(path) and result.findings is :where(ranked) {
    ranked.leaders.all_distinct(row => row.name)
      and ranking.are_in_order(ranked.leaders)
      and (every row in ranked.leaders { row.bounds.lower <= row.bounds.upper })
      and breakdown.has_exact_rows(ranked, state, result.used.hosts, result.window, path)
      and if state.hosts.all_distinct(name => name) {
        breakdown.leaves_out_fairly(
          ranked, state, result.used.hosts, result.window, path, asked.scope.limit,
        )
      } else {
        true
      }
  }

  // Reports wait while a question is answered, so only a ranking of paths may merge them.
  claim asked.topic is :top | :risers or Summary.merge never called

  used = Selection(asked, state, now)
  spec reported = used.measure(state)
  findings: Findings = match asked.topic {
    :count(path) => :count(entry_for(state, used.later, path))
    :section(prefix) => {
      :section(Entry { name: prefix, bounds: used.later.section_bounds(state, prefix) })
    }
    :compare(left_path, right_path) => {
      left = entry_for(state, used.later, left_path)
      right = entry_for(state, used.later, right_path)
      :compare(left, right, left.bounds.compare(right.bounds))
    }
    :top => {
      summary = used.later.summarize(state)
      proof measure.ceilings_are_limited(reported, summary.ceiling, 0)
      ranked = Ranking.of(summary.estimates(), asked.scope.limit)
      prove every row in ranked.leaders {
        reported.least(row.name) - row.bounds.lower <= reported.allowance()
      }

      :top(ranked)
    }
    :risers => {
      earlier = used.earlier.summarize(state)
      later = used.later.summarize(state)
      proof measure.ceilings_are_limited(reported, later.ceiling, earlier.ceiling)
      :risers(Ranking.of(later.rises_since(earlier), asked.scope.limit))
    }
    :where(path) =>
      :where(breakdown.rank_hosts(state, used.hosts, used.window, path, asked.scope.limit))
  }

  pairs: Pairs? = if asked.scope.is_paired and used.later is :lists(later) {
    Pairs { used: later.size, possible: used.hosts.size * asked.scope.minutes }
  } else {
    none
  }

  Answer {
    window: used.window,
    requests: used.count_requests(state),
    missing: state.absences(used.hosts, used.window),
    hosts: if asked.scope.hosts is none { none } else { used.hosts.size },
    pairs,
    findings,
    used: proof_only(used),
  }
}

fn entry_for(state: Collector, from: Source, path: Text) -> Entry {
  found = from.bounds(state, path)
  spec reported = Measure { state, later: from, earlier: :lists([]) }
  proof measure.ceilings_are_limited(reported, found.upper - found.lower, 0)
  Entry { name: path, bounds: found }
}

// Nobody reads an answer without hearing of a chosen host whose reports differed in its window.
pub proof fn conflicts_are_named(
  asked: Question,
  state: Collector,
  now: ClockMinute,
  host: Size,
  number: Int,
) {
  require host < state.hosts.size and state.has_conflict(host, number)
  require choice.is_chosen(state.hosts[host], asked.scope.hosts)
  claim if to(asked, state, now) returns found and found.window.first <= number < found.window.end {
    any absence in found.missing { absence.host == state.hosts[host] }
  }

  if to(asked, state, now) returns found and found.window.first <= number < found.window.end {
    prove found.window.minutes()[number - found.window.first] == number
    prove state.minutes_missed(host, found.window) > 0
  }
}

// If each host sends a minute's report at any time in the next one, plain risers lack none of them.
// That takes a history with a minute to spare.
pub proof fn risers_wait_for_reports(asked: Question, state: Collector, now: ClockMinute) {
  require asked.topic is :risers and asked.scope.until is none and not asked.scope.is_paired
  require 2 * asked.scope.minutes < state.history
  require every host in 0..state.hosts.size {
    every number in now - state.history..now - 1 {
      state.has_report(host, number) and not state.has_conflict(host, number)
    }
  }

  claim if to(asked, state, now) returns found { found.missing.is_empty() }

  if to(asked, state, now) returns found {
    prove every host in found.used.hosts { state.minutes_missed(host, found.window) == 0 }
    prove if found.missing.size > 0 { found.missing[0].minutes > 0 }
  }
}

// An answer's ranks declare no order across bounds that overlap, and a row that overlaps nothing is
// certain of its place. Both hold even if the reports are dishonest.
pub proof fn ranks_follow_bounds(asked: Question, state: Collector, now: ClockMinute) {
  claim if to(asked, state, now) returns found
      and found.findings is :top(ranked) | :risers(ranked) | :where(ranked) {
    ranked.orders_no_overlap() and ranked.declares_clear_places()
  }

  if to(asked, state, now) returns found
      and found.findings is :top(ranked) | :risers(ranked) | :where(ranked) {
    ranking.ranks_follow_bounds(ranked)
  }
}
