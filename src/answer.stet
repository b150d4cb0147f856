// Answers an operator's question. The claims here tie what is stated to the reports received.
part truth

import ./breakdown
import ./choice
import ./collector { Absence, ClockMinute, Collector, Window }
import ./findings { Findings }
import ./measure { Measure }
import ./minute { Received }
import ./question { Question, Scope }
import ./ranking
import ./refusal { Refusal }
import ./selection { Selection }
import ./source { Source }
import ./summary { Summary }

// How many pairs of reports were used, and how many would have been if none were lost or in
// conflict.
pub data Pairs { used: Int, possible: Int }

// `requests` is the total of the reports that are `used`. `hosts` says how many were chosen, if
// the question made a choice.
pub data Answer {
  window: Window,
  requests: Int,
  missing: List<Absence>,
  hosts: Int?,
  pairs: Pairs?,
  findings: Findings,
  used: ProofOnly<Selection>,
}

// What an answer's bounds are about.
pub spec fn Answer.measure(self, state: Collector) -> Measure { @used.measure(state) }

// The lines before the findings describe the reports that were used, and the chosen hosts.
pub spec fn Answer.has_right_heading(self, scope: Scope, state: Collector) -> Bool {
  chosen = @used.hosts
  @window == @used.window
    and @requests == @measure(state).requests()
    and state.are_absences(chosen, @window, @missing)
    and (if scope.hosts is none { @hosts is none } else { @hosts == chosen.size })
    and if @pairs is some(pairs) {
      scope.is_paired
        and @used.later is :lists(later)
        and pairs.used == later.size
        and pairs.possible == chosen.size * scope.minutes
    } else {
      not scope.is_paired
    }
}

pub fn to(asked: Question, state: Collector, now: ClockMinute) -> Answer fails Refusal {
  // The answer is to the question that was asked, and is given whenever the settings allow.
  claim succeeds == selection.is_answerable(asked, state, now)
  claim if succeeds { result.used.is_for(asked, state, now) }
  claim if succeeds { result.has_right_heading(asked.scope, state) }
  claim if succeeds { result.findings.are_about(asked.topic) }
  claim if succeeds { result.findings.are_right(asked, state, result.used) }

  // Reports wait while a question is answered, so only a ranking of paths may merge them.
  claim asked.topic is :top | :risers or Summary.merge never called

  used = Selection(asked, state, now)
  pairs: Pairs? = if asked.scope.is_paired {
    Pairs { used: used.later.size(), possible: used.hosts.size * asked.scope.minutes }
  } else {
    none
  }

  Answer {
    window: used.window,
    requests: used.count_requests(state),
    missing: state.absences(used.hosts, used.window),
    hosts: if asked.scope.hosts is none { none } else { used.hosts.size },
    pairs,
    findings: Findings(asked, state, used),
    used: proof_only(used),
  }
}

// Nobody reads an answer without hearing of a chosen host whose reports differed in its window.
pub proof fn conflicts_are_named(
  asked: Question,
  state: Collector,
  now: ClockMinute,
  host: Size,
  number: Int,
) {
  require host < state.hosts.size and state.has_conflict(host, number)
  require choice.is_chosen(state.hosts[host], asked.scope.hosts)
  claim if to(asked, state, now) returns found and found.window.first <= number < found.window.end {
    any absence in found.missing { absence.host == state.hosts[host] }
  }

  if to(asked, state, now) returns found and found.window.first <= number < found.window.end {
    prove found.window.minutes()[number - found.window.first] == number
    prove state.minutes_missed(host, found.window) > 0
  }
}

// If each host sends a minute's report at any time in the next one, plain risers lack none of them.
// That takes a history with a minute to spare.
pub proof fn risers_wait_for_reports(asked: Question, state: Collector, now: ClockMinute) {
  require asked.topic is :risers and asked.scope.until is none and not asked.scope.is_paired
  require 2 * asked.scope.minutes < state.history
  require every host in 0..state.hosts.size {
    every number in now - state.history..now - 1 {
      state.has_report(host, number) and not state.has_conflict(host, number)
    }
  }

  claim if to(asked, state, now) returns found { found.missing.is_empty() }

  if to(asked, state, now) returns found {
    prove every host in found.used.hosts { state.minutes_missed(host, found.window) == 0 }
    prove if found.missing.size > 0 { found.missing[0].minutes > 0 }
  }
}

// An answer's ranks declare no order across bounds that overlap, and a row that overlaps nothing is
// certain of its place. Both hold even if the reports are dishonest.
pub proof fn ranks_follow_bounds(asked: Question, state: Collector, now: ClockMinute) {
  claim if to(asked, state, now) returns found
      and found.findings is :top(ranked) | :risers(ranked) | :where(ranked) {
    ranked.orders_no_overlap() and ranked.declares_clear_places()
  }

  if to(asked, state, now) returns found
      and found.findings is :top(ranked) | :risers(ranked) | :where(ranked) {
    ranking.ranks_follow_bounds(ranked)
  }
}
