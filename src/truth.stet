// Carries an answer's claims, which are about reports, over to the traffic that hosts really had.
// `served` takes a host, a minute and a path, and returns the true number of requests.
part of answer

// Each report lists true counts, and leaves out none above its cutoff.
pub spec fn are_honest(
  state: Collector,
  window: Window,
  served: fn(Int, Int, Text) -> Int,
) -> Bool {
  every number in window.first..window.end {
    every each in state.reports(number) {
      every path: Text {
        if each.report.counts.get(path) is some(listed) {
          served(each.host, number, path) == listed
        } else {
          0 <= served(each.host, number, path) <= each.report.cutoff
        }
      }
    }
  }
}

pub spec fn true_count(
  state: Collector,
  window: Window,
  served: fn(Int, Int, Text) -> Int,
  path: Text,
) -> Int {
  window.minutes().sum(number => state.reports(number).sum(each => served(each.host, number, path)))
}

// A path's true count, or its true rise.
pub spec fn true_value(reported: Measure, served: fn(Int, Int, Text) -> Int, path: Text) -> Int {
  later = true_count(reported.state, reported.later, served, path)
  earlier = reported.earlier else return later
  later - true_count(reported.state, earlier, served, path)
}

// Every path's true value is within the bounds that an answer gives it, and every row's true place
// is within its rank. This assumes only that the window's reports are honest.
pub proof fn answers_are_true(
  asked: Question,
  state: Collector,
  now: ClockMinute,
  served: fn(Int, Int, Text) -> Int,
) {
  claim if to(asked, state, now) returns found and are_honest(state, found.window, served) {
    every row in found.findings.rows() {
      row.bounds.has(true_value(found.measure(state), served, row.path))
    }
  }

  claim if to(asked, state, now) returns found
      and are_honest(state, found.window, served)
      and found.findings.ranking() is some(ranked) {
    ranked.admits(path => true_value(found.measure(state), served, path))
      and every leader in ranked.leaders {
        ranked.is_within_rank(leader, path => true_value(found.measure(state), served, path))
      }
  }

  if to(asked, state, now) returns found and are_honest(state, found.window, served) {
    reported = found.measure(state)
    true_counts_are_allowed(state, reported.later, served)
    if reported.earlier is some(earlier) { true_counts_are_allowed(state, earlier, served) }
    prove every path: Text {
      reported.least(path) <= true_value(reported, served, path) <= reported.most(path)
    }

    if found.findings.ranking() is some(ranked) {
      prove ranked.admits(path => true_value(reported, served, path))
      prove every leader in ranked.leaders {
        ranked.is_within_rank(leader, path => true_value(reported, served, path))
      } by {
        ranking.ranks_hold(ranked, leader, path => true_value(reported, served, path))
      }
    }
  }
}

proof fn true_counts_are_allowed(
  state: Collector,
  window: Window,
  served: fn(Int, Int, Text) -> Int,
) {
  require are_honest(state, window, served)
  claim every path: Text {
    state.least(window, path) <= true_count(state, window, served, path) <= state.most(window, path)
  } by {
    collector.honest_counts_are_admitted(
      state,
      window,
      path,
      (host, number) => served(host, number, path),
    )
  }
}
