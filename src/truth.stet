// Carries an answer's claims, which are about reports, over to the traffic that hosts really had.
// `served` takes a host, a minute and a path, and returns the true number of requests.
part of answer

// The report lists true counts, and leaves out none above its cutoff.
pub spec fn is_honest(sent: Received, number: Int, served: fn(Int, Int, Text) -> Int) -> Bool {
  every path: Text {
    if sent.report.counts.get(path) is some(listed) {
      served(sent.host, number, path) == listed
    } else {
      0 <= served(sent.host, number, path) <= sent.report.cutoff
    }
  }
}

pub spec fn are_honest(state: Collector, from: Source, served: fn(Int, Int, Text) -> Int) -> Bool {
  match from {
    :fleet(window) => every number in window.first..window.end {
      every sent in state.reports(number) { is_honest(sent, number, served) }
    }
    :lists(used) => every each in used {
      every sent in state.reports(each.number) {
        sent.host != each.host or is_honest(sent, each.number, served)
      }
    }
  }
}

pub spec fn is_honestly_reported(reported: Measure, served: fn(Int, Int, Text) -> Int) -> Bool {
  are_honest(reported.state, reported.later, served)
    and if reported.earlier is some(earlier) {
      are_honest(reported.state, earlier, served)
    } else {
      true
    }
}

pub spec fn true_count(
  state: Collector,
  from: Source,
  served: fn(Int, Int, Text) -> Int,
  path: Text,
) -> Int {
  match from {
    :fleet(window) => window.minutes()
      .sum(number => state.reports(number).sum(each => served(each.host, number, path)))
    :lists(used) => used.sum(each => served(each.host, each.number, path))
  }
}

// A path's true count, or its true rise.
pub spec fn true_value(reported: Measure, served: fn(Int, Int, Text) -> Int, path: Text) -> Int {
  later = true_count(reported.state, reported.later, served, path)
  earlier = reported.earlier else return later
  later - true_count(reported.state, earlier, served, path)
}

// Every path's true value is within the bounds that an answer gives it, and every row's true place
// is within its rank. This assumes only that the reports that it used are honest.
pub proof fn answers_are_true(
  asked: Question,
  state: Collector,
  now: ClockMinute,
  served: fn(Int, Int, Text) -> Int,
) {
  claim if to(asked, state, now) returns found
      and is_honestly_reported(found.measure(state), served) {
    every row in found.findings.rows() {
      row.bounds.has(true_value(found.measure(state), served, row.path))
    }
  }

  claim if to(asked, state, now) returns found
      and is_honestly_reported(found.measure(state), served)
      and found.findings.ranking() is some(ranked) {
    ranked.admits(path => true_value(found.measure(state), served, path))
      and every leader in ranked.leaders {
        ranked.is_within_rank(leader, path => true_value(found.measure(state), served, path))
      }
  }

  if to(asked, state, now) returns found and is_honestly_reported(found.measure(state), served) {
    reported = found.measure(state)
    true_counts_are_allowed(state, reported.later, served)
    if reported.earlier is some(earlier) { true_counts_are_allowed(state, earlier, served) }
    prove every path: Text {
      reported.least(path) <= true_value(reported, served, path) <= reported.most(path)
    }

    if found.findings.ranking() is some(ranked) {
      prove ranked.admits(path => true_value(reported, served, path))
      prove every leader in ranked.leaders {
        ranked.is_within_rank(leader, path => true_value(reported, served, path))
      } by {
        ranking.ranks_hold(ranked, leader, path => true_value(reported, served, path))
      }
    }
  }
}

// If each host's traffic is the same in both windows, minute for minute, paired risers show no path
// as surely risen or fallen, whichever reports the state has.
pub proof fn steady_paths_never_move(
  asked: Question,
  state: Collector,
  now: ClockMinute,
  served: fn(Int, Int, Text) -> Int,
) {
  require asked.topic is :risers and asked.scope.is_paired
  claim if to(asked, state, now) returns found
      and is_honestly_reported(found.measure(state), served)
      and is_steady(served, found.window, asked.scope.minutes) {
    found.findings is :risers(ranked) and ranked.admits(_ => 0)
  }

  answers_are_true(asked, state, now, served)
}

pub spec fn is_steady(served: fn(Int, Int, Text) -> Int, window: Window, minutes: Int) -> Bool {
  every host: Int {
    every number in window.first..window.end - minutes {
      every path: Text {
        served(host, number, path) == served(host, number + minutes, path)
      }
    }
  }
}

// Each of a source's lists was kept.
spec fn is_kept(state: Collector, from: Source) -> Bool {
  :lists(used) = from else return true
  state.host_paths > 0 and every each in used { state.has_report(each.host, each.number) }
}

proof fn true_counts_are_allowed(
  state: Collector,
  from: Source,
  served: fn(Int, Int, Text) -> Int,
) {
  require are_honest(state, from, served) and is_kept(state, from)
  claim every path: Text {
    from.least(state, path) <= true_count(state, from, served, path) <= from.most(state, path)
  } by {
    if from is :fleet(window) {
      collector.honest_counts_are_admitted(
        state,
        window,
        path,
        (host, number) => served(host, number, path),
      )
    }
  }
}
