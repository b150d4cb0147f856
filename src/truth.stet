// Carries an answer's claims, which are about reports, over to the traffic that hosts really had.
// `served` takes a host, a minute and a path, and returns the true number of requests.
part of answer

// The report lists true counts, and leaves out none above its cutoff.
pub spec fn is_honest(sent: Received, number: Int, served: fn(Int, Int, Text) -> Int) -> Bool {
  every path: Text {
    if sent.report.counts.get(path) is some(listed) {
      served(sent.host, number, path) == listed
    } else {
      0 <= served(sent.host, number, path) <= sent.report.cutoff
    }
  }
}

pub spec fn are_honest(state: Collector, from: Source, served: fn(Int, Int, Text) -> Int) -> Bool {
  match from {
    :fleet(window) => every number in window.first..window.end {
      every sent in state.reports(number) { is_honest(sent, number, served) }
    }
    :lists(used) => every each in used {
      every sent in state.reports(each.number) {
        sent.host != each.host or is_honest(sent, each.number, served)
      }
    }
  }
}

pub spec fn is_honestly_reported(reported: Measure, served: fn(Int, Int, Text) -> Int) -> Bool {
  are_honest(reported.state, reported.later, served)
    and are_honest(reported.state, reported.earlier, served)
}

pub spec fn true_count(
  state: Collector,
  from: Source,
  served: fn(Int, Int, Text) -> Int,
  path: Text,
) -> Int {
  match from {
    :fleet(window) => window.minutes()
      .sum(number => state.reports(number).sum(each => served(each.host, number, path)))
    :lists(used) => used.sum(each => served(each.host, each.number, path))
  }
}

// A path's true count, or its true rise.
pub spec fn true_value(reported: Measure, served: fn(Int, Int, Text) -> Int, path: Text) -> Int {
  true_count(reported.state, reported.later, served, path)
    - true_count(reported.state, reported.earlier, served, path)
}

// Every path's true value is within the bounds that an answer gives it, and every row's true place
// is within its rank. This assumes only that the reports that it used are honest.
pub proof fn answers_are_true(
  asked: Question,
  state: Collector,
  now: ClockMinute,
  served: fn(Int, Int, Text) -> Int,
) {
  claim if to(asked, state, now) returns found
      and is_honestly_reported(found.measure(state), served) {
    every row in found.findings.path_rows() {
      row.bounds.has(true_value(found.measure(state), served, row.name))
    }
  }

  claim if to(asked, state, now) returns found
      and is_honestly_reported(found.measure(state), served)
      and found.findings.path_ranking() is some(ranked) {
    ranked.admits(path => true_value(found.measure(state), served, path))
      and every leader in ranked.leaders {
        ranked.is_within_rank(leader, path => true_value(found.measure(state), served, path))
      }
  }

  if to(asked, state, now) returns found and is_honestly_reported(found.measure(state), served) {
    reported = found.measure(state)
    selected_lists_are_kept(found.used, asked, state)
    true_counts_are_allowed(state, reported.later, served)
    true_counts_are_allowed(state, reported.earlier, served)
    prove every path: Text {
      reported.least(path) <= true_value(reported, served, path) <= reported.most(path)
    }

    if found.findings.path_ranking() is some(ranked) {
      prove ranked.admits(path => true_value(reported, served, path))
      prove every leader in ranked.leaders {
        ranked.is_within_rank(leader, path => true_value(reported, served, path))
      } by {
        ranking.ranks_hold(ranked, leader, path => true_value(reported, served, path))
      }
    }
  }
}

// The same goes for `where`, whose values are each host's own requests for the path.
pub proof fn hosts_counts_are_true(
  state: Collector,
  host: Int,
  window: Window,
  served: fn(Int, Int, Text) -> Int,
  path: Text,
) {
  require state.host_paths > 0
  require every number in window.first..window.end {
    every sent in state.reports(number) { sent.host != host or is_honest(sent, number, served) }
  }

  claim breakdown.least(state, host, window, path)
    <= window.minutes()
      .sum(number => if state.has_report(host, number) { served(host, number, path) } else { 0 })
    <= breakdown.most(state, host, window, path)

  prove every number in window.minutes() {
    (state.list(host, number)?.lower(path) else 0)
      <= (if state.has_report(host, number) { served(host, number, path) } else { 0 })
      <= (state.list(host, number)?.upper(path) else 0)
  } by {
    if state.has_report(host, number) { honest_list_is_true(state, host, number, served, path) }
  }
}

// If each host's traffic is the same in both windows, minute for minute, paired risers show no path
// as surely risen or fallen, whichever reports the state has.
pub proof fn steady_paths_never_move(
  asked: Question,
  state: Collector,
  now: ClockMinute,
  served: fn(Int, Int, Text) -> Int,
) {
  require asked.topic is :risers and asked.scope.is_paired
  claim if to(asked, state, now) returns found
      and is_honestly_reported(found.measure(state), served)
      and is_steady(served, found.window, asked.scope.minutes) {
    found.findings is :risers(ranked) and ranked.admits(_ => 0)
  }

  answers_are_true(asked, state, now, served)
  if to(asked, state, now) returns found and is_steady(served, found.window, asked.scope.minutes) {
    if found.used.earlier is :lists(before) and found.used.later is :lists(after) {
      prove selection.are_paired(
        before, after, state, found.used.hosts, found.window.first, asked.scope.minutes,
      )
      prove every each in before {
        found.window.first <= each.number < found.window.end - asked.scope.minutes
      }

      prove every path: Text { true_value(found.measure(state), served, path) == 0 } by {
        prove before.size == after.size and every at, each in before {
          served(each.host, each.number, path) == served(after[at].host, after[at].number, path)
        }
      }
    }
  }
}

pub spec fn is_steady(served: fn(Int, Int, Text) -> Int, window: Window, minutes: Int) -> Bool {
  every host: Int {
    every number in window.first..window.end - minutes {
      every path: Text {
        served(host, number, path) == served(host, number + minutes, path)
      }
    }
  }
}

// Each of a source's lists was kept.
pub spec fn is_kept(state: Collector, from: Source) -> Bool {
  :lists(used) = from else return true
  every each in used {
    state.host_paths > 0 and state.has_report(each.host, each.number)
  }
}

proof fn selected_lists_are_kept(used: Selection, asked: Question, state: Collector) {
  require used.has_reports_for(asked, state) and (state.host_paths > 0 or not asked.needs_lists())
  claim is_kept(state, used.later) and is_kept(state, used.earlier)

  if asked.topic is :risers
      and asked.scope.is_paired
      and used.earlier is :lists(before)
      and used.later is :lists(after) {
    prove every at, each in after {
      before.has(before[at]) and state.has_report(each.host, each.number)
    }
  }
}

pub proof fn true_counts_are_allowed(
  state: Collector,
  from: Source,
  served: fn(Int, Int, Text) -> Int,
) {
  require are_honest(state, from, served) and is_kept(state, from)
  claim every path: Text {
    from.least(state, path) <= true_count(state, from, served, path) <= from.most(state, path)
  } by {
    if from is :fleet(window) {
      honest_counts_are_admitted(state, window, served, path)
    } else if from is :lists(used) {
      prove every each in used {
        each.list(state).lower(path)
          <= served(each.host, each.number, path)
          <= each.list(state).upper(path)
      } by {
        honest_list_is_true(state, each.host, each.number, served, path)
      }
    }
  }
}

// Whatever counts the hosts really had for a path, they add up to something between `least` and
// `most`, as long as each report was honest.
proof fn honest_counts_are_admitted(
  state: Collector,
  window: Window,
  served: fn(Int, Int, Text) -> Int,
  path: Text,
) {
  require are_honest(state, :fleet(window), served)
  claim state.least(window, path)
    <= true_count(state, :fleet(window), served, path)
    <= state.most(window, path)

  // It holds for each minute, and so for their sum.
  prove every number in window.minutes() {
    minute.least(state.reports(number), path)
      <= state.reports(number).sum(each => served(each.host, number, path))
      <= minute.most(state.reports(number), path)
  }
}

proof fn list_admits_honest_count(
  list: Summary,
  sent: Received,
  limit: Int,
  number: Int,
  served: fn(Int, Int, Text) -> Int,
  path: Text,
) {
  require list.is_busiest_of(sent.report, limit) and is_honest(sent, number, served)
  claim list.lower(path) <= served(sent.host, number, path) <= list.upper(path)

  // The truth is within the report's bounds, and the list's are at least as wide.
  summary.busiest_covers_report(list, sent.report, limit)
}

proof fn honest_list_is_true(
  state: Collector,
  host: Int,
  number: Int,
  served: fn(Int, Int, Text) -> Int,
  path: Text,
) {
  require state.host_paths > 0 and state.has_report(host, number)
  require every sent in state.reports(number) {
    sent.host != host or is_honest(sent, number, served)
  }

  claim state.list(host, number) is some(list)
    and list.lower(path) <= served(host, number, path) <= list.upper(path)

  collector.lists_are_from_reports(state, host, number)
  if state.list(host, number) is some(list)
      and state.reports(number).first_where(
        sent => sent.host == host and list.is_busiest_of(sent.report, state.host_paths)
      ) is some(sent) {
    list_admits_honest_count(list, sent, state.host_paths, number, served, path)
  }
}
