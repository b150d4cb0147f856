// The selection for `risers`, which compares the latest minutes with as many before them. A host
// that is missing from either half distorts that, so the window covers both.
part of selection

// `earlier` has each report in the window's first half that is counted and not in conflict, if the
// same goes for its partner, `minutes` later. `later` has those partners.
pub spec fn are_paired(
  earlier: [HostMinute],
  later: [HostMinute],
  state: Collector,
  hosts: [Int],
  first: Int,
  minutes: Int,
) -> Bool {
  earlier.all_distinct(each => each)
    and (every each: HostMinute {
      earlier.has(each)
        == (hosts.has(each.host)
          and first <= each.number < first + minutes
          and is_undisputed(state, each.host, each.number)
          and is_undisputed(state, each.host, each.number + minutes))
    })
    and later.size == earlier.size
    and every at, each in earlier {
      later[at].host == each.host and later[at].number == each.number + minutes
    }
}

spec fn is_undisputed(state: Collector, host: Int, number: Int) -> Bool {
  state.has_report(host, number) and not state.has_conflict(host, number)
}

spec fn Selection.has_halves_for(self, asked: Question, state: Collector) -> Bool {
  minutes = asked.scope.minutes
  if @window.end - @window.first != 2 * minutes { return false }
  if asked.scope.is_paired {
    return @earlier is :lists(before)
      and @later is :lists(after)
      and are_paired(before, after, state, @hosts, @window.first, minutes)
  }

  covers(@earlier, asked, state, @hosts, @window.head(minutes))
    and covers(@later, asked, state, @hosts, @window.tail(minutes))
}

fn select_halves(
  asked: Question,
  state: Collector,
  take hosts: List<Int>,
  now: ClockMinute,
) -> Selection fails Refusal {
  proved require are_positions(hosts, state.hosts.size)
  claim if succeeds {
    result.hosts == hosts and result.has_halves_for(asked, state)
  }

  window = both_halves(asked.scope, state, now)
  minutes = asked.scope.minutes
  (earlier, later) = if asked.scope.is_paired {
    paired(state, hosts, window, minutes)
  } else {
    (
      source_for(asked, state, hosts, window.head(minutes)),
      source_for(asked, state, hosts, window.tail(minutes)),
    )
  }

  Selection { hosts, window, later, earlier }
}

// Hosts are still reporting the last finished minute, which would pass for a fall in risers that
// aren't paired. So those leave it out, unless they need the whole history.
fn both_halves(scope: Scope, state: Collector, now: ClockMinute) -> Window fails Refusal {
  size = scope.minutes.checked_mul(2) else fail :too_old
  latest = if not scope.is_paired and size < state.history { now - 2 } else { now - 1 }
  state.window(scope.until else latest, size, now)
}

// Returns the earlier reports of the pairs, and the later ones.
fn paired(state: Collector, hosts: [Int], window: Window, minutes: Int) -> (Source, Source) {
  proved require are_positions(hosts, state.hosts.size) and window.end - window.first == 2 * minutes
  claim result.0 is :lists(before)
    and result.1 is :lists(after)
    and are_paired(before, after, state, hosts, window.first, minutes)

  earlier = counted(state, hosts, window.head(minutes))
    .filter(each => can_pair(state, each.host, each.number, each.number + minutes))
  later = earlier.map(each => HostMinute { host: each.host, number: each.number + minutes })
  (:lists(earlier), :lists(later))
}

fn can_pair(state: Collector, host: Int, earlier: Int, later: Int) -> Bool {
  require 0 <= host < state.hosts.size

  state.status(host, earlier) == :reported and state.status(host, later) == :reported
}
