// Picks the reports that a question is answered from.
import ./choice { are_positions }
import ./collector { Collector, Window }
import ./minute { max_hosts }
import ./question { Question }
import ./source { HostMinute, HostMinutes, Source }

// A path's count is its requests in `later`, less those in `earlier` if there is one.
pub data Selection { later: Source, earlier: Source? }

// It has each of these hosts' counted reports in the window once, and no others.
pub spec fn are_counted(
  used: [HostMinute],
  state: Collector,
  hosts: [Int],
  window: Window,
) -> Bool {
  used.all_distinct(each => each) and every each: HostMinute {
    used.has(each)
      == (hosts.has(each.host)
        and window.first <= each.number < window.end
        and state.has_report(each.host, each.number))
  }
}

// `earlier` has each report in the window's first half that is counted and not in conflict, if the
// same goes for its partner, `minutes` later. `later` has those partners.
pub spec fn are_paired(
  earlier: [HostMinute],
  later: [HostMinute],
  state: Collector,
  hosts: [Int],
  first: Int,
  minutes: Int,
) -> Bool {
  earlier.all_distinct(each => each)
    and (every each: HostMinute {
      earlier.has(each)
        == (hosts.has(each.host)
          and first <= each.number < first + minutes
          and is_undisputed(state, each.host, each.number)
          and is_undisputed(state, each.host, each.number + minutes))
    })
    and later.size == earlier.size
    and every at, each in earlier {
      later[at].host == each.host and later[at].number == each.number + minutes
    }
}

spec fn is_undisputed(state: Collector, host: Int, number: Int) -> Bool {
  state.has_report(host, number) and not state.has_conflict(host, number)
}

spec fn covers(
  from: Source,
  asked: Question,
  state: Collector,
  hosts: [Int],
  window: Window,
) -> Bool {
  if asked.needs_lists() {
    from is :lists(used) and are_counted(used, state, hosts, window)
  } else {
    from == :fleet(window)
  }
}

// These are the reports that the protocol prescribes, for the chosen hosts and the whole window.
pub spec fn Selection.is_for(
  self,
  asked: Question,
  state: Collector,
  hosts: [Int],
  window: Window,
) -> Bool {
  if asked.topic is not :risers {
    return @earlier is none and covers(@later, asked, state, hosts, window)
  }

  minutes = asked.scope.minutes
  if window.end - window.first != 2 * minutes { return false }
  if asked.scope.is_paired {
    return @earlier is some(:lists(before))
      and @later is :lists(after)
      and are_paired(before, after, state, hosts, window.first, minutes)
  }

  @earlier is some(earlier)
    and covers(earlier, asked, state, hosts, window.head(minutes))
    and covers(@later, asked, state, hosts, window.tail(minutes))
}

pub fn Selection.new(asked: Question, state: Collector, hosts: [Int], window: Window) -> Selection {
  proved require are_positions(hosts, state.hosts.size)
  proved require asked.topic is not :risers or window.end - window.first == 2 * asked.scope.minutes
  claim result.is_for(asked, state, hosts, window)

  if asked.topic is not :risers {
    return Selection { later: source_for(asked, state, hosts, window), earlier: none }
  }

  minutes = asked.scope.minutes
  if asked.scope.is_paired { return paired(state, hosts, window, minutes) }
  Selection {
    later: source_for(asked, state, hosts, window.tail(minutes)),
    earlier: source_for(asked, state, hosts, window.head(minutes)),
  }
}

fn paired(state: Collector, hosts: [Int], window: Window, minutes: Int) -> Selection {
  proved require are_positions(hosts, state.hosts.size) and window.end - window.first == 2 * minutes
  claim result.earlier is some(:lists(before))
    and result.later is :lists(after)
    and are_paired(before, after, state, hosts, window.first, minutes)

  earlier = counted(state, hosts, window.head(minutes)).filter(each => {
    state.status(each.host, each.number) == :reported
      and state.status(each.host, each.number + minutes) == :reported
  })

  later = earlier.map(each => HostMinute { host: each.host, number: each.number + minutes })
  Selection { later: :lists(later), earlier: :lists(earlier) }
}

fn source_for(asked: Question, state: Collector, hosts: [Int], window: Window) -> Source {
  proved require are_positions(hosts, state.hosts.size)
  claim covers(result, asked, state, hosts, window)

  if asked.needs_lists() { :lists(counted(state, hosts, window)) } else { :fleet(window) }
}

fn counted(state: Collector, hosts: [Int], window: Window) -> HostMinutes {
  proved require are_positions(hosts, state.hosts.size)
  claim are_counted(result, state, hosts, window)

  var used = List<HostMinute>()
  for number in window.first..window.end {
    invariant used.size <= (number - window.first) * max_hosts and used.all_distinct(each => each)

    for at, host in hosts {
      invariant every each: HostMinute {
        used.has(each)
          == (state.has_report(each.host, each.number)
            and ((window.first <= each.number < number and hosts.has(each.host))
              or (each.number == number and hosts[..at].has(each.host))))
      }

      if state.status(host, number) != :absent { used.push(HostMinute { host, number }) }
    }
  }

  used
}

pub fn Selection.count_requests(self, state: Collector) -> Int {
  @later.count_requests(state) + (@earlier?.count_requests(state) else 0)
}
