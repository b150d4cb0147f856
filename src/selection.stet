// Picks the reports that a question is answered from.
import ./choice { are_positions }
import ./collector { Collector, Window }
import ./question { Question }
import ./source { HostMinute, HostMinutes, Source }

// A path's count is its requests in `later`, less those in `earlier` if there is one.
pub data Selection { later: Source, earlier: Source? }

// It has each of these hosts' counted reports in the window once, and no others.
pub spec fn are_counted(
  used: [HostMinute],
  state: Collector,
  hosts: [Int],
  window: Window,
) -> Bool {
  used.all_distinct(each => each) and every each: HostMinute {
    used.has(each)
      == (hosts.has(each.host)
        and window.first <= each.number < window.end
        and state.has_report(each.host, each.number))
  }
}

spec fn covers(
  from: Source,
  asked: Question,
  state: Collector,
  hosts: [Int],
  window: Window,
) -> Bool {
  if asked.needs_lists() {
    from is :lists(used) and are_counted(used, state, hosts, window)
  } else {
    from == :fleet(window)
  }
}

// These are the reports that the protocol prescribes, for the chosen hosts and the whole window.
pub spec fn Selection.is_for(
  self,
  asked: Question,
  state: Collector,
  hosts: [Int],
  window: Window,
) -> Bool {
  if asked.topic is not :risers {
    return @earlier is none and covers(@later, asked, state, hosts, window)
  }

  minutes = asked.scope.minutes
  window.end - window.first == 2 * minutes
    and @earlier is some(earlier)
    and covers(earlier, asked, state, hosts, window.head(minutes))
    and covers(@later, asked, state, hosts, window.tail(minutes))
}

pub fn Selection.new(asked: Question, state: Collector, hosts: [Int], window: Window) -> Selection {
  proved require are_positions(hosts, state.hosts.size)
  proved require asked.topic is not :risers or window.end - window.first == 2 * asked.scope.minutes
  claim result.is_for(asked, state, hosts, window)

  if asked.topic is not :risers {
    return Selection { later: source_for(asked, state, hosts, window), earlier: none }
  }

  Selection {
    later: source_for(asked, state, hosts, window.tail(asked.scope.minutes)),
    earlier: source_for(asked, state, hosts, window.head(asked.scope.minutes)),
  }
}

fn source_for(asked: Question, state: Collector, hosts: [Int], window: Window) -> Source {
  proved require are_positions(hosts, state.hosts.size)
  claim covers(result, asked, state, hosts, window)

  if asked.needs_lists() { :lists(counted(state, hosts, window)) } else { :fleet(window) }
}

fn counted(state: Collector, hosts: [Int], window: Window) -> HostMinutes {
  proved require are_positions(hosts, state.hosts.size)
  claim are_counted(result, state, hosts, window)

  var used = List<HostMinute>()
  for number in window.first..window.end {
    for host in hosts {
      if state.status(host, number) != :absent { used.push(HostMinute { host, number }) }
    }
  }

  used
}

pub fn Selection.count_requests(self, state: Collector) -> Int {
  @later.count_requests(state) + (@earlier?.count_requests(state) else 0)
}
