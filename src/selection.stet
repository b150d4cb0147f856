// Picks the hosts, the minutes and the reports that a question is answered from.
part risers

import ./choice { are_positions }
import ./collector { ClockMinute, Collector, Window }
import ./measure { Measure }
import ./minute { max_hosts }
import ./question { Question, Scope }
import ./refusal { Refusal }
import ./source { HostMinute, HostMinutes, Source }

// `hosts` are positions in the fleet. A path's value is its requests in `later`, less those in
// `earlier`, which has no reports unless the question is `risers`.
pub data Selection { hosts: List<Int>, window: Window, later: Source, earlier: Source }

pub spec fn Selection.measure(self, state: Collector) -> Measure {
  Measure { state, later: @later, earlier: @earlier }
}

// It measures counts, and not rises.
pub spec fn Selection.has_no_earlier(self) -> Bool {
  @earlier is :lists(before) and before.size == 0
}

// The number of minutes that an answer covers.
spec fn span_of(asked: Question) -> Int {
  asked.scope.minutes * (if asked.topic is :risers { 2 } else { 1 })
}

// The settings allow an answer to this question.
pub spec fn is_answerable(asked: Question, state: Collector, now: Int) -> Bool {
  last = asked.scope.until else (now - 1)
  now - state.history <= last + 1 - span_of(asked)
    and last <= now
    and (state.host_paths > 0 or not asked.needs_lists())
    and choice.is_known(state.hosts, asked.scope.hosts)
}

// Plain risers end a minute sooner if the history has room, so that never gets them refused.
pub spec fn is_window_for(window: Window, asked: Question, state: Collector, now: Int) -> Bool {
  last = asked.scope.until else (now - 1)
  is_sooner = asked.topic is :risers
    and asked.scope.until is none
    and not asked.scope.is_paired
    and now - state.history <= last - span_of(asked)
  window.end == last + 1 - Int(is_sooner) and window.first == window.end - span_of(asked)
}

// It has each of these hosts' counted reports in the window once, and no others.
pub spec fn are_counted(
  used: [HostMinute],
  state: Collector,
  hosts: [Int],
  window: Window,
) -> Bool {
  used.all_distinct(each => each) and every each: HostMinute {
    used.has(each)
      == (hosts.has(each.host)
        and window.first <= each.number < window.end
        and state.has_report(each.host, each.number))
  }
}

spec fn covers(
  from: Source,
  asked: Question,
  state: Collector,
  hosts: [Int],
  window: Window,
) -> Bool {
  if asked.needs_lists() {
    from is :lists(used) and are_counted(used, state, hosts, window)
  } else {
    from == :fleet(window)
  }
}

// These are the reports that the protocol prescribes, for its hosts and its whole window.
pub spec fn Selection.has_reports_for(self, asked: Question, state: Collector) -> Bool {
  if asked.topic is :risers { return @has_halves_for(asked, state) }
  covers(@later, asked, state, @hosts, @window) and @has_no_earlier()
}

pub spec fn Selection.is_for(self, asked: Question, state: Collector, now: Int) -> Bool {
  choice.are_chosen(@hosts, state.hosts, asked.scope.hosts)
    and is_window_for(@window, asked, state, now)
    and @has_reports_for(asked, state)
}

pub fn Selection.new(asked: Question, state: Collector, now: ClockMinute) -> Selection
    fails Refusal {
  claim succeeds == is_answerable(asked, state, now)
  claim if succeeds { result.is_for(asked, state, now) }

  if asked.needs_lists() and state.host_paths == 0 { fail :not_kept }
  hosts = choice.choose(state.hosts, asked.scope.hosts)
  if asked.topic is :risers { return select_halves(asked, state, hosts, now) }

  window = state.window(asked.scope.until else (now - 1), asked.scope.minutes, now)
  later = source_for(asked, state, hosts, window)
  Selection { hosts, window, later, earlier: :lists([]) }
}

fn source_for(asked: Question, state: Collector, hosts: [Int], window: Window) -> Source {
  proved require are_positions(hosts, state.hosts.size)
  claim covers(result, asked, state, hosts, window)

  if asked.needs_lists() { :lists(counted(state, hosts, window)) } else { :fleet(window) }
}

fn counted(state: Collector, hosts: [Int], window: Window) -> HostMinutes {
  proved require are_positions(hosts, state.hosts.size)
  claim are_counted(result, state, hosts, window)

  var used = List<HostMinute>()
  for number in window.first..window.end {
    invariant used.size <= (number - window.first) * max_hosts and used.all_distinct(each => each)

    for at, host in hosts {
      invariant every each: HostMinute {
        used.has(each)
          == (state.has_report(each.host, each.number)
            and ((window.first <= each.number < number and hosts.has(each.host))
              or (each.number == number and hosts[..at].has(each.host))))
      }

      if state.status(host, number) != :absent { used.push(HostMinute { host, number }) }
    }
  }

  used
}

pub fn Selection.count_requests(self, state: Collector) -> Int {
  @later.count_requests(state) + @earlier.count_requests(state)
}
