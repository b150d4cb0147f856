// Ranks hosts by their requests for one path.
import ./bounds { Bounds, Estimates }
import ./choice { are_positions }
import ./collector { Collector, Window }
import ./ranking { Ranking }
import ./source { HostMinute, Source }

// The fewest and the most requests for a path that one host's lists allow.
pub spec fn least(state: Collector, host: Int, window: Window, path: Text) -> Int {
  opaque

  window.minutes().sum(number => state.list(host, number)?.lower(path) else 0)
}

pub spec fn most(state: Collector, host: Int, window: Window, path: Text) -> Int {
  opaque

  window.minutes().sum(number => state.list(host, number)?.upper(path) else 0)
}

pub spec fn has_reported(state: Collector, host: Int, window: Window) -> Bool {
  opaque

  any number in window.first..window.end { state.has_report(host, number) }
}

// The host has reported, and these are exactly the bounds that its lists allow.
pub spec fn is_exact(
  found: Bounds,
  state: Collector,
  host: Int,
  window: Window,
  path: Text,
) -> Bool {
  has_reported(state, host, window)
    and found.lower == least(state, host, window, path)
    and found.upper == most(state, host, window, path)
}

pub spec fn has_exact_rows(
  ranked: Ranking,
  state: Collector,
  hosts: [Int],
  window: Window,
  path: Text,
) -> Bool {
  every row in ranked.leaders {
    any host in hosts {
      state.hosts.get(host) == row.name and is_exact(row.bounds, state, host, window, path)
    }
  }
}

// A host that reported is left out only for `limit` rows that are at least as strong. `others` is
// from 0 to the highest upper bound of those hosts, or to 0 if there are none.
pub spec fn leaves_out_fairly(
  ranked: Ranking,
  state: Collector,
  hosts: [Int],
  window: Window,
  path: Text,
  limit: Int,
) -> Bool {
  ranked.leaders.size <= limit
    and ranked.others.lower == 0
    and (every host in hosts {
      if is_left_out(ranked, state, host, window) {
        ranked.leaders.size == limit
          and most(state, host, window, path) <= ranked.others.upper
          and every row in ranked.leaders { row.bounds.lower >= least(state, host, window, path) }
      }
    })
    and (ranked.others.upper == 0 or any host in hosts {
      is_left_out(ranked, state, host, window)
        and ranked.others.upper == most(state, host, window, path)
    })
}

pub spec fn is_left_out(ranked: Ranking, state: Collector, host: Int, window: Window) -> Bool {
  has_reported(state, host, window)
    and state.hosts.get(host) is some(name)
    and not ranked.shows(name)
}

// It ranks the chosen hosts that reported, by their own counts for the path.
pub spec fn is_breakdown(
  ranked: Ranking,
  state: Collector,
  hosts: [Int],
  window: Window,
  path: Text,
  limit: Int,
) -> Bool {
  ranked.leaders.all_distinct(row => row.name)
    and ranking.are_in_order(ranked.leaders)
    and (every row in ranked.leaders { row.bounds.lower <= row.bounds.upper })
    and has_exact_rows(ranked, state, hosts, window, path)
    and (not state.hosts.all_distinct(name => name)
      or leaves_out_fairly(ranked, state, hosts, window, path, limit))
}

pub fn rank_hosts(
  state: Collector,
  hosts: [Int],
  window: Window,
  path: Text,
  limit: Size,
) -> Ranking {
  proved require are_positions(hosts, state.hosts.size) and state.host_paths > 0
  claim is_breakdown(result, state, hosts, window, path, limit)

  named = bounds_by_name(state, hosts, window, path)
  Ranking.of(Estimates { named, rest: Bounds { lower: 0, upper: 0 } }, limit)
}

fn bounds_by_name(state: Collector, hosts: [Int], window: Window, path: Text) -> Map<Text, Bounds> {
  proved require are_positions(hosts, state.hosts.size) and state.host_paths > 0
  claim every _, found in result { 0 <= found.lower <= found.upper }
  claim every name, found in result {
    any host in hosts {
      state.hosts[host] == name and is_exact(found, state, host, window, path)
    }
  }

  claim if state.hosts.all_distinct(name => name) {
    every host in hosts {
      not has_reported(state, host, window)
        or (result.get(state.hosts[host]) is some(found)
          and is_exact(found, state, host, window, path))
    }
  }

  var named = Map<Text, Bounds>()
  for host in hosts {
    if host_bounds(state, host, window, path) is some(found) { named[state.hosts[host]] = found }
  }

  named
}

// Returns none if the host has no counted report in the window.
fn host_bounds(state: Collector, host: Int, window: Window, path: Text) -> Bounds? {
  proved require 0 <= host < state.hosts.size and state.host_paths > 0
  claim (result is not none) == has_reported(state, host, window)
  claim if result is some(found) {
    is_exact(found, state, host, window, path) and 0 <= found.lower <= found.upper
  }

  // Minutes before its first report aren't read twice.
  var first = window.first
  while state.status(host, first) == :absent {
    first += 1
    if first == window.end { return none }
  }

  rest = Window { first, end: window.end }
  proof silence_adds_nothing(state, host, window, rest, path)
  add_up_lists(state, host, rest, path)
}

fn add_up_lists(state: Collector, host: Int, window: Window, path: Text) -> Bounds {
  claim result.lower == least(state, host, window, path)
  claim result.upper == most(state, host, window, path) and 0 <= result.lower <= result.upper

  lists = List.filled_by(window.size(), at => HostMinute { host, number: window.first + at })
  Source.lists(lists).bounds(state, path)
}

proof fn silence_adds_nothing(
  state: Collector,
  host: Int,
  window: Window,
  rest: Window,
  path: Text,
) {
  require window.first <= rest.first and rest.end == window.end
  require every number in window.first..rest.first { not state.has_report(host, number) }
  claim least(state, host, window, path) == least(state, host, rest, path)
  claim most(state, host, window, path) == most(state, host, rest, path)

  prove every number in range_list(window.first, rest.first) {
    state.list(host, number) is none
  } by {
    collector.lists_are_from_reports(state, host, number)
  }

  prove window.minutes() == range_list(window.first, rest.first) + rest.minutes()
}
