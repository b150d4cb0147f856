// The reports that an answer's counts come from, and adding up their summaries.
part source_proofs

import ./bounds { Bounds }
import ./collector { Collector, Window, max_window }
import ./minute { max_hosts }
import ./report { max_count }
import ./summary { Summary }

// A host's position in the fleet, and a minute.
pub data HostMinute { host: Int, number: Int }

pub type HostMinutes = List<HostMinute> where it.size <= max_hosts * max_window

// The whole fleet's merged reports for a window, or some of the hosts' own lists.
pub type Source = fleet(Window) | lists(HostMinutes)

pub spec fn HostMinute.list(self, state: Collector) -> Summary {
  state.list(@host, @number) else Summary()
}

// The fewest and the most requests for a path that the source allows.
pub spec fn Source.least(self, state: Collector, path: Text) -> Int {
  match self {
    :fleet(window) => state.least(window, path)
    :lists(used) => used.sum(each => each.list(state).lower(path))
  }
}

pub spec fn Source.most(self, state: Collector, path: Text) -> Int {
  match self {
    :fleet(window) => state.most(window, path)
    :lists(used) => used.sum(each => each.list(state).upper(path))
  }
}

pub spec fn Source.requests(self, state: Collector) -> Int {
  match self {
    :fleet(window) => state.requests(window)
    :lists(used) => used.sum(each => each.list(state).total)
  }
}

pub spec fn Source.cutoffs(self, state: Collector) -> Int {
  match self {
    :fleet(window) => state.cutoffs(window)
    :lists(used) => used.sum(each => each.list(state).ceiling)
  }
}

pub spec fn Source.is_listed(self, state: Collector, path: Text) -> Bool {
  match self {
    :fleet(window) => state.is_listed(window, path)
    :lists(used) => any each in used { each.list(state).keeps(path) }
  }
}

// None of the paths that it lists had to be forgotten.
pub spec fn Source.fits(self, state: Collector) -> Bool {
  match self {
    :fleet(window) => state.fits(window)
    :lists(_) => true
  }
}

// What is stored of the source: a summary for each of the fleet's minutes, or for each list.
pub spec fn Source.summaries(self, state: Collector) -> [Summary] {
  opaque

  claim result.size == @size()

  // A whole fleet's whole history fits in a summary, so adding it up never overflows.
  claim result.sum(each => each.total) == @requests(state)
    and 0 <= @requests(state) <= summary.max_total

  proof totals_follow_reports(self, state)

  match self {
    :fleet(window) => window.minutes().map(number => state.merged(number))
    :lists(used) => used.map(each => each.list(state))
  }
}

// A path's lower bound. It's below `least` if the path had to be forgotten.
pub spec fn Source.lower(self, state: Collector, path: Text) -> Int {
  @summaries(state).sum(each => each.lower(path))
}

pub spec fn Source.upper(self, state: Collector, path: Text) -> Int {
  @summaries(state).sum(each => each.upper(path))
}

// These bounds admit every count that the reports allow. Forgetting has widened them by at most the
// allowance, and not at all if the paths fit.
pub spec fn Source.is_bounded_by(
  self,
  state: Collector,
  path: Text,
  lower: Int,
  upper: Int,
) -> Bool {
  (least, most) = (@least(state, path), @most(state, path))
  lower <= least
    and most <= upper
    and (upper - lower - @cutoffs(state)) * (state.capacity + 1) <= @requests(state)
    and least - lower <= @requests(state) / (state.capacity + 1)
    and (not @fits(state) or (lower == least and upper == most))
}

// The number of its summaries.
pub fn Source.size(self) -> Size {
  match self {
    :fleet(window) => window.size()
    :lists(used) => used.size
  }
}

// One of its summaries, or none if nothing is stored for it. It's inline because a call would add
// about a tenth to the loops below.
pub inline fn Source.summary(self, state: Collector, at: Int) -> read Summary? {
  proved require 0 <= at < @size()
  claim identical(result else Summary(), @summaries(state)[at])

  match self {
    :fleet(window) => state.summary(window.first + at)
    :lists(used) => state.list(used[at].host, used[at].number)
  }
}

pub fn Source.count_requests(self, state: Collector) -> Int {
  claim result == @requests(state) and 0 <= result <= summary.max_total

  var total = 0
  for at in 0..@size() {
    invariant 0 <= total and total == @summaries(state)[..at].sum(done => done.total)

    if @summary(state, at) is some(each) { total += each.total }
  }

  total
}

// Looks one path up in each summary, which is far cheaper than merging them.
pub fn Source.bounds(self, state: Collector, path: Text) -> Bounds {
  claim @is_bounded_by(state, path, result.lower, result.upper)
  claim result.lower == @lower(state, path) and 0 <= result.lower <= result.upper

  proof bounds_follow_reports(self, state, path)
  found = @add_bounds(state, each => each.bounds(path))
  prove found.lower == @lower(state, path) and found.upper == @upper(state, path)
  found
}

// Adds up bounds on some of each summary's requests.
pub fn Source.add_bounds(self, state: Collector, bounds_in: fn(Summary) -> Bounds) -> Bounds {
  proved require every each: Summary {
    0 <= bounds_in(each).lower <= bounds_in(each).upper <= each.total
  }

  claim result.lower == @summaries(state).sum(each => bounds_in(each).lower)
  claim result.upper == @summaries(state).sum(each => bounds_in(each).upper)
  claim 0 <= result.lower <= result.upper <= @requests(state)

  var lower = 0, upper = 0
  for at in 0..@size() {
    spec done = @summaries(state)[..at]

    invariant 0 <= lower <= upper <= done.sum(each => each.total)
    invariant lower == done.sum(each => bounds_in(each).lower)
    invariant upper == done.sum(each => bounds_in(each).upper)

    found = bounds_in(@summary(state, at) else continue)
    lower += found.lower
    upper += found.upper
  }

  Bounds { lower, upper }
}

pub fn Source.summarize(self, state: Collector) -> Summary {
  claim result.total == @requests(state)
  claim (result.ceiling - @cutoffs(state)) * (state.capacity + 1) <= @requests(state)
  claim if @fits(state) { result.ceiling == @cutoffs(state) }
  claim every path: Text {
    @is_bounded_by(state, path, result.lower(path), result.upper(path))
  } by {
    bounds_follow_reports(self, state, path)
  }

  claim every path: Text { not result.keeps(path) or @is_listed(state, path) }
  claim if @fits(state) or result.size() < state.capacity {
    every path: Text { result.keeps(path) or not @is_listed(state, path) }
  }

  var merged = Summary()
  for at in 0..@size() {
    invariant merged.is_sum_of(@summaries(state)[..at])

    proof first_totals_fit(@summaries(state), at)
    if @summary(state, at) is some(each) { merged.merge(each) }
  }

  proof ceilings_follow_reports(self, state)
  proof summaries_keep_listed_paths(self, state)
  prove every path: Text {
    merged.lower(path) == @lower(state, path) and merged.upper(path) == @upper(state, path)
  }

  merged
}
