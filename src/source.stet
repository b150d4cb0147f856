// The reports that an answer's counts come from.
import ./bounds { Bounds }
import ./collector { Collector, Window, max_window }
import ./minute { max_hosts }
import ./report { max_count }
import ./summary { Summary }

// A host's position in the fleet, and a minute.
pub data HostMinute { host: Int, number: Int }

pub type HostMinutes = List<HostMinute> where it.size <= max_hosts * max_window

// The whole fleet's merged reports for a window, or some of the hosts' own lists.
pub type Source = fleet(Window) | lists(HostMinutes)

pub spec fn HostMinute.list(self, state: Collector) -> Summary {
  state.list(@host, @number) else Summary()
}

// The fewest and the most requests for a path that the source allows.
pub spec fn Source.least(self, state: Collector, path: Text) -> Int {
  match self {
    :fleet(window) => state.least(window, path)
    :lists(used) => used.sum(each => each.list(state).lower(path))
  }
}

pub spec fn Source.most(self, state: Collector, path: Text) -> Int {
  match self {
    :fleet(window) => state.most(window, path)
    :lists(used) => used.sum(each => each.list(state).upper(path))
  }
}

pub spec fn Source.requests(self, state: Collector) -> Int {
  match self {
    :fleet(window) => state.requests(window)
    :lists(used) => used.sum(each => each.list(state).total)
  }
}

pub spec fn Source.cutoffs(self, state: Collector) -> Int {
  match self {
    :fleet(window) => state.cutoffs(window)
    :lists(used) => used.sum(each => each.list(state).ceiling)
  }
}

pub spec fn Source.is_listed(self, state: Collector, path: Text) -> Bool {
  match self {
    :fleet(window) => state.is_listed(window, path)
    :lists(used) => any each in used { each.list(state).keeps(path) }
  }
}

// None of the paths that it lists had to be forgotten.
pub spec fn Source.fits(self, state: Collector) -> Bool {
  match self {
    :fleet(window) => state.fits(window)
    :lists(_) => true
  }
}

// A path's lower bound. It's below `least` if the path had to be forgotten.
pub spec fn Source.lower(self, state: Collector, path: Text) -> Int {
  opaque

  match self {
    :fleet(window) => window.minutes().sum(number => state.merged(number).lower(path))
    :lists(used) => used.sum(each => each.list(state).lower(path))
  }
}

pub proof fn lowers_follow_reports(from: Source, state: Collector, path: Text) {
  claim from.lower(state, path) <= from.least(state, path)
  claim if from.fits(state) { from.lower(state, path) == from.least(state, path) }
}

// The sum of those for the paths in a section, or else for the paths outside it.
pub spec fn Source.side_lower(self, state: Collector, prefix: Text, is_inside: Bool) -> Int {
  opaque

  match self {
    :fleet(window) =>
      window.minutes().sum(number => state.merged(number).side_lower(prefix, is_inside))
    :lists(used) => used.sum(each => each.list(state).side_lower(prefix, is_inside))
  }
}

// These are different paths on one side of a section, and they include each listed one.
pub spec fn Source.is_covered_by(
  self,
  paths: [Text],
  state: Collector,
  prefix: Text,
  is_inside: Bool,
) -> Bool {
  summary.are_on_side(paths, prefix, is_inside) and every path: Text {
    if @is_listed(state, path) and summary.is_in_section(path, prefix) == is_inside {
      paths.has(path)
    }
  }
}

pub proof fn side_adds_up(
  from: Source,
  state: Collector,
  prefix: Text,
  is_inside: Bool,
  paths: [Text],
) {
  require from.is_covered_by(paths, state, prefix, is_inside)
  claim from.side_lower(state, prefix, is_inside) == paths.sum(path => from.lower(state, path))

  match from {
    :fleet(window) => {
      prove every number in window.minutes() {
        state.merged(number).side_lower(prefix, is_inside)
          == paths.sum(path => state.merged(number).lower(path))
      } by {
        summary.side_adds_up(state.merged(number), prefix, is_inside, paths)
      }

      sum_by_rows_or_columns(
        window.minutes(),
        paths,
        (number, path) => state.merged(number).lower(path),
        number => state.merged(number).side_lower(prefix, is_inside),
        path => from.lower(state, path),
      )
    }
    :lists(used) => {
      prove every each in used {
        each.list(state).side_lower(prefix, is_inside)
          == paths.sum(path => each.list(state).lower(path))
      } by {
        summary.side_adds_up(each.list(state), prefix, is_inside, paths)
      }

      sum_by_rows_or_columns(
        used,
        paths,
        (each, path) => each.list(state).lower(path),
        each => each.list(state).side_lower(prefix, is_inside),
        path => from.lower(state, path),
      )
    }
  }
}

pub fn Source.count_requests(self, state: Collector) -> Int {
  claim result == @requests(state) and 0 <= result <= summary.max_total

  match self {
    :fleet(window) => state.count_requests(window)
    :lists(used) => add_totals(state, used)
  }
}

pub fn Source.bounds(self, state: Collector, path: Text) -> Bounds {
  claim result.lower <= @least(state, path) and @most(state, path) <= result.upper
  claim result.lower == @lower(state, path) and result.lower <= result.upper
  claim (result.upper - result.lower - @cutoffs(state)) * (state.capacity + 1) <= @requests(state)
  claim @least(state, path) - result.lower <= @requests(state) / (state.capacity + 1)
  claim if @fits(state) {
    result.lower == @least(state, path) and result.upper == @most(state, path)
  }

  match self {
    :fleet(window) => state.bounds(window, path)
    :lists(used) => add_bounds(state, used, path)
  }
}

pub fn Source.section_bounds(self, state: Collector, prefix: Text) -> Bounds {
  claim result.lower == @side_lower(state, prefix, is_inside: true)
  claim result.upper == @requests(state) - @side_lower(state, prefix, is_inside: false)
  claim 0 <= result.lower <= result.upper <= @requests(state)

  match self {
    :fleet(window) => state.section_bounds(window, prefix)
    :lists(used) => add_section_bounds(state, used, prefix)
  }
}

pub fn Source.summarize(self, state: Collector) -> Summary {
  claim every path: Text { result.lower(path) <= @least(state, path) }
  claim every path: Text { result.upper(path) >= @most(state, path) }
  claim (result.ceiling - @cutoffs(state)) * (state.capacity + 1) <= @requests(state)
  claim every path: Text {
    @least(state, path) - result.lower(path) <= @requests(state) / (state.capacity + 1)
  }

  claim every path: Text { not result.keeps(path) or @is_listed(state, path) }
  claim if @fits(state) or result.size() < state.capacity {
    every path: Text { result.keeps(path) or not @is_listed(state, path) }
  }

  claim if @fits(state) {
    result.ceiling == @cutoffs(state)
      and (every path: Text { result.lower(path) == @least(state, path) })
      and (every path: Text { result.upper(path) == @most(state, path) })
  }

  match self {
    :fleet(window) => state.summarize(window)
    :lists(used) => merge_lists(state, used)
  }
}

fn add_totals(state: Collector, used: HostMinutes) -> Int {
  claim result == Source.lists(used).requests(state) and 0 <= result <= used.size * max_count

  var total = 0
  for at, each in used {
    invariant 0 <= total <= at * max_count
    invariant total == used[..at].sum(done => done.list(state).total)

    if state.list(each.host, each.number) is some(list) { total += list.total }
  }

  total
}

fn add_bounds(state: Collector, used: HostMinutes, path: Text) -> Bounds {
  spec source = Source.lists(used)
  claim result.lower == source.least(state, path) and result.upper == source.most(state, path)
  claim 0 <= result.upper - result.lower <= source.cutoffs(state)

  var lower = 0, upper = 0
  for at, each in used {
    invariant 0 <= lower <= upper <= at * max_count
    invariant lower == used[..at].sum(done => done.list(state).lower(path))
    invariant upper == used[..at].sum(done => done.list(state).upper(path))
    invariant upper - lower <= used[..at].sum(done => done.list(state).ceiling)

    found = state.list(each.host, each.number)?.bounds(path) else continue
    lower += found.lower
    upper += found.upper
  }

  Bounds { lower, upper }
}

fn add_section_bounds(state: Collector, used: HostMinutes, prefix: Text) -> Bounds {
  spec source = Source.lists(used)
  claim result.lower == source.side_lower(state, prefix, true)
  claim result.upper == source.requests(state) - source.side_lower(state, prefix, false)
  claim 0 <= result.lower <= result.upper <= source.requests(state)

  var lower = 0, upper = 0
  for at, each in used {
    spec requests = used[..at].sum(done => done.list(state).total)

    invariant 0 <= lower <= upper <= requests <= at * max_count
    invariant lower == used[..at].sum(done => done.list(state).side_lower(prefix, true))
    invariant upper == requests - used[..at].sum(done => done.list(state).side_lower(prefix, false))

    found = state.list(each.host, each.number)?.section_bounds(prefix) else continue
    lower += found.lower
    upper += found.upper
  }

  Bounds { lower, upper }
}

fn merge_lists(state: Collector, used: HostMinutes) -> Summary {
  spec source = Source.lists(used)
  claim result.ceiling == source.cutoffs(state)
  claim every path: Text { result.lower(path) == source.least(state, path) }
  claim every path: Text { result.upper(path) == source.most(state, path) }
  claim every path: Text { result.keeps(path) == source.is_listed(state, path) }

  var merged = Summary()
  for at, each in used {
    invariant merged.total <= at * max_count
    invariant merged.ceiling == used[..at].sum(done => done.list(state).ceiling)
    invariant every path: Text {
      merged.lower(path) == used[..at].sum(done => done.list(state).lower(path))
    }

    invariant every path: Text {
      merged.upper(path) == used[..at].sum(done => done.list(state).upper(path))
    }

    invariant every path: Text {
      merged.keeps(path) == any done in 0..at { used[done].list(state).keeps(path) }
    }

    if state.list(each.host, each.number) is some(list) { merged.merge(list) }
  }

  merged
}
