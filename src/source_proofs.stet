// Carries what minute.stet claims of one minute's summary over to the sum of a source's summaries.
part of source

// A sum over a source's summaries is one over its minutes, or over its lists.
proof fn sum_by_case(from: Source, state: Collector, part: fn(Summary) -> Int) {
  claim from.summaries(state).sum(each => part(each)) == match from {
    :fleet(window) => window.minutes().sum(number => part(state.merged(number)))
    :lists(used) => used.sum(each => part(each.list(state)))
  }
}

proof fn totals_follow_reports(from: Source, state: Collector) {
  claim if from is :fleet(window) {
    window.minutes().sum(number => state.merged(number).total) == from.requests(state)
  }

  claim 0 <= from.requests(state) <= summary.max_total

  if from is :fleet(window) {
    prove every number in window.minutes() {
      state.merged(number).total == minute.requests(state.reports(number))
    }

    prove every number in window.minutes() { state.merged(number).total <= max_hosts * max_count }
    prove window.minutes().sum(number => state.merged(number).total)
      <= window.minutes().size * max_hosts * max_count
  }
}

proof fn first_totals_fit(summaries: [Summary], at: Int) {
  require 0 <= at < summaries.size
  claim summaries[..at].sum(each => each.total) + summaries[at].total
    <= summaries.sum(each => each.total)
}

// The most that forgetting can have taken off a count. A host's own list forgets nothing.
spec fn Source.forgotten(self, state: Collector) -> Int {
  match self {
    :fleet(window) => window.minutes().sum(number => state.merged(number).forgotten)
    :lists(_) => 0
  }
}

proof fn scaled_sum(numbers: [Int], part: fn(Int) -> Int, whole: fn(Int) -> Int, scale: Int) {
  require every number in numbers { part(number) * scale <= whole(number) }
  claim numbers.sum(number => part(number)) * scale <= numbers.sum(number => whole(number))
}

proof fn ceilings_follow_reports(from: Source, state: Collector) {
  spec ceiling = from.summaries(state).sum(each => each.ceiling)
  claim ceiling <= from.cutoffs(state) + from.forgotten(state)
  claim from.forgotten(state) * (state.capacity + 1) <= from.requests(state)
  claim if from.fits(state) { ceiling == from.cutoffs(state) }

  sum_by_case(from, state, each => each.ceiling)
  if from is :fleet(window) {
    prove every number in window.minutes() {
      state.merged(number).ceiling
        <= minute.cutoffs(state.reports(number)) + state.merged(number).forgotten
    }

    prove if from.fits(state) {
      every number in window.minutes() {
        state.merged(number).ceiling == minute.cutoffs(state.reports(number))
      }
    }

    scaled_sum(
      window.minutes(),
      number => state.merged(number).forgotten,
      number => minute.requests(state.reports(number)),
      state.capacity + 1,
    )
  }
}

pub proof fn bounds_follow_reports(from: Source, state: Collector, path: Text) {
  spec lower = from.lower(state, path)
  spec upper = from.upper(state, path)
  claim from.is_bounded_by(state, path, lower, upper)

  ceilings_follow_reports(from, state)
  prove upper - lower <= from.summaries(state).sum(each => each.ceiling)
  sum_by_case(from, state, each => each.lower(path))
  sum_by_case(from, state, each => each.upper(path))
  if from is :fleet(window) {
    minutes_follow_reports(state, window, path)
    prove lower == window.minutes().sum(number => state.merged(number).lower(path))
    prove upper == window.minutes().sum(number => state.merged(number).upper(path))
  }

  prove from.least(state, path) - lower <= from.forgotten(state)
}

proof fn minutes_follow_reports(state: Collector, window: Window, path: Text) {
  spec lower = window.minutes().sum(number => state.merged(number).lower(path))
  spec upper = window.minutes().sum(number => state.merged(number).upper(path))
  claim lower <= state.least(window, path) and state.most(window, path) <= upper
  claim state.least(window, path) - lower <= Source.fleet(window).forgotten(state)
  claim if state.fits(window) {
    lower == state.least(window, path) and upper == state.most(window, path)
  }

  prove every number in window.minutes() {
    state.merged(number).lower(path) <= minute.least(state.reports(number), path)
  }

  prove every number in window.minutes() {
    minute.most(state.reports(number), path) <= state.merged(number).upper(path)
  }

  prove every number in window.minutes() {
    minute.least(state.reports(number), path)
      <= state.merged(number).lower(path) + state.merged(number).forgotten
  }

  prove if state.fits(window) {
    every number in window.minutes() {
      state.merged(number).lower(path) == minute.least(state.reports(number), path)
        and state.merged(number).upper(path) == minute.most(state.reports(number), path)
    }
  }
}

// Only listed paths are kept, and all of them are unless some minute had to forget.
pub proof fn summaries_keep_listed_paths(from: Source, state: Collector) {
  spec summaries = from.summaries(state)
  spec has_room = from.fits(state) or every each in summaries { each.size() < state.capacity }
  claim every each in summaries {
    every path: Text { not each.keeps(path) or from.is_listed(state, path) }
  }

  claim if has_room {
    every path: Text {
      not from.is_listed(state, path) or any each in summaries { each.keeps(path) }
    }
  }

  match from {
    :fleet(window) => {
      prove every number in window.first..window.end {
        identical(summaries[number - window.first], state.merged(number))
      }
    }
    :lists(used) => {
      prove every at, each in used { identical(summaries[at], each.list(state)) }
    }
  }
}
