// What the reports say of each path's count or rise. The claims on answers use these terms.
import ./bounds { Bounds, Entry }
import ./collector { Collector }
import ./source { Source }

// A path's requests in the `later` reports, less those in the `earlier` ones.
pub spec data Measure { state: Collector, later: Source, earlier: Source }

// The lowest and the highest values that the reports allow.
pub spec fn Measure.least(self, path: Text) -> Int {
  @later.least(@state, path) - @earlier.most(@state, path)
}

pub spec fn Measure.most(self, path: Text) -> Int {
  @later.most(@state, path) - @earlier.least(@state, path)
}

// The same, for a path that no host listed.
pub spec fn Measure.least_unlisted(self) -> Int { -@earlier.cutoffs(@state) }

pub spec fn Measure.most_unlisted(self) -> Int { @later.cutoffs(@state) }

pub spec fn Measure.is_listed(self, path: Text) -> Bool {
  @later.is_listed(@state, path) or @earlier.is_listed(@state, path)
}

// No path had to be forgotten.
pub spec fn Measure.fits(self) -> Bool { @later.fits(@state) and @earlier.fits(@state) }

pub spec fn Measure.requests(self) -> Int { @later.requests(@state) + @earlier.requests(@state) }

// How many of the requests that were listed for a path may be lost by forgetting it.
pub spec fn Measure.allowance(self) -> Int { @requests() / (@state.capacity + 1) }

// How far apart a path's bounds may be: what the hosts cut, and what forgetting can add to that.
pub spec fn Measure.margin(self) -> Int {
  opaque

  @most_unlisted() - @least_unlisted() + @allowance()
}

// The bounds admit every count or rise for the path that the reports allow.
pub spec fn Measure.is_within(self, bounds: Bounds, path: Text) -> Bool {
  bounds.lower <= @least(path) and @most(path) <= bounds.upper
}

// A path's row admits all that the reports allow. However much was forgotten, its bounds are at
// most the margin apart, and if nothing was, they're exact.
pub spec fn Measure.bears_out(self, row: Entry) -> Bool {
  @is_within(row.bounds, row.name)
    and 0 <= row.bounds.upper - row.bounds.lower <= @margin()
    and (not @fits()
      or (row.bounds.lower == @least(row.name) and row.bounds.upper == @most(row.name)))
}

// However high the cutoffs, the row's count is at most the allowance below what was listed.
pub spec fn Measure.loses_little(self, row: Entry) -> Bool {
  @least(row.name) - row.bounds.lower <= @allowance()
}

// `later` and `earlier` are the ceilings of the sources' summaries.
pub proof fn ceilings_are_limited(reported: Measure, later: Int, earlier: Int) {
  spec state = reported.state
  spec shares = state.capacity + 1

  require (later - reported.later.cutoffs(state)) * shares <= reported.later.requests(state)
  require (earlier - reported.earlier.cutoffs(state)) * shares <= reported.earlier.requests(state)

  claim later + earlier <= reported.margin()
}
