// What the reports say of each path's count or rise. The claims on answers use these terms.
import ./collector { Collector }
import ./source { Source }

// A path's requests in the `later` reports, less those in the `earlier` ones.
pub spec data Measure { state: Collector, later: Source, earlier: Source }

// The lowest and the highest values that the reports allow.
pub spec fn Measure.least(self, path: Text) -> Int {
  @later.least(@state, path) - @earlier.most(@state, path)
}

pub spec fn Measure.most(self, path: Text) -> Int {
  @later.most(@state, path) - @earlier.least(@state, path)
}

// The same, for a path that no host listed.
pub spec fn Measure.least_unlisted(self) -> Int { -@earlier.cutoffs(@state) }

pub spec fn Measure.most_unlisted(self) -> Int { @later.cutoffs(@state) }

pub spec fn Measure.is_listed(self, path: Text) -> Bool {
  @later.is_listed(@state, path) or @earlier.is_listed(@state, path)
}

// No path had to be forgotten.
pub spec fn Measure.fits(self) -> Bool { @later.fits(@state) and @earlier.fits(@state) }

pub spec fn Measure.requests(self) -> Int { @later.requests(@state) + @earlier.requests(@state) }

// How many of the requests that were listed for a path may be lost by forgetting it.
pub spec fn Measure.allowance(self) -> Int { @requests() / (@state.capacity + 1) }

// How far apart a path's bounds may be: what the hosts cut, and what forgetting can add to that.
pub spec fn Measure.margin(self) -> Int {
  opaque

  @most_unlisted() - @least_unlisted() + @allowance()
}

// `later` and `earlier` are the ceilings of the sources' summaries.
pub proof fn ceilings_are_limited(reported: Measure, later: Int, earlier: Int) {
  spec state = reported.state
  spec shares = state.capacity + 1

  require (later - reported.later.cutoffs(state)) * shares <= reported.later.requests(state)
  require (earlier - reported.earlier.cutoffs(state)) * shares <= reported.earlier.requests(state)

  claim later + earlier <= reported.margin()
}
