// What the reports say of each path's count or rise. The claims on answers use these terms.
import ./collector { Collector }
import ./source { Source }

// A path's requests in the `later` reports, less those in the `earlier` ones if there are any.
pub spec data Measure { state: Collector, later: Source, earlier: Source? }

// The lowest and the highest values that the reports allow.
pub spec fn Measure.least(self, path: Text) -> Int {
  before = if @earlier is some(earlier) { earlier.most(@state, path) } else { 0 }
  @later.least(@state, path) - before
}

pub spec fn Measure.most(self, path: Text) -> Int {
  before = if @earlier is some(earlier) { earlier.least(@state, path) } else { 0 }
  @later.most(@state, path) - before
}

// The same, for a path that no host listed.
pub spec fn Measure.least_unlisted(self) -> Int {
  if @earlier is some(earlier) { -earlier.cutoffs(@state) } else { 0 }
}

pub spec fn Measure.most_unlisted(self) -> Int { @later.cutoffs(@state) }

pub spec fn Measure.is_listed(self, path: Text) -> Bool {
  @later.is_listed(@state, path) or (@earlier is some(earlier) and earlier.is_listed(@state, path))
}

// No path had to be forgotten.
pub spec fn Measure.fits(self) -> Bool {
  @later.fits(@state) and if @earlier is some(earlier) { earlier.fits(@state) } else { true }
}

pub spec fn Measure.requests(self) -> Int {
  @later.requests(@state) + if @earlier is some(earlier) { earlier.requests(@state) } else { 0 }
}

// How many of the requests that were listed for a path may be lost by forgetting it.
pub spec fn Measure.allowance(self) -> Int { @requests() / (@state.capacity + 1) }

// How far apart a path's bounds may be: what the hosts cut, and what forgetting can add to that.
pub spec fn Measure.margin(self) -> Int {
  opaque

  @most_unlisted() - @least_unlisted() + @allowance()
}

// `later` and `earlier` are the ceilings of the sources' summaries.
pub proof fn ceilings_are_limited(reported: Measure, later: Int, earlier: Int) {
  spec state = reported.state
  spec shares = state.capacity + 1

  require (later - reported.later.cutoffs(state)) * shares <= reported.later.requests(state)
  require if reported.earlier is some(from) {
    (earlier - from.cutoffs(state)) * shares <= from.requests(state)
  } else {
    earlier == 0
  }

  claim later + earlier <= reported.margin()
}
