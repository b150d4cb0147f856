// What the reports say of each path's count or rise. The claims on answers use these terms.
import ./collector { Collector, Window }

// A path's requests in the `later` window, less those in the `earlier` one if there is one.
pub spec data Measure { state: Collector, later: Window, earlier: Window? }

// The lowest and the highest values that the reports allow.
pub spec fn Measure.least(self, path: Text) -> Int {
  before = if @earlier is some(earlier) { @state.most(earlier, path) } else { 0 }
  @state.least(@later, path) - before
}

pub spec fn Measure.most(self, path: Text) -> Int {
  before = if @earlier is some(earlier) { @state.least(earlier, path) } else { 0 }
  @state.most(@later, path) - before
}

// The same, for a path that no host listed.
pub spec fn Measure.least_unlisted(self) -> Int {
  if @earlier is some(earlier) { -@state.cutoffs(earlier) } else { 0 }
}

pub spec fn Measure.most_unlisted(self) -> Int { @state.cutoffs(@later) }

pub spec fn Measure.is_listed(self, path: Text) -> Bool {
  @state.is_listed(@later, path) or (@earlier is some(earlier) and @state.is_listed(earlier, path))
}

// No path had to be forgotten.
pub spec fn Measure.fits(self) -> Bool {
  @state.fits(@later) and if @earlier is some(earlier) { @state.fits(earlier) } else { true }
}

// How far apart a path's bounds may be: what the hosts cut, and what forgetting can add to that.
pub spec fn Measure.widest(self) -> Int {
  opaque

  before = if @earlier is some(earlier) { @state.requests(earlier) } else { 0 }
  @most_unlisted() - @least_unlisted() + (before + @state.requests(@later)) / (@state.capacity + 1)
}

// `later` and `earlier` are the ceilings of the windows' summaries.
pub proof fn ceilings_are_limited(reported: Measure, later: Int, earlier: Int) {
  spec state = reported.state
  spec shares = state.capacity + 1

  require (later - state.cutoffs(reported.later)) * shares <= state.requests(reported.later)
  require if reported.earlier is some(window) {
    (earlier - state.cutoffs(window)) * shares <= state.requests(window)
  } else {
    earlier == 0
  }

  claim later + earlier <= reported.widest()
}
