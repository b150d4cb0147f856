// What the reports say of each path's count or rise. The claims on answers use these terms.
import ./collector { Collector, Window }

// A path's requests in the `later` window, less those in the `earlier` one if there is one.
pub spec data Measure { state: Collector, later: Window, earlier: Window? }

// The lowest and the highest values that the reports allow.
pub spec fn Measure.least(self, path: Text) -> Int {
  before = if @earlier is some(earlier) { @state.most(earlier, path) } else { 0 }
  @state.least(@later, path) - before
}

pub spec fn Measure.most(self, path: Text) -> Int {
  before = if @earlier is some(earlier) { @state.least(earlier, path) } else { 0 }
  @state.most(@later, path) - before
}

// The same, for a path that no host listed.
pub spec fn Measure.least_unlisted(self) -> Int {
  if @earlier is some(earlier) { -@state.cutoffs(earlier) } else { 0 }
}

pub spec fn Measure.most_unlisted(self) -> Int { @state.cutoffs(@later) }

// No path had to be forgotten.
pub spec fn Measure.fits(self) -> Bool {
  @state.fits(@later) and if @earlier is some(earlier) { @state.fits(earlier) } else { true }
}
