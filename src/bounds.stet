// What is known about a number. Both ends are included.
pub data Bounds { lower: Int, upper: Int }

pub spec fn Bounds.has(self, value: Int) -> Bool { @lower <= value <= @upper }

pub spec fn Bounds.covers(self, inner: Bounds) -> Bool {
  @lower <= inner.lower and inner.upper <= @upper
}

pub data Entry { path: Text, bounds: Bounds }
