// What is known about a number. Both ends are included.
pub data Bounds { lower: Int, upper: Int }

pub spec fn Bounds.has(self, value: Int) -> Bool { @lower <= value <= @upper }

pub spec fn Bounds.covers(self, inner: Bounds) -> Bool {
  @lower <= inner.lower and inner.upper <= @upper
}

pub data Entry { name: Text, bounds: Bounds }

pub type Order = ahead | behind | overlap

pub fn Bounds.is_ahead_of(self, other: Bounds) -> Bool { @lower > other.upper }

pub fn Bounds.compare(self, other: Bounds) -> Order {
  claim (result == :overlap) == (@lower <= other.upper and other.lower <= @upper)

  // Whatever the true values are, an order that is declared is right.
  claim every mine: Int {
    every theirs: Int {
      if @has(mine) and other.has(theirs) {
        (result != :ahead or mine > theirs) and (result != :behind or mine < theirs)
      }
    }
  }

  if @is_ahead_of(other) { :ahead } else if other.is_ahead_of(self) { :behind } else { :overlap }
}

// Bounds for every name. `rest` is for each one that isn't `named`.
pub data Estimates { named: Map<Text, Bounds>, rest: Bounds }

pub spec fn Estimates.for_name(self, name: Text) -> Bounds { @named.get(name) else @rest }
