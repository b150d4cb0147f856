// Helpers for the other tests.
import ./bounds { Bounds }
import ./report { Count, Report }

pub fn between(lower: Int, upper: Int) -> Bounds { Bounds { lower, upper } }

// A report that left out one path, whose count is `cutoff`.
pub fn listing(take counts: List<(Text, Count)>, cutoff: Count = 0) -> Report {
  total = counts.sum(((_, count)) => Int(count)) + cutoff
  Report(total, cutoff, Map.of_pairs(counts)) catch reason { panic("a bad sample: {reason}") }
}
