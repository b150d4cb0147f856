// The count of a path that a question names, for `count` and `compare`.
import ./bounds { Entry, Order }
import ./collector { Collector }
import ./measure { Measure }
import ./selection { Selection }

pub spec fn is_count(entry: Entry, reported: Measure) -> Bool {
  reported.bears_out(entry)
    and reported.loses_little(entry)
    and entry.bounds.lower == reported.later.lower(reported.state, entry.name)
}

// One count is ahead of the other exactly if their bounds don't overlap.
pub spec fn is_comparison(left: Entry, right: Entry, order: Order, reported: Measure) -> Bool {
  is_count(left, reported)
    and is_count(right, reported)
    and (order == :ahead) == (left.bounds.lower > right.bounds.upper)
    and (order == :behind) == (right.bounds.lower > left.bounds.upper)
}

pub fn count(state: Collector, used: Selection, path: Text) -> Entry {
  proved require used.has_no_earlier()
  claim result.name == path and is_count(result, used.measure(state))

  found = used.later.bounds(state, path)
  proof measure.ceilings_are_limited(used.measure(state), found.upper - found.lower, 0)
  Entry { name: path, bounds: found }
}
