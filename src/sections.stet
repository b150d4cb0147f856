// Bounds on the requests for a section, which is all the paths that start with a prefix.
//
// Ceilings are no help here, since any number of paths may be under them. So a section surely had
// its own paths' lower bounds, and may have had every request but the other paths' lower bounds.
// section_proofs.stet shows that those are the bounds that `count` gives, and that they're true.
part section_proofs

import ./bounds { Bounds, Entry }
import ./collector { Collector }
import ./source { Source }
import ./summary { Summary, Tally }

spec fn is_in_section(path: Text, prefix: Text) -> Bool { prefix.bytes.is_prefix_of(path.bytes) }

// The sum of a summary's lower bounds for the paths in a section, or else for those outside it.
spec fn stored_on_side(stored: Summary, prefix: Text, is_inside: Bool) -> Int {
  opaque

  claim stored.size() > 0 or result == 0

  lowers_on_side(stored.tallies.entry_list(), prefix, is_inside)
}

spec fn lowers_on_side(entries: [MapEntry<Text, Tally>], prefix: Text, is_inside: Bool) -> Int {
  entries.sum(entry => {
    if is_in_section(entry.key, prefix) == is_inside { entry.value.lower } else { 0 }
  })
}

// The same, for all of a source's summaries.
spec fn side_lower(from: Source, state: Collector, prefix: Text, is_inside: Bool) -> Int {
  from.summaries(state).sum(each => stored_on_side(each, prefix, is_inside))
}

pub spec fn is_section(entry: Entry, state: Collector, from: Source) -> Bool {
  requests = from.requests(state)
  entry.bounds.lower == side_lower(from, state, entry.name, is_inside: true)
    and entry.bounds.upper == requests - side_lower(from, state, entry.name, is_inside: false)
    and 0 <= entry.bounds.lower <= entry.bounds.upper <= requests
}

// Reads each summary's paths where they are, so it needs no memory.
pub fn count(state: Collector, from: Source, prefix: Text) -> Entry {
  claim result.name == prefix and is_section(result, state, from)

  Entry { name: prefix, bounds: from.add_bounds(state, each => bounds_in(each, prefix)) }
}

fn bounds_in(stored: Summary, prefix: Text) -> Bounds {
  claim result.lower == stored_on_side(stored, prefix, is_inside: true)
  claim result.upper == stored.total - stored_on_side(stored, prefix, is_inside: false)
  claim 0 <= result.lower <= result.upper <= stored.total

  var lower = 0, upper = stored.total
  for path, tally in stored.tallies {
    spec unread = _rest.entry_list()

    invariant 0 <= lower and lower + unread.sum(entry => entry.value.lower) <= upper <= stored.total
    invariant lower + lowers_on_side(unread, prefix, true) == stored_on_side(stored, prefix, true)
    invariant upper - lowers_on_side(unread, prefix, false)
      == stored.total - stored_on_side(stored, prefix, false)

    if path.starts_with(prefix) { lower += tally.lower } else { upper -= tally.lower }
  }

  Bounds { lower, upper }
}
