// Picks the leading paths, and says how certain the place of each one is.
part rank_proofs

import ./bounds { Bounds, Entry, Estimates }
import ./partial_sort { sort_first }

// The places that a path could really have, counting from 1. It has no `worst` if a path that isn't
// shown could match it, since there may be any number of those.
pub data Rank { best: Int, worst: Int? }

// `others` is for each path that isn't a leader.
pub data Ranking { leaders: List<Entry>, others: Bounds }

// By lower bound and then by upper bound, highest first, and then by path.
pub spec fn are_in_order(entries: [Entry]) -> Bool {
  every at, entry in entries {
    every above in entries[..at] {
      if above.bounds.lower != entry.bounds.lower {
        above.bounds.lower > entry.bounds.lower
      } else if above.bounds.upper != entry.bounds.upper {
        above.bounds.upper > entry.bounds.upper
      } else {
        above.path <= entry.path
      }
    }
  }
}

// The leaders are the known paths with the highest lower bounds, and as many as the limit allows.
pub spec fn Ranking.has_strongest(self, estimates: Estimates, limit: Int) -> Bool {
  @leaders.size == min(limit, estimates.known.size)
    and (every leader in @leaders { estimates.known.get(leader.path) == leader.bounds })
    and every path, bounds in estimates.known {
      @shows(path) or every leader in @leaders { leader.bounds.lower >= bounds.lower }
    }
}

// Takes the `limit` paths with the highest lower bounds.
pub fn Ranking.of(take estimates: Estimates, limit: Size) -> Ranking {
  claim result.has_strongest(estimates, limit)
  claim result.leaders.all_distinct(leader => leader.path) and are_in_order(result.leaders)
  claim result.leaders.size == limit or every path, _ in estimates.known { result.shows(path) }
  claim every path: Text {
    result.shows(path) or result.others.covers(estimates.for_path(path))
  }

  // `others` is no wider than it has to be.
  claim result.others.lower == estimates.rest.lower or any path, bounds in estimates.known {
    not result.shows(path) and result.others.lower == bounds.lower
  }

  claim result.others.upper == estimates.rest.upper or any path, bounds in estimates.known {
    not result.shows(path) and result.others.upper == bounds.upper
  }

  Estimates { known, rest } = take estimates
  var others = rest
  var entries = leaders_first(known, limit)
  shown = min(limit, entries.size)
  for at in shown..entries.size {
    invariant others.covers(rest)
    invariant every done in shown..at { others.covers(entries[done].bounds) }

    others.lower = min(others.lower, entries[at].bounds.lower)
    others.upper = max(others.upper, entries[at].bounds.upper)
  }

  entries.truncate(shown)
  Ranking { leaders: entries, others }
}

fn leaders_first(take known: Map<Text, Bounds>, limit: Size) -> List<Entry> {
  claim result.size == known.size and result.all_distinct(entry => entry.path)
  claim every entry in result { known.get(entry.path) == entry.bounds }
  claim every path, _ in known {
    any entry in result { entry.path == path }
  }

  claim are_in_order(result[..min(limit, result.size)])
  claim every at, entry in result {
    every above in 0..min(at, limit) { result[above].bounds.lower >= entry.bounds.lower }
  }

  var entries = List<Entry>()
  for (path, bounds) in take known.into_list() { entries.push(Entry { path, bounds }) }
  sort_first(edit entries, limit, (a, b) => {
    (b.bounds.lower, b.bounds.upper, a.path[..]) < (a.bounds.lower, a.bounds.upper, b.path[..])
  })

  entries
}

pub spec fn Ranking.shows(self, path: Text) -> Bool {
  any leader in @leaders { leader.path == path }
}

// Returns the rank of a leader that has these bounds.
pub fn Ranking.rank(self, own: Bounds) -> Rank {
  ahead = @leaders.count(other => other.bounds.is_ahead_of(own))
  not_behind = @leaders.count(other => not own.is_ahead_of(other.bounds))
  Rank { best: ahead + 1, worst: if own.is_ahead_of(@others) { not_behind } else { none } }
}
