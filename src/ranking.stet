// Picks the leading paths or hosts, and says how certain the place of each one is.
part rank_proofs

import ./bounds { Bounds, Entry, Estimates }
import ./partial_sort { sort_first }

// The places that a name could really have, counting from 1. It has no `worst` if a name that isn't
// shown could match it, since there may be any number of those.
pub data Rank { best: Int, worst: Int? }

// `others` is for each name that isn't a leader.
pub data Ranking { leaders: List<Entry>, others: Bounds }

// By lower bound and then by upper bound, highest first, and then by name.
pub spec fn are_in_order(entries: [Entry]) -> Bool {
  every at, entry in entries {
    every above in entries[..at] {
      if above.bounds.lower != entry.bounds.lower {
        above.bounds.lower > entry.bounds.lower
      } else if above.bounds.upper != entry.bounds.upper {
        above.bounds.upper > entry.bounds.upper
      } else {
        above.name <= entry.name
      }
    }
  }
}

// The leaders are the named ones with the highest lower bounds, and as many as the limit allows.
pub spec fn Ranking.has_strongest(self, estimates: Estimates, limit: Int) -> Bool {
  @leaders.size == min(limit, estimates.named.size)
    and (every leader in @leaders { estimates.named.get(leader.name) == leader.bounds })
    and every name, bounds in estimates.named {
      @shows(name) or every leader in @leaders { leader.bounds.lower >= bounds.lower }
    }
}

// Takes the `limit` names with the highest lower bounds.
pub fn Ranking.of(take estimates: Estimates, limit: Size) -> Ranking {
  claim result.has_strongest(estimates, limit)
  claim result.leaders.all_distinct(leader => leader.name) and are_in_order(result.leaders)
  claim result.leaders.size == limit or every name, _ in estimates.named { result.shows(name) }
  claim every name: Text {
    result.shows(name) or result.others.covers(estimates.for_name(name))
  }

  // `others` is no wider than it has to be.
  claim result.others.lower == estimates.rest.lower or any name, bounds in estimates.named {
    not result.shows(name) and result.others.lower == bounds.lower
  }

  claim result.others.upper == estimates.rest.upper or any name, bounds in estimates.named {
    not result.shows(name) and result.others.upper == bounds.upper
  }

  Estimates { named, rest } = take estimates
  var others = rest
  var entries = leaders_first(named, limit)
  shown = min(limit, entries.size)
  for at in shown..entries.size {
    invariant others.covers(rest)
    invariant every done in shown..at { others.covers(entries[done].bounds) }

    others.lower = min(others.lower, entries[at].bounds.lower)
    others.upper = max(others.upper, entries[at].bounds.upper)
  }

  entries.truncate(shown)
  Ranking { leaders: entries, others }
}

fn leaders_first(take named: Map<Text, Bounds>, limit: Size) -> List<Entry> {
  claim result.size == named.size and result.all_distinct(entry => entry.name)
  claim every entry in result { named.get(entry.name) == entry.bounds }
  claim every name, _ in named {
    any entry in result { entry.name == name }
  }

  claim are_in_order(result[..min(limit, result.size)])
  claim every at, entry in result {
    every above in 0..min(at, limit) { result[above].bounds.lower >= entry.bounds.lower }
  }

  var entries = List<Entry>()
  for (name, bounds) in take named.into_list() { entries.push(Entry { name, bounds }) }
  sort_first(edit entries, limit, (a, b) => {
    (b.bounds.lower, b.bounds.upper, a.name[..]) < (a.bounds.lower, a.bounds.upper, b.name[..])
  })

  entries
}

pub spec fn Ranking.shows(self, name: Text) -> Bool {
  any leader in @leaders { leader.name == name }
}

// Returns the rank of a leader that has these bounds.
pub fn Ranking.rank(self, own: Bounds) -> Rank {
  ahead = @leaders.count(other => other.bounds.is_ahead_of(own))
  not_behind = @leaders.count(other => not own.is_ahead_of(other.bounds))
  Rank { best: ahead + 1, worst: if own.is_ahead_of(@others) { not_behind } else { none } }
}
