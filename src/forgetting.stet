// Keeps a summary to a fixed number of paths.
part of summary

// The sum of the leads. Each request adds at most 1 to this, and raising `forgotten` uses it up,
// which is why forgetting can only cost so much.
pub spec fn Summary.leads(self) -> Int {
  claim result >= 0

  leads_of(@tallies)
}

spec fn leads_of(tallies: Map<Text, Tally>) -> Int {
  tallies.entry_list().sum(entry => entry.value.lead)
}

// Forgets the paths that can have been listed least, and raises `forgotten` and the ceiling to
// cover them. As in the Space-Saving algorithm, `forgotten` never passes total / (capacity + 1).
// Upper bounds would be no guide, since a high cutoff raises those of all the paths that it left
// out.
pub fn Summary.shrink(edit self, capacity: Size) {
  claim @size() == min((old self).size(), capacity)
  claim @total == old @total and @cutoffs == old @cutoffs
  claim every path: Text { @lower(path) <= (old self).lower(path) }
  claim every path: Text { @upper(path) >= (old self).upper(path) }
  claim every path: Text { @most_listed(path) >= (old self).most_listed(path) }
  claim every path: Text { not @keeps(path) or (old self).keeps(path) }
  claim (@forgotten - old @forgotten) * (capacity + 1) <= (old self).leads() - @leads()
  claim if (old self).size() <= capacity { identical(self, old self) }

  if @tallies.size <= capacity { return }

  // The highest surplus and the highest lead of the paths that are dropped.
  var surplus = 0, lead = 0
  dropped = weakest(@tallies, @tallies.size - capacity)
  for at, path in dropped {
    invariant every later in at..dropped.size { @tallies.has(dropped[later]) }
    invariant 0 <= surplus <= @total - @ceiling and 0 <= lead <= @total - @forgotten
    invariant @ceiling + surplus <= @cutoffs + @forgotten + lead

    // Each path is either untouched, or will be covered.
    invariant every other: Text {
      if @tallies.has(other) {
        @tallies.get(other) == (old @tallies).get(other)
      } else {
        (old self).upper(other) <= @ceiling + surplus
          and (old self).most_listed(other) <= @forgotten + lead
      }
    }

    // The path that had that lead is gone, and those that will be kept are at least as strong.
    invariant leads_of(@tallies) + lead <= (old self).leads()
    invariant every other, tally in @tallies { dropped.has(other) or lead <= tally.lead }

    invariant every done in 0..at { not @tallies.has(dropped[done]) }
    invariant lowers_of(@tallies) <= @total

    weak = @tallies[path]
    surplus = max(surplus, weak.surplus)
    lead = max(lead, weak.lead)
    @tallies.swap_remove(path)
  }

  // Otherwise each minute would keep the room that its longest report needed.
  if dropped.size > capacity { @tallies.shrink_to_fit() }

  spec kept = @tallies
  prove every _, tally in kept { lead <= tally.lead }
  @ceiling += surplus
  @forgotten += lead
  for _, edit tally in @tallies {
    tally.surplus -= surplus
    tally.lead -= lead
  }

  proof lowering_uses_leads(kept, @tallies, lead)

  // Nothing changes for the paths that were kept.
  prove every path: Text { @tallies.has(path) == kept.has(path) }
  prove every path: Text {
    if kept.has(path) {
      @tallies[path].surplus == kept[path].surplus - surplus
        and @tallies[path].lead == kept[path].lead - lead
    }
  }
}

proof fn lowering_uses_leads(before: Map<Text, Tally>, after: Map<Text, Tally>, lead: Int) {
  require after.size == before.size
  require every at, entry in before.entry_list() {
    after.entry_list()[at].value.lead == entry.value.lead - lead
  }

  claim leads_of(after) == leads_of(before) - lead * before.size
}

// Part of a tally, and its position in the map.
data Candidate { lead: Int, lower: Int, at: Int }

fn weakest(tallies: Map<Text, Tally>, count: Int) -> List<Text> {
  require 0 < count <= tallies.size
  claim result.size == count and result.all_distinct(path => path)
  claim every path in result { tallies.has(path) }
  claim every other, tally in tallies {
    result.has(other) or every path in result { tallies[path].lead <= tally.lead }
  }

  var order = List.filled_by(tallies.size, at => {
    Candidate { lead: tallies.value_at(at).lead, lower: tallies.value_at(at).lower, at }
  })

  sort_first(edit order, count, (a, b) => (a.lead, a.lower, a.at) < (b.lead, b.lower, b.at))
  order[..count].map(each => copy tallies.key_at(each.at))
}
