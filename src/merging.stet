// Adds one summary to another.
part of summary

// It's what merging these summaries gives.
pub spec fn Summary.is_sum_of(self, summaries: [Summary]) -> Bool {
  @total == summaries.sum(each => each.total)
    and @ceiling == summaries.sum(each => each.ceiling)
    and (every path: Text { @lower(path) == summaries.sum(each => each.lower(path)) })
    and (every path: Text { @upper(path) == summaries.sum(each => each.upper(path)) })
    and (every path: Text {
      @keeps(path) == any each in summaries { each.keeps(path) }
    })
    and every each in summaries { each.size() <= @size() }
}

// Adds the other summary's requests to this one's. No precision is lost.
pub fn Summary.merge(edit self, other: Summary) {
  proved require @total + other.total <= max_total
  claim @total == old @total + other.total and @ceiling == old @ceiling + other.ceiling
  claim @forgotten == old @forgotten + other.forgotten and @cutoffs == old @cutoffs + other.cutoffs
  claim @size() >= max((old self).size(), other.size())
  claim @leads() <= (old self).leads() + other.leads()
  claim every path: Text {
    @keeps(path) == ((old self).keeps(path) or other.keeps(path))
  }

  claim every path: Text { @lower(path) == (old self).lower(path) + other.lower(path) }
  claim every path: Text { @upper(path) == (old self).upper(path) + other.upper(path) }
  claim every path: Text {
    @most_listed(path) == (old self).most_listed(path) + other.most_listed(path)
  }

  for path, added in other.tallies {
    invariant leads_of(@tallies) + _rest.entry_list().sum(entry => entry.value.lead)
      <= (old self).leads() + other.leads()
    invariant lowers_of(@tallies) + _rest.entry_list().sum(entry => entry.value.lower)
      <= @total + other.total
    invariant every each: Text {
      if other.tallies.get(each) is some(theirs) and not _rest.has(each) {
        mine = (old @tallies).get(each) else Tally {}
        @tallies.get(each) is some(sum)
          and sum.lower == mine.lower + theirs.lower
          and sum.surplus == mine.surplus + theirs.surplus
          and sum.lead == mine.lead + theirs.lead
      } else {
        @tallies.get(each) == (old @tallies).get(each)
      }
    }

    edit tally = @tallies.get_or_insert(path, Tally {})
    tally.lower += added.lower
    tally.surplus += added.surplus
    tally.lead += added.lead
  }

  prove every path: Text {
    @tallies.has(path) == ((old self).keeps(path) or other.keeps(path))
  }

  @total += other.total
  @ceiling += other.ceiling
  @forgotten += other.forgotten
  @cutoffs = proof_only(@cutoffs + other.cutoffs)
  prove @tallies.size >= (old self).size() by { size_is_at_most(old self, @tallies.keys()) }
  prove @tallies.size >= other.size() by { size_is_at_most(other, @tallies.keys()) }
}
