// The rankings of paths, for `top` and `risers`.
import ./collector { Collector }
import ./measure { Measure }
import ./ranking { Ranking }
import ./selection { Selection }

// The rows are the strongest of the paths that are stored, and as many as the limit allows.
pub spec fn is_top(ranked: Ranking, reported: Measure, limit: Int) -> Bool {
  ranked.has_strongest(reported.later.summarize(reported.state).estimates(), limit)
    and follows_reports(ranked, reported, limit)
    and (every row in ranked.leaders { reported.loses_little(row) })
    and shows_busiest(ranked, reported, limit)
}

pub spec fn is_risers(ranked: Ranking, reported: Measure, limit: Int) -> Bool {
  after = reported.later.summarize(reported.state)
  ranked.has_strongest(after.rises_since(reported.earlier.summarize(reported.state)), limit)
    and follows_reports(ranked, reported, limit)
}

// What is stored could be the wrong paths, so the reports have to bear a ranking out too. Its rows
// are different paths, in order, and each was on some host's list.
pub spec fn follows_reports(ranked: Ranking, reported: Measure, limit: Int) -> Bool {
  ranked.leaders.all_distinct(row => row.name)
    and ranking.are_in_order(ranked.leaders)
    and (every row in ranked.leaders { reported.is_listed(row.name) and reported.bears_out(row) })
    and (every path: Text {
      ranked.shows(path) or reported.is_within(ranked.others, path)
    })
    and (not reported.fits() or has_exact_others(ranked, reported))
    and leaves_out_fairly(ranked, reported, limit)
    and hides_nothing_large(ranked, reported, limit)
}

// The reports allow each end of `others` for some path that has no row.
spec fn has_exact_others(ranked: Ranking, reported: Measure) -> Bool {
  (ranked.others.lower == reported.least_unlisted() or any path: Text {
    not ranked.shows(path) and ranked.others.lower == reported.least(path)
  })
    and (ranked.others.upper == reported.most_unlisted() or any path: Text {
      not ranked.shows(path) and ranked.others.upper == reported.most(path)
    })
}

// A listed path has no row only if the rows are full. If no path had to be forgotten, every row is
// also at least as strong.
spec fn leaves_out_fairly(ranked: Ranking, reported: Measure, limit: Int) -> Bool {
  every path: Text {
    if reported.is_listed(path) and not ranked.shows(path) {
      if reported.fits() {
        ranked.leaders.size == limit
          and every leader in ranked.leaders { leader.bounds.lower >= reported.least(path) }
      } else {
        ranked.leaders.size >= min(limit, reported.state.capacity)
      }
    }
  }
}

// A path that has no row is at most the margin above zero, or above the weakest of `limit` rows.
spec fn hides_nothing_large(ranked: Ranking, reported: Measure, limit: Int) -> Bool {
  ranked.others.upper <= reported.margin()
    or (ranked.leaders.size == limit and every leader in ranked.leaders {
      ranked.others.upper <= leader.bounds.lower + reported.margin()
    })
}

// A path that has no row was listed at most the allowance above zero, or above the weakest of
// `limit` rows. The cutoffs play no part.
spec fn shows_busiest(ranked: Ranking, reported: Measure, limit: Int) -> Bool {
  every path: Text {
    ranked.shows(path)
      or reported.least(path) <= reported.allowance()
      or (ranked.leaders.size == limit and every leader in ranked.leaders {
        reported.least(path) <= leader.bounds.lower + reported.allowance()
      })
  }
}

pub fn top(state: Collector, used: Selection, limit: Size) -> Ranking {
  proved require used.has_no_earlier()
  claim is_top(result, used.measure(state), limit)

  merged = used.later.summarize(state)
  proof measure.ceilings_are_limited(used.measure(state), merged.ceiling, 0)
  Ranking.of(merged.estimates(), limit)
}

pub fn risers(state: Collector, used: Selection, limit: Size) -> Ranking {
  claim is_risers(result, used.measure(state), limit)

  earlier = used.earlier.summarize(state)
  later = used.later.summarize(state)
  proof measure.ceilings_are_limited(used.measure(state), later.ceiling, earlier.ceiling)
  Ranking.of(later.rises_since(earlier), limit)
}
