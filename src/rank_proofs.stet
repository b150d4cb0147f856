// What a rank guarantees. answer.stet and truth.stet apply these lemmas to real answers.
part of ranking

// Every name's value is within the bounds that the ranking gives it.
pub spec fn Ranking.admits(self, value: fn(Text) -> Int) -> Bool {
  (every leader in @leaders { leader.bounds.has(value(leader.name)) })
    and every name: Text { @shows(name) or @others.has(value(name)) }
}

// However ties are broken, these values give the leader a place that is within its rank.
pub spec fn Ranking.is_within_rank(self, leader: Entry, value: fn(Text) -> Int) -> Bool {
  rank = @rank(leader.bounds)
  if rank.best > 1 + @leaders.count(other => value(other.name) > value(leader.name)) {
    return false
  }

  worst = rank.worst else return true
  @leaders.count(other => value(other.name) >= value(leader.name)) <= worst
    and every name: Text { @shows(name) or value(name) < value(leader.name) }
}

pub proof fn ranks_hold(ranking: Ranking, leader: Entry, value: fn(Text) -> Int) {
  require ranking.leaders.has(leader) and ranking.admits(value)
  claim ranking.is_within_rank(leader, value)
}

// Ranks never put a leader ahead of another name whose bounds overlap its own.
pub spec fn Ranking.orders_no_overlap(self) -> Bool {
  every first in @leaders {
    if @rank(first.bounds).worst is some(worst) {
      first.bounds.lower > @others.upper and every second in @leaders {
        worst >= @rank(second.bounds).best or first.bounds.lower > second.bounds.upper
      }
    }
  }
}

// A place that can't be in doubt is declared certain.
pub spec fn Ranking.declares_clear_places(self) -> Bool {
  every row, leader in @leaders {
    rank = @rank(leader.bounds)
    if @stands_clear(row, leader.bounds) { rank.best == row + 1 and rank.worst == row + 1 }
  }
}

pub proof fn ranks_follow_bounds(ranking: Ranking) {
  require every leader in ranking.leaders { leader.bounds.lower <= leader.bounds.upper }
  require are_in_order(ranking.leaders)
  claim ranking.orders_no_overlap() and ranking.declares_clear_places()

  prove every row, leader in ranking.leaders {
    if ranking.stands_clear(row, leader.bounds) {
      ranking.rank(leader.bounds).best == row + 1 and ranking.rank(leader.bounds).worst == row + 1
    }
  } by {
    clear_places_are_certain(ranking, row, leader.bounds)
  }
}

// The leader in this row is ahead of `others`, and its bounds overlap no other leader's.
pub spec fn Ranking.stands_clear(self, row: Int, own: Bounds) -> Bool {
  own.lower > @others.upper and every at, other in @leaders {
    at == row or own.lower > other.bounds.upper or other.bounds.lower > own.upper
  }
}

proof fn clear_places_are_certain(ranking: Ranking, row: Int, own: Bounds) {
  require 0 <= row < ranking.leaders.size and ranking.leaders[row].bounds == own
  require every leader in ranking.leaders { leader.bounds.lower <= leader.bounds.upper }
  require are_in_order(ranking.leaders) and ranking.stands_clear(row, own)
  claim ranking.rank(own).best == row + 1 and ranking.rank(own).worst == row + 1
}
