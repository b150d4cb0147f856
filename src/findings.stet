// What each kind of question finds. Each has a module that works it out and says what's true of it.
import ./bounds { Entry, Order }
import ./breakdown
import ./choice
import ./collector { Collector }
import ./counts
import ./leaders
import ./question { Question, Topic }
import ./ranking { Ranking }
import ./sections
import ./selection { Selection }

pub type Findings =
  | count(Entry)
  | section(Entry)
  | compare(Entry, Entry, Order)
  | top(Ranking)
  | risers(Ranking)
  | where(Ranking)

pub spec fn Findings.are_about(self, topic: Topic) -> Bool {
  match topic {
    :count(path) => self is :count(entry) and entry.name == path
    :section(prefix) => self is :section(entry) and entry.name == prefix
    :compare(a, b) => self is :compare(left, right, _) and left.name == a and right.name == b
    :top => self is :top(_)
    :risers => self is :risers(_)
    :where(_) => self is :where(_)
  }
}

// They follow from the reports that were `used`.
pub spec fn Findings.are_right(self, asked: Question, state: Collector, used: Selection) -> Bool {
  reported = used.measure(state)
  limit = asked.scope.limit
  match self {
    :count(entry) => counts.is_count(entry, reported)
    :section(entry) => sections.is_section(entry, state, used.later)
    :compare(left, right, order) => counts.is_comparison(left, right, order, reported)
    :top(ranked) => leaders.is_top(ranked, reported, limit)
    :risers(ranked) => leaders.is_risers(ranked, reported, limit)
    :where(ranked) => asked.topic is :where(path)
      and breakdown.is_breakdown(ranked, state, used.hosts, used.window, path, limit)
  }
}

// The rows that are about single paths.
pub spec fn Findings.path_rows(self) -> [Entry] {
  match self {
    :count(entry) => [entry]
    :compare(left, right, _) => [left, right]
    :top(ranked) | :risers(ranked) => ranked.leaders
    :section(_) | :where(_) => []
  }
}

// The ranking of paths, if there is one.
pub spec fn Findings.path_ranking(self) -> Ranking? {
  match self {
    :count(_) | :section(_) | :compare(_, _, _) | :where(_) => none
    :top(ranked) | :risers(ranked) => ranked
  }
}

pub fn Findings.new(asked: Question, state: Collector, used: Selection) -> Findings {
  proved require choice.are_positions(used.hosts, state.hosts.size)
  proved require used.has_reports_for(asked, state)
    and (state.host_paths > 0 or not asked.needs_lists())
  claim result.are_about(asked.topic)
  claim result.are_right(asked, state, used)

  limit = asked.scope.limit
  match asked.topic {
    :count(path) => :count(counts.count(state, used, path))
    :section(prefix) => :section(sections.count(state, used.later, prefix))
    :compare(left_path, right_path) => {
      left = counts.count(state, used, left_path)
      right = counts.count(state, used, right_path)
      :compare(left, right, left.bounds.compare(right.bounds))
    }
    :top => :top(leaders.top(state, used, limit))
    :risers => :risers(leaders.risers(state, used, limit))
    :where(path) => :where(breakdown.rank_hosts(state, used.hosts, used.window, path, limit))
  }
}
