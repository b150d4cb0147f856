// Makes up traffic, and checks the server's replies against model.tests.
import server/scenarios { move_clock }
import ../main { with_fleet }
import ../model { Fact, ListSize, Model, Section, Traffic, exact_ranking, fleet, history, site }
import ./client { ask, minutes_ago, number, send }

with scenarios

type Age = Int where 0 <= it <= history
type Span = Int where 1 <= it <= history + 1
type PathIndex = Int where 0 <= it < 7
type PathCount = Int where 1 <= it <= 7

// A report may also be a minute too early or too late.
type ReportAge = Int where -1 <= it <= history + 1

table ClockChange | minutes: Int {
  stay            | 0
  tick            | 1
  skip            | 3
  leap            | 11
  slip_back       | -1
  step_back       | -4
  leap_back       | -11
}

// The clock changes, some reports arrive, and then an operator asks every kind of question. The
// first three reports arrive a second time, laid out differently.
data Round {
  clock: ClockChange,
  sent: [(ReportAge, Traffic); 8],
  minutes: Span,
  until: Age,
  risers_have_until: Bool,
  limit: PathCount,
  compared: (PathIndex, PathIndex),
  chosen: [Bool; 3],
  section: Section,
}

// Returns the first and the last minute of a round's counts, and the options that ask for them.
fn Round.counts_window(self) -> (Int, Int, Text) {
  last = minutes_ago(min(@until, history + 1 - @minutes))
  (last - @minutes + 1, last, "minutes={@minutes} until={last}")
}

// The same, for its risers.
fn Round.risers_window(self, is_paired: Bool = false) -> (Int, Int, Text) {
  minutes = 1 + @minutes % 2
  last = if @risers_have_until {
    minutes_ago(min(@until, history + 1 - 2 * minutes))
  } else {
    model.end_of_risers(minutes, is_paired, now: minutes_ago(0))
  }

  until = if @risers_have_until { "until={last}" } else { "" }
  (last - 2 * minutes + 1, last, "minutes={minutes} {until}")
}

// Returns the hosts that a round chooses, its option, and the line that this adds to an answer. If
// it names no host, there's no option and so all are chosen.
fn Round.choice(self) -> ([Bool; 3], Text, List<Text>) {
  names = fleet.filter(name => @chosen[fleet.find(name) else panic("not in the fleet")])
  if names.is_empty() { return ([true; 3], "", []) }
  list = if names.size == fleet.size { "web2,w*" } else { names.reversed().join(",") }
  (@chosen, "hosts={list}", ["hosts {names.size}"])
}

// `path` is a position in `site`.
data Row { lower: Int, upper: Int, path: Int }

fn Row.count_line(self) -> Text { "count {@lower} {@upper} {site[@path]}" }

// Reads the `LOWER UPPER PATH` that ends a line, and checks it against what is known of that path.
fn checked_row(line: Str, facts: [Fact], margin: Int) -> Row {
  [lower, upper, path] = line.words().list().last_items(3) else panic("a bad row")
  at = site.find(path) else panic("an unknown path")
  row = Row { lower: number(lower), upper: number(upper), path: at }
  expect row.lower <= facts[at].least <= facts[at].truth <= facts[at].most <= row.upper
  expect row.upper - row.lower <= margin
  row
}

// Checks what has to hold even if paths were forgotten.
fn checked_ranking(lines: [Text], facts: [Fact], margin: Int) -> List<Row> {
  var rows = List<Row>(), shown = Set<Int>()
  for line in lines[..lines.size - 1] {
    [rank, certainty, _, _, _] = line.words().list()[..] else panic("a bad row")
    row = checked_row(line, facts, margin)
    expect shown.add(row.path) and facts[row.path].is_listed
    rows.push(row)

    truth = facts[row.path].truth
    (best, worst) = rank.trim_suffix("+").cut('-')
    expect number(best) <= 1 + facts.count(fact => fact.truth > truth)
    expect rank.ends_with("+")
      or facts.count(fact => fact.truth >= truth) <= number(worst else best)
    expect (certainty == "certain") == (rank == best)
  }

  expect rows == rows.sorted_by(row => (-row.lower, -row.upper, row.path))
  ["others", lower, upper] = lines[lines.size - 1].words().list()[..] else panic("no others")
  for path, fact in facts {
    expect shown.has(path)
      or number(lower) <= fact.least <= fact.truth <= fact.most <= number(upper)
  }

  rows
}

// Checks the lines that an answer begins with, and returns the rest.
fn after_heading(lines: [Text], heading: [Text]) -> List<Text> {
  expect lines.first_items(heading.size) == heading
  copy lines[heading.size..]
}

fn check_compare(left: Row, right: Row, scope: Str, heading: [Text]) {
  var order = "order overlap"
  if left.lower > right.upper { order = "order ahead" }
  if left.upper < right.lower { order = "order behind" }
  expect after_heading(ask("compare {site[left.path]} {site[right.path]} {scope}"), heading)
    == [left.count_line(), right.count_line(), order]
}

fn check_exact_ranking(question: Str, heading: [Text], facts: [Fact], limit: Int) {
  lines = after_heading(ask("{question} limit={limit}"), heading)
  expect lines == exact_ranking(facts, limit)
  _ = checked_ranking(lines, facts, margin: Int.max_value())
}

// Asks `count`, `section`, `compare` and `top`, which also have to agree with each other.
fn check_counts(expected: Model, round: Round, capacity: Int) {
  (first, last, scope) = round.counts_window()
  heading = expected.heading(first, last)
  facts = expected.counts(first, last)
  margin = expected.margin(first, last, capacity)

  lines = site.flat_map(path => after_heading(ask("count {path} {scope}"), heading))
  counts = lines.map(line => checked_row(line, facts, margin))
  expect counts.map(row => row.path) == [0, 1, 2, 3, 4, 5, 6]
  expect lines == counts.map(row => row.count_line())
  allowance = expected.allowance(first, last, capacity)
  expect counts.all(row => facts[row.path].least - row.lower <= allowance)

  section = expected.section(round.section, first, last)
  lower = round.section.paths.sum(path => counts[path].lower)
  outside = counts.sum(row => row.lower) - lower
  upper = facts.sum(fact => fact.truth) - outside
  expect after_heading(ask("section {round.section.prefix} {scope}"), heading)
    == ["section {lower} {upper} {round.section.prefix}"]
  expect lower <= section.least <= section.truth <= section.most <= upper

  check_compare(counts[round.compared.0], counts[round.compared.1], scope, heading)

  top = after_heading(ask("top limit={round.limit} {scope}"), heading)
  rows = checked_ranking(top, facts, margin)
  expect rows.size <= round.limit and rows.all(row => counts.has(row))
  for other in counts.filter(row => row.lower > 0 and not rows.has(row)) {
    expect rows.size == round.limit and rows.all(row => row.lower >= other.lower)
  }

  if expected.fits(first, last, capacity) {
    expect counts.map(row => (row.lower, row.upper)) == facts.map(fact => (fact.least, fact.most))
    expect lower == section.least and upper == section.most
    expect top == exact_ranking(facts, round.limit)
  }
}

fn check_risers(expected: Model, round: Round, capacity: Int) {
  (first, last, scope) = round.risers_window()
  facts = expected.rises(first, last)

  question = "risers limit={round.limit} {scope}"
  risers = after_heading(ask(question), expected.heading(first, last))
  rows = checked_ranking(risers, facts, expected.margin(first, last, capacity))
  expect rows.size <= round.limit
  if expected.fits(first, last, capacity) { expect risers == exact_ranking(facts, round.limit) }
}

// Answers from the hosts' own lists are always exact, however few paths the merged minutes keep.
fn check_own_counts(all: Model, round: Round, host_paths: ListSize) {
  (chosen, option, hosts_line) = round.choice()
  expected = all.own_lists(chosen, host_paths)
  (first, last, window_options) = round.counts_window()
  scope = "{option} {window_options}"
  heading = expected.heading_for(chosen, used: expected, first, last) + hosts_line
  (left, right) = round.compared

  hosts = expected.by_host(left, first, last)
  expect hosts.all(fact => fact.least <= fact.truth <= fact.most)
  limit = 1 + round.limit % 3
  expect after_heading(ask("where {site[left]} limit={limit} {scope}"), heading)
    == exact_ranking(hosts, limit, fleet)
  if option.is_empty() { return }

  facts = expected.counts(first, last)
  counts = List.filled_by(site.size, path => {
    Row { lower: facts[path].least, upper: facts[path].most, path }
  })

  expect after_heading(ask("count {site[left]} {scope}"), heading) == [counts[left].count_line()]

  section = expected.section(round.section, first, last)
  expect after_heading(ask("section {round.section.prefix} {scope}"), heading)
    == ["section {section.least} {section.most} {round.section.prefix}"]

  check_compare(counts[left], counts[right], scope, heading)
  check_exact_ranking("top {scope}", heading, facts, round.limit)
}

fn check_paired_risers(all: Model, round: Round, host_paths: ListSize) {
  (chosen, option, hosts_line) = round.choice()
  expected = all.own_lists(chosen, host_paths)
  (first, last, scope) = round.risers_window(is_paired: true)

  paired = expected.paired(first, last)
  possible = chosen.count(is_chosen => is_chosen) * (last - first + 1) / 2
  pairs_line = "pairs {paired.filed.size / 2} {possible}"
  heading = expected.heading_for(chosen, used: paired, first, last) + hosts_line + [pairs_line]
  question = "risers {option} {scope} paired=yes"
  check_exact_ranking(question, heading, paired.rises(first, last), round.limit)
}

fn check_own_risers(all: Model, round: Round, host_paths: ListSize) {
  (chosen, option, hosts_line) = round.choice()
  if option.is_empty() { return }
  expected = all.own_lists(chosen, host_paths)
  (first, last, scope) = round.risers_window()

  heading = expected.heading_for(chosen, used: expected, first, last) + hosts_line
  check_exact_ranking("risers {option} {scope}", heading, expected.rises(first, last), round.limit)
}

test "replies agree with the true traffic" (
  rounds: [Round; 6],
  is_cramped: Bool,
  room: PathCount,
  host_paths: ListSize,
) {
  capacity = if is_cramped { room } else { 6 }
  options = ["--history", "{history}", "--paths", "{capacity}", "--host-paths", "{host_paths}"]
  with_fleet(fleet, options, () => {
    var expected = Model {}
    for round in rounds {
      move_clock(1m * round.clock.minutes)
      for at, (age, traffic) in round.sent[..] + round.sent[..3] {
        reply = expected.receive(traffic, minutes_ago(age), now: minutes_ago(0))
        request = traffic.request(minutes_ago(age), is_rearranged: at >= round.sent.size)
        expect send(fleet[traffic.host], request).first_bytes(reply.size) == reply
      }

      check_counts(expected, round, capacity)
      check_risers(expected, round, capacity)
      if host_paths > 0 {
        check_own_counts(expected, round, host_paths)
        check_paired_risers(expected, round, host_paths)
        check_own_risers(expected, round, host_paths)
      }
    }
  })
}
