import ./samples { between, listing }
import ./source { Source }

fn two_hosts() -> Collector { Collector(["a", "b"], history: 3, capacity: 10) }

test "a host's first report for a minute stands" {
  var collector = two_hosts()
  expect collector.accept(0, 99, listing([("/x", 5)]), now: 100) == :counted
  expect collector.accept(0, 99, listing([("/x", 7)]), now: 100) == :conflict
  expect collector.accept(0, 99, listing([("/x", 5)]), now: 100) == :duplicate
  expect collector.accept(1, 99, listing([("/x", 1)]), now: 100) == :counted
  expect collector.slots[collector.slot_for(99)].summary.bounds("/x") == between(6, 6)
}

test "reports are taken for the history and the current minute, in any order" {
  var collector = two_hosts()
  for receipt in [Receipt.counted, :duplicate] {
    for number in [100, 97, 99, 98] {
      expect collector.accept(0, number, listing([]), now: 100) == receipt
    }
  }

  expect collector.accept(0, each(96, Int.min_value()), listing([]), now: 100) fails :too_old
  expect collector.accept(0, each(101, Int.max_value()), listing([]), now: 100) fails :in_future
}

test "a slot that is reused starts empty" {
  var collector = two_hosts()
  expect collector.accept(0, 99, listing([("/x", 5)]), now: 100) == :counted
  expect collector.accept(0, 103, listing([("/x", 1)]), now: 104) == :counted
  expect collector.slots[collector.slot_for(99)].summary.bounds("/x") == between(1, 1)
}

test "a conflict lasts as long as its minute, and doesn't pass to the next one in its slot" {
  var collector = two_hosts()
  for host in 0..2 { _ = collector.accept(host, 99, listing([]), now: 100) }
  expect collector.accept(0, 99, listing([("/x", 5)]), now: 100) == :conflict
  expect collector.absences([0, 1], collector.window(last: 99, size: 1, now: 102))
    == [Absence { host: "a", minutes: 1, conflicts: 1 }]

  next = collector.window(last: 103, size: 1, now: 104)
  expect collector.absences([0, 1], next).map(absence => absence.conflicts) == [0, 0]
  for host in 0..2 {
    expect collector.accept(host, 103, listing([]), now: 104) == :counted
  }

  expect collector.absences([0, 1], next).is_empty()
}

test "once a fast clock is put right, reports that are on time get their slots back" {
  var collector = two_hosts()
  for number in 101..=104 { _ = collector.accept(0, number, listing([]), now: 104) }
  expect collector.accept(0, each(97, 98), listing([]), now: 100) fails :too_old
  expect collector.accept(0, each(99, 100), listing([]), now: 100) == :counted
}

test "a slot that was never used holds no report back, even if the clock says 1969" {
  var collector = two_hosts()
  expect collector.accept(0, -4, listing([]), now: -1) == :counted
}

test "a window adds up its own minutes, and names who is missing from them" {
  var collector = two_hosts()
  _ = collector.accept(0, 97, listing([("/x", 100)]), now: 100)
  _ = collector.accept(0, 98, listing([("/x", 20)]), now: 100)
  _ = collector.accept(0, 99, listing([("/y", 9)], cutoff: 3), now: 100)
  _ = collector.accept(1, 99, listing([("/x", 1)]), now: 100)

  window = collector.window(last: 99, size: 2, now: 100)
  expect Source.fleet(window).summarize(collector).bounds("/x") == between(21, 24)
  expect Source.fleet(window).bounds(collector, "/x") == between(21, 24)
  expect Source.fleet(window).count_requests(collector) == 33
  expect collector.absences([0, 1], window) == [Absence { host: "b", minutes: 1, conflicts: 0 }]
  expect collector.absences([0, 1], collector.window(last: 99, size: 1, now: 100)).is_empty()
}

test "an expired minute isn't taken for the one that shares its slot" {
  var collector = two_hosts()
  _ = collector.accept(0, 99, listing([("/x", 5)]), now: 100)

  window = collector.window(last: 104, size: 4, now: 104)
  expect Source.fleet(window).summarize(collector).bounds("/x") == between(0, 0)
  expect Source.fleet(window).bounds(collector, "/x") == between(0, 0)
    and Source.fleet(window).count_requests(collector) == 0
  expect collector.absences([0, 1], window).map(absence => absence.minutes) == [4, 4]
}

test "a window can't reach outside the history" {
  collector = two_hosts()
  expect collector.window(last: 99, size: each(4, Int.max_value()), now: 100) fails :too_old
  expect collector.window(last: Int.min_value(), size: 9, now: 100) fails :too_old
  expect collector.window(last: 101, size: 1, now: 100) fails :in_future
}

test "a host's own list is from its first report, and lasts as long as its minute" {
  var collector = Collector(["a", "b"], history: 3, capacity: 1, host_paths: 2)
  _ = collector.accept(0, 99, listing([("/x", 5), ("/y", 4), ("/z", 3)]), now: 100)
  expect collector.accept(0, 99, listing([("/x", 5), ("/y", 4)], cutoff: 3), now: 100) == :conflict
  expect collector.accept(0, 99, listing([("/y", 9)]), now: 100) == :conflict
  expect collector.list(0, 99)?.bounds("/y") == between(4, 4)
  expect collector.list(0, 99)?.bounds("/z") == between(0, 3)
  expect collector.list(1, 99) is none and collector.list(0, 103) is none

  _ = collector.accept(1, 103, listing([]), now: 104)
  expect collector.list(0, 99) is none and collector.list(0, 103) is none
}

test "by default, no host's own list is kept" {
  var collector = two_hosts()
  _ = collector.accept(0, 99, listing([("/x", 5)]), now: 100)
  expect collector.list(0, 99) is none
}

type Few = Int where 1 <= it <= 4

// A host's counts for two paths that any host may list, and for a few that no other host has.
data Listed { common: [u8?; 2], own_paths: Few, own_count: Few, cutoff: u8 }

fn Listed.report(self, host: Int) -> Report {
  var counts = List<(Text, report.Count)>()
  for at, count in @common {
    if count is some(listed) { counts.push(("/{at}", listed)) }
  }

  for at in 0..@own_paths { counts.push(("/own/{host}/{at}", @own_count)) }
  listing(counts, @cutoff)
}

test "whatever the cutoffs, forgetting takes at most requests / (capacity + 1) off a count" (
  sent: [Listed; 12],
  capacity: Few,
) {
  var collector = Collector(List.filled_by(sent.size, at => "h{at}"), history: 3, capacity)
  window = collector.window(last: 99, size: 1, now: 100)
  var listed = Map<Text, Int>(), requests = 0
  for host, each in sent {
    filed = each.report(host)
    expect collector.accept(host, 99, filed, now: 100) == :counted
    requests += filed.total
    for path, count in filed.counts { listed.get_or_insert(path, 0) += count }
    for path, count in listed {
      expect 0
        <= count - Source.fleet(window).bounds(collector, path).lower
        <= requests / (capacity + 1)
    }
  }
}
