import ./samples { between, listing }

fn two_hosts() -> Collector { Collector(["a", "b"], history: 3, capacity: 10) }

test "a host's first report for a minute stands" {
  var collector = two_hosts()
  expect collector.accept(0, 99, listing([("/x", 5)]), now: 100) == :counted
  expect collector.accept(0, 99, listing([("/x", 7)]), now: 100) == :duplicate
  expect collector.accept(1, 99, listing([("/x", 1)]), now: 100) == :counted
  expect collector.slots[collector.slot_for(99)].summary.bounds("/x") == between(6, 6)
}

test "reports are taken for the history and the current minute, in any order" {
  var collector = two_hosts()
  for receipt in Receipt.all {
    for number in [100, 97, 99, 98] {
      expect collector.accept(0, number, listing([]), now: 100) == receipt
    }
  }

  expect collector.accept(0, each(96, Int.min_value()), listing([]), now: 100) fails :too_old
  expect collector.accept(0, each(101, Int.max_value()), listing([]), now: 100) fails :in_future
}

test "a slot that is reused starts empty" {
  var collector = two_hosts()
  expect collector.accept(0, 99, listing([("/x", 5)]), now: 100) == :counted
  expect collector.accept(0, 103, listing([("/x", 1)]), now: 104) == :counted
  expect collector.slots[collector.slot_for(99)].summary.bounds("/x") == between(1, 1)
}
