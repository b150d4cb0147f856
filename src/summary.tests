import ./samples { between, listing }

test "a path's upper bound includes the cutoff of each list that it isn't on" {
  var summary = Summary()
  summary.merge(Summary.of(listing([("/both", 50), ("/first", 30)], cutoff: 10)))
  summary.merge(Summary.of(listing([("/both", 40), ("/second", 9)], cutoff: 7)))

  expect summary.total == 146
  expect summary.bounds("/both") == between(90, 90)
  expect summary.bounds("/first") == between(30, 37)
  expect summary.bounds("/second") == between(9, 19)
  expect summary.bounds("/neither") == between(0, 17)
}

test "a listed count that is below the cutoff is still exact" {
  expect Summary.of(listing([("/a", 2)], cutoff: 10)).bounds("/a") == between(2, 2)
}

test "shrinking covers the paths that it forgets, and leaves the others as they were" {
  var summary = Summary.of(listing([("/a", 50), ("/b", 20), ("/c", 30), ("/d", 12)], cutoff: 10))
  summary.shrink(2)

  expect summary.size() == 2
  expect summary.bounds("/a") == between(50, 50) and summary.bounds("/c") == between(30, 30)
  expect summary.bounds("/b") == between(0, 20) and summary.bounds("/d") == between(0, 20)

  // A path that comes back may have had what was forgotten.
  summary.merge(Summary.of(listing([("/b", 100)])))
  expect summary.bounds("/b") == between(100, 120)
}

test "when all paths tie, shrinking forgets no more than it has to" {
  var summary = Summary.of(listing([("/a", 5), ("/b", 5), ("/c", 5)], cutoff: 5))
  summary.shrink(2)
  expect summary.size() == 2 and summary.ceiling == 5
}

test "a steady path outlasts a flood of paths that are each seen once" {
  var summary = Summary()
  for host in 0..200 {
    summary.merge(Summary.of(listing([("/steady", 5), ("/a{host}", 8), ("/b{host}", 7)])))
    summary.shrink(10)
    expect summary.ceiling <= summary.total / 11
  }

  expect summary.bounds("/steady") == between(1000, 1000)
}

test "shrinking goes by what was listed, and not by upper bounds" {
  var summary = Summary.of(listing([("/busy", 40), ("/rare", 1)]))
  summary.merge(Summary.of(listing([("/busy", 2), ("/new", 3)], cutoff: 100)))
  summary.shrink(2)

  expect summary.bounds("/busy") == between(42, 42) and summary.bounds("/new") == between(3, 3)
  expect summary.bounds("/rare") == between(0, 101) and summary.forgotten == 1
}

test "a path that keeps being listed gets back in, though each report's count is the lowest" {
  var summary = Summary.of(listing([("/early", 10)]))
  for _ in 0..100 {
    summary.merge(Summary.of(listing([("/steady", 4)], cutoff: 50)))
    summary.shrink(1)
  }

  expect summary.bounds("/steady").lower == 392
}

test "a host's own list has its busiest paths, and a tie goes to the first in byte order" {
  report = listing([("/d", 2), ("/é", 6), ("/c", 6), ("/Z", 6), ("/a", 10)], cutoff: 1)
  list = Summary.of_busiest(report, 3)
  expect list.total == 31 and list.size() == 3
  expect list.bounds("/a") == between(10, 10)
  expect list.bounds(each("/Z", "/c")) == between(6, 6)
  expect list.bounds(each("/é", "/d", "/unlisted")) == between(0, 6)
}

test "its cutoff is the larger of the report's and the highest count dropped" {
  (cutoff, limit, expected) = each((1, 1, 6), (1, 2, 2), (1, 3, 1), (1, 1000, 1), (7, 1, 7))
  list = Summary.of_busiest(listing([("/b", 6), ("/c", 2), ("/a", 10)], cutoff), limit)
  expect list.ceiling == expected and list.size() == min(limit, 3)
}
