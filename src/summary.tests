import ./samples { between, listing }

test "a path's upper bound includes the cutoff of each list that it isn't on" {
  var summary = Summary()
  summary.merge(Summary.of(listing([("/both", 50), ("/first", 30)], cutoff: 10)))
  summary.merge(Summary.of(listing([("/both", 40), ("/second", 9)], cutoff: 7)))

  expect summary.total == 146
  expect summary.bounds("/both") == between(90, 90)
  expect summary.bounds("/first") == between(30, 37)
  expect summary.bounds("/second") == between(9, 19)
  expect summary.bounds("/neither") == between(0, 17)
}

test "a listed count that is below the cutoff is still exact" {
  expect Summary.of(listing([("/a", 2)], cutoff: 10)).bounds("/a") == between(2, 2)
}
