import ./samples { between }

fn ranked(limit: Size, ceiling: Int) -> Ranking {
  named: Map<Text, Bounds> = Map.of_pairs([
    ("/d", between(20, 25)),
    ("/b", between(60, 70)),
    ("/a", between(90, 95)),
    ("/wide", between(10, 30)),
    ("/c", between(50, 60)),
  ])
  Ranking.of(Estimates { named, rest: between(0, ceiling) }, limit)
}

fn Ranking.ranks(self) -> List<(Int, Int?)> {
  @leaders.map(leader => @rank(leader.bounds)).map(rank => (rank.best, rank.worst))
}

test "paths whose bounds touch share a range of places" {
  ranking = ranked(limit: 9, ceiling: 9)
  expect ranking.leaders.map(leader => leader.name) == ["/a", "/b", "/c", "/d", "/wide"]
  expect ranking.ranks() == [(1, 1), (2, 3), (2, 3), (4, 5), (4, 5)]
}

test "a path that isn't shown still makes a place uncertain" {
  ranking = ranked(limit: 4, ceiling: 9)
  expect ranking.others == between(0, 30)
  expect ranking.ranks() == [(1, 1), (2, 3), (2, 3), (4, none)]
}

test "a path that no host listed may be the busiest" {
  expect ranked(limit: 1, ceiling: 90).ranks() == [(1, none)]
}

test "an exact tie is shown in order of path, with neither ahead" {
  named: Map<Text, Bounds> = Map.of_pairs([("/b", between(5, 5)), ("/a", between(5, 5))])
  ranking = Ranking.of(Estimates { named, rest: between(0, 0) }, 2)
  expect ranking.leaders[0].name == "/a" and ranking.ranks() == [(1, 2), (1, 2)]
}

test "a path that fell is never certain, since any number of unlisted paths didn't" {
  named: Map<Text, Bounds> = Map.of_pairs([("/a", between(-1, -1))])
  expect Ranking.of(Estimates { named, rest: between(0, 0) }, 1).ranks() == [(1, none)]
}
