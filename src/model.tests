// A slow, plain model of the server, for scenes/traffic.tests. It keeps every report beside the
// true traffic behind it, and shares no code with the server.

// No host ever serves the last of these.
pub const site = ["/a", "/a/b", "/ab", "/b", "/b/a", "/c", "/never"]
pub const fleet = ["web1", "web2", "web3"]
pub const history = 4

// Some prefixes, and the paths of `site` that start with each.
pub table Section | prefix: Str | paths: [Int] {
  whole           | "/"         | [0, 1, 2, 3, 4, 5, 6]
  stem            | "/a"        | [0, 1, 2]
  folder          | "/a/"       | [1]
  other           | "/b"        | [3, 4]
  unserved        | "/n"        | [6]
  empty           | "a"         | []
}

pub type HostIndex = Int where 0 <= it < 3
pub type ListSize = Int where 0 <= it <= 6

// What a host really served in a minute, and how many paths it can afford to report. If it
// `skips_busiest`, as it does when it can't send that path, its cutoff is above its listed counts.
pub data Traffic { host: HostIndex, counts: [u8; 6], listed: ListSize, skips_busiest: Bool }

fn Traffic.count(self, path: Int) -> Int { Int(@counts.get(path) else 0) }

fn Traffic.total(self) -> Int { @counts.sum(count => Int(count)) }

fn Traffic.list(self) -> List<Int> {
  busiest = List.filled_by(6, path => path).sorted_by(path => -@count(path))
  copy busiest[Int(@skips_busiest)..].first_items(@listed)
}

fn Traffic.cutoff(self) -> Int {
  list = @list()
  List.filled_by(6, path => if list.has(path) { 0 } else { @count(path) }).max() else 0
}

pub fn Traffic.request(self, minute: Int, is_rearranged: Bool) -> Text {
  lines = @list().map(path => "{@count(path)} {site[path]}\n")
  list = if is_rearranged { lines.reversed().join("  ") } else { lines.join("") }
  "report {minute} {@total()} {@cutoff()}\n{list}end"
}

fn Traffic.has_same_report(self, other: Traffic) -> Bool {
  @total() == other.total()
    and @cutoff() == other.cutoff()
    and @list().sorted() == other.list().sorted()
    and @list().all(path => @count(path) == other.count(path))
}

// A path's true count or rise, and the least and the most that the reports allow it to be.
pub data Fact { truth: Int, least: Int, most: Int, is_listed: Bool }

pub data Filed { minute: Int, traffic: Traffic, is_in_conflict: Bool = false }
pub data Model { filed: List<Filed> = [] }

// Returns how the server's reply should begin.
pub fn Model.receive(edit self, traffic: Traffic, minute: Int, now: Int) -> Text {
  if minute > now { return "error in_future " }
  if minute < now - history { return "error too_old " }
  for edit earlier in @filed {
    if earlier.minute != minute or earlier.traffic.host != traffic.host { continue }
    if earlier.traffic.has_same_report(traffic) { return "ok duplicate {minute}\n" }
    earlier.is_in_conflict = true
    return "ok conflict {minute}\n"
  }

  // Minutes that are a whole number of laps apart can't both be kept. NOTES.md says which one is.
  lap = history + 1
  if minute < now - 1 and not @during(minute + lap, minute + lap).is_empty() {
    return "error too_old "
  }

  @filed.retain(each => each.minute == minute or (each.minute - minute) % lap != 0)
  @filed.push(Filed { minute, traffic })
  "ok counted {minute}\n"
}

fn Model.during(self, first: Int, last: Int) -> List<Traffic> {
  @filed.filter(each => first <= each.minute <= last).map(each => each.traffic)
}

// What is left if only the chosen hosts' own lists are kept, with `paths` paths each. A list is in
// order of count and then of path, and its cutoff is the highest count that isn't on it.
pub fn Model.own_lists(self, chosen: [Bool], paths: ListSize) -> Model {
  var filed = @filed.filter(each => chosen[each.traffic.host])
  for edit each in filed { each.traffic.listed = min(each.traffic.listed, paths) }
  Model { filed }
}

// What is left of these minutes if each report needs its partner, and neither may be in conflict.
pub fn Model.paired(self, first: Int, last: Int) -> Model {
  minutes = (last - first + 1) / 2
  sound = @filed.filter(each => first <= each.minute <= last and not each.is_in_conflict)
  filed = sound.filter(each => {
    sound.any(other => {
      other.traffic.host == each.traffic.host and (other.minute - each.minute).abs() == minutes
    })
  })

  Model { filed }
}

// The lines that begin every answer.
pub fn Model.heading(self, first: Int, last: Int) -> List<Text> {
  @heading_for([true; 3], used: self, first, last)
}

// The same, if the model has just the `chosen` hosts' reports, and only those in `used` count.
pub fn Model.heading_for(self, chosen: [Bool], used: Model, first: Int, last: Int) -> List<Text> {
  received = @during(first, last)
  in_conflict = @filed.filter(each => first <= each.minute <= last and each.is_in_conflict)
  var missing = "missing", concerned = List<Text>()
  for host, name in fleet {
    conflicts = in_conflict.count(each => each.traffic.host == host)
    missed = last - first + 1 - received.count(traffic => traffic.host == host) + conflicts
    if missed > 0 and chosen[host] { missing.add(" {name}:{missed}") }
    if conflicts > 0 { concerned.push(name) }
  }

  requests = used.during(first, last).sum(traffic => traffic.total())
  var lines: List<Text> = ["ok minutes {first} {last}", "requests {requests}", missing]
  if not in_conflict.is_empty() {
    lines.push("conflicts {in_conflict.size} {concerned.first_items(3).join(" ")}")
  }

  lines
}

// There is a fact for each path of `site`.
pub fn Model.counts(self, first: Int, last: Int) -> List<Fact> {
  received = @during(first, last)
  List.filled_by(site.size, path => {
    listing = received.filter(traffic => traffic.list().has(path))
    silent = received.filter(traffic => not traffic.list().has(path))
    least = listing.sum(traffic => traffic.count(path))
    Fact {
      truth: received.sum(traffic => traffic.count(path)),
      least,
      most: least + silent.sum(traffic => traffic.cutoff()),
      is_listed: not listing.is_empty(),
    }
  })
}

// Any request that a host didn't list may have been for a path of the section.
pub fn Model.section(self, section: Section, first: Int, last: Int) -> Fact {
  counts = @counts(first, last)
  inside = section.paths.map(path => counts[path])
  least = inside.sum(fact => fact.least)
  Fact {
    truth: inside.sum(fact => fact.truth),
    least,
    most: least + counts.sum(fact => fact.truth - fact.least),
    is_listed: inside.any(fact => fact.is_listed),
  }
}

// A path's count on each host, and then a fact that stands for no host. A host `is_listed` if it
// has a report.
pub fn Model.by_host(self, path: Int, first: Int, last: Int) -> List<Fact> {
  List.filled_by(fleet.size + 1, host => {
    own = Model { filed: @filed.filter(each => each.traffic.host == host) }
    Fact { ..own.counts(first, last)[path], is_listed: not own.during(first, last).is_empty() }
  })
}

// The last minute of risers that have no `until`.
pub fn end_of_risers(minutes: Int, is_paired: Bool, now: Int) -> Int {
  finished = now - 1
  if is_paired or 2 * minutes == history { finished } else { finished - 1 }
}

// The growth from the first half of these minutes to the second.
pub fn Model.rises(self, first: Int, last: Int) -> List<Fact> {
  middle = (first + last) / 2
  (before, after) = (@counts(first, middle), @counts(middle + 1, last))
  List.filled_by(site.size, path => Fact {
    truth: after[path].truth - before[path].truth,
    least: after[path].least - before[path].most,
    most: after[path].most - before[path].least,
    is_listed: after[path].is_listed or before[path].is_listed,
  })
}

// Whether a server that keeps `capacity` paths a minute had room for all that were listed.
pub fn Model.fits(self, first: Int, last: Int, capacity: Int) -> Bool {
  every minute in first..=last {
    @counts(minute, minute).count(fact => fact.is_listed) <= capacity
  }
}

// How far a path's lower bound may be below what was listed for it.
pub fn Model.allowance(self, first: Int, last: Int, capacity: Int) -> Int {
  @during(first, last).sum(traffic => traffic.total()) / (capacity + 1)
}

// How far apart a path's bounds may be, however much was forgotten.
pub fn Model.margin(self, first: Int, last: Int, capacity: Int) -> Int {
  @during(first, last).sum(traffic => traffic.cutoff()) + @allowance(first, last, capacity)
}

// The rows and the `others` line of a ranking, if nothing was forgotten. The last fact is never
// listed.
pub fn exact_ranking(facts: [Fact], limit: Int, names: [Str] = site) -> List<Text> {
  paths = List.filled_by(facts.size, path => path)
  listed = paths.filter(path => facts[path].is_listed)
  in_order = listed.sorted_by(path => (-facts[path].least, -facts[path].most, path))
  shown = in_order.first_items(limit)
  others = paths.filter(path => not shown.has(path)).map(path => facts[path])
  lowest = others.map(fact => fact.least).min() else panic("/never has a row")
  highest = others.map(fact => fact.most).max() else panic("/never has a row")

  rows = shown.map(path => {
    own = facts[path]
    best = 1 + facts.count(other => other.is_listed and other.least > own.most)
    worst = facts.count(other => other.most >= own.least)
    rank = if highest >= own.least {
      "{best}+ unsure"
    } else if best == worst {
      "{best} certain"
    } else {
      "{best}-{worst} unsure"
    }

    "{rank} {own.least} {own.most} {names[path]}"
  })

  rows + ["others {lowest} {highest}"]
}
