// The server's whole state, which is a ring of the latest minutes.
import ./choice { are_positions }
import ./minute { Minute, Received, Status, max_hosts }
import ./refusal { Refusal }
import ./report { Report }
import ./summary { Summary }

pub const max_history = 1440

// A window may have the whole history, and the current minute too.
pub const max_window = max_history + 1

// Any minute that the clock can show.
pub type ClockMinute = Int where -(1 << 40) <= it <= 1 << 40

pub type History = Int where 1 <= it <= max_history
pub type Receipt = counted | duplicate | conflict

// A run of minutes, which stops just before `end`.
pub data Window { first: Int, end: Int } where 1 <= end - first <= max_window

// A host, and the number of minutes in a window for which some of its traffic may be left out. In
// `conflicts` of those its reports differed, and for the rest it has no report.
pub data Absence { host: Text, minutes: Int, conflicts: Int }

// There is a slot for each finished minute in the history, and one for the current minute, since a
// host's clock may be a little fast. Only a report reuses a slot. So if this machine's clock is
// wrong for a while, it loses at most one minute's counts for each wrong minute that was reported.
pub type Collector {
  pub readonly hosts: List<Text>,
  pub readonly history: History,
  pub readonly capacity: Size,
  pub readonly host_paths: Size,
  slots: List<Minute>,
}
  // Memory is fixed.
  claim @slots.size == @history + 1 and @hosts.size <= max_hosts
  claim every slot in @slots {
    slot.summary.size() <= @capacity and slot.statuses.size == @hosts.size
  }
  claim every slot in @slots {
    slot.capacity == @capacity and slot.host_paths == @host_paths
  }

// The stored paths are limited in bytes too. The 1,024 is the protocol's, and not the code's.
pub proof fn stored_bytes_are_limited(collector: Collector) {
  claim collector.slots.sum(slot => slot.summary.path_bytes())
    <= (collector.history + 1) * collector.capacity * 1024
}

// So are the hosts' own lists, of which a minute has at most one for each host.
pub proof fn lists_are_limited(collector: Collector) {
  claim every slot in collector.slots {
    every host, list in slot.lists {
      0 <= host < collector.hosts.size and list.path_bytes() <= collector.host_paths * 1024
    }
  }
}

// `capacity` is the number of paths to keep for each minute, and `host_paths` for each report.
pub fn Collector.new(
  take hosts: List<Text>,
  history: History,
  capacity: Size,
  host_paths: Size = 0,
) -> Collector {
  require hosts.size <= max_hosts
  claim every number: Int { result.reports(number) == [] }
  claim every host in 0..hosts.size {
    every number: Int { not result.has_conflict(host, number) }
  }

  slots = List.filled(history + 1, Minute(0, hosts.size, capacity, host_paths))
  Collector { hosts, history, capacity, host_paths, slots }
}

fn Collector.slot_for(self, number: Int) -> Int { number.floor_mod(@slots.size) }

// Returns none if the minute's slot holds another one.
fn Collector.find(self, number: Int) -> read Minute? {
  slot = @slots[@slot_for(number)]
  if slot.number == number { slot } else { none }
}

// The reports that were received for a minute.
pub spec fn Collector.reports(self, number: Int) -> [Received] {
  slot = @slots[number.floor_mod(@history + 1)]
  if slot.number == number { slot.reports } else { [] }
}

// What is stored of those reports.
pub spec fn Collector.merged(self, number: Int) -> Summary {
  slot = @slots[number.floor_mod(@history + 1)]
  if slot.number == number { slot.summary } else { Summary() }
}

pub spec fn Collector.has_report(self, host: Int, number: Int) -> Bool {
  @reports(number).count(each => each.host == host) > 0
}

pub spec fn Collector.has_conflict(self, host: Int, number: Int) -> Bool {
  slot = @slots[number.floor_mod(@history + 1)]
  slot.number == number and slot.statuses.get(host) == :in_conflict
}

pub fn Collector.status(self, host: Int, number: Int) -> Status {
  proved require 0 <= host < @hosts.size
  claim (result != :absent) == @has_report(host, number)
  claim (result == :in_conflict) == @has_conflict(host, number)

  @find(number)?.statuses[host] else :absent
}

// The whole fleet's merged reports for a minute.
pub fn Collector.summary(self, number: Int) -> read Summary? {
  claim identical(result else Summary(), @merged(number))

  @find(number)?.summary
}

// A host's own list for a minute, if its report was counted and lists are kept.
pub fn Collector.list(self, host: Int, number: Int) -> read Summary? {
  @find(number)?.lists.get(host)
}

// Each counted report has its own list, which is that report's busiest paths, and there are no
// others.
pub proof fn lists_are_from_reports(state: Collector, host: Int, number: Int) {
  claim (state.list(host, number) is not none)
    == (state.host_paths > 0 and state.has_report(host, number))
  claim if state.list(host, number) is some(list) {
    any sent in state.reports(number) {
      sent.host == host and list.is_busiest_of(sent.report, state.host_paths)
    }
  }
}

// The two hold the same reports and the same counts, and can differ only in their conflicts.
pub spec fn Collector.has_same_counts(self, other: Collector) -> Bool {
  @slots.size == other.slots.size and every at, slot in @slots {
    slot.number == other.slots[at].number
      and identical(slot.reports, other.slots[at].reports)
      and identical(slot.summary, other.slots[at].summary)
      and identical(slot.lists, other.slots[at].lists)
  }
}

// A minute that gave up its slot stays expired if the clock then steps back, or one late report
// would erase the whole fleet's newest counts. But the clock may have been fast, and be right now.
// So a report that is on time always gets its slot, as does one whose slot is further ahead still.
pub spec fn Collector.has_expired(self, number: Int, now: Int) -> Bool {
  number < now - @history or (number < now - 1 and @reports(number + @history + 1).size > 0)
}

// Counts a host's report for the minute `number`. `now` is the current minute.
pub fn Collector.accept(
  edit self,
  host: Size,
  number: Int,
  report: Report,
  now: ClockMinute,
) -> Receipt fails Refusal {
  require host < @hosts.size
  claim succeeds == (number <= now and not (old self).has_expired(number, now))
  claim @hosts == old @hosts and @history == old @history and @capacity == old @capacity
  claim @host_paths == old @host_paths

  // A host's first report for a minute is counted, and no other changes any count.
  claim if succeeds { (result != :counted) == (old self).has_report(host, number) }

  claim if succeeds and result == :counted {
    identical(@reports(number), (old self).reports(number) + [Received { host, report }])
  } else if succeeds and result == :conflict {
    @has_same_counts(old self)
  } else {
    identical(self, old self)
  }

  // A later one is a conflict exactly if its fingerprint isn't the first's.
  claim every first in (old self).reports(number) {
    if succeeds and first.host == host {
      (result == :conflict) == (first.report.fingerprint() != report.fingerprint())
    }
  }

  // A conflict marks just that host's minute, and no report clears a mark in the history.
  claim every other in now - @history..now + @history {
    every each in 0..@hosts.size {
      @has_conflict(each, other)
        == ((old self).has_conflict(each, other)
          or (succeeds and result == :conflict and each == host and other == number))
    }
  }

  // Whatever the clock did before, a report that is on time isn't refused.
  claim if now - 1 <= number <= now { succeeds }

  // No other minute in the history gains or loses a report, and nor does one that the clock has
  // stepped back from, by less than the history.
  claim every other in now - @history..now + @history {
    other == number or identical(@reports(other), (old self).reports(other))
  }

  if number > now { fail :in_future }
  if number < now - @history { fail :too_old }

  at = @slot_for(number)
  edit slot = @slots[at]
  if slot.number != number {
    was_reused =
      slot.number == number + @history + 1 and slot.statuses.any(status => status != :absent)
    if was_reused and number < now - 1 { fail :too_old }
    slot = Minute(number, @hosts.size, @capacity, @host_paths)
  }

  if slot.statuses[host] == :absent {
    slot.add(host, report)
    return :counted
  }

  if slot.fingerprints[host] == report.fingerprint() { return :duplicate }
  slot.mark_conflict(host)
  :conflict
}

// Returns the window of `size` minutes that ends with `last`. One that reaches outside the history
// is refused, since its bounds would leave out reports that were received and have expired.
pub fn Collector.window(self, last: Int, size: Int, now: ClockMinute) -> Window fails Refusal {
  require size >= 1
  claim succeeds == (now - @history <= last - size + 1 and last <= now)
  claim if succeeds { result.first == last - size + 1 and result.end == last + 1 }

  oldest = now - @history
  if last > now { fail :in_future }
  if last < oldest or size - 1 > last - oldest { fail :too_old }
  Window { first: last - size + 1, end: last + 1 }
}

// The first and the last `size` minutes of a window.
pub fn Window.head(self, size: Int) -> Window {
  require 1 <= size <= @end - @first

  Window { first: @first, end: @first + size }
}

pub fn Window.tail(self, size: Int) -> Window {
  require 1 <= size <= @end - @first

  Window { first: @end - size, end: @end }
}

pub fn Window.size(self) -> Size { @end - @first }

pub spec fn Window.minutes(self) -> [Int] { range_list(@first, @end) }

// The fewest and the most requests for a path that the reports in a window allow.
pub spec fn Collector.least(self, window: Window, path: Text) -> Int {
  window.minutes().sum(number => minute.least(@reports(number), path))
}

pub spec fn Collector.most(self, window: Window, path: Text) -> Int {
  window.minutes().sum(number => minute.most(@reports(number), path))
}

pub spec fn Collector.requests(self, window: Window) -> Int {
  window.minutes().sum(number => minute.requests(@reports(number)))
}

pub spec fn Collector.cutoffs(self, window: Window) -> Int {
  window.minutes().sum(number => minute.cutoffs(@reports(number)))
}

pub spec fn Collector.is_listed(self, window: Window, path: Text) -> Bool {
  any number in window.first..window.end { minute.is_listed(@reports(number), path) }
}

// No minute's reports list more different paths than the collector keeps.
pub spec fn Collector.fits(self, window: Window) -> Bool {
  every number in window.first..window.end { minute.fits(@reports(number), @capacity) }
}

pub spec fn Collector.minutes_missed(self, host: Int, window: Window) -> Int {
  window.minutes().count(number => not @has_report(host, number) or @has_conflict(host, number))
}

pub spec fn Collector.minutes_in_conflict(self, host: Int, window: Window) -> Int {
  window.minutes().count(number => @has_conflict(host, number))
}

// Each of the chosen hosts that failed to report or is in conflict is named, and no other. Each of
// their conflicts counts once.
pub spec fn Collector.are_absences(
  self,
  chosen: [Int],
  window: Window,
  absences: [Absence],
) -> Bool {
  every host in chosen {
    @minutes_missed(host, window) == 0
      or any absence in absences { absence.host == @hosts.get(host) }
  }
    and every absence in absences {
      any host in chosen {
        absence.host == @hosts.get(host)
          and absence.minutes == @minutes_missed(host, window)
          and absence.conflicts == @minutes_in_conflict(host, window)
          and absence.minutes > 0
      }
    }
    and absences.sum(absence => absence.conflicts)
      == chosen.sum(host => @minutes_in_conflict(host, window))
}

pub fn Collector.absences(self, chosen: [Int], window: Window) -> List<Absence> {
  proved require are_positions(chosen, @hosts.size)
  claim @are_absences(chosen, window, result)

  var absences = List<Absence>()
  for at, host in chosen {
    invariant absences.sum(absence => absence.conflicts)
      == chosen[..at].sum(done => @minutes_in_conflict(done, window))

    (minutes, conflicts) = @count_missed(host, window)
    if minutes > 0 {
      absences.push(Absence { host: @hosts[host], minutes, conflicts })
    }
  }

  absences
}

// Returns the minutes that were missed, and how many of them are in conflict.
fn Collector.count_missed(self, host: Size, window: Window) -> (Int, Int) {
  require host < @hosts.size
  claim result.0 == @minutes_missed(host, window) and result.1 == @minutes_in_conflict(host, window)

  var missed = 0, conflicts = 0
  for number in window.first..window.end {
    invariant missed == range_list(window.first, number)
      .count(done => not @has_report(host, done) or @has_conflict(host, done))
    invariant conflicts == range_list(window.first, number).count(done => @has_conflict(host, done))

    status = @status(host, number)
    if status != :reported { missed += 1 }
    if status == :in_conflict { conflicts += 1 }
  }

  (missed, conflicts)
}
