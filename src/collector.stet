// The server's whole state, which is a ring of the latest minutes.
import ./minute { Minute, Received, max_hosts }
import ./refusal { Refusal }
import ./report { Report }

pub const max_history = 1440

// Any minute that the clock can show.
pub type ClockMinute = Int where -(1 << 40) <= it <= 1 << 40

pub type History = Int where 1 <= it <= max_history
pub type Receipt = counted | duplicate

// There is a slot for each finished minute in the history, and one for the current minute, since a
// host's clock may be a little fast. Only a report reuses a slot. So if this machine's clock is
// wrong for a while, the counts are still there once it's put right.
pub type Collector {
  pub readonly hosts: List<Text>,
  pub readonly history: History,
  pub readonly capacity: Size,
  slots: List<Minute>,
}
  // Memory is fixed.
  claim @slots.size == @history + 1 and @hosts.size <= max_hosts
  claim every slot in @slots {
    slot.summary.size() <= @capacity and slot.has_reported.size == @hosts.size
  }

// `capacity` is the number of paths to keep for each minute.
pub fn Collector.new(take hosts: List<Text>, history: History, capacity: Size) -> Collector {
  require hosts.size <= max_hosts
  claim every number: Int { result.reports(number) == [] }

  slots = List.filled(history + 1, Minute(0, hosts.size))
  Collector { hosts, history, capacity, slots }
}

fn Collector.slot_for(self, number: Int) -> Int { number.floor_mod(@history + 1) }

// The reports that were received for a minute.
pub spec fn Collector.reports(self, number: Int) -> [Received] {
  slot = @slots[number.floor_mod(@history + 1)]
  if slot.number == number { slot.reports } else { [] }
}

pub spec fn Collector.has_report(self, host: Int, number: Int) -> Bool {
  @reports(number).count(each => each.host == host) > 0
}

// Counts a host's report for the minute `number`. `now` is the current minute.
pub fn Collector.accept(
  edit self,
  host: Size,
  number: Int,
  report: Report,
  now: ClockMinute,
) -> Receipt fails Refusal {
  require host < @hosts.size
  claim succeeds == (now - @history <= number <= now)
  claim @hosts == old @hosts and @history == old @history and @capacity == old @capacity

  // A host's first report for a minute is counted, and anything else changes nothing.
  claim if succeeds {
    (result == :duplicate) == (old self).has_report(host, number)
  }

  claim if succeeds and result == :counted {
    identical(@reports(number), (old self).reports(number) + [Received { host, report }])
  } else {
    identical(self, old self)
  }

  // No other minute in the history gains or loses a report.
  claim every other in now - @history..=now {
    other == number or identical(@reports(other), (old self).reports(other))
  }

  if number > now { fail :in_future }
  if number < now - @history { fail :too_old }

  at = @slot_for(number)
  edit slot = @slots[at]
  if slot.number != number { slot = Minute(number, @hosts.size) }
  if slot.has_reported[host] { return :duplicate }
  slot.add(host, report, @capacity)
  :counted
}
