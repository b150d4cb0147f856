// Which hosts a question is about. `hosts=LIST` has names and prefixes, separated by commas.
import ./refusal { Refusal }

spec fn names(item: [u8], host: [u8]) -> Bool {
  if item.last() == '*' { item[..item.size - 1].is_prefix_of(host) } else { item == host }
}

// Without the option, every host is chosen.
pub spec fn is_chosen(host: Text, list: List<u8>?) -> Bool {
  items = list else return true
  any item in items.parts(',') { names(item, host.bytes) }
}

// Each item matches some host.
pub spec fn is_known(fleet: [Text], list: List<u8>?) -> Bool {
  items = list else return true
  every item in items.parts(',') {
    any host in fleet { names(item, host.bytes) }
  }
}

// These are the positions of the chosen hosts, in order, and each comes once.
pub spec fn are_chosen(positions: [Int], fleet: [Text], list: List<u8>?) -> Bool {
  are_positions(positions, fleet.size)
    and every at, host in fleet { positions.has(at) == is_chosen(host, list) }
}

pub spec fn are_positions(positions: [Int], size: Int) -> Bool {
  positions.size <= size and every at, position in positions {
    0 <= position < size and every earlier in 0..at { positions[earlier] < position }
  }
}

pub fn choose(fleet: [Text], list: List<u8>?) -> List<Int> fails Refusal {
  claim succeeds == is_known(fleet, list)
  claim if succeeds { are_chosen(result, fleet, list) }

  items = list?.split(',').list() else return List.filled_by(fleet.size, at => at)
  if not items.all(item => fleet.any(host => matches(item, host))) { fail :unknown_host }

  var positions = List<Int>()
  for at, host in fleet {
    if items.any(item => matches(item, host)) { positions.push(at) }
  }

  positions
}

fn matches(item: [u8], host: [u8]) -> Bool {
  claim result == names(item, host)

  if item.strip_suffix("*") is some(prefix) { host.starts_with(prefix) } else { host == item }
}
