// One host's shortened top list for one minute, and what it implies about every path.
import siphash
import ./refusal { Refusal }

// This is over 100 million requests a second, and a whole fleet's day of it still fits in an Int.
pub const max_count = 10_000_000_000
pub const max_path_size = 1024

pub type Count = Int where 0 <= it <= max_count

// `cutoff` is the largest count that the host left out.
pub type Report {
  pub readonly total: Count,
  pub readonly cutoff: Count,
  pub readonly counts: Map<Text, Count>,
}
  claim @cutoff <= @total
  claim @counts.entry_list().sum(entry => entry.value) <= @total
  claim every path, count in @counts { count <= @total and path.size <= max_path_size }
  claim every path, _ in @counts { is_path(path) }

// The fewest and the most requests that the host can have had for a path.
pub spec fn Report.least(self, path: Text) -> Int { @counts.get(path) else 0 }
pub spec fn Report.most(self, path: Text) -> Int { @counts.get(path) else @cutoff }

// A cutoff may be above a listed count, so that a host can leave out a path that it can't send.
pub fn Report.new(total: Count, cutoff: Count, take counts: Map<Text, Count>) -> Report
    fails Refusal {
  claim if succeeds {
    result.total == total and result.cutoff == cutoff and result.counts == counts
  }

  if counts.any((path, _) => not is_path(path)) { fail :bad_path }
  var unlisted: Int = total
  for _, count in counts {
    if count > unlisted { fail :inconsistent }
    unlisted -= count
  }

  if cutoff > unlisted or (cutoff == 0 and unlisted > 0) { fail :inconsistent }
  Report { total, cutoff, counts }
}

pub spec fn Report.is_same_as(self, other: Report) -> Bool {
  @total == other.total and @cutoff == other.cutoff and @counts == other.counts
}

// Stands for a report that there's no room to keep. The hashes of its parts are added up, so their
// order doesn't matter. No path has a tab, so none can pass for the total or the cutoff.
pub fn Report.fingerprint(self) -> u64 {
  claim never panics

  listed = @counts.map((path, count) => hash(count, path)).sum()
  u64.wrap(listed + hash(@total, "\ttotal") + hash(@cutoff, "\tcutoff"))
}

// The key needn't be secret. This catches mistakes, and a host that wants to deceive can just lie.
fn hash(count: Count, label: Str) -> i128 { siphash.siphash13([0; 16], u64(count), label) }

// So a report that is only sent again is never taken for a conflict.
pub proof fn same_reports_match(first: Report, later: Report) {
  claim if first.is_same_as(later) { first.fingerprint() == later.fingerprint() }

  if first.is_same_as(later) { permutation_of_equal_maps(first.counts, later.counts) }
}

// A site's visitors choose its paths, and operators read them in a terminal.
pub fn is_path(word: Str) -> Bool {
  word.size <= max_path_size and not word.chars.any(c => c.is_unsafe_to_print())
}

fn parse_count(word: [u8]) -> Count fails Refusal {
  Count.of(word.parse_digits(10) else fail :bad_count) else fail :bad_count
}

// `list` has a line of `COUNT PATH` for each path, and then `end`. Without that, a list that lost
// its tail would pass for a whole one, and its cutoff would be too low for the paths that it lost.
pub fn parse(total: [u8], cutoff: [u8], list: [u8]) -> Report fails Refusal {
  var lines = (list.utf8() else fail :bad_path).trim_end().lines()
  if lines.pop()?.trim() != "end" { fail :bad_list }

  var counts = Map<Text, Count>()
  for line in lines {
    [count, path] = line.words().list()[..] else fail :bad_list
    if counts.has(path) { fail :repeated_path }
    counts[path] = parse_count(count)
  }

  Report(parse_count(total), parse_count(cutoff), counts)
}
