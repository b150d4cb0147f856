test "a list may be laid out as `uniq -c` prints it" {
  report = parse("100", "7", "     60 /home\r\n     20 /café?q=1\nend\n")
  expect report.total == 100 and report.cutoff == 7
  expect report.counts == Map.of_pairs([("/home", 60), ("/café?q=1", 20)])
}

test "a list may be empty, or leave out a busy path" {
  expect parse("0", "0", "end").counts.is_empty()
  expect parse("9", "3", "end").cutoff == 3
  expect parse("100", "90", "10 /a\nend").cutoff == 90
}

test "a list that was cut short anywhere is refused" {
  list = "60 /home\n20 end\n10 /a\nend"
  expect parse("100", "7", list[..each(0..list.size)]) fails :bad_list
}

test "numbers that contradict each other are refused" {
  expect parse("10", "0", "6 /a\n5 /b\nend") fails :inconsistent
  expect parse("10", "5", "6 /a\nend") fails :inconsistent
  expect parse("10", "0", "6 /a\nend") fails :inconsistent
  expect parse("10", "4", "6 /a\nend").cutoff == 4
}

test "malformed entries are refused" {
  expect parse("10", "1", "2 /a\n2 /a\nend") fails :repeated_path
  expect parse("10", "1", "2 /a b\nend") fails :bad_list
  expect parse(
    "10",
    "1",
    "{each("-1", "+1", "1.0", "99999999999999999999")} /a\nend",
  ) fails :bad_count
  expect parse("10", "1", "2 /\u{1b}[2J\nend") fails :bad_path
  expect parse("10", "1", concat(["2 /", [0xff], "\nend"])) fails :bad_path
}

test "counts and paths may reach their limits, and no further" {
  path = "/".repeat(1024)
  expect parse("10000000000", "0", "10000000000 {path}\nend").counts[path] == 10_000_000_000
  expect parse("10000000001", "1", "end") fails :bad_count
  expect parse("1", "0", "1 {path}x\nend") fails :bad_path
}

fn fingerprint_of(lines: [Text]) -> u64 {
  parse("10000000000", "1", "{lines.join("\n")}\nend").fingerprint()
}

test "a fingerprint depends on every line of a long list, but not on their order" {
  lines = List.filled_by(100, at => "{at} /{at}")
  var seen = Set.of([fingerprint_of(lines)])
  expect seen.has(fingerprint_of(lines.reversed()))
  for at in 0..lines.size {
    for changed in [["{at + 1} /{at}"], ["{at + (1 << 32)} /{at}"], ["{at} /{at}/"], []] {
      expect seen.add(fingerprint_of(lines[..at] + changed + lines[at + 1..]))
    }
  }
}

test "a fingerprint depends on every byte of a path, and on where its count ends" {
  var seen = Set<u64>()
  for at in 0..1024 {
    expect seen.add(fingerprint_of(["1 {"x".repeat(at)}X{"x".repeat(1023 - at)}"]))
  }

  expect fingerprint_of(["12 3"]) != fingerprint_of(["1 23"])
}
