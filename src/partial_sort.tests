test "it begins as a full sort does, and loses nothing" (numbers: List<u8>, count: u8) {
  var items = copy numbers
  wanted = Int(count) % 10
  sort_first(edit items, wanted, (a, b) => a < b)
  expect items.first_items(wanted) == numbers.sorted().first_items(wanted)
  expect items.sorted() == numbers.sorted()
}

test "it finds the least when every item beats those before it" {
  var items = List.filled_by(50, at => 49 - at)
  count = each(0..=51)
  sort_first(edit items, count, (a, b) => a < b)
  expect items.first_items(count) == List.filled_by(min(count, 50), at => at)
}
