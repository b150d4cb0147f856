const fleet: List<Text> = ["a*b", "a,b", "eu1", "eu10", "eu2", "us1"]

fn chosen(list: Str) -> List<Text> { choose(fleet, copy list.bytes).map(at => copy fleet[at]) }

test "an item is a whole name, unless it ends in a star" {
  expect chosen("eu1") == ["eu1"]
  expect chosen("eu1*") == ["eu1", "eu10"]
  expect chosen("*") == fleet
  expect chosen("a*b") == ["a*b"] and chosen("a**") == ["a*b"] and chosen("a*") == ["a*b", "a,b"]
}

test "hosts come once each, in the fleet's order" {
  expect chosen("us1,eu2,eu*,us1") == ["eu1", "eu10", "eu2", "us1"]
}

test "every item has to match a host" {
  wrong = each("eu", "EU1", "u1", "u1*", "*1", "eu100", "eu100*", "eu**", "a,b")
  expect chosen(each(wrong, "*,{wrong}", "{wrong},us1")) fails :unknown_host
}
