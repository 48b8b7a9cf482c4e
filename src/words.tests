fn items_of(text: Str) -> Map<Name, Quantity> { quantities(split(text)) }

fn many_items(count: Int) -> Text { List.filled_by(count, i => "p{i} 1").join(" ") }

test "a quantity is from 1 to a million" {
  expect items_of("lid 1 pin 1000000")
    == Map.of_pairs([(Name("pin"), Quantity(1_000_000)), ("lid", 1)])
  expect items_of(
    "lid {each("0", "1000001", "-1", "1.5", "x", "99999999999999999999")}"
  ) fails :bad_number
}

test "an order has from 1 to 1,000 whole pairs, each for a different part" {
  expect items_of(many_items(1000)).size == 1000
  expect items_of(many_items(1001)) fails :too_large
  expect items_of(each("", "lid", "lid 1 pin")) fails :bad_command
  expect items_of("lid 1 pin 2 lid {each(1, 2)}") fails :duplicate_part
  expect items_of("lid 1 Lid 1").size == 2
  expect items_of("a/b 1") fails :bad_name
}
