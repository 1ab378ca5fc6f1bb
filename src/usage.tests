fn used(items: [(Int, List<Int>)]) -> Text {
  var usage = Usage(4)
  for (units, sharers) in items { usage.add(Item { description: "Lunch", units, sharers }) }
  "{usage.amounts} / {usage.denominator}"
}

test "thirds and halves add up without rounding" {
  expect used([]) == "[0, 0, 0, 0] / 1"
  expect used([(100, [0, 1, 2]), (1, [2, 0]), (7, [1])]) == "[203, 242, 203, 0] / 6"
}

test "the denominator grows only when it has to" {
  expect used([(1, [0, 1, 2, 3]), (1, [0, 1]), (1, [0, 1, 2, 3])]) == "[4, 4, 2, 2] / 4"
}

test "a use may outgrow an Int" {
  expect used([(Int.max_value(), [3]), (Int.max_value(), [3])])
    == "[0, 0, 0, 18446744073709551614] / 1"
}
