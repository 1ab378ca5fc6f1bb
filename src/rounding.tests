fn rounded(amounts: [Int], unit: Int) -> List<Int> {
  counts = round_to_units(amounts.map(n => Integer.from_int(n)), Integer.from_int(unit))
  counts.map(count => count.to_int() else panic("a count is no larger than its amount"))
}

test "amounts go to the nearest unit when that adds up" {
  expect rounded([1002, -1098, 96], 100) == [10, -11, 1]
  expect rounded([500, 0, -500], 100) == [5, 0, -5]
  expect rounded([], 100) == []
}

test "otherwise the amount that is nearest to halfway gives way" {
  expect rounded([140, 130, 135, -405], 100) == [2, 1, 1, -4]
}

test "amounts that are less than a unit from adding up to zero are brought to it" {
  expect rounded([160, -100, 39], 100) == [1, -1, 0]
  expect rounded([-160, 100, -39], 100) == [-1, 1, 0]
}

test "a tie favors the first amount" { expect rounded([200, -100, -100], 3) == [67, -33, -34] }

test "no rounding with a sum of zero is closer" (a: i16, b: i16, c: i16) {
  amounts: List<Int> = [a, b, c, -(Int(a) + b + c)]
  counts = rounded(amounts, 100)
  errors = [0, 1, 2, 3].map(i => counts[i] * 100 - amounts[i])
  expect counts.sum() == 0

  // Moving a unit from one amount to another would only help if their errors were a unit apart.
  for high in errors {
    for low in errors { expect high - low <= 100 }
  }
}
