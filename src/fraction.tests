fn ratio(numerator: Int, denominator: Int) -> Fraction {
  Fraction.whole(numerator).portion(1, denominator)
}

test "sums and portions are exact, and in lowest terms" {
  expect ratio(1, 3).add(ratio(1, 6)) == ratio(1, 2)
  expect ratio(1, 3).add(ratio(-1, 3)) == Fraction.whole(0)
  expect ratio(100, 3).portion(3, 4) == Fraction.whole(25)
}

test "a fraction outgrows an Int and comes back" {
  most = Int.max_value()
  expect ratio(most, 7).portion(most, 11).portion(77, most) == Fraction.whole(most)
}

test "a common denominator grows only by the factors that it lacks" {
  common = ratio(5, 6).widen(Integer.from_int(4))
  expect common == Integer.from_int(12)
  expect ratio(5, 6).numerator_over(common) == Integer.from_int(10)
}
