fn split(cents: Int, payer: Int, sharers: [Int]) -> Charge {
  Charge { payer, sharers, each: Fraction.whole(cents).portion(1, sharers.size) }
}

fn Balances.text(self) -> Text { "{@numerators} / {@denominator}" }

test "no charges leave everyone even" { expect add_up([], 2).text() == "[0, 0] / 1" }

test "thirds and halves add up without rounding" {
  balances = add_up([split(100, 0, [0, 1, 2]), split(1, 1, [0, 2])], 4)
  expect balances.text() == "[397, -194, -203, 0] / 6"
}

test "three thirds make a whole" {
  balances = add_up([0, 1, 2].map(payer => split(100, payer, [0, 1, 2])), 3)
  expect balances.text() == "[0, 0, 0] / 3"
}
