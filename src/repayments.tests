fn planned(balances: [Cents]) -> List<(Int, Int, Int)> {
  require balances.sum() == 0

  plan(balances, 1).map(payment => (payment.sender, payment.receiver, Int(payment.cents)))
}

test "riders who are even make no payments" {
  expect planned([]) == []
  expect planned([0, 0]) == []
}

test "the largest debt goes to the largest credit" {
  expect planned([-100, 450, 0, -600, 250]) == [(3, 1, 450), (3, 4, 150), (0, 4, 100)]
}

test "a debt and a credit of the same size take one payment" {
  expect planned([-1000, -700, -300, 1300, 700]) == [(1, 4, 700), (0, 3, 1000), (2, 3, 300)]
}
