// Returns each payment's sender, receiver and cents.
pub fn flattened(payments: [Payment]) -> List<(Int, Int, Int)> {
  payments.map(payment => (payment.sender, payment.receiver, Int(payment.cents)))
}

fn planned(balances: [Cents]) -> List<(Int, Int, Int)> {
  require balances.sum() == 0

  flattened(plan(balances, 1))
}

test "riders who are even make no payments" {
  expect planned([]) == []
  expect planned([0, 0]) == []
}

test "the largest debt goes to the largest credit" {
  expect planned([-100, 450, 0, -600, 250]) == [(3, 1, 450), (3, 4, 150), (0, 4, 100)]
}

test "a debt and a credit of the same size take one payment" {
  expect planned([-1000, -700, -300, 1300, 700]) == [(1, 4, 700), (0, 3, 1000), (2, 3, 300)]
}

fn wished(balances: [Cents], wishes: [Int?]) -> List<(Int, Int, Int)> {
  require balances.sum() == 0

  flattened(plan_with_wishes(balances, wishes))
}

test "a wish is granted first, and the others are paired from what's left" {
  expect wished([55, -45, 35, -45], [none, none, none, 0]) == [(3, 0, 45), (1, 2, 35), (1, 0, 10)]
}

test "a wish comes before a debt and a credit of the same size" {
  expect wished([70, -70, 30, -30], [none, none, none, 0]) == [(3, 0, 30), (1, 0, 40), (1, 2, 30)]
}

test "the wish of a rider who has nothing to pay changes nothing" {
  expect wished([55, -90, 35, 0], [2, none, 0, 0]) == planned([55, -90, 35, 0])
}

test "a wish is granted up to the last cent that its receiver is owed, and else passed over" {
  expect wished([60, -20, 50, -30, -60], [none, 2, none, 2, none])
    == [(1, 2, 20), (3, 2, 30), (4, 0, 60)]
  expect wished([60, -59, 44, -45], [none, none, none, 2]) == planned([60, -59, 44, -45])
}

test "a wish to repay a rider who is owed nothing is passed over" {
  expect wished([90, -45, 0, -45], [none, none, none, each(1, 2)]) == planned([90, -45, 0, -45])
  expect wished([90, -45, 0, -45], [none, 3, none, 1]) == planned([90, -45, 0, -45])
}

test "of wishes that don't all fit, the first is granted, and any later one that still fits" {
  expect wished([50, -30, -40, -15, 100, -65], [none, 0, 0, 0, none, none])
    == [(1, 0, 30), (3, 0, 15), (5, 4, 65), (2, 4, 35), (2, 0, 5)]
}

type SmallBalance = Int where -9 <= it <= 9

test "with no wishes, the plan is the usual one" (others: List<SmallBalance>) {
  var balances = others.map(balance => Cents(balance))
  balances.push(-balances.sum())
  expect wished(balances, List.filled(balances.size, none)) == planned(balances)
}
