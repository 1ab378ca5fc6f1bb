import ./repayments { flattened }

// Settles balances without wishes. They're in tenths of a cent, unless a denominator is given.
fn settled(
  numerators: [Int],
  is_cash_rider: [Bool],
  coin: Coin,
  denominator: Int = 10,
) -> Settlement {
  exact = numerators.map(n => Integer.from_int(n))
  no_wishes: List<Int?> = List.filled(exact.size, none)
  settle(exact, Integer.from_int(denominator), is_cash_rider, coin, no_wishes)
}

test "with no cash riders, everyone is settled to the cent" {
  settlement = settled([6667, -3333, -3334], [false, false, false], 100)
  expect settlement.balances == [667, -333, -334]
  expect settlement.steps == [1, 1, 1]
}

test "a bank rider who is paid in cash is rounded to the coin too" {
  expect flattened(settled([-10020, 10020], [true, false], 5).payments) == [(0, 1, 1000)]
}

test "one coin isn't split between two creditors" {
  expect flattened(settled([-50, 20, 30], [true, false, false], 5).payments) == [(0, 2, 5)]
}

test "bank riders who don't deal with a cash rider keep their cents" {
  settlement = settled([-12340, -20010, 5550, 26800], [true, false, false, false], 100)
  expect settlement.balances == [-1200, -2001, 555, 2646]
  expect settlement.steps == [100, 1, 1, 100]
  expect flattened(settlement.payments) == [(0, 3, 1200), (1, 3, 1446), (1, 2, 555)]
}

test "a cash rider pays the bank rider who is owed just that much" {
  settlement = settled([-200, -500, 200, 500], [true, false, false, false], 5)
  expect flattened(settlement.payments) == [(0, 2, 20), (1, 3, 50)]
}

test "the largest bank riders are picked, and only as many as it takes" {
  is_cash_rider = [true, false, false, false, false]
  sign = each(1, -1)
  tenths = [-7000, 2010, 3020, 5030, -3060].map(balance => sign * balance)
  expect settled(tenths, is_cash_rider, 50).steps == [50, 1, 50, 50, 1]
}

test "cash riders who are even among themselves need no bank rider" {
  expect settled([-120, 120, -330, 330], [true, true, false, false], 5).steps == [5, 5, 1, 1]
}

test "a shortfall of less than a cent needs no further bank rider" {
  is_cash_rider = [true, false, false, false]
  sign = each(1, -1)
  expect settled([-10009, 10000, 5009, -5000].map(n => sign * n), is_cash_rider, 5).steps
    == [5, 5, 1, 1]
  expect settled([-10010, 10000, 5010, -5000].map(n => sign * n), is_cash_rider, 5).steps
    == [5, 5, 5, 1]
}

test "a bank rider may absorb the cash riders' odd cents without handling any cash" {
  settlement = settled([-10020, 10000, 50020, -50000], [true, true, false, false], 5)
  expect settlement.steps == [5, 5, 5, 1]
  expect flattened(settlement.payments) == [(0, 1, 1000), (3, 2, 5000)]
}

test "a final balance is refused only beyond the range of Cents" {
  limit = 1_000_000_000_000_000_000
  expect settled([limit, -limit], [true, false], 5, denominator: 1).payments.size == 1
  expect settled([limit + 1, -limit - 1], [false, false], 5, denominator: 1) fails TooLarge {}
  expect settled([limit + 1, -limit - 1], [true, false], 5, denominator: 1).balances
    == [limit, -limit]
  expect settled([limit + 3, -limit - 3], [true, false], 5, denominator: 1) fails TooLarge {}
}
