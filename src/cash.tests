// A wallet with 1,000 units at 4 cents each from line 1, and 500 at 5 cents each from line 2.
fn filled_wallet() -> Wallet {
  var wallet = Wallet()
  wallet.put_in([
    Lot.bought(1, 1000, Fraction.whole(4000)),
    Lot.bought(2, 500, Fraction.whole(2500)),
  ])
  wallet
}

fn by_line(lots: [Lot]) -> List<(Int, Int)> { lots.map(lot => (lot.source.line, Int(lot.units))) }

test "the oldest cash is spent first, at the rate that it was bought at" {
  var wallet = filled_wallet()
  expect by_line(wallet.take_out(900)) == [(1, 900)]
  spent = wallet.take_out(300)
  expect by_line(spent) == [(1, 100), (2, 200)]
  expect cost(spent) == Fraction.whole(1400)
  expect by_line(wallet.lots) == [(2, 300)]
}

test "a wallet can be emptied, but not overdrawn" {
  var wallet = filled_wallet()
  expect wallet.take_out(1501) fails Shortfall { held: 1500 }
  expect by_line(wallet.take_out(1500)) == [(1, 1000), (2, 500)]
  expect wallet.take_out(1) fails Shortfall { held: 0 }
}

test "the cash that stays keeps its order, ahead of any that comes later" {
  var wallet = filled_wallet()
  wallet.put_in([Lot.bought(3, 200, Fraction.whole(1200))])
  expect by_line(wallet.take_out(1100)) == [(1, 1000), (2, 100)]
  wallet.put_in([Lot.bought(1, 50, Fraction.whole(200))])
  expect by_line(wallet.take_out(610)) == [(2, 400), (3, 200), (1, 10)]
  expect by_line(wallet.lots) == [(1, 40)]
}
