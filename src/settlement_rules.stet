// What the claims on the settlement mean. None of this is built into the program.
part of settlement

const modest = 100_000_000_000_000_000  // Up to this many cents, nothing is ever too large.

// The coin and the exact balances, of `exact[r] / denominator` cents, are within 10^15 euros.
pub spec fn is_modest(exact: [Integer], denominator: Integer, coin: Coin) -> Bool {
  coin <= modest and exact.all(e => e.value().abs() <= modest * denominator.value())
}

// The balances add up to zero, and the payments settle each of them. There are fewer payments than
// riders who have something to settle. A cash rider's step is always the coin.
pub spec fn Settlement.is_sound(self, in_cash: [Bool], coin: Coin) -> Bool {
  @balances.size == in_cash.size
    and @steps.size == in_cash.size
    and @balances.sum() == 0
    and @steps.all(step => step == 1 or (step == coin and in_cash.has(true)))
    and (every rider in 0..in_cash.size {
      if in_cash[rider] { @steps[rider] == coin }
    })
    and @payments.size <= max(open_count(@balances) - 1, 0)
    and (every rider in 0..in_cash.size { net_received(@payments, rider) == @balances[rider] })
    and every payment in @payments {
      goes_from_debtor_to_creditor(payment, @balances)
        and (if in_cash[payment.sender] or in_cash[payment.receiver] { payment.cents % coin == 0 })
    }
}

spec fn is_in_cash(payment: Payment, in_cash: [Bool]) -> Bool {
  in_cash.get(payment.sender) == true or in_cash.get(payment.receiver) == true
}

spec fn paid_in_cash(payments: [Payment], in_cash: [Bool]) -> [Payment] {
  payments.filter(payment => is_in_cash(payment, in_cash))
}

spec fn paid_by_bank(payments: [Payment], in_cash: [Bool]) -> [Payment] {
  payments.filter(payment => not is_in_cash(payment, in_cash))
}

spec fn owed_by_bank(payments: [Payment], in_cash: [Bool]) -> [Int] {
  range_list(0, in_cash.size).map(rider => net_received(paid_by_bank(payments, in_cash), rider))
}

// The bank transfers grant the wishes that fit in what each rider is owed by bank.
pub spec fn Settlement.grants_wishes(self, in_cash: [Bool], wishes: [Int?]) -> Bool {
  repayments.grants_wishes(
    paid_by_bank(@payments, in_cash),
    owed_by_bank(@payments, in_cash),
    wishes,
  )
}

// As few bank riders as possible have the coin as their step: no smaller group of them could settle
// with the cash riders. Rider r's exact balance is `exact[r] / cent` cents.
pub spec fn Settlement.spares_bank_riders(self, exact: [Int], cent: Int, in_cash: [Bool]) -> Bool {
  is_fewest(@steps.map(step => step != 1), exact, cent, in_cash)
}

// A group of riders is a list that says of each rider whether they're in it.
spec fn is_fewest(picked: [Bool], exact: [Int], cent: Int, in_cash: [Bool]) -> Bool {
  every group: List<Bool> {
    if covers_cash_riders(group, exact, cent, in_cash) {
      bank_rider_count(picked, in_cash) <= bank_rider_count(group, in_cash)
    }
  }
}

// The group's bank riders owe what the cash riders are owed together, or the other way round, or
// fall short of that by less than a cent.
spec fn covers_cash_riders(group: [Bool], exact: [Int], cent: Int, in_cash: [Bool]) -> Bool {
  needed = -cash_total(exact, in_cash)
  offered = bank_total(group, exact, in_cash)
  (if needed >= cent { offered > needed - cent })
    and (if needed <= -cent { offered < needed + cent })
}

spec fn is_bank_rider_in(group: [Bool], in_cash: [Bool], rider: Int) -> Bool {
  group.get(rider) == true and in_cash.get(rider) == false
}

spec fn bank_rider_count(group: [Bool], in_cash: [Bool]) -> Int {
  range_list(0, in_cash.size).count(rider => is_bank_rider_in(group, in_cash, rider))
}

spec fn bank_total(group: [Bool], exact: [Int], in_cash: [Bool]) -> Int {
  range_list(0, in_cash.size)
    .sum(rider => if is_bank_rider_in(group, in_cash, rider) { exact.get(rider) else 0 } else { 0 })
}

spec fn cash_total(exact: [Int], in_cash: [Bool]) -> Int {
  range_list(0, in_cash.size)
    .sum(rider => if in_cash.get(rider) == true { exact.get(rider) else 0 } else { 0 })
}

pub spec fn values(amounts: [Integer]) -> [Int] { amounts.map(amount => amount.value()) }

spec fn members(amounts: [Integer]) -> [Bool] { amounts.map(amount => amount.value() != 0) }

spec fn offsets(part: Int, amount: Int) -> Bool {
  if amount < 0 { part >= 0 } else { part <= 0 }
}

spec fn at_most_one_in_both(cash: [Integer], bank: [Integer]) -> Bool {
  cash.size == bank.size and every a in 0..cash.size {
    every b in 0..a {
      cash[a].value() == 0 or bank[a].value() == 0 or cash[b].value() == 0 or bank[b].value() == 0
    }
  }
}

// Both parts of a balance have its sign, and a cash rider has nothing in the bank pool. A rider who
// is in both pools has whole cents in the cash pool, which keeps them within one step: that part is
// rounded by at most the coin less a cent, and the other by less than a cent.
spec fn is_split(
  exact: [Integer],
  cent: Int,
  in_cash: [Bool],
  cash: [Integer],
  bank: [Integer],
) -> Bool {
  cent > 0
    and in_cash.size == exact.size
    and cash.size == exact.size
    and bank.size == exact.size
    and every rider in 0..exact.size {
      balance = exact[rider].value()
      cash[rider].value() + bank[rider].value() == balance
        and min(balance, 0) <= cash[rider].value() <= max(balance, 0)
        and (bank[rider].value() == 0 or (not in_cash[rider] and cash[rider].value() % cent == 0))
    }
}

// `cents` is a multiple of `step` that's less than a step from `part / cent`, on its side of zero.
spec fn is_rounded(part: Int, cents: Int, step: Int, cent: Int) -> Bool {
  step > 0
    and cents % step == 0
    and (part - cents * cent).abs() < step * cent
    and (if cents < 0 { part < 0 })
    and (if cents > 0 { part > 0 })
    and (if part.abs() <= modest * cent { cents.abs() < modest + step })
}
