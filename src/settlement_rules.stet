// What the claims on the settlement mean. None of this is built into the program.
part of settlement

const modest = 100_000_000_000_000_000  // Up to this many cents, nothing is ever too large.

// The coin and the exact balances, of `exact[r] / denominator` cents, are within 10^15 euros.
pub spec fn is_modest(exact: [Integer], denominator: Integer, coin: Coin) -> Bool {
  coin <= modest and exact.all(e => e.value().abs() <= modest * denominator.value())
}

// The balances add up to zero, and the payments settle each of them. There are fewer payments than
// riders who have something to settle. A cash rider's step is always the coin.
pub spec fn Settlement.is_sound(self, is_cash_rider: [Bool], coin: Coin) -> Bool {
  @balances.size == is_cash_rider.size
    and @steps.size == is_cash_rider.size
    and @balances.sum() == 0
    and @steps.all(step => step == 1 or (step == coin and is_cash_rider.has(true)))
    and (every rider in 0..is_cash_rider.size {
      if is_cash_rider[rider] { @steps[rider] == coin }
    })
    and @payments.size <= max(open_count(@balances) - 1, 0)
    and (every rider in 0..is_cash_rider.size {
      net_received(@payments, rider) == @balances[rider]
    })
    and every payment in @payments {
      goes_from_debtor_to_creditor(payment, @balances)
        and (if is_cash_rider[payment.sender] or is_cash_rider[payment.receiver] {
          payment.cents % coin == 0
        })
    }
}

spec fn is_in_cash(payment: Payment, is_cash_rider: [Bool]) -> Bool {
  is_cash_rider.get(payment.sender) == true or is_cash_rider.get(payment.receiver) == true
}

spec fn paid_in_cash(payments: [Payment], is_cash_rider: [Bool]) -> [Payment] {
  payments.filter(payment => is_in_cash(payment, is_cash_rider))
}

spec fn paid_by_bank(payments: [Payment], is_cash_rider: [Bool]) -> [Payment] {
  payments.filter(payment => not is_in_cash(payment, is_cash_rider))
}

spec fn owed_by_bank(payments: [Payment], is_cash_rider: [Bool]) -> [Int] {
  range_list(0, is_cash_rider.size)
    .map(rider => net_received(paid_by_bank(payments, is_cash_rider), rider))
}

// The bank transfers grant the wishes that fit in what each rider is owed by bank.
pub spec fn Settlement.grants_wishes(self, is_cash_rider: [Bool], wishes: [Int?]) -> Bool {
  repayments.grants_wishes(
    paid_by_bank(@payments, is_cash_rider),
    owed_by_bank(@payments, is_cash_rider),
    wishes,
  )
}

// As few bank riders as possible have the coin as their step: no smaller group of them could settle
// with the cash riders. Rider r's exact balance is `exact[r] / denominator` cents.
pub spec fn Settlement.spares_bank_riders(
  self,
  exact: [Int],
  denominator: Int,
  is_cash_rider: [Bool],
) -> Bool {
  is_fewest(@steps.map(step => step != 1), exact, denominator, is_cash_rider)
}

// A group of riders is a list that says of each rider whether they're in it.
spec fn is_fewest(picked: [Bool], exact: [Int], denominator: Int, is_cash_rider: [Bool]) -> Bool {
  every group: List<Bool> {
    if covers_cash_riders(group, exact, denominator, is_cash_rider) {
      bank_rider_count(picked, is_cash_rider) <= bank_rider_count(group, is_cash_rider)
    }
  }
}

// The group's bank riders owe what the cash riders are owed together, or the other way round, or
// fall short of that by less than a cent.
spec fn covers_cash_riders(
  group: [Bool],
  exact: [Int],
  denominator: Int,
  is_cash_rider: [Bool],
) -> Bool {
  needed = -cash_total(exact, is_cash_rider)
  offered = bank_total(group, exact, is_cash_rider)
  (if needed >= denominator { offered > needed - denominator })
    and (if needed <= -denominator { offered < needed + denominator })
}

spec fn is_bank_rider_in(group: [Bool], is_cash_rider: [Bool], rider: Int) -> Bool {
  group.get(rider) == true and is_cash_rider.get(rider) == false
}

spec fn bank_rider_count(group: [Bool], is_cash_rider: [Bool]) -> Int {
  range_list(0, is_cash_rider.size).count(rider => is_bank_rider_in(group, is_cash_rider, rider))
}

spec fn bank_total(group: [Bool], exact: [Int], is_cash_rider: [Bool]) -> Int {
  range_list(0, is_cash_rider.size).sum(rider => if is_bank_rider_in(group, is_cash_rider, rider) {
    exact.get(rider) else 0
  } else {
    0
  })
}

spec fn cash_total(exact: [Int], is_cash_rider: [Bool]) -> Int {
  range_list(0, is_cash_rider.size)
    .sum(rider => if is_cash_rider.get(rider) == true { exact.get(rider) else 0 } else { 0 })
}

pub spec fn values(amounts: [Integer]) -> [Int] { amounts.map(amount => amount.value()) }

spec fn members(amounts: [Integer]) -> [Bool] { amounts.map(amount => amount.value() != 0) }

spec fn offsets(part: Int, amount: Int) -> Bool {
  if amount < 0 { part >= 0 } else { part <= 0 }
}

spec fn at_most_one_in_both(cash: [Integer], bank: [Integer]) -> Bool {
  cash.size == bank.size and every a in 0..cash.size {
    every b in 0..a {
      cash[a].value() == 0 or bank[a].value() == 0 or cash[b].value() == 0 or bank[b].value() == 0
    }
  }
}

// Both parts of a balance have its sign, and a cash rider has nothing in the bank pool. A rider who
// is in both pools has whole cents in the cash pool, which keeps them within one step: that part is
// rounded by at most the coin less a cent, and the other by less than a cent.
spec fn is_split(
  exact: [Integer],
  denominator: Int,
  is_cash_rider: [Bool],
  cash: [Integer],
  bank: [Integer],
) -> Bool {
  denominator > 0
    and is_cash_rider.size == exact.size
    and cash.size == exact.size
    and bank.size == exact.size
    and every rider in 0..exact.size {
      balance = exact[rider].value()
      cash[rider].value() + bank[rider].value() == balance
        and min(balance, 0) <= cash[rider].value() <= max(balance, 0)
        and (bank[rider].value() == 0
          or (not is_cash_rider[rider] and cash[rider].value() % denominator == 0))
    }
}

// `cents` is a multiple of `step` that's less than a step from `part / denominator`, on its side of
// zero.
spec fn is_rounded(part: Int, cents: Int, step: Int, denominator: Int) -> Bool {
  step > 0
    and cents % step == 0
    and (part - cents * denominator).abs() < step * denominator
    and (if cents < 0 { part < 0 })
    and (if cents > 0 { part > 0 })
    and (if part.abs() <= modest * denominator { cents.abs() < modest + step })
}
