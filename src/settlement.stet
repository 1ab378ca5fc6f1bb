// Rounds the exact balances, and says who pays whom.
//
// Rounding each rider to their own step wouldn't do: a five-cent coin can't be paid out to two bank
// riders who are owed two and three cents, unless one of them passes money on. So the balances are
// split into a cash pool and a bank pool, each of which adds up to zero and is settled by itself.
part proofs/settlement

import big { Integer }
import ./repayments {
  Cents, Payment, goes_from_debtor_to_creditor, max_cents, net_received, open_count,
}
import ./rounding { total }

pub type Coin = Cents where it > 0

// A balance doesn't fit in Cents.
pub data TooLarge {}

const modest = 100_000_000_000_000_000  // Up to this many cents, nothing is ever too large.

pub data Settlement {
  balances: List<Cents>,
  steps: List<Coin>,  // Each rider's payment step: the coin in the cash pool, and otherwise a cent.
  payments: List<Payment>,
}

// The balances add up to zero, and the payments settle each of them.
pub spec fn Settlement.is_sound(self, in_cash: [Bool], coin: Coin) -> Bool {
  @balances.size == in_cash.size
    and @steps.size == in_cash.size
    and @balances.sum() == 0
    and @steps.all(step => step == 1 or (step == coin and in_cash.has(true)))
    and @payments.size <= max(in_cash.size - 1, 0)
    and (every rider in 0..in_cash.size { net_received(@payments, rider) == @balances[rider] })
    and every payment in @payments {
      goes_from_debtor_to_creditor(payment, @balances)
        and (if in_cash[payment.sender] or in_cash[payment.receiver] { payment.cents % coin == 0 })
    }
}

// As few bank riders as possible have the coin as their step: no smaller group of them could settle
// with the cash riders. Rider r's exact balance is `exact[r] / cent` cents.
pub spec fn Settlement.spares_bank_riders(self, exact: [Int], cent: Int, in_cash: [Bool]) -> Bool {
  is_fewest(@steps.map(step => step != 1), exact, cent, in_cash)
}

// A group of riders is a list that says of each rider whether they're in it.
spec fn is_fewest(picked: [Bool], exact: [Int], cent: Int, in_cash: [Bool]) -> Bool {
  every group: List<Bool> {
    if covers_cash_riders(group, exact, cent, in_cash) {
      bank_rider_count(picked, in_cash) <= bank_rider_count(group, in_cash)
    }
  }
}

// The group's bank riders owe what the cash riders are owed together, or the other way round, or
// fall short of that by less than a cent.
spec fn covers_cash_riders(group: [Bool], exact: [Int], cent: Int, in_cash: [Bool]) -> Bool {
  needed = -cash_total(exact, in_cash)
  offered = bank_total(group, exact, in_cash)
  (if needed >= cent { offered > needed - cent })
    and (if needed <= -cent { offered < needed + cent })
}

spec fn is_bank_rider_in(group: [Bool], in_cash: [Bool], rider: Int) -> Bool {
  group.get(rider) == true and in_cash.get(rider) == false
}

spec fn bank_rider_count(group: [Bool], in_cash: [Bool]) -> Int {
  range_list(0, in_cash.size).count(rider => is_bank_rider_in(group, in_cash, rider))
}

spec fn bank_total(group: [Bool], exact: [Int], in_cash: [Bool]) -> Int {
  range_list(0, in_cash.size)
    .sum(rider => if is_bank_rider_in(group, in_cash, rider) { exact.get(rider) else 0 } else { 0 })
}

spec fn cash_total(exact: [Int], in_cash: [Bool]) -> Int {
  range_list(0, in_cash.size)
    .sum(rider => if in_cash.get(rider) == true { exact.get(rider) else 0 } else { 0 })
}

// Rider r's exact balance is `exact[r] / denominator` cents.
pub fn settle(exact: [Integer], denominator: Integer, in_cash: [Bool], coin: Coin) -> Settlement {
  proved require total(exact) == 0 and denominator.value() > 0
  require in_cash.size == exact.size
  claim if succeeds { result.is_sound(in_cash, coin) }
  claim if succeeds {
    every rider in 0..exact.size {
      (exact[rider].value() - result.balances[rider] * denominator.value()).abs()
        < result.steps[rider] * denominator.value()
    }
  }

  claim if succeeds {
    result.spares_bank_riders(exact.map(balance => balance.value()), denominator.value(), in_cash)
  }

  claim if coin <= modest and exact.all(e => e.value().abs() <= modest * denominator.value()) {
    succeeds
  }

  // Nobody both sends and receives, and rounding never makes a rider pay who doesn't owe anything.
  claim if succeeds {
    every a in result.payments {
      every b in result.payments { a.sender != b.receiver }
    }
  }

  claim if succeeds {
    every payment in result.payments { exact[payment.sender].value() < 0 }
  }

  // If the cash riders are even among themselves, no bank rider is rounded by as much as a cent.
  claim if succeeds and cash_total(exact.map(balance => balance.value()), in_cash) == 0 {
    every rider in 0..exact.size { in_cash[rider] or result.steps[rider] == 1 }
  }

  // A rider who is exactly even stays so, however large the coin.
  claim if succeeds {
    every rider in 0..exact.size {
      if exact[rider].value() == 0 { result.balances[rider] == 0 }
    }
  }

  rounded = rounding.round_to_units(exact, denominator)
  prove every rider in 0..exact.size {
    (if rounded[rider].value() < 0 { exact[rider].value() < 0 })
      and (if exact[rider].value().abs() <= modest * denominator.value() {
        rounded[rider].value().abs() <= modest
      })
  }

  // Rounding twice stays within one step: the first moves a balance by less than a cent, and the
  // second by whole cents, so by at most a step less a cent.
  settle_cents(to_cents(rounded), in_cash, coin)
}

fn settle_cents(cents: [Cents], in_cash: [Bool], coin: Coin) -> Settlement {
  proved require cents.sum() == 0 and in_cash.size == cents.size
  claim if succeeds { result.is_sound(in_cash, coin) }
  claim if succeeds {
    every rider in 0..cents.size {
      (result.balances[rider] - cents[rider]).abs() < result.steps[rider]
        and (if result.balances[rider] < 0 { cents[rider] < 0 })
        and (if result.balances[rider] > 0 { cents[rider] > 0 })
    }
  }

  claim if succeeds { result.spares_bank_riders(cents, 1, in_cash) }
  claim if coin <= modest and cents.all(balance => balance.abs() <= modest) { succeeds }

  pools = split_into_pools(cents, in_cash)
  cash = round_to_coins(pools.cash, coin)
  Settlement {
    balances: add_pools(cash, pools.bank),
    steps: pools.cash.map(part => if part == 0 { 1 } else { coin }),
    payments: repayments.plan(cash, coin) + repayments.plan(pools.bank, 1),
  }
}

data Pools { cash: List<Cents>, bank: List<Cents> }

// The cash pool starts with the riders who settle in cash. Bank riders join it until it adds up to
// zero, the last of them with only as much of their balance as that takes.
fn split_into_pools(balances: [Cents], in_cash: [Bool]) -> Pools {
  proved require balances.sum() == 0 and in_cash.size == balances.size
  claim never panics
  claim terminates
  claim result.cash.sum() == 0 and result.bank.sum() == 0
  claim is_split(balances, in_cash, result.cash, result.bank)
  claim open_count(result.cash) + open_count(result.bank) <= balances.size + 1
  claim if not in_cash.has(true) {
    every part in result.cash { part == 0 }
  }

  claim is_fewest(result.cash.map(part => part != 0), balances, 1, in_cash)

  var cash = List<Cents>(), bank = List<Cents>(), surplus: i128 = 0
  for rider, balance in balances {
    invariant is_split(balances[..rider], in_cash[..rider], cash, bank)
    invariant surplus == cash.sum() and surplus + bank.sum() == balances[..rider].sum()
    invariant open_count(cash) + open_count(bank) <= rider

    cash.push(if in_cash[rider] { balance } else { 0 })
    bank.push(if in_cash[rider] { 0 } else { balance })
    surplus += cash[rider]
  }

  // Until the last of them, the bank riders who have joined are the largest, down to `smallest`.
  spec sign = if surplus < 0 { 1 } else { -1 }
  spec var smallest = max_cents
  prove surplus == cash_total(balances, in_cash)
  while surplus != 0 {
    spec joined = cash.map(part => part != 0)

    invariant is_fewest(joined, balances, 1, in_cash)
    invariant if surplus != 0 {
      sign * surplus < 0
        and sign * cash_total(balances, in_cash) < 0
        and surplus == cash_total(balances, in_cash) + bank_total(joined, balances, in_cash)
        and are_largest(joined, balances, in_cash, sign, smallest)
        and every rider in 0..balances.size { cash[rider] == 0 or bank[rider] == 0 }
    }

    invariant is_split(balances, in_cash, cash, bank)
    invariant surplus == cash.sum() and surplus + bank.sum() == 0
    invariant open_count(cash) + open_count(bank)
      <= balances.size + (if surplus == 0 { 1 } else { 0 })

    decreases surplus.abs()

    rider = next_to_join(bank, -surplus)
    moved = Int(
      if surplus > 0 { max(i128(bank[rider]), -surplus) } else { min(i128(bank[rider]), -surplus) }
    )
    spec smallest_before = smallest
    spec smallest = sign * bank[rider]
    cash[rider] += moved
    bank[rider] -= moved
    surplus += moved
    prove cash.map(part => part != 0) == joined.with_item_at(rider, true)
    proof one_more_joins(joined, rider, balances, in_cash)
    proof one_more_is_needed(joined, balances, 1, in_cash, sign, smallest_before)
  }

  Pools { cash, bank }
}

// Both parts of a balance have its sign, and a cash rider has nothing in the bank pool.
spec fn is_split(balances: [Cents], in_cash: [Bool], cash: [Cents], bank: [Cents]) -> Bool {
  in_cash.size == balances.size
    and cash.size == balances.size
    and bank.size == balances.size
    and every rider in 0..balances.size {
      cash[rider] + bank[rider] == balances[rider]
        and min(balances[rider], 0) <= cash[rider] <= max(balances[rider], 0)
        and (if in_cash[rider] { bank[rider] == 0 })
    }
}

// Picks the rider whose balance is just what's needed, or else the largest of that sign, so that
// few bank riders have to deal in coins.
fn next_to_join(bank: [Cents], needed: i128) -> Int {
  proved require needed != 0 and bank.sum() == needed
  claim 0 <= result < bank.size and bank[result] != 0 and (bank[result] > 0) == (needed > 0)
  claim bank[result] == needed or every balance in bank {
    if needed > 0 { balance <= bank[result] } else { balance >= bank[result] }
  }

  if bank.find_where(balance => balance == needed) is some(rider) { return rider }
  largest = if needed > 0 {
    bank.find_max_by(balance => balance)
  } else {
    bank.find_min_by(balance => balance)
  }

  largest else panic("the bank pool isn't empty")
}

fn round_to_coins(balances: [Cents], coin: Coin) -> List<Cents> {
  proved require balances.sum() == 0
  claim if coin <= modest and balances.all(balance => balance.abs() <= modest) { succeeds }
  claim if succeeds { result.size == balances.size and result.sum() == 0 }
  claim if succeeds { open_count(result) <= open_count(balances) }
  claim if succeeds {
    every rider in 0..balances.size {
      result[rider] % coin == 0
        and (result[rider] - balances[rider]).abs() < coin
        and (if result[rider] < 0 { balances[rider] < 0 })
        and (if result[rider] > 0 { balances[rider] > 0 })
    }
  }

  coins =
    rounding.round_to_units(balances.map(cents => Integer.from_int(cents)), Integer.from_int(coin))
  proof sum_scaled(coins, coin, count => count.value(), count => count.value() * coin)
  rounded = coins.map(count => count.mul_int(coin))
  prove total(rounded) == coins.sum(count => count.value() * coin)
  to_cents(rounded)
}

fn add_pools(cash: [Cents], bank: [Cents]) -> List<Cents> {
  proved require cash.size == bank.size
  claim fails == any rider in 0..cash.size { (cash[rider] + bank[rider]).abs() > max_cents }
  claim if succeeds {
    result.size == cash.size and result.sum() == cash.sum() + bank.sum()
  }

  claim if succeeds {
    every rider in 0..cash.size { result[rider] == cash[rider] + bank[rider] }
  }

  var balances = List<Cents>()
  for rider, part in cash {
    balances.push(Cents.of(part + bank[rider]) else fail TooLarge {})
  }

  balances
}

fn to_cents(amounts: [Integer]) -> List<Cents> {
  claim fails == amounts.any(amount => amount.value().abs() > max_cents)
  claim if succeeds {
    result.size == amounts.size and result.sum() == total(amounts)
  }

  claim if succeeds {
    every i in 0..amounts.size { result[i] == amounts[i].value() }
  }

  var all_cents = List<Cents>()
  for amount in amounts {
    cents = amount.to_int() else fail TooLarge {}
    all_cents.push(Cents.of(cents) else fail TooLarge {})
  }

  all_cents
}
