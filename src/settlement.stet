// Rounds the exact balances, and says who pays whom.
//
// Rounding each rider to their own step wouldn't do: a five-cent coin can't be paid out to two bank
// riders who are owed two and three cents, unless one of them passes money on. So the balances are
// split into a cash pool and a bank pool, each of which is rounded and settled by itself.
//
// Exact amounts are numerators over one `denominator`, so that number also stands for a cent.
part settlement_rules, proofs/settlement

import big { Integer }
import ./repayments {
  Cents, Payment, goes_from_debtor_to_creditor, max_cents, net_received, open_count,
}
import ./rounding { total }

pub type Coin = Cents where it > 0

// A balance doesn't fit in Cents.
pub data TooLarge {}

pub data Settlement {
  balances: List<Cents>,
  steps: List<Coin>,  // The coin for cash riders and the others in the cash pool, or else a cent.
  payments: List<Payment>,
}

// Rider r's exact balance is `exact[r] / denominator` cents, and they'd like to send what they pay
// by bank to `wishes[r]`. settlement_rules.stet defines the terms of these claims.
pub fn settle(
  exact: [Integer],
  denominator: Integer,
  is_cash_rider: [Bool],
  coin: Coin,
  wishes: [Int?],
) -> Settlement {
  proved require total(exact) == 0 and denominator.value() > 0
  require is_cash_rider.size == exact.size and wishes.size == exact.size
  claim if succeeds { result.is_sound(is_cash_rider, coin) }
  claim if succeeds {
    every rider in 0..exact.size {
      (exact[rider].value() - result.balances[rider] * denominator.value()).abs()
        < result.steps[rider] * denominator.value()
    }
  }

  claim if succeeds {
    result.spares_bank_riders(values(exact), denominator.value(), is_cash_rider)
  }

  claim if succeeds { result.grants_wishes(is_cash_rider, wishes) }
  claim if is_modest(exact, denominator, coin) { succeeds }

  // Nobody both sends and receives, and only those who owe pay, to those who are owed.
  claim if succeeds {
    every a in result.payments {
      every b in result.payments { a.sender != b.receiver }
    }
  }

  claim if succeeds {
    every payment in result.payments {
      exact[payment.sender].value() < 0 and exact[payment.receiver].value() > 0
    }
  }

  // If the cash riders are even among themselves, no bank rider is rounded by as much as a cent.
  claim if succeeds and cash_total(values(exact), is_cash_rider) == 0 {
    every rider in 0..exact.size { is_cash_rider[rider] or result.steps[rider] == 1 }
  }

  // A rider who is exactly even stays so, however large the coin.
  claim if succeeds {
    every rider in 0..exact.size {
      if exact[rider].value() == 0 { result.balances[rider] == 0 }
    }
  }

  // The cash repayments come from the cash pool alone, in which wishes have no part.
  claim if succeeds {
    exact_cash = split_into_pools(exact, denominator, is_cash_rider).cash
    paid_in_cash(result.payments, is_cash_rider)
      == repayments.plan(round_to_steps(exact_cash, denominator, coin), coin)
  }

  exact_pools = split_into_pools(exact, denominator, is_cash_rider)
  rounded_cash = round_to_steps(exact_pools.cash, denominator, coin)
  rounded_bank = round_to_steps(exact_pools.bank, denominator, 1)
  steps: List<Coin> = List.filled_by(exact.size, rider => {
    if is_cash_rider[rider] or not exact_pools.cash[rider].is_zero() { coin } else { 1 }
  })

  prove every rider in 0..exact.size {
    (exact[rider].value() - (rounded_cash[rider] + rounded_bank[rider]) * denominator.value()).abs()
      < steps[rider] * denominator.value()
  } by {
    both_parts_within_a_step(
      exact_pools.cash[rider].value(),
      exact_pools.bank[rider].value(),
      rounded_cash[rider],
      rounded_bank[rider],
      coin,
      denominator.value(),
    )
  }

  proof fewer_are_fewest(
    steps.map(step => step != 1),
    members(exact_pools.cash),
    values(exact),
    denominator.value(),
    is_cash_rider,
  )
  balances = add_pools(rounded_cash, rounded_bank)
  proof pools_share_one_rider(rounded_cash, rounded_bank, balances, balances.size)
  cash_payments = repayments.plan(rounded_cash, coin)
  bank_payments = repayments.plan_with_wishes(rounded_bank, wishes)
  proof pools_pay_their_own_way(
    cash_payments,
    bank_payments,
    rounded_cash,
    rounded_bank,
    is_cash_rider,
    cash_total(values(exact), is_cash_rider),
  )
  Settlement { balances, steps, payments: cash_payments + bank_payments }
}

// Whatever the riders wish, they get the same balances, steps and cash repayments.
pub proof fn wishes_change_only_bank_transfers(
  exact: [Integer],
  denominator: Integer,
  is_cash_rider: [Bool],
  coin: Coin,
  wishes: [Int?],
  other_wishes: [Int?],
) {
  require total(exact) == 0 and denominator.value() > 0
  require is_cash_rider.size == exact.size
    and wishes.size == exact.size
    and other_wishes.size == exact.size

  claim if settle(exact, denominator, is_cash_rider, coin, wishes) returns a
      and settle(exact, denominator, is_cash_rider, coin, other_wishes) returns b {
    a.balances == b.balances
      and a.steps == b.steps
      and paid_in_cash(a.payments, is_cash_rider) == paid_in_cash(b.payments, is_cash_rider)
  }
}

// Each rider's exact balance in two parts, over the same denominator.
data Pools { cash: List<Integer>, bank: List<Integer> }

// The cash pool starts with the riders who settle in cash. Bank riders join it until it's less than
// a cent from zero, the last of them with only as much of their balance as that takes.
fn split_into_pools(exact: [Integer], denominator: Integer, is_cash_rider: [Bool]) -> Pools {
  proved require total(exact) == 0 and denominator.value() > 0 and is_cash_rider.size == exact.size
  claim never panics except ["deep recursion"]  // Division recurses by halves, so it stays shallow.
  claim terminates
  claim total(result.cash).abs() < denominator.value()
    and total(result.bank).abs() < denominator.value()
  claim is_split(exact, denominator.value(), is_cash_rider, result.cash, result.bank)
  claim at_most_one_in_both(result.cash, result.bank)
  claim if not is_cash_rider.has(true) {
    every part in result.cash { part.value() == 0 }
  }

  claim is_fewest(members(result.cash), values(exact), denominator.value(), is_cash_rider)
  claim if cash_total(values(exact), is_cash_rider) == 0 {
    every rider in 0..exact.size { is_cash_rider[rider] or result.cash[rider].value() == 0 }
  }

  // The bank riders in the cash pool are all on one side, so they never pay each other there.
  claim every rider in 0..exact.size {
    is_cash_rider[rider]
      or offsets(result.cash[rider].value(), cash_total(values(exact), is_cash_rider))
  }

  zero = Integer.from_int(0)
  var cash = List<Integer>(), bank = List<Integer>(), needed = zero
  for rider, balance in exact {
    invariant is_split(exact[..rider], denominator.value(), is_cash_rider[..rider], cash, bank)
    invariant needed.value() == -total(cash) and total(cash) + total(bank) == total(exact[..rider])
    invariant every done in 0..rider { is_cash_rider[done] or cash[done].value() == 0 }

    cash.push(if is_cash_rider[rider] { balance } else { zero })
    bank.push(if is_cash_rider[rider] { zero } else { balance })
    needed = needed.sub(cash[rider])
  }

  // Without cash riders, nobody has to join.
  prove if not is_cash_rider.has(true) {
    needed.value() == 0 and every part in cash { part.value() == 0 }
  }

  // Until the last of them, the bank riders who have joined are the largest, down to `smallest`.
  spec balances = values(exact)
  spec sign = if needed.value() > 0 { 1 } else { -1 }
  spec var smallest = exact.sum(balance => balance.value().abs())
  prove needed.value() == -cash_total(balances, is_cash_rider)
  while not is_under_a_cent(needed, denominator) {
    spec joined = members(cash)

    invariant is_fewest(joined, balances, denominator.value(), is_cash_rider)
    invariant if needed.value().abs() >= denominator.value() {
      sign * needed.value() > 0
        and sign * cash_total(balances, is_cash_rider) <= -denominator.value()
        and -needed.value()
          == cash_total(balances, is_cash_rider) + bank_total(joined, balances, is_cash_rider)
        and are_largest(joined, balances, is_cash_rider, sign, smallest)
        and every rider in 0..exact.size { cash[rider].value() == 0 or bank[rider].value() == 0 }
    }

    invariant is_split(exact, denominator.value(), is_cash_rider, cash, bank)
    invariant needed.value() == -total(cash) and needed.value() == total(bank)
    invariant at_most_one_in_both(cash, bank)
    invariant every rider in 0..exact.size {
      is_cash_rider[rider] or offsets(cash[rider].value(), cash_total(balances, is_cash_rider))
    }

    decreases needed.value().abs()

    rider = next_to_join(bank, needed, denominator)
    moved = part_to_move(bank[rider], needed, denominator)
    spec smallest_before = smallest
    spec smallest = sign * bank[rider].value()
    bank[rider] = bank[rider].sub(moved)
    needed = needed.sub(moved)
    cash[rider] = moved
    prove members(cash) == joined.with_item_at(rider, true)
    proof one_more_joins(joined, rider, balances, is_cash_rider)
    proof one_more_is_needed(
      joined,
      balances,
      denominator.value(),
      is_cash_rider,
      sign,
      smallest_before,
    )
  }

  Pools { cash, bank }
}

fn is_under_a_cent(amount: Integer, denominator: Integer) -> Bool {
  amount.abs().compare(denominator) < 0
}

// Picks a rider whose balance is less than a cent from what's needed, or else the largest of that
// sign, so that few bank riders have to deal in coins.
fn next_to_join(bank: [Integer], needed: Integer, denominator: Integer) -> Int {
  proved require needed.value().abs() >= denominator.value() > 0 and total(bank) == needed.value()
  claim 0 <= result < bank.size
  claim if needed.value() > 0 { bank[result].value() > 0 } else { bank[result].value() < 0 }
  claim (bank[result].value() - needed.value()).abs() < denominator.value()
    or every balance in bank {
      if needed.value() > 0 {
        balance.value() <= bank[result].value()
      } else {
        balance.value() >= bank[result].value()
      }
    }

  bank.find_where(balance => is_under_a_cent(balance.sub(needed), denominator))
    else rounding.find_largest(bank.map(balance => balance.mul_int(needed.sign())))
}

// All of the balance, unless that's a cent or more too much. Then the whole cents that are needed.
fn part_to_move(balance: Integer, needed: Integer, denominator: Integer) -> Integer {
  proved require denominator.value() > 0

  if balance.abs().compare(needed.abs().add(denominator)) < 0 { return balance }
  division = needed.div_rem_truncated(denominator) else panic("a denominator isn't zero")
  division.quotient.mul(denominator)
}

// Rounds a pool to multiples of `step` cents that add up to zero.
fn round_to_steps(pool: [Integer], denominator: Integer, step: Coin) -> List<Cents> {
  proved require total(pool).abs() < denominator.value()
  claim if step <= modest and pool.all(part => part.value().abs() <= modest * denominator.value()) {
    succeeds
  }

  claim if succeeds { result.size == pool.size and result.sum() == 0 }
  claim if succeeds {
    every rider in 0..pool.size {
      is_rounded(pool[rider].value(), result[rider], step, denominator.value())
    }
  }

  counts = rounding.round_to_units(pool, denominator.mul_int(step))
  rounded = counts.map(count => count.mul_int(step))
  prove total(rounded) == counts.sum(count => count.value() * step)
  prove every rider in 0..pool.size {
    is_rounded(pool[rider].value(), rounded[rider].value(), step, denominator.value())
  } by {
    near_count_is_rounded(pool[rider].value(), counts[rider].value(), step, denominator.value())
  }

  to_cents(rounded)
}

fn add_pools(rounded_cash: [Cents], rounded_bank: [Cents]) -> List<Cents> {
  proved require rounded_cash.size == rounded_bank.size
  claim fails == any rider in 0..rounded_cash.size {
    (rounded_cash[rider] + rounded_bank[rider]).abs() > max_cents
  }

  claim if succeeds {
    result.size == rounded_cash.size and result.sum() == rounded_cash.sum() + rounded_bank.sum()
  }

  claim if succeeds {
    every rider in 0..rounded_cash.size {
      result[rider] == rounded_cash[rider] + rounded_bank[rider]
    }
  }

  var balances = List<Cents>()
  for rider, part in rounded_cash {
    balances.push(Cents.of(part + rounded_bank[rider]) else fail TooLarge {})
  }

  balances
}

fn to_cents(amounts: [Integer]) -> List<Cents> {
  claim fails == amounts.any(amount => amount.value().abs() > max_cents)
  claim if succeeds {
    result.size == amounts.size and result.sum() == total(amounts)
  }

  claim if succeeds {
    every i in 0..amounts.size { result[i] == amounts[i].value() }
  }

  var all_cents = List<Cents>()
  for amount in amounts {
    cents = amount.to_int() else fail TooLarge {}
    all_cents.push(Cents.of(cents) else fail TooLarge {})
  }

  all_cents
}
