// Why picking the largest bank riders first picks the fewest, why rounding stays within a step, and
// why the bank pool has just the bank transfers.
part of settlement

// The group has the bank riders whose balances go furthest in the direction of `sign`.
spec fn are_largest(
  group: [Bool],
  exact: [Int],
  is_cash_rider: [Bool],
  sign: Int,
  smallest: Int,
) -> Bool {
  smallest >= 0
    and exact.size == is_cash_rider.size
    and group.size == is_cash_rider.size
    and every rider in 0..exact.size {
      if not is_cash_rider[rider] {
        if group[rider] { sign * exact[rider] >= smallest } else { sign * exact[rider] <= smallest }
      }
    }
}

proof fn one_more_joins(group: [Bool], rider: Int, exact: [Int], is_cash_rider: [Bool]) {
  require group.size == is_cash_rider.size and exact.size == is_cash_rider.size
  require 0 <= rider < is_cash_rider.size and not group[rider] and not is_cash_rider[rider]

  spec larger = group.with_item_at(rider, true)
  claim bank_rider_count(larger, is_cash_rider) == bank_rider_count(group, is_cash_rider) + 1
  claim bank_total(larger, exact, is_cash_rider)
    == bank_total(group, exact, is_cash_rider) + exact[rider]
}

// If the largest riders fall short, so does any group that has no more riders.
proof fn one_more_is_needed(
  largest: [Bool],
  exact: [Int],
  denominator: Int,
  is_cash_rider: [Bool],
  sign: Int,
  smallest: Int,
) {
  require sign == 1 or sign == -1
  require are_largest(largest, exact, is_cash_rider, sign, smallest)
  require denominator > 0 and sign * cash_total(exact, is_cash_rider) <= -denominator
  require sign * (cash_total(exact, is_cash_rider) + bank_total(largest, exact, is_cash_rider))
    <= -denominator
  claim every group: List<Bool> {
    if covers_cash_riders(group, exact, denominator, is_cash_rider) {
      bank_rider_count(largest, is_cash_rider) < bank_rider_count(group, is_cash_rider)
    }
  } by {
    largest_offer_most(largest, group, exact, is_cash_rider, sign, smallest)
  }
}

// Count each rider for what they offer beyond `smallest`. No group beats the largest riders then.
proof fn largest_offer_most(
  largest: [Bool],
  group: [Bool],
  exact: [Int],
  is_cash_rider: [Bool],
  sign: Int,
  smallest: Int,
) {
  require sign == 1 or sign == -1
  require are_largest(largest, exact, is_cash_rider, sign, smallest)
  claim sign * bank_total(group, exact, is_cash_rider)
      - smallest * bank_rider_count(group, is_cash_rider)
    <= sign * bank_total(largest, exact, is_cash_rider)
      - smallest * bank_rider_count(largest, is_cash_rider)

  count_beyond(group, exact, is_cash_rider, sign, smallest, is_cash_rider.size)
  count_beyond(largest, exact, is_cash_rider, sign, smallest, is_cash_rider.size)

  // The largest riders include all who offer more than `smallest`, and none who offer less.
  sum_le(
    range_list(0, is_cash_rider.size),
    rider => beyond(group, exact, is_cash_rider, sign, smallest, rider),
    rider => beyond(largest, exact, is_cash_rider, sign, smallest, rider),
  )
}

spec fn beyond(
  group: [Bool],
  exact: [Int],
  is_cash_rider: [Bool],
  sign: Int,
  smallest: Int,
  rider: Int,
) -> Int {
  if is_bank_rider_in(group, is_cash_rider, rider) {
    sign * (exact.get(rider) else 0) - smallest
  } else {
    0
  }
}

proof fn count_beyond(
  group: [Bool],
  exact: [Int],
  is_cash_rider: [Bool],
  sign: Int,
  smallest: Int,
  n: Int,
) {
  require n >= 0 and (sign == 1 or sign == -1)

  spec riders = range_list(0, n)
  claim riders.sum(rider => beyond(group, exact, is_cash_rider, sign, smallest, rider))
    == sign * riders.sum(rider => if is_bank_rider_in(group, is_cash_rider, rider) {
      exact.get(rider) else 0
    } else {
      0
    }) - smallest * riders.count(rider => is_bank_rider_in(group, is_cash_rider, rider))

  if n > 0 {
    count_beyond(group, exact, is_cash_rider, sign, smallest, n - 1)
  }
}

proof fn fewer_are_fewest(
  fewer: [Bool],
  picked: [Bool],
  exact: [Int],
  denominator: Int,
  is_cash_rider: [Bool],
) {
  require is_fewest(picked, exact, denominator, is_cash_rider) and fewer.size == picked.size
  require every rider in 0..fewer.size {
    if is_bank_rider_in(fewer, is_cash_rider, rider) { picked[rider] }
  }

  claim is_fewest(fewer, exact, denominator, is_cash_rider)
}

proof fn near_count_is_rounded(part: Int, count: Int, step: Int, denominator: Int) {
  require step > 0
    and denominator > 0
    and (part - count * (denominator * step)).abs() < denominator * step
  claim is_rounded(part, count * step, step, denominator)
}

proof fn both_parts_within_a_step(
  exact_cash: Int,
  exact_bank: Int,
  rounded_cash: Int,
  rounded_bank: Int,
  coin: Int,
  denominator: Int,
) {
  require denominator > 0 and (exact_bank == 0 or exact_cash % denominator == 0)
  require is_rounded(exact_cash, rounded_cash, coin, denominator)
    and is_rounded(exact_bank, rounded_bank, 1, denominator)
  claim (exact_cash + exact_bank - (rounded_cash + rounded_bank) * denominator).abs()
    < (if exact_cash == 0 { 1 } else { coin }) * denominator

  if exact_bank != 0 and exact_cash != 0 {
    prove (exact_cash / denominator - rounded_cash).abs() <= coin - 1
  }
}

// Among the first `n` riders, only one can have something to settle in both pools.
proof fn pools_share_one_rider(
  rounded_cash: [Cents],
  rounded_bank: [Cents],
  balances: [Cents],
  n: Int,
) {
  require rounded_cash.size == balances.size
    and rounded_bank.size == balances.size
    and 0 <= n <= balances.size
  require every rider in 0..n {
    (balances[rider] == 0) == (rounded_cash[rider] == 0 and rounded_bank[rider] == 0)
  }

  require every a in 0..n {
    every b in 0..a {
      rounded_cash[a] == 0 or rounded_bank[a] == 0 or rounded_cash[b] == 0 or rounded_bank[b] == 0
    }
  }

  claim open_count(rounded_cash[..n]) + open_count(rounded_bank[..n])
    <= open_count(balances[..n])
      + (if any rider in 0..n { rounded_cash[rider] != 0 and rounded_bank[rider] != 0 } {
        1
      } else {
        0
      })

  if n > 0 {
    pools_share_one_rider(rounded_cash, rounded_bank, balances, n - 1)
  }
}

// Every payment in the cash pool is to or from a cash rider, and none in the bank pool is.
proof fn pools_pay_their_own_way(
  cash_payments: [Payment],
  bank_payments: [Payment],
  rounded_cash: [Cents],
  rounded_bank: [Cents],
  is_cash_rider: [Bool],
  cash_riders_total: Int,
) {
  require rounded_cash.size == is_cash_rider.size and rounded_bank.size == is_cash_rider.size
  require every payment in cash_payments { goes_from_debtor_to_creditor(payment, rounded_cash) }
  require every payment in bank_payments { goes_from_debtor_to_creditor(payment, rounded_bank) }
  require every rider in 0..is_cash_rider.size {
    net_received(bank_payments, rider) == rounded_bank[rider]
      and if is_cash_rider[rider] {
        rounded_bank[rider] == 0
      } else {
        offsets(rounded_cash[rider], cash_riders_total)
      }
  }

  claim paid_in_cash(cash_payments + bank_payments, is_cash_rider) == cash_payments
  claim paid_by_bank(cash_payments + bank_payments, is_cash_rider) == bank_payments
  claim owed_by_bank(cash_payments + bank_payments, is_cash_rider) == rounded_bank

  prove every payment in cash_payments { is_in_cash(payment, is_cash_rider) }
  prove every payment in bank_payments { not is_in_cash(payment, is_cash_rider) }
}
