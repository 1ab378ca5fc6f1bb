// Why picking the largest bank riders first picks the fewest, why rounding stays within a step, and
// why the bank pool has just the bank transfers.
part of settlement

// The group has the bank riders whose balances go furthest in the direction of `sign`.
spec fn are_largest(
  group: [Bool],
  exact: [Int],
  in_cash: [Bool],
  sign: Int,
  smallest: Int,
) -> Bool {
  smallest >= 0
    and exact.size == in_cash.size
    and group.size == in_cash.size
    and every rider in 0..exact.size {
      if not in_cash[rider] {
        if group[rider] { sign * exact[rider] >= smallest } else { sign * exact[rider] <= smallest }
      }
    }
}

proof fn one_more_joins(group: [Bool], rider: Int, exact: [Int], in_cash: [Bool]) {
  require group.size == in_cash.size and exact.size == in_cash.size
  require 0 <= rider < in_cash.size and not group[rider] and not in_cash[rider]

  spec larger = group.with_item_at(rider, true)
  claim bank_rider_count(larger, in_cash) == bank_rider_count(group, in_cash) + 1
  claim bank_total(larger, exact, in_cash) == bank_total(group, exact, in_cash) + exact[rider]
}

// If the largest riders fall short, so does any group that has no more riders.
proof fn one_more_is_needed(
  largest: [Bool],
  exact: [Int],
  cent: Int,
  in_cash: [Bool],
  sign: Int,
  smallest: Int,
) {
  require sign == 1 or sign == -1
  require are_largest(largest, exact, in_cash, sign, smallest)
  require cent > 0 and sign * cash_total(exact, in_cash) <= -cent
  require sign * (cash_total(exact, in_cash) + bank_total(largest, exact, in_cash)) <= -cent
  claim every group: List<Bool> {
    if covers_cash_riders(group, exact, cent, in_cash) {
      bank_rider_count(largest, in_cash) < bank_rider_count(group, in_cash)
    }
  } by {
    largest_offer_most(largest, group, exact, in_cash, sign, smallest)
  }
}

// Count each rider for what they offer beyond `smallest`. No group beats the largest riders then.
proof fn largest_offer_most(
  largest: [Bool],
  group: [Bool],
  exact: [Int],
  in_cash: [Bool],
  sign: Int,
  smallest: Int,
) {
  require sign == 1 or sign == -1
  require are_largest(largest, exact, in_cash, sign, smallest)
  claim sign * bank_total(group, exact, in_cash) - smallest * bank_rider_count(group, in_cash)
    <= sign * bank_total(largest, exact, in_cash) - smallest * bank_rider_count(largest, in_cash)

  count_beyond(group, exact, in_cash, sign, smallest, in_cash.size)
  count_beyond(largest, exact, in_cash, sign, smallest, in_cash.size)

  // The largest riders include all who offer more than `smallest`, and none who offer less.
  sum_le(
    range_list(0, in_cash.size),
    rider => beyond(group, exact, in_cash, sign, smallest, rider),
    rider => beyond(largest, exact, in_cash, sign, smallest, rider),
  )
}

spec fn beyond(
  group: [Bool],
  exact: [Int],
  in_cash: [Bool],
  sign: Int,
  smallest: Int,
  rider: Int,
) -> Int {
  if is_bank_rider_in(group, in_cash, rider) {
    sign * (exact.get(rider) else 0) - smallest
  } else {
    0
  }
}

proof fn count_beyond(
  group: [Bool],
  exact: [Int],
  in_cash: [Bool],
  sign: Int,
  smallest: Int,
  n: Int,
) {
  require n >= 0 and (sign == 1 or sign == -1)

  spec riders = range_list(0, n)
  claim riders.sum(rider => beyond(group, exact, in_cash, sign, smallest, rider))
    == sign * riders.sum(rider => if is_bank_rider_in(group, in_cash, rider) {
      exact.get(rider) else 0
    } else {
      0
    }) - smallest * riders.count(rider => is_bank_rider_in(group, in_cash, rider))

  if n > 0 { count_beyond(group, exact, in_cash, sign, smallest, n - 1) }
}

proof fn fewer_are_fewest(fewer: [Bool], picked: [Bool], exact: [Int], cent: Int, in_cash: [Bool]) {
  require is_fewest(picked, exact, cent, in_cash) and fewer.size == picked.size
  require every rider in 0..fewer.size {
    if is_bank_rider_in(fewer, in_cash, rider) { picked[rider] }
  }

  claim is_fewest(fewer, exact, cent, in_cash)
}

proof fn near_count_is_rounded(part: Int, count: Int, step: Int, cent: Int) {
  require step > 0 and cent > 0 and (part - count * (cent * step)).abs() < cent * step
  claim is_rounded(part, count * step, step, cent)
}

proof fn both_parts_within_a_step(
  cash_part: Int,
  bank_part: Int,
  cash: Int,
  bank: Int,
  coin: Int,
  cent: Int,
) {
  require cent > 0 and (bank_part == 0 or cash_part % cent == 0)
  require is_rounded(cash_part, cash, coin, cent) and is_rounded(bank_part, bank, 1, cent)
  claim (cash_part + bank_part - (cash + bank) * cent).abs()
    < (if cash_part == 0 { 1 } else { coin }) * cent

  if bank_part != 0 and cash_part != 0 { prove (cash_part / cent - cash).abs() <= coin - 1 }
}

// Among the first `n` riders, only one can have something to settle in both pools.
proof fn pools_share_one_rider(cash: [Cents], bank: [Cents], balances: [Cents], n: Int) {
  require cash.size == balances.size and bank.size == balances.size and 0 <= n <= balances.size
  require every rider in 0..n {
    (balances[rider] == 0) == (cash[rider] == 0 and bank[rider] == 0)
  }

  require every a in 0..n {
    every b in 0..a { cash[a] == 0 or bank[a] == 0 or cash[b] == 0 or bank[b] == 0 }
  }

  claim open_count(cash[..n]) + open_count(bank[..n])
    <= open_count(balances[..n])
      + (if any rider in 0..n { cash[rider] != 0 and bank[rider] != 0 } { 1 } else { 0 })

  if n > 0 { pools_share_one_rider(cash, bank, balances, n - 1) }
}

// Every payment in the cash pool is to or from a cash rider, and none in the bank pool is.
proof fn pools_pay_their_own_way(
  in_coins: [Payment],
  by_bank: [Payment],
  cash: [Cents],
  bank: [Cents],
  in_cash: [Bool],
  cash_riders_total: Int,
) {
  require cash.size == in_cash.size and bank.size == in_cash.size
  require every payment in in_coins { goes_from_debtor_to_creditor(payment, cash) }
  require every payment in by_bank { goes_from_debtor_to_creditor(payment, bank) }
  require every rider in 0..in_cash.size {
    net_received(by_bank, rider) == bank[rider]
      and if in_cash[rider] { bank[rider] == 0 } else { offsets(cash[rider], cash_riders_total) }
  }

  claim paid_in_cash(in_coins + by_bank, in_cash) == in_coins
  claim paid_by_bank(in_coins + by_bank, in_cash) == by_bank
  claim owed_by_bank(in_coins + by_bank, in_cash) == bank

  prove every payment in in_coins { is_in_cash(payment, in_cash) }
  prove every payment in by_bank { not is_in_cash(payment, in_cash) }
}
