// Rounds a list of balances so that they add up to zero.
import big { Integer }

pub spec fn total(amounts: [Integer]) -> Int { amounts.sum(amount => amount.value()) }

// Returns each amount as a whole number of units, by the largest remainder method: all are rounded
// down, and then those that lost the most are rounded up, until the sum is zero. Of amounts that
// lost the same, the first goes up.
pub fn round_to_units(amounts: [Integer], unit: Integer) -> List<Integer> {
  proved require total(amounts).abs() < unit.value()
  claim never panics except ["deep recursion"]  // Division recurses by halves, so it stays shallow.
  claim terminates
  claim result.size == amounts.size and total(result) == 0
  claim every i in 0..amounts.size {
    (amounts[i].value() - result[i].value() * unit.value()).abs() < unit.value()
  }

  var counts = List<Integer>(), remainders = List<Integer>(), count_sum = Integer.from_int(0)
  for at, amount in amounts {
    invariant counts.size == at and remainders.size == at and count_sum.value() == total(counts)
    invariant total(counts) * unit.value() + total(remainders) == total(amounts[..at])
    invariant every i in 0..at {
      counts[i].value() * unit.value() + remainders[i].value() == amounts[i].value()
        and 0 <= remainders[i].value() < unit.value()
    }

    division = amount.div_rem_floor(unit) else panic("the unit isn't zero")
    count_sum = count_sum.add(division.quotient)
    counts.push(division.quotient)
    remainders.push(division.remainder)
  }

  while not count_sum.is_zero() {
    invariant count_sum.value() == total(counts) and total(counts) <= 0
    invariant total(counts) * unit.value() + total(remainders) == total(amounts)
    invariant every i in 0..amounts.size {
      counts[i].value() * unit.value() + remainders[i].value() == amounts[i].value()
        and remainders[i].value().abs() < unit.value()
    }

    decreases -count_sum.value()

    at = find_largest(remainders)
    proof largest_is_positive(remainders, at)
    counts[at] = counts[at].add_int(1)
    remainders[at] = remainders[at].sub(unit)
    count_sum = count_sum.add_int(1)
  }

  counts
}

// Of equal amounts, it finds the first.
pub fn find_largest(amounts: [Integer]) -> Int {
  proved require amounts.size > 0
  claim 0 <= result < amounts.size
  claim every amount in amounts { amount.value() <= amounts[result].value() }

  var largest = 0
  for at, amount in amounts {
    if amount.compare(amounts[largest]) > 0 { largest = at }
  }

  largest
}

proof fn largest_is_positive(amounts: [Integer], at: Int) {
  require total(amounts) > 0 and 0 <= at < amounts.size
  require every amount in amounts { amount.value() <= amounts[at].value() }
  claim amounts[at].value() > 0
}
