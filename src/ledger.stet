// Adds up who paid and who shared, into each rider's exact balance.
import big { Integer }
import ./fraction { Fraction }
import ./rounding { total }

// The payer spent `each` cents on every one of the sharers, who may include the payer.
pub data Charge { payer: Int, sharers: List<Int>, each: Fraction }

// Rider r is owed `numerators[r] / denominator` cents.
pub type Balances { pub readonly numerators: List<Integer>, pub readonly denominator: Integer }
  claim total(@numerators) == 0 and @denominator.value() > 0

// What a charge adds to a rider's balance, in parts of a cent. That's nothing for a rider who
// neither paid it nor shared it.
pub spec fn Charge.effect_on(self, rider: Int, denominator: Int) -> Int {
  paid_for = if @payer == rider { @sharers.size } else { 0 }
  (paid_for - @sharers.count(sharer => sharer == rider)) * @each.over(denominator)
}

pub fn add_up(charges: [Charge], rider_count: Size) -> Balances {
  claim result.numerators.size == rider_count
  claim every charge in charges { charge.each.is_exact_over(result.denominator.value()) }
  claim every rider in 0..rider_count {
    result.numerators[rider].value()
      == charges.sum(charge => charge.effect_on(rider, result.denominator.value()))
  }

  var denominator = Integer.from_int(1)
  for charge in charges { denominator = charge.each.widen(denominator) }

  var numerators = List.filled(rider_count, Integer.from_int(0))
  for at, charge in charges {
    invariant numerators.size == rider_count and total(numerators) == 0
    invariant every done in charges[..at] { done.each.is_exact_over(denominator.value()) }
    invariant every rider in 0..rider_count {
      numerators[rider].value()
        == charges[..at].sum(done => done.effect_on(rider, denominator.value()))
    }

    post(edit numerators, charge, denominator)
  }

  Balances { numerators, denominator }
}

fn post(edit numerators: List<Integer>, charge: Charge, denominator: Integer) {
  claim numerators.size == (old numerators).size and total(numerators) == total(old numerators)
  claim charge.each.is_exact_over(denominator.value())
  claim every rider in 0..numerators.size {
    numerators[rider].value()
      == (old numerators)[rider].value() + charge.effect_on(rider, denominator.value())
  }

  each = charge.each.numerator_over(denominator)
  for at, sharer in charge.sharers {
    invariant total(numerators) == total(old numerators) - at * each.value()
    invariant every rider in 0..numerators.size {
      numerators[rider].value()
        == (old numerators)[rider].value()
          - charge.sharers[..at].count(done => done == rider) * each.value()
    }

    numerators[sharer] = numerators[sharer].sub(each)
  }

  numerators[charge.payer] = numerators[charge.payer].add(each.mul_int(charge.sharers.size))
}
