// Decides who bears the loss on a sale, and how much of it.
import big { Integer }
import ./fraction { Fraction, Ratio }
import ./ledger { Charge }
import ./rounding { total }
import ./tour { Company, Item }
import ./usage { Usage, use_of }

// What the sold cash cost, less the euros received, so a gain is negative. Every rider has a
// burden, which is zero unless they're a bearer.
pub data Loss { cents: Fraction, burdens: List<Burden>, weights: ProofOnly<List<Integer>> }

// How much of a loss a rider bears, from 0 to 1, and what they owe the seller for it.
pub data Burden { proportion: Fraction, charge: Charge }

pub data NoBearer {}

// What a rider's part of a sale goes by, if the `used` items were paid in its currency before it.
pub spec fn stake_of(rider: Int, company: Company, used: [Item]) -> Ratio {
  match company {
    :only(named) => Ratio { top: if named.has(rider) { 1 } else { 0 }, bottom: 1 }
    :everyone_except(absent) => if absent.has(rider) {
      Ratio { top: 0, bottom: 1 }
    } else {
      use_of(rider, used)
    }
  }
}

// Just the riders who have a stake have a weight, and any two weights compare as their stakes do.
pub spec fn are_weights_of(weights: [Integer], company: Company, used: [Item]) -> Bool {
  (every rider in 0..weights.size {
    weights[rider].value().sign() == stake_of(rider, company, used).top.sign()
  })
    and every a in 0..weights.size {
      every b in 0..weights.size {
        are_in_proportion(
          weights[a].value(),
          weights[b].value(),
          stake_of(a, company, used),
          stake_of(b, company, used),
        )
      }
    }
}

spec fn are_in_proportion(a: Int, b: Int, stake_a: Ratio, stake_b: Ratio) -> Bool {
  a * stake_a.bottom * stake_b.top == b * stake_b.bottom * stake_a.top
}

// Each rider's part is their weight out of all the weights, and they owe the seller that part.
pub spec fn Loss.is_split(self, seller: Int) -> Bool {
  total(@weights) > 0 and @burdens.size == @weights.size and every rider in 0..@burdens.size {
    @burdens[rider].is_part_of(@cents, @weights[rider].value(), total(@weights))
      and @burdens[rider].charge.payer == seller
      and @burdens[rider].charge.sharers == [rider]
  }
}

pub spec fn Burden.is_part_of(self, cents: Fraction, weight: Int, whole: Int) -> Bool {
  @proportion.is_worth(Ratio { top: weight, bottom: whole })
    and @charge.each.is_worth(cents.ratio().times(weight, whole))
}

// Returns a number for each rider, in proportion to which they bear a sale.
pub fn weigh(company: Company, usage: Usage) -> List<Integer> {
  claim result.size == usage.amounts.size and are_weights_of(result, company, usage.items)

  List.filled_by(usage.amounts.size, rider => match company {
    :only(named) => Integer.from_int(if named.has(rider) { 1 } else { 0 })
    :everyone_except(absent) => if absent.has(rider) {
      Integer.from_int(0)
    } else {
      usage.amounts[rider]
    }
  })
}

pub fn split(take cents: Fraction, seller: Int, weights: [Integer]) -> Loss {
  proved require every weight in weights { weight.value() >= 0 }
  claim succeeds == weights.any(weight => weight.value() > 0)
  claim if succeeds {
    result.cents == cents and result.weights == weights and result.is_split(seller)
  }

  var whole = Integer.from_int(0)
  for at, weight in weights {
    invariant whole.value() == total(weights[..at])

    whole = whole.add(weight)
  }

  if whole.sign() <= 0 { fail NoBearer {} }

  var burdens = List<Burden>()
  for rider, weight in weights {
    invariant burdens.size == rider

    charge = Charge { payer: seller, sharers: [rider], each: cents.big_portion(weight, whole) }
    burdens.push(Burden { proportion: Fraction.whole(1).big_portion(weight, whole), charge })
  }

  Loss { cents, burdens, weights: proof_only(weights) }
}
