// Decides who bears the loss on a sale, and how much of it.
import big { Integer }
import ./fraction { Fraction }
import ./ledger { Charge }
import ./tour { Company }
import ./usage { Usage }

// What the sold cash cost, less the euros received, so a gain is negative. Every rider has a
// burden, which is zero unless they're a bearer.
pub data Loss { cents: Fraction, burdens: List<Burden> }

// A rider's part of a loss, from 0 to 1, and what they owe the seller for it.
pub data Burden { part: Fraction, charge: Charge }

pub data NoBearer {}

// Returns a number for each rider, in proportion to which they bear a sale.
pub fn weigh(company: Company, usage: Usage) -> List<Integer> {
  List.filled_by(usage.amounts.size, rider => match company {
    :only(named) => Integer.from_int(if named.has(rider) { 1 } else { 0 })
    :everyone_except(absent) => if absent.has(rider) {
      Integer.from_int(0)
    } else {
      usage.amounts[rider]
    }
  })
}

pub fn split(take cents: Fraction, seller: Int, weights: [Integer]) -> Loss {
  var whole = Integer.from_int(0)
  for weight in weights { whole = whole.add(weight) }
  if whole.sign() <= 0 { fail NoBearer {} }

  var burdens = List<Burden>()
  for rider, weight in weights {
    charge = Charge { payer: seller, sharers: [rider], each: cents.big_portion(weight, whole) }
    burdens.push(Burden { part: Fraction.whole(1).big_portion(weight, whole), charge })
  }

  Loss { cents, burdens }
}
