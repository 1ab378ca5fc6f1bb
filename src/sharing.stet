// Decides who shares each part of a receipt.
import time { Date }
import ./money { Units }
import ./tour { Company, Item, Receipt, Rider }

pub table Refusal     | message: Str {
  extras_exceed_total | "the extras add up to more than the receipt"
  nobody_shares       | "nobody is left to share this receipt"
}

// Returns the receipt's extras, and then whatever is left for its company to share.
pub fn itemize(receipt: Receipt, date: Date, riders: [Rider]) -> List<Item> {
  spec extras = receipt.extras
  spec rest = receipt.amount.units - extras.sum(extra => extra.units)
  claim fails == (rest < 0 or (rest > 0 and sharers(receipt.company, date, riders).is_empty()))
  claim if succeeds { result.sum(item => item.units) == receipt.amount.units }
  claim if succeeds and rest == 0 { result == extras }
  claim if succeeds and rest > 0 {
    result.size == extras.size + 1
      and result[..extras.size] == extras
      and result[extras.size].sharers == sharers(receipt.company, date, riders)
  }

  var left: Int = receipt.amount.units
  for extra in receipt.extras {
    if extra.units > left { fail Refusal.extras_exceed_total }
    left -= extra.units
  }

  units = Units.of(left) else return receipt.extras
  company = sharers(receipt.company, date, riders)
  if company.is_empty() { fail Refusal.nobody_shares }
  receipt.extras + [Item { description: receipt.description, units, sharers: company }]
}

// A rider who is named shares a receipt whatever its date, since a hotel may be paid in advance.
fn sharers(company: Company, date: Date, riders: [Rider]) -> List<Int> {
  claim if company is :only(named) { result == named }
  claim if company is :everyone_except(absent) {
    every number, rider in riders {
      result.count(sharer => sharer == number)
        == if absent.has(number) or is_away(rider, date) { 0 } else { 1 }
    }
  }

  match company {
    :only(named) => named
    :everyone_except(absent) => {
      var present = List<Int>()
      for number, rider in riders {
        invariant every sharer in present { sharer < number }

        is_on_tour = (rider.joins else date) <= date <= (rider.leaves else date)
        if is_on_tour and not absent.has(number) { present.push(number) }
      }

      present
    }
  }
}

spec fn is_away(rider: Rider, date: Date) -> Bool {
  (rider.joins is some(first) and date < first) or (rider.leaves is some(last) and date > last)
}
