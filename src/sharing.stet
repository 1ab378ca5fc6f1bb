// Decides who shares each part of a receipt.
import time { Date }
import ./money { Units }
import ./tour { Company, Item, Receipt, Rider }

pub table Refusal     | message: Str {
  extras_exceed_total | "the extras add up to more than the receipt"
  nobody_shares       | "nobody is left to share this receipt"
}

// What's left of a receipt once its extras are taken off.
pub spec fn rest_of(receipt: Receipt) -> Int {
  receipt.amount.units - receipt.extras.sum(extra => extra.units)
}

pub spec fn is_in_company(rider: Int, company: Company, date: Date, riders: [Rider]) -> Bool {
  match company {
    :only(named) => named.has(rider)
    :everyone_except(absent) =>
      0 <= rider < riders.size and not absent.has(rider) and not is_away(riders[rider], date)
  }
}

// The sharers are the riders who are named, or else each rider of the company once.
spec fn lists_company(sharers: [Int], company: Company, date: Date, riders: [Rider]) -> Bool {
  if company is :only(named) { return sharers == named }
  every rider: Int {
    sharers.count(sharer => sharer == rider)
      == if is_in_company(rider, company, date, riders) { 1 } else { 0 }
  }
}

pub spec fn are_items_of(items: [Item], receipt: Receipt, date: Date, riders: [Rider]) -> Bool {
  extras = receipt.extras
  if rest_of(receipt) == 0 { return items == extras }
  items.size == extras.size + 1
    and items[..extras.size] == extras
    and items[extras.size].units == rest_of(receipt)
    and lists_company(items[extras.size].sharers, receipt.company, date, riders)
}

pub spec fn can_be_shared(receipt: Receipt, date: Date, riders: [Rider]) -> Bool {
  rest_of(receipt) == 0
    or (rest_of(receipt) > 0
      and any rider: Int { is_in_company(rider, receipt.company, date, riders) })
}

// Returns the receipt's extras, and then whatever is left for its company to share.
pub fn itemize(receipt: Receipt, date: Date, riders: [Rider]) -> List<Item> {
  claim succeeds == can_be_shared(receipt, date, riders)
  claim if succeeds { result.sum(item => item.units) == receipt.amount.units }
  claim if succeeds { are_items_of(result, receipt, date, riders) }

  var left: Int = receipt.amount.units
  for extra in receipt.extras {
    if extra.units > left { fail Refusal.extras_exceed_total }
    left -= extra.units
  }

  units = Units.of(left) else return receipt.extras
  company = sharers(receipt.company, date, riders)
  if company.is_empty() { fail Refusal.nobody_shares }
  prove is_in_company(company[0], receipt.company, date, riders)
  receipt.extras + [Item { description: receipt.description, units, sharers: company }]
}

// A rider who is named shares a receipt whatever its date, since a hotel may be paid in advance.
fn sharers(company: Company, date: Date, riders: [Rider]) -> List<Int> {
  claim lists_company(result, company, date, riders)

  match company {
    :only(named) => named
    :everyone_except(absent) => {
      var present = List<Int>()
      for number, rider in riders {
        is_on_tour = (rider.joins else date) <= date <= (rider.leaves else date)
        if is_on_tour and not absent.has(number) { present.push(number) }
      }

      present
    }
  }
}

spec fn is_away(rider: Rider, date: Date) -> Bool {
  (rider.joins is some(first) and date < first) or (rider.leaves is some(last) and date > last)
}
