// What the guide wrote down about a tour. Riders are numbered by their place in `Tour.riders`.
import time { Date }
import ./money { Money, Units }
import ./settlement { Coin }

pub data Tour { title: Text, coin: Coin, riders: List<Rider>, entries: List<Entry> }

// A rider is on tour on the days that they join and leave. Without a date, that end is open.
pub data Rider {
  name: Text,
  settles_in_cash: Bool = false,
  joins: Date? = none,
  leaves: Date? = none,
  repays: Int? = none,  // The rider whom they'd like to send all that they have to pay by bank.
}

// Something that a rider did with money. `line` is where the tour file says so.
pub data Entry { line: Int, date: Date, rider: Int, event: Event }

// The money that the entry's rider parts with.
pub fn Entry.outgoing(self) -> Money {
  match @event {
    :receipt(receipt) => receipt.amount
    :exchange(exchange) => exchange.gave
    :handover(handover) => handover.amount
    :sale(sale) => sale.amount
  }
}

pub type Event = receipt(Receipt) | exchange(Exchange) | handover(Handover) | sale(Sale)

// The two currencies differ. The amounts include any fee, so they give the rate that was obtained.
pub data Exchange { gave: Money, got: Money }

// Money that passes from one rider to another during the tour, such as a loan or an early
// repayment.
pub data Handover { amount: Money, receiver: Int }

// Foreign cash that's given up for euros or for nothing. The company bears the loss on it.
pub data Sale { amount: Money, received_cents: Units?, company: Company = :everyone_except([]) }

// The amount includes the extras, and the company shares what's left of it.
pub data Receipt {
  description: Text,
  amount: Money,
  card_cents: Units? = none,  // What the bank charged, if a foreign amount was paid by card.
  company: Company = :everyone_except([]),
  extras: List<Item> = [],
}

// A part of a receipt, in the receipt's currency, that some riders share equally.
pub data Item { description: Text, units: Units, sharers: List<Int> }

// Who shares a receipt or bears a sale. "Everyone" means the riders who are on tour on the day of
// the receipt, or who used the sale's currency before it.
pub type Company = everyone_except(List<Int>) | only(List<Int>)

// A mistake in the tour file.
pub data Problem { line: Int, message: Text }
