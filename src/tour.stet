// What the guide wrote down about a tour. Riders are numbered by their place in `Tour.riders`.
import time { Date }
import unicode
import ./money { Money, Units }
import ./settlement { Coin }

pub data Tour { title: Text, coin: Coin, riders: List<Rider>, entries: List<Entry> }

// A rider is on tour on the days that they join and leave. Without a date, that end is open.
pub data Rider {
  name: Text,
  settles_in_cash: Bool = false,
  joins: Date? = none,
  leaves: Date? = none,
  repays: Int? = none,  // The rider whom they'd like to send all that they have to pay by bank.
}

// Something that a rider did with money. `line` is where the tour file says so.
pub data Entry { line: Int, date: Date, rider: Int, event: Event }

// The money that the entry's rider parts with.
pub fn Entry.outgoing(self) -> Money {
  match @event {
    :receipt(receipt) => receipt.amount
    :exchange(exchange) => exchange.gave
    :handover(handover) => handover.amount
    :sale(sale) => sale.amount
  }
}

pub type Event = receipt(Receipt) | exchange(Exchange) | handover(Handover) | sale(Sale)

// The two currencies differ. The amounts include any fee, so they give the rate that was obtained.
pub data Exchange { gave: Money, got: Money }

// Money that passes from one rider to another during the tour, such as a loan or an early
// repayment.
pub data Handover { amount: Money, receiver: Int }

// Foreign cash that's given up for euros or for nothing. The company bears the loss on it.
pub data Sale { amount: Money, received_cents: Units?, company: Company = :everyone_except([]) }

// The amount includes the extras, and the company shares what's left of it.
pub data Receipt {
  description: Text,
  amount: Money,
  card_cents: Units? = none,  // What the bank charged, if a foreign amount was paid by card.
  company: Company = :everyone_except([]),
  extras: List<Item> = [],
}

// A part of a receipt, in the receipt's currency, that some riders share equally.
pub data Item { description: Text, units: Units, sharers: List<Int> }

// Who shares a receipt or bears a sale. "Everyone" means the riders who are on tour on the day of
// the receipt, or who used the sale's currency before it.
pub type Company = everyone_except(List<Int>) | only(List<Int>)

// A mistake in the tour file.
pub data Problem { line: Int, message: Text }

pub fn Tour.find_rider(self, name: Str) -> Int? {
  @riders.find_where(rider => name_key(rider.name) == name_key(name))
}

// Names match whatever their case and spacing, and any invisible characters that came with a paste.
pub fn name_key(name: Str) -> Text {
  visible = unicode.split_where(name, char => unicode.is_default_ignorable(char)).join("")
  merge_turkish_i(unicode.name_key(unicode.words(visible).join(" ")))
}

const dot_above: Char = '\u{307}'

// Turkish pairs I with ı and İ with i, so all four have to be one letter. Case folding leaves ı as
// it is, and makes İ an i with a separate dot above.
fn merge_turkish_i(folded: Str) -> Text {
  var merged = "", is_on_i = false
  for char in unicode.nfd(folded.replace("ı", "i")).chars {
    if is_on_i and char == dot_above { continue }
    merged.push_char(char)
    is_on_i = char == 'i' or (is_on_i and sorts_before_dot(char))
  }

  unicode.nfc(merged)
}

// NFD moves some marks, such as those under a letter, between that letter and its dot.
fn sorts_before_dot(char: Char) -> Bool { unicode.nfd("{dot_above}{char}") == "{char}{dot_above}" }
