// What the guide wrote down about a tour. Riders are numbered by their place in `Tour.riders`.
import time { Date }
import unicode
import ./money { Money }
import ./settlement { Coin }

pub data Tour { title: Text, coin: Coin, riders: List<Rider>, entries: List<Entry> }

pub data Rider { name: Text, settles_in_cash: Bool = false }

// Something that a rider did with money. `line` is where the tour file says so.
pub data Entry { line: Int, date: Date, rider: Int, event: Event }

pub type Event = receipt(Receipt)

pub data Receipt { description: Text, amount: Money, company: Company = :everyone_except([]) }

// Who shares a receipt.
pub type Company = everyone_except(List<Int>) | only(List<Int>)

// A mistake in the tour file.
pub data Problem { line: Int, message: Text }

// Names match whatever their case and spacing.
pub fn name_key(name: Str) -> Text { unicode.name_key(name.words().list().join(" ")) }
