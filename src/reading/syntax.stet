// Reads the words that several kinds of line have: verbs, dates, amounts and descriptions.
import time { Date }
import ../money { Currency, Money, Units }
import ../tour { Problem }

// What's wrong with the line that's being read.
pub data Mistake { message: Text }

pub fn mistake(take message: Text) -> Mistake { Mistake { message } }

pub fn Mistake.on_line(self, line: Int) -> Problem { Problem { line, message: @message } }

pub const unknown_line =
  "expected a date, or 'tour', 'coin', 'rider', 'extra', 'shared by NAMES' or 'without NAMES'"

// In an entry, a verb marks the end of the rider's name.
pub type Verb = pays | exchanges | hands | sells

pub fn find_verb(words: [Text]) -> (Int, Verb)? {
  for at, word in words {
    if Verb.from_name(word) is some(verb) { return (at, verb) }
  }

  none
}

pub fn read_description(note: Text?) -> Text {
  if note is some(description) and not description.is_empty() { return description }
  fail mistake("say what it was for, after a colon")
}

pub fn read_date(text: Str) -> Date {
  Date.parse(text) else fail mistake("'{text}' isn't a date such as 2027-06-30")
}

pub fn read_money(number: Str, code: Str) -> Money {
  currency =
    Currency.of(code.upper_ascii()) else fail mistake("'{code}' isn't a currency code such as EUR")
  Money { units: read_units(number, currency), currency }
}

pub fn read_units(number: Str, currency: Currency) -> Units {
  money.parse_units(number, currency) else fail mistake(
    "'{number}' isn't an amount: write it like 1200 or 12.50, from {money.format_amount(1, currency)} to {money.format_amount(Int.max_value(), currency)}"
  )
}
