// Reads the line that begins an entry: a date, a rider, a verb and what goes with that verb.
import ../money { Currency, Units, euro }
import ../tour { Entry, Event, Exchange, Handover, Receipt, Sale }
import ./free_text { refuse_sharers_in }
import ./lines { Line }
import ./names { Roster }
import ./syntax { find_verb, mistake, read_date, read_description, read_money, read_units }

const sale_form = "expected 'sells AMOUNT CURRENCY' and then 'for AMOUNT EUR' or 'for nothing'"

pub fn read_entry(line: Line, roster: Roster) -> Entry {
  date = read_date(line.words[0])
  words = line.words[1..]
  (verb_at, verb) = find_verb(words) else fail mistake(
    "after the date, expected a name and then 'pays', 'exchanges', 'hands' or 'sells'"
  )
  rider = roster.read_name(words[..verb_at].join(" "))
  rest = words[verb_at + 1..]
  event: Event = match verb {
    :pays => :receipt(read_receipt(rest, line.note))
    :exchanges => :exchange(read_exchange(rest))
    :hands => :handover(read_handover(rest, rider, roster))
    :sells => :sale(read_sale(rest))
  }

  refuse_sharers_in(line.note, roster)
  Entry { line: line.number, date, rider, event }
}

fn read_receipt(words: [Text], note: Text?) -> Receipt {
  [number, code, ..] = words else fail mistake("expected 'pays AMOUNT CURRENCY: WHAT'")
  amount = read_money(number, code)
  description = read_description(note)
  Receipt { description, amount, card_cents: read_card_charge(words[2..], amount.currency) }
}

// A foreign receipt has to say how it was paid, since a guess would price it at the wrong rate.
fn read_card_charge(words: [Text], currency: Currency) -> Units? {
  if currency == euro {
    if words is [] | ["in", "cash"] | ["by", "card"] { return none }
    fail mistake("expected 'pays AMOUNT EUR: WHAT'")
  }

  match words {
    ["in", "cash"] => none
    ["by", "card", "for", number, code] if code.upper_ascii() == euro => read_units(number, euro)
    else => fail mistake("after {currency}, expected 'in cash' or 'by card for AMOUNT EUR'")
  }
}

fn read_exchange(words: [Text]) -> Exchange {
  [gave_number, gave_code, "for", got_number, got_code] =
    words else fail mistake("expected 'exchanges AMOUNT CURRENCY for AMOUNT CURRENCY'")
  gave = read_money(gave_number, gave_code)
  got = read_money(got_number, got_code)
  if gave.currency == got.currency { fail mistake("an exchange needs two different currencies") }
  Exchange { gave, got }
}

fn read_handover(words: [Text], giver: Int, roster: Roster) -> Handover {
  [number, code, "to", ..] = words else fail mistake("expected 'hands AMOUNT CURRENCY to NAME'")
  receiver = roster.read_name(words[3..].join(" "))
  if receiver == giver { fail mistake("a rider can only hand money to someone else") }
  Handover { amount: read_money(number, code), receiver }
}

fn read_sale(words: [Text]) -> Sale {
  [number, code, "for", ..] = words else fail mistake(sale_form)
  amount = read_money(number, code)
  if amount.currency == euro { fail mistake("only foreign cash can be sold") }
  Sale { amount, received_cents: read_proceeds(words[3..]) }
}

fn read_proceeds(words: [Text]) -> Units? {
  if words is ["nothing"] { return none }
  [number, code] = words else fail mistake(sale_form)
  received = read_money(number, code)
  if received.currency != euro {
    fail mistake("cash is sold for euros or for nothing: for another currency, write 'exchanges'")
  }

  received.units
}
