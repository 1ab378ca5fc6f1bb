// Reads a tour file, whose format README.md describes.
import ./gaps { DatedLine }
import ./money { Currency, Units, euro }
import ./reading/free_text { refuse_sharers_in }
import ./reading/lines { Line, split_lines }
import ./reading/names { Roster }
import ./reading/rider_lines { Party, read_party }
import ./reading/syntax { find_verb, mistake, read_date, read_description, read_money, read_units }
import ./settlement { Coin }
import ./tour { Company, Entry, Event, Exchange, Handover, Item, Problem, Receipt, Sale, Tour }

const dutch_coin: Coin = 5  // Dutch shops round cash to five cents.

const sale_form = "expected 'sells AMOUNT CURRENCY' and then 'for AMOUNT EUR' or 'for nothing'"

type Reader { roster: Roster, title: Text? = none, coin: Coin? = none, entries: List<Entry> = [] }

pub fn parse(text: Str) -> Tour {
  lines = split_lines(text)

  // Riders come first, so that the guide can add one anywhere in the file.
  Party { riders, roster, dates } = read_party(lines)
  var reader = Reader { roster }
  for line in lines {
    reader.read(line) catch e { fail e.on_line(line.number) }
  }

  if riders.is_empty() {
    fail Problem { line: 1, message: "the tour has no riders: add lines such as 'rider Anna'" }
  }

  refuse_gap(dates + reader.entries.map(entry => DatedLine { date: entry.date, line: entry.line }))
  Tour {
    title: reader.title else "Tour kitty",
    coin: reader.coin else dutch_coin,
    riders,
    entries: reader.entries,
  }
}

fn refuse_gap(dates: [DatedLine]) {
  gap = gaps.find_earliest(dates) else return
  message = "more than {gaps.max_days} days pass between {gap.earlier.date} and the next date, {gap.later.date} (line {gap.later.line}): check both years, or give an older deposit a later date"
  fail Problem { line: gap.earlier.line, message }
}

fn Reader.read(edit self, line: Line) {
  if line.words is ["extra", ..] | ["shared", "by", ..] | ["without", ..] {
    @refuse_if_left_behind(line)
  }

  match line.words {
    ["rider", ..] => {}  // `read_party` has read it.
    ["tour", ..] => @read_title(line.words[1..], line.note)
    ["coin", amount] if line.note is none => @read_coin(amount)
    ["coin", ..] => fail mistake("expected a line such as 'coin 0.05'")
    ["shared", "by", ..] if line.note is none =>
      @set_company(:only(@roster.read_names(line.words[2..])))
    ["without", ..] if line.note is none =>
      @set_company(:everyone_except(@roster.read_names(line.words[1..])))
    ["extra", amount, "for", ..] => @read_extra(amount, line.words[3..], line.note)
    ["extra", ..] => fail mistake("expected 'extra AMOUNT for NAMES: WHAT'")
    else => @entries.push(@read_entry(line))
  }
}

// If a struck-out entry stands between a line and its receipt or sale, it could belong to either.
fn Reader.refuse_if_left_behind(self, line: Line) {
  struck_out = line.struck_out_above else return
  entry = @entries.last() else return
  if entry.event is :receipt(_) | :sale(_) and entry.line < struck_out {
    fail mistake(
      "the entry on line {struck_out} is commented out: comment out this line too, or move that comment"
    )
  }
}

fn Reader.read_title(edit self, words: [Text], note: Text?) {
  if @title is not none { fail mistake("the tour already has a name") }
  if words.is_empty() {
    fail mistake("expected a line such as 'tour Along the Danube'")
  }

  @title = words.join(" ") + (note.map(rest => ": {rest}") else "")
}

fn Reader.read_coin(edit self, amount: Str) {
  if @coin is not none { fail mistake("the tour already has a coin") }
  @coin = Coin.of(read_units(amount, euro)) else fail mistake("the coin is too large")
}

fn Reader.read_entry(self, line: Line) -> Entry {
  if not line.words[0][0].is_digit() {
    fail mistake(
      "expected a date, or 'tour', 'coin', 'rider', 'extra', 'shared by NAMES' or 'without NAMES'"
    )
  }

  date = read_date(line.words[0])
  words = line.words[1..]
  (verb_at, verb) = find_verb(words) else fail mistake(
    "after the date, expected a name and then 'pays', 'exchanges', 'hands' or 'sells'"
  )
  rider = @roster.read_name(words[..verb_at].join(" "))
  details = words[verb_at + 1..]
  event: Event = match verb {
    :pays => :receipt(read_receipt(details, line.note))
    :exchanges => :exchange(read_exchange(details))
    :hands => :handover(@read_handover(details, rider))
    :sells => :sale(read_sale(details))
  }

  refuse_sharers_in(line.note, @roster)
  Entry { line: line.number, date, rider, event }
}

fn read_receipt(words: [Text], note: Text?) -> Receipt {
  [number, code, ..] = words else fail mistake("expected 'pays AMOUNT CURRENCY: WHAT'")
  amount = read_money(number, code)
  description = read_description(note)
  Receipt { description, amount, card_cents: read_card_charge(words[2..], amount.currency) }
}

// A foreign receipt has to say how it was paid, since a guess would price it at the wrong rate.
fn read_card_charge(words: [Text], currency: Currency) -> Units? {
  if currency == euro {
    if words is [] | ["in", "cash"] | ["by", "card"] { return none }
    fail mistake("expected 'pays AMOUNT EUR: WHAT'")
  }

  match words {
    ["in", "cash"] => none
    ["by", "card", "for", number, code] if code.upper_ascii() == euro => read_units(number, euro)
    else => fail mistake("after {currency}, expected 'in cash' or 'by card for AMOUNT EUR'")
  }
}

fn read_exchange(words: [Text]) -> Exchange {
  [gave_number, gave_code, "for", got_number, got_code] =
    words else fail mistake("expected 'exchanges AMOUNT CURRENCY for AMOUNT CURRENCY'")
  gave = read_money(gave_number, gave_code)
  got = read_money(got_number, got_code)
  if gave.currency == got.currency { fail mistake("an exchange needs two different currencies") }
  Exchange { gave, got }
}

fn Reader.read_handover(self, words: [Text], giver: Int) -> Handover {
  [number, code, "to", ..] = words else fail mistake("expected 'hands AMOUNT CURRENCY to NAME'")
  receiver = @roster.read_name(words[3..].join(" "))
  if receiver == giver { fail mistake("a rider can only hand money to someone else") }
  Handover { amount: read_money(number, code), receiver }
}

fn read_sale(words: [Text]) -> Sale {
  [number, code, "for", ..] = words else fail mistake(sale_form)
  amount = read_money(number, code)
  if amount.currency == euro { fail mistake("only foreign cash can be sold") }
  Sale { amount, received_cents: read_proceeds(words[3..]) }
}

fn read_proceeds(words: [Text]) -> Units? {
  if words is ["nothing"] { return none }
  [number, code] = words else fail mistake(sale_form)
  received = read_money(number, code)
  if received.currency != euro {
    fail mistake("cash is sold for euros or for nothing: for another currency, write 'exchanges'")
  }

  received.units
}

fn Reader.last_receipt(self) -> edit Receipt? {
  edit entry = @entries.last() else return none
  :receipt(receipt) = edit entry.event else return none
  receipt
}

// The company of the last entry, if that's a receipt or a sale.
fn Reader.last_company(self) -> edit Company? {
  edit entry = @entries.last() else return none
  match edit entry.event {
    :receipt(receipt) => receipt.company
    :sale(sale) => sale.company
    :exchange(_) | :handover(_) => none
  }
}

fn Reader.read_extra(edit self, amount: Str, names: [Text], note: Text?) {
  sharers = @roster.read_names(names)
  edit receipt = @last_receipt() else fail mistake("this line has to follow a receipt")
  units = read_units(amount, receipt.amount.currency)
  receipt.extras.push(Item { description: read_description(note), units, sharers })
  refuse_sharers_in(note, @roster)
}

fn Reader.set_company(edit self, take company: Company) {
  kind = if @last_receipt() is none { "sale" } else { "receipt" }
  edit current = @last_company() else fail mistake("this line has to follow a receipt or a sale")
  if current != :everyone_except([]) {
    fail mistake("the {kind} already has a 'shared by' or a 'without'")
  }

  current = company
}
