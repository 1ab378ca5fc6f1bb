// The text that the command prints.
import unicode { Align }
import ./books { Books, Posting }
import ./ledger { Charge }
import ./losses { Burden, Loss }
import ./money { format_amount, format_cost, format_euros, format_exact, format_percent }
import ./repayments { Payment }
import ./tour { Entry, Item, Sale, Tour }

pub fn full(tour: Tour, books: Books) -> Text {
  var sections: List<Text> = [heading(tour), journal(tour, books)]
  for rider in 0..tour.riders.size { sections.push(statement(tour, books, rider)) }
  sections.push(balances(tour, books))
  sections.push(repayments(tour, books))
  sections.join("\n")
}

pub fn personal(tour: Tour, books: Books, rider: Int) -> Text {
  [heading(tour), statement(tour, books, rider)].join("\n")
}

pub fn summary(tour: Tour, books: Books) -> Text {
  [heading(tour), balances(tour, books), repayments(tour, books)].join("\n")
}

fn heading(tour: Tour) -> Text {
  "{tour.title}\nAmounts are in euros, unless they name a currency.\n"
}

// Every entry with its cost, and under it the exchanges that its cash came from.
fn journal(tour: Tour, books: Books) -> Text {
  var rows: List<List<Text>> = [["Line", "Date", "Entry", "Cost"]]
  for posting in books.postings {
    entry = posting.entry
    rows.push([
      "{entry.line}",
      "{entry.date}",
      describe(tour, entry),
      format_cost(posting.outlay.cents),
    ])
    for lot in posting.outlay.lots {
      amount = format_amount(lot.units, entry.outgoing().currency)
      rows.push([
        "",
        "",
        "  {amount} from the exchange on line {lot.source.line}, worth {format_cost(lot.cost())}",
      ])
    }
  }

  section("Journal", rows, [:right, :left, :left, :right])
}

fn describe(tour: Tour, entry: Entry) -> Text {
  name = tour.riders[entry.rider].name
  match entry.event {
    :receipt(receipt) => {
      how = if receipt.card_cents is none { "" } else { " by card" }
      "{name} pays {receipt.amount}{how}: {receipt.description}"
    }
    :exchange(exchange) => "{name} exchanges {exchange.gave} for {exchange.got}"
    :handover(handover) => "{name} hands {handover.amount} to {tour.riders[handover.receiver].name}"
    :sale(sale) => "{name} sells {sale.amount} for {proceeds(sale)}"
  }
}

fn proceeds(sale: Sale) -> Text {
  cents = sale.received_cents else return "nothing"
  format_amount(cents, money.euro)
}

fn statement(tour: Tour, books: Books, rider: Int) -> Text {
  var rows = books.postings.flat_map(posting => statement_rows(tour, posting, rider))
  exact = books.exact.numerators[rider]
  denominator = books.exact.denominator
  final = books.settlement.balances[rider]
  rounding = denominator.mul_int(final).sub(exact)
  step = format_euros(books.settlement.steps[rider])
  rows.push(["", "Exact balance", format_exact(exact, denominator)])
  rows.push(["", "Rounding, by less than {step}", format_exact(rounding, denominator)])
  rows.push(["", "Final balance", "{format_euros(final)}  "])  // The spaces line up the points.

  var text = section("Statement for {tour.riders[rider].name}", rows, [:left, :left, :right])
  for line in advice(tour, books, rider) { text.add("  {line}\n") }
  text
}

// A rider's credit for an entry of their own, and their share of each of its items or of its loss.
fn statement_rows(tour: Tour, posting: Posting, rider: Int) -> List<List<Text>> {
  entry = posting.entry
  var rows = List<List<Text>>()
  if entry.rider == rider
      and posting.credit() is some(cents)
      and describe_credit(tour, entry) is some(description) {
    rows.push(["{entry.date}", description, format_cost(cents)])
  }

  match posting.outcome {
    :shared(items) => for priced in items {
      if not priced.charge.sharers.has(rider) { continue }
      rows.push(debit_row(entry, describe_share(tour, entry, priced.item), priced.charge))
    }
    :bought(_) => {}
    :sold(loss) => {
      // A rider has no such row if they bear nothing, or if there's nothing to bear.
      burden = loss.burdens[rider]
      if not burden.charge.each.numerator.is_zero() {
        rows.push(debit_row(entry, describe_burden(tour, entry, loss, burden), burden.charge))
      }
    }
  }

  rows
}

fn debit_row(entry: Entry, take description: Text, charge: Charge) -> List<Text> {
  debit = format_exact(charge.each.numerator.mul_int(-1), charge.each.denominator)
  ["{entry.date}", description, debit]
}

// An exchange earns no credit: its cash only counts once it's spent.
fn describe_credit(tour: Tour, entry: Entry) -> Text? {
  match entry.event {
    :receipt(receipt) => "{receipt.description}: you paid {receipt.amount}"
    :handover(handover) => "You handed {handover.amount} to {tour.riders[handover.receiver].name}"
    :sale(sale) => "You sold {sale.amount} for {proceeds(sale)}"
    :exchange(_) => none
  }
}

fn describe_share(tour: Tour, entry: Entry, item: Item) -> Text {
  amount = format_amount(item.units, entry.outgoing().currency)
  if entry.event is :handover(_) { return "{tour.riders[entry.rider].name} handed you {amount}" }
  sharer_count = item.sharers.size
  share = if sharer_count == 1 { "all" } else { "1/{sharer_count}" }
  "{item.description}: {share} of {amount}"
}

fn describe_burden(tour: Tour, entry: Entry, loss: Loss, burden: Burden) -> Text {
  kind = if loss.cents.numerator.negative { "Gain" } else { "Loss" }
  seller = tour.riders[entry.rider].name
  "{kind} on {entry.outgoing()} sold by {seller}: {format_percent(burden.proportion)}"
}

// A rider's own repayments, and the foreign cash that they still have.
fn advice(tour: Tour, books: Books, rider: Int) -> List<Text> {
  var lines = List<Text>()
  for payment in books.settlement.payments {
    terms = "{format_euros(payment.cents)} {method(tour, payment)}"
    if payment.sender == rider {
      lines.push("You pay {tour.riders[payment.receiver].name} {terms}.")
    }

    if payment.receiver == rider {
      lines.push("{tour.riders[payment.sender].name} pays you {terms}.")
    }
  }

  if lines.is_empty() { lines.push("You have nothing to pay or receive.") }
  for currency, wallet in books.leftovers[rider] {
    for lot in wallet.lots {
      amount = format_amount(lot.units, currency)
      lines.push(
        "You keep {amount} from the exchange on line {lot.source.line}, worth {format_cost(lot.cost())}."
      )
    }
  }

  lines
}

fn balances(tour: Tour, books: Books) -> Text {
  var rows: List<List<Text>> = [["Rider", "Exact", "Final", "Step"]]
  for number, rider in tour.riders {
    rows.push([
      rider.name,
      format_exact(books.exact.numerators[number], books.exact.denominator),
      format_euros(books.settlement.balances[number]),
      format_euros(books.settlement.steps[number]),
    ])
  }

  section("Balances (below zero: owes money)", rows, [:left, :right, :right, :right])
}

fn repayments(tour: Tour, books: Books) -> Text {
  if books.settlement.payments.is_empty() { return "No repayments are needed.\n" }

  var rows = List<List<Text>>()
  for payment in books.settlement.payments.sorted_by(
    payment => (payment.sender, payment.receiver)
  ) {
    rows.push([
      "{tour.riders[payment.sender].name} pays {tour.riders[payment.receiver].name}",
      format_euros(payment.cents),
      method(tour, payment),
    ])
  }

  section("Repayments", rows, [:left, :right])
}

fn method(tour: Tour, payment: Payment) -> Text {
  in_cash =
    tour.riders[payment.sender].settles_in_cash or tour.riders[payment.receiver].settles_in_cash
  if in_cash { "in cash" } else { "by bank" }
}

fn section(title: Str, rows: [List<Text>], alignments: [Align]) -> Text {
  var text = "{title}\n"
  for line in unicode.format_table(rows, alignments).lines() { text.add("  {line.trim_end()}\n") }
  text
}
