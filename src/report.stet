// The text that the command prints.
import unicode { Align }
import ./books { Books }
import ./money { format_amount, format_cost, format_euros, format_exact }
import ./repayments { Payment }
import ./tour { Entry, Tour }

pub fn full(tour: Tour, books: Books) -> Text {
  [heading(tour), journal(tour, books), balances(tour, books), repayments(tour, books)].join("\n")
}

pub fn summary(tour: Tour, books: Books) -> Text {
  [heading(tour), balances(tour, books), repayments(tour, books)].join("\n")
}

fn heading(tour: Tour) -> Text {
  "{tour.title}\nAmounts are in euros, unless they name a currency.\n"
}

// Every entry with its cost, and under it the exchanges that its cash came from.
fn journal(tour: Tour, books: Books) -> Text {
  var rows: List<List<Text>> = [["Line", "Date", "Entry", "Cost"]]
  for posting in books.postings {
    entry = posting.entry
    rows.push([
      "{entry.line}",
      "{entry.date}",
      describe(tour, entry),
      format_cost(posting.outlay.cents),
    ])
    for lot in posting.outlay.lots {
      amount = format_amount(lot.units, entry.outgoing().currency)
      rows.push([
        "",
        "",
        "  {amount} from the exchange on line {lot.source.line}, worth {format_cost(lot.cost())}",
      ])
    }
  }

  section("Journal", rows, [:right, :left, :left, :right])
}

fn describe(tour: Tour, entry: Entry) -> Text {
  name = tour.riders[entry.rider].name
  match entry.event {
    :receipt(receipt) => {
      how = if receipt.card_cents is none { "" } else { " by card" }
      "{name} pays {receipt.amount}{how}: {receipt.description}"
    }
    :exchange(exchange) => "{name} exchanges {exchange.gave} for {exchange.got}"
    :handover(handover) => "{name} hands {handover.amount} to {tour.riders[handover.receiver].name}"
  }
}

fn balances(tour: Tour, books: Books) -> Text {
  var rows: List<List<Text>> = [["Rider", "Exact", "Final", "Step"]]
  for number, rider in tour.riders {
    rows.push([
      rider.name,
      format_exact(books.exact.numerators[number], books.exact.denominator),
      format_euros(books.settlement.balances[number]),
      format_euros(books.settlement.steps[number]),
    ])
  }

  section("Balances (below zero: owes money)", rows, [:left, :right, :right, :right])
}

fn repayments(tour: Tour, books: Books) -> Text {
  if books.settlement.payments.is_empty() { return "No repayments are needed.\n" }

  var rows = List<List<Text>>()
  for payment in books.settlement.payments.sorted_by(
    payment => (payment.sender, payment.receiver)
  ) {
    rows.push([
      "{tour.riders[payment.sender].name} pays {tour.riders[payment.receiver].name}",
      format_euros(payment.cents),
      method(tour, payment),
    ])
  }

  section("Repayments", rows, [:left, :right])
}

fn method(tour: Tour, payment: Payment) -> Text {
  in_cash =
    tour.riders[payment.sender].settles_in_cash or tour.riders[payment.receiver].settles_in_cash
  if in_cash { "in cash" } else { "by bank" }
}

fn section(title: Str, rows: [List<Text>], alignments: [Align]) -> Text {
  var text = "{title}\n"
  for line in unicode.format_table(rows, alignments).lines() { text.add("  {line}\n") }
  text
}
