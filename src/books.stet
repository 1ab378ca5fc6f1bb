// Closes a tour's books: prices each receipt, shares it out, and settles the balances.
import time { Date }
import ./fraction { Fraction }
import ./ledger { Balances, Charge }
import ./settlement { Settlement }
import ./sharing
import ./tour { Entry, Item, Problem, Receipt, Rider, Tour }

// A receipt with its exact cost in cents.
pub data Expense { date: Date, payer: Int, receipt: Receipt, cost: Fraction, parts: List<Part> }

// An item of a receipt, and what it comes to for each of its sharers.
pub data Part { item: Item, charge: Charge }

pub data Books { expenses: List<Expense>, exact: Balances, settlement: Settlement }

pub fn close(tour: Tour) -> Books {
  var expenses = List<Expense>()
  for entry in tour.entries.sorted_by(entry => entry.date) {
    :receipt(receipt) = entry.event
    expenses.push(share_out(entry, receipt, Fraction.whole(receipt.amount.units), tour.riders))
  }

  charges = expenses.flat_map(expense => expense.parts.map(part => part.charge))
  exact = ledger.add_up(charges, tour.riders.size)
  in_cash = tour.riders.map(rider => rider.settles_in_cash)
  Books {
    expenses,
    exact,
    settlement: settlement.settle(exact.numerators, exact.denominator, in_cash, tour.coin),
  }
}

// Every item of a receipt is priced at the same rate, even if its cash came from two exchanges.
fn share_out(entry: Entry, receipt: Receipt, cost: Fraction, riders: [Rider]) -> Expense {
  items = sharing.itemize(receipt, entry.date, riders) catch refusal {
    fail Problem { line: entry.line, message: refusal.message }
  }

  parts = items.map(item => {
    each = cost.portion(item.units, receipt.amount.units).portion(1, item.sharers.size)
    Part { item, charge: Charge { payer: entry.rider, sharers: item.sharers, each } }
  })

  Expense { date: entry.date, payer: entry.rider, receipt, cost, parts }
}
