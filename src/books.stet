// Closes a tour's books: prices each receipt, shares it out, and settles the balances.
import time { Date }
import ./fraction { Fraction }
import ./ledger { Balances, Charge }
import ./settlement { Settlement }
import ./sharing
import ./tour { Entry, Problem, Receipt, Rider, Tour }

// A receipt with its exact cost in cents.
pub data Expense { date: Date, payer: Int, receipt: Receipt, cost: Fraction, charge: Charge }

pub data Books { expenses: List<Expense>, exact: Balances, settlement: Settlement }

pub fn close(tour: Tour) -> Books {
  var expenses = List<Expense>()
  for entry in tour.entries.sorted_by(entry => entry.date) {
    :receipt(receipt) = entry.event
    expenses.push(share_out(entry, receipt, Fraction.whole(receipt.amount.units), tour.riders))
  }

  exact = ledger.add_up(expenses.map(expense => expense.charge), tour.riders.size)
  in_cash = tour.riders.map(rider => rider.settles_in_cash)
  Books {
    expenses,
    exact,
    settlement: settlement.settle(exact.numerators, exact.denominator, in_cash, tour.coin),
  }
}

fn share_out(entry: Entry, receipt: Receipt, cost: Fraction, riders: [Rider]) -> Expense {
  sharers = sharing.sharers(receipt.company, entry.date, riders)
  if sharers.is_empty() {
    fail Problem { line: entry.line, message: "nobody is left to share this receipt" }
  }

  charge = Charge { payer: entry.rider, sharers, each: cost.portion(1, sharers.size) }
  Expense { date: entry.date, payer: entry.rider, receipt, cost, charge }
}
