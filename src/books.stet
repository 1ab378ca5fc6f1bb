// Closes a tour's books: prices each entry, shares out the receipts, and settles the balances.
import ./cash { Lot, Wallet }
import ./fraction { Fraction }
import ./ledger { Balances, Charge }
import ./money { Currency, Money, euro }
import ./settlement { Settlement }
import ./sharing
import ./tour { Entry, Item, Problem, Receipt, Rider, Tour }

// An entry, with what it cost its rider and who shares that.
pub data Posting { entry: Entry, outlay: Outlay, parts: List<Part> }

// An exact cost in euro cents, and the foreign cash that it was traced to, if any.
pub data Outlay { cents: Fraction, lots: List<Lot> = [] }

// An item of a receipt, and what it comes to for each of its sharers.
pub data Part { item: Item, charge: Charge }

// One rider's foreign cash.
pub type Wallets = Map<Currency, Wallet>

pub data Books {
  postings: List<Posting>,
  leftovers: List<Wallets>,
  exact: Balances,
  settlement: Settlement,
}

pub fn close(tour: Tour) -> Books {
  var keeper = Bookkeeper { riders: tour.riders, wallets: List.filled(tour.riders.size, Map()) }
  var postings = List<Posting>()

  // The sort is stable, so one day's entries stay in the order that they were written.
  for entry in tour.entries.sorted_by(entry => entry.date) { postings.push(keeper.post(entry)) }

  charges = postings.flat_map(posting => posting.parts.map(part => part.charge))
  exact = ledger.add_up(charges, tour.riders.size)
  in_cash = tour.riders.map(rider => rider.settles_in_cash)
  settled = settlement.settle(exact.numerators, exact.denominator, in_cash, tour.coin)
  Books { postings, leftovers: keeper.wallets, exact, settlement: settled }
}

type Bookkeeper { riders: List<Rider>, wallets: List<Wallets> }

fn Bookkeeper.post(edit self, entry: Entry) -> Posting {
  match entry.event {
    :receipt(receipt) => {
      outlay = if receipt.card_cents is some(cents) {
        Outlay { cents: Fraction.whole(cents) }
      } else {
        @spend(entry, receipt.amount)
      }

      Posting { entry, outlay, parts: @share_out(entry, receipt, outlay.cents) }
    }
    :exchange(exchange) => {
      outlay = @spend(entry, exchange.gave)
      lot = Lot.bought(entry.line, exchange.got.units, outlay.cents)
      @receive(entry.rider, exchange.got.currency, [lot])
      Posting { entry, outlay, parts: [] }
    }
    :handover(handover) => {
      // The receiver buys the cash at what it cost the giver, so it still traces to its exchange.
      outlay = @spend(entry, handover.amount)
      @receive(handover.receiver, handover.amount.currency, outlay.lots)
      item = Item {
        description: "Handover",
        units: handover.amount.units,
        sharers: [handover.receiver],
      }

      Posting { entry, outlay, parts: [price(item, entry.rider, outlay.cents, handover.amount)] }
    }
  }
}

// Euros count at face value. Any other currency has to come out of the rider's wallet.
fn Bookkeeper.spend(edit self, entry: Entry, amount: Money) -> Outlay {
  claim if succeeds { result.cents.is_positive() }

  if amount.currency == euro { return Outlay { cents: Fraction.whole(amount.units) } }

  edit wallet = @wallets[entry.rider].get_or_insert(amount.currency, Wallet())
  lots = wallet.take_out(amount.units) catch shortfall {
    held = money.format_amount(shortfall.held, amount.currency)
    message = "{@riders[entry.rider].name} needs {amount} in cash, but has {held} by then: is an exchange missing, or listed too late?"
    fail Problem { line: entry.line, message }
  }

  Outlay { cents: cash.cost(lots), lots }
}

fn Bookkeeper.receive(edit self, rider: Int, currency: Currency, lots: [Lot]) {
  if currency != euro {
    @wallets[rider].get_or_insert(currency, Wallet()).put_in(lots)
  }
}

fn Bookkeeper.share_out(self, entry: Entry, receipt: Receipt, cents: Fraction) -> List<Part> {
  items = sharing.itemize(receipt, entry.date, @riders) catch refusal {
    fail Problem { line: entry.line, message: refusal.message }
  }

  items.map(item => price(item, entry.rider, cents, receipt.amount))
}

// Prices an item of a `total` that cost `cents`. So every item of a receipt has the same rate, even
// if its cash came from two exchanges.
fn price(take item: Item, payer: Int, cents: Fraction, total: Money) -> Part {
  each = cents.portion(item.units, total.units).portion(1, item.sharers.size)
  Part { charge: Charge { payer, sharers: item.sharers, each }, item }
}
