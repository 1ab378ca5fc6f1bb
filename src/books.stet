// Closes a tour's books: prices each entry, shares out the receipts and the losses on sales, and
// settles the balances.
part book_rules, proofs/books, proofs/sales

import ./cash { Lot, Source, Wallet, laid_out, units_in }
import ./fraction { Fraction, Ratio }
import ./ledger { Balances, Charge }
import ./losses { Burden, Loss }
import ./money { Currency, Money, euro }
import ./rounding { total }
import ./settlement { Settlement, TooLarge }
import ./sharing
import ./tour { Entry, Item, Problem, Receipt, Rider, Sale, Tour }
import ./usage { Usage }

// An entry, with what it cost its rider and what came of that.
pub data Posting { entry: Entry, outlay: Outlay, outcome: Outcome }

// An exact cost in euro cents, and the foreign cash that it was traced to, if any.
pub data Outlay { cents: Fraction, lots: List<Lot> = [] }

pub type Outcome =
  | shared(List<PricedItem>)  // A receipt's items, or a handover as one item for its receiver.
  | bought(ProofOnly<Lot>)    // The cash that an exchange gave.
  | sold(Loss)                // What a sale lost, and who bears that.

// An item, and what it comes to for each of its sharers.
pub data PricedItem { item: Item, charge: Charge }

// One rider's foreign cash.
pub type Wallets = Map<Currency, Wallet>

type Usages = Map<Currency, Usage>

pub data Books {
  postings: List<Posting>,
  leftovers: List<Wallets>,
  exact: Balances,
  settlement: Settlement,
}

// book_rules.stet defines the terms of these claims.
pub fn close(tour: Tour) -> Books {
  claim if succeeds {
    is_in_order(result.postings.map(posting => posting.entry), tour.entries)
  }

  claim if succeeds {
    every posting in result.postings { posting.is_priced() and posting.is_shared(tour.riders) }
  }

  claim if succeeds { are_sales_weighed(result.postings) }
  claim if succeeds { is_traced(result.postings, result.leftovers) }
  claim if succeeds { are_balances_of(result.exact, result.postings, tour.riders) }
  claim if succeeds { result.is_settled(tour) }

  // Nobody both sends and receives a repayment.
  claim if succeeds {
    every a in result.settlement.payments {
      every b in result.settlement.payments { a.sender != b.receiver }
    }
  }

  // Rounding never makes a rider pay who owes nothing, or be paid who is owed nothing.
  claim if succeeds {
    every payment in result.settlement.payments {
      result.exact.numerators[payment.sender].value() < 0
        and result.exact.numerators[payment.receiver].value() > 0
    }
  }

  // A sale credits its seller with exactly what it charges its bearers.
  claim if succeeds {
    every posting in result.postings {
      if posting.outcome is :sold(loss) {
        borne(loss.burdens, result.exact.denominator.value())
          == loss.cents.over(result.exact.denominator.value())
      }
    }
  }

  // Unless a sale names me, I bear none of it if I shared no earlier cash receipt in its currency.
  spec ordered = in_order(tour.entries)
  claim if succeeds {
    every at in 0..ordered.size {
      result.postings[at].falls_on_bearers(ordered[..at], tour.riders)
    }
  }

  // A rider who shared nothing repays nothing unless they sold at a gain, and is even unless they
  // have an entry of their own.
  claim if succeeds {
    every rider in 0..tour.riders.size {
      if not tour.entries.any(entry => shares(rider, entry, tour.riders)) {
        (result.postings.any(posting => posting.is_gain_of(rider))
            or result.settlement.payments.all(payment => payment.sender != rider))
          and (tour.entries.any(entry => entry.rider == rider)
            or result.settlement.balances[rider] == 0)
      }
    }
  }

  // The first entry that can't be posted stops the run, and no other entry does.
  claim if succeeds or fails TooLarge(_) { can_post_all(ordered, tour.riders) }
  claim if fails Problem(problem) {
    any at in 0..ordered.size {
      problem.line == ordered[at].line
        and can_post_all(ordered[..at], tour.riders)
        and not can_post(ordered[at], ordered[..at], tour.riders)
    }
  }

  // A tour is refused as too large only if its coin or an exact balance is beyond 10^15 euros.
  claim if fails TooLarge(_) {
    any postings: List<Posting> {
      any leftovers: List<Wallets> {
        any exact: Balances {
          are_books_of(postings, leftovers, exact, tour)
            and not settlement.is_modest(exact.numerators, exact.denominator, tour.coin)
        }
      }
    }
  }

  var keeper = Bookkeeper {
    riders: tour.riders,
    wallets: List.filled(tour.riders.size, Map()),
    usages: empty_usages(tour),
  }

  var postings = List<Posting>()

  entries = in_order(tour.entries)
  for at, entry in entries {
    invariant keeper.riders == tour.riders and postings.map(done => done.entry) == entries[..at]
    invariant every done in postings { done.is_priced() and done.is_shared(tour.riders) }
    invariant is_traced(postings, keeper.wallets) and can_post_all(entries[..at], tour.riders)
    invariant are_sales_weighed(postings) and keeper.has_counted(postings)
    invariant every sold in entries { keeper.is_ready_for(sold) }

    proof stakes_match_entries(postings, entry, tour.riders)
    proof wallet_matches_entries(postings, keeper.wallets, entry.rider, entry.outgoing().currency)
    spec wallets_before = keeper.wallets
    posting = keeper.post(entry)
    proof stays_traced(postings, posting, wallets_before, keeper.wallets)
    proof stays_weighed(postings, posting)
    keeper.count_use(posting)
    postings.push(posting)
  }

  exact = add_up(postings, tour.riders)

  // These are the books that the claim on `TooLarge` asks for.
  prove are_books_of(postings, keeper.wallets, exact, tour)
  proof sales_fall_on_bearers(postings, tour.riders)
  proof sales_add_up(postings, tour.riders, exact.denominator.value())
  proof bystanders_owe_nothing(exact, postings, tour)
  is_cash_rider = tour.riders.map(rider => rider.settles_in_cash)
  wishes = tour.riders.map(rider => rider.repays)
  settled = settlement.settle(exact.numerators, exact.denominator, is_cash_rider, tour.coin, wishes)
  Books { postings, leftovers: keeper.wallets, exact, settlement: settled }
}

// The sort is stable, so one day's entries stay in the order that they were written.
fn in_order(entries: [Entry]) -> List<Entry> {
  claim is_in_order(result, entries)

  entries.sorted_by(entry => entry.date)
}

fn add_up(postings: [Posting], riders: [Rider]) -> Balances {
  proved require every posting in postings { posting.is_priced() and posting.is_shared(riders) }
  claim are_balances_of(result, postings, riders)

  charges = postings.flat_map(posting => posting.charges())
  exact = ledger.add_up(charges, riders.size)
  proof charges_give_balances(charges, exact, postings, riders)
  exact
}

// What the entry adds to its rider's balance, before their own share comes off. A seller has the
// proceeds already, and so is owed just the loss. Bought cash only counts once it's spent.
pub fn Posting.credit(self) -> read Fraction? {
  match @outcome {
    :shared(_) => @outlay.cents
    :bought(_) => none
    :sold(loss) => loss.cents
  }
}

fn Posting.charges(self) -> List<Charge> {
  claim result == charges_in(self)

  match @outcome {
    :shared(items) => items.map(priced => priced.charge)
    :bought(_) => []
    :sold(loss) => loss.burdens.map(burden => burden.charge)
  }
}

// Only a sale asks about use, so it's counted just for the currencies that are sold at some time.
fn empty_usages(tour: Tour) -> Usages {
  claim every _, usage in result { usage.amounts.size == tour.riders.size and usage.items == [] }
  claim every entry in tour.entries {
    if entry.event is :sale(sale) { result.has(sale.amount.currency) }
  }

  var usages = Usages()
  for entry in tour.entries {
    if entry.event is :sale(sale) { usages[sale.amount.currency] = Usage(tour.riders.size) }
  }

  usages
}

type Bookkeeper { riders: List<Rider>, wallets: List<Wallets>, usages: Usages }

fn Bookkeeper.post(edit self, entry: Entry) -> Posting {
  proved require @is_ready_for(entry)
  claim @riders == old @riders and identical(@usages, old @usages)
  claim if succeeds {
    result.entry == entry and result.is_priced() and result.is_shared(@riders)
  }

  claim if succeeds { result.moves_cash(old @wallets, @wallets) }
  claim if succeeds { result.is_weighed(@used(entry.outgoing().currency)) }
  claim succeeds
    == (is_allowed(
      entry,
      units_in(held(old @wallets, entry.rider, entry.outgoing().currency)),
      @riders,
    ) and if entry.event is :sale(sale) { has_stake(sale, @used(sale.amount.currency), @riders) })
  claim if fails problem { problem.line == entry.line }

  match entry.event {
    :receipt(receipt) => {
      outlay = if receipt.card_cents is some(cents) {
        Outlay { cents: Fraction.whole(cents) }
      } else {
        @spend(entry, receipt.amount)
      }

      Posting { entry, outlay, outcome: :shared(@share_out(entry, receipt, outlay.cents)) }
    }
    :exchange(exchange) => {
      outlay = @spend(entry, exchange.gave)
      lot = Lot.bought(entry.line, exchange.got.units, outlay.cents)
      outcome = Outcome.bought(proof_only(lot))
      @receive(entry.rider, exchange.got.currency, [lot])
      Posting { entry, outlay, outcome }
    }
    :handover(handover) => {
      // The receiver buys the cash at what it cost the giver, so it still traces to its exchange.
      outlay = @spend(entry, handover.amount)
      @receive(handover.receiver, handover.amount.currency, outlay.lots)
      item = Item {
        description: "Handover",
        units: handover.amount.units,
        sharers: [handover.receiver],
      }

      priced = price(item, entry.rider, outlay.cents, handover.amount)
      Posting { entry, outlay, outcome: :shared([priced]) }
    }
    :sale(sale) => {
      outlay = @spend(entry, sale.amount)
      Posting { entry, outlay, outcome: :sold(@share_loss(entry, sale, outlay.cents)) }
    }
  }
}

// Euros count at face value. Any other currency has to come out of the rider's wallet.
fn Bookkeeper.spend(edit self, entry: Entry, amount: Money) -> Outlay {
  claim succeeds
    == (amount.currency == euro
      or amount.units <= units_in(held(old @wallets, entry.rider, amount.currency)))
  claim if fails problem { problem.line == entry.line }
  claim if succeeds { result.is_cash_for(amount) and result.cents.is_positive() }
  claim if succeeds {
    every rider: Int {
      every currency: Currency {
        taken = row_if(rider == entry.rider and currency == amount.currency, result.lots)
        taken + laid_out(held(@wallets, rider, currency))
          == laid_out(held(old @wallets, rider, currency))
      }
    }
  }

  if amount.currency == euro { return Outlay { cents: Fraction.whole(amount.units) } }

  edit wallet = @wallets[entry.rider].get_or_insert(amount.currency, Wallet())
  lots = wallet.take_out(amount.units) catch shortfall {
    held = money.format_amount(shortfall.held, amount.currency)
    message = "{@riders[entry.rider].name} needs {amount} in cash, but has {held} by then: is an exchange missing, or listed too late?"
    fail Problem { line: entry.line, message }
  }

  Outlay { cents: cash.cost(lots), lots }
}

fn Bookkeeper.receive(edit self, rider: Int, currency: Currency, lots: [Lot]) {
  claim every other: Int {
    every kind: Currency {
      added = row_if(other == rider and kind == currency and currency != euro, lots)
      laid_out(held(@wallets, other, kind)) == laid_out(held(old @wallets, other, kind)) + added
    }
  }

  if currency != euro {
    @wallets[rider].get_or_insert(currency, Wallet()).put_in(lots)
  }
}

fn Bookkeeper.share_out(self, entry: Entry, receipt: Receipt, cents: Fraction) -> List<PricedItem> {
  claim if succeeds {
    sharing.are_items_of(result.map(priced => priced.item), receipt, entry.date, @riders)
  }

  claim if succeeds {
    result.sum(priced => priced.item.units) == receipt.amount.units
  }

  claim if succeeds {
    every priced in result { priced.is_priced(entry.rider, cents, receipt.amount) }
  }

  items = sharing.itemize(receipt, entry.date, @riders) catch refusal {
    fail Problem { line: entry.line, message: refusal.message }
  }

  items.map(item => price(item, entry.rider, cents, receipt.amount))
}

// Only a receipt that's paid in cash adds to anyone's use.
fn Bookkeeper.count_use(edit self, posting: Posting) {
  claim every currency: Currency { @usages.has(currency) == (old @usages).has(currency) }
  claim every currency: Currency {
    if @usages.get(currency) is some(now) and (old @usages).get(currency) is some(before) {
      now.items == before.items + posting.cash_items(currency)
        and now.amounts.size == before.amounts.size
    }
  }

  :receipt(receipt) = posting.entry.event else return
  :shared(items) = posting.outcome else panic("a receipt is shared")
  if receipt.card_cents is not none { return }
  edit usage = @usages.get(receipt.amount.currency) else return
  for priced in items { usage.add(priced.item) }
}

fn Bookkeeper.share_loss(self, entry: Entry, sale: Sale, cost: Fraction) -> Loss {
  proved require @counts(sale.amount.currency)
  claim succeeds == has_stake(sale, @used(sale.amount.currency), @riders)
  claim if fails problem { problem.line == entry.line }
  claim if succeeds {
    result.cents.is_worth(loss_on(sale, cost))
      and result.burdens.size == @riders.size
      and result.is_split(entry.rider)
      and losses.are_weights_of(result.weights, sale.company, @used(sale.amount.currency))
  }

  cents = cost.add(Fraction.whole(-(sale.received_cents else 0)))
  usage = @usages.get(sale.amount.currency) else panic("every sold currency's use is counted")
  losses.split(cents, entry.rider, losses.weigh(sale.company, usage)) catch _ {
    message = "nobody is left to bear this sale: name its bearers with 'shared by', or write 'exchanges' to leave it to the seller"
    fail Problem { line: entry.line, message }
  }
}

// Prices an item of a `total` that cost `cents`. So every item of a receipt has the same rate, even
// if its cash came from two exchanges.
fn price(take item: Item, payer: Int, cents: Fraction, total: Money) -> PricedItem {
  claim result.item == item and result.is_priced(payer, cents, total)

  item_cost = cents.portion(item.units, total.units)
  each = item_cost.portion(1, item.sharers.size)
  proof fraction.worth_of_portion(
    each,
    item_cost,
    cents.ratio().times(item.units, total.units),
    1,
    item.sharers.size,
  )
  PricedItem { charge: Charge { payer, sharers: item.sharers, each }, item }
}
