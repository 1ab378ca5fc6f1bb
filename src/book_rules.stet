// What the claims on the books mean. None of this is built into the program.
part of books

// The postings keep every rule below, so `exact` is the tour's exact balances. A claim needs this
// to speak of those when `close` fails, and returns no books.
spec fn are_books_of(
  postings: [Posting],
  leftovers: [Wallets],
  exact: Balances,
  tour: Tour,
) -> Bool {
  is_in_order(postings.map(posting => posting.entry), tour.entries)
    and (every posting in postings { posting.is_priced() and posting.is_shared(tour.riders) })
    and are_sales_weighed(postings)
    and is_traced(postings, leftovers)
    and are_balances_of(exact, postings, tour.riders)
}

// Each entry counts once: in order of date, and within a day in the order that it was written.
spec fn is_in_order(entries: [Entry], written: [Entry]) -> Bool {
  is_permutation(entries, written)
    and entries.sorted((a, b) => a.date < b.date)
    and keeps_ties(entries, written, (a, b) => a.date < b.date)
}

// The entry cost what the bank charged, or else what its cash did. An exchange passes that cost on
// to the cash that it gave.
pub spec fn Posting.is_priced(self) -> Bool {
  @outlay.cents.is_positive() and match @entry.event {
    :receipt(receipt) => if receipt.card_cents is some(cents) {
      @outlay.is_face_value(cents)
    } else {
      @outlay.is_cash_for(receipt.amount)
    }
    :exchange(exchange) => @outlay.is_cash_for(exchange.gave)
      and @outcome is :bought(lot)
      and lot.is_bought(@entry.line, exchange.got.units, @outlay.cents)
    :handover(handover) => @outlay.is_cash_for(handover.amount)
    :sale(sale) => @outlay.is_cash_for(sale.amount)
  }
}

spec fn Outlay.is_face_value(self, cents: Int) -> Bool {
  @lots.size == 0 and @cents.is_worth(Ratio { top: cents, bottom: 1 })
}

spec fn Outlay.is_cash_for(self, amount: Money) -> Bool {
  if amount.currency == euro { return @is_face_value(amount.units) }
  units_in(@lots) == amount.units and @cents.is_worth(cash.worth(@lots))
}

// A receipt is shared item by item, a handover is one item for its receiver, and nobody shares an
// exchange. A sale has a loss instead, which is what its cash cost, less the euros received.
pub spec fn Posting.is_shared(self, riders: [Rider]) -> Bool {
  match @entry.event {
    :receipt(receipt) => @outcome is :shared(items)
      and sharing.are_items_of(items.map(priced => priced.item), receipt, @entry.date, riders)
      and @items_make_up(receipt.amount)
    :exchange(_) => @outcome is :bought(_)
    :handover(handover) => @outcome is :shared(items)
      and items.size == 1
      and items[0].item.sharers == [handover.receiver]
      and @items_make_up(handover.amount)
    :sale(sale) => @outcome is :sold(loss)
      and loss.cents.is_worth(loss_on(sale, @outlay.cents))
      and loss.burdens.size == riders.size
      and loss.is_split(@entry.rider)
  }
}

spec fn Posting.priced_items(self) -> [PricedItem] {
  if @outcome is :shared(items) { items } else { [] }
}

spec fn Posting.items_make_up(self, total: Money) -> Bool {
  @priced_items().sum(priced => priced.item.units) == total.units
    and every priced in @priced_items() { priced.is_priced(@entry.rider, @outlay.cents, total) }
}

// Each sharer owes the payer an equal part of the item, at the rate of the `total` that cost
// `cents`.
spec fn PricedItem.is_priced(self, payer: Int, cents: Fraction, total: Money) -> Bool {
  @charge.payer == payer
    and @charge.sharers == @item.sharers
    and @charge.each.is_worth(cents.ratio().times(@item.units, total.units * @item.sharers.size))
}

spec fn loss_on(sale: Sale, cost: Fraction) -> Ratio {
  cost.ratio().plus(Ratio { top: -(sale.received_cents else 0), bottom: 1 })
}

// Each sale is split by the use of its currency in the postings before it.
spec fn are_sales_weighed(postings: [Posting]) -> Bool {
  every at in 0..postings.size {
    postings[at].is_weighed(cash_items(postings[..at], postings[at].entry.outgoing().currency))
  }
}

spec fn Posting.is_weighed(self, used: [Item]) -> Bool {
  if @entry.event is :sale(sale) and @outcome is :sold(loss) {
    losses.are_weights_of(loss.weights, sale.company, used)
  }
}

// The extras and the shared rests of the receipts that were paid in cash in this currency.
spec fn cash_items(postings: [Posting], currency: Currency) -> [Item] {
  postings.flat_map(posting => posting.cash_items(currency))
}

spec fn Posting.cash_items(self, currency: Currency) -> [Item] {
  if is_cash_receipt(@entry, currency) { @priced_items().map(priced => priced.item) } else { [] }
}

spec fn is_cash_receipt(entry: Entry, currency: Currency) -> Bool {
  entry.event is :receipt(receipt) and receipt.amount.currency == currency and not is_by_card(entry)
}

// Whether a rider is a bearer of a sale, going only by what the guide wrote.
spec fn bears(rider: Int, sale: Sale, earlier: [Entry], riders: [Rider]) -> Bool {
  match sale.company {
    :only(named) => named.has(rider)
    :everyone_except(absent) => not absent.has(rider)
      and earlier.any(
        entry => is_cash_receipt(entry, sale.amount.currency) and shares(rider, entry, riders)
      )
  }
}

// If it's a sale, each bearer has a part of it, and nobody else has a part or is charged anything.
spec fn Posting.falls_on_bearers(self, earlier: [Entry], riders: [Rider]) -> Bool {
  if @entry.event is :sale(sale) {
    @outcome is :sold(loss) and loss.burdens.size == riders.size and every rider in 0..riders.size {
      if bears(rider, sale, earlier, riders) {
        loss.burdens[rider].proportion.is_positive()
      } else {
        loss.burdens[rider].proportion.numerator.value() == 0
          and loss.burdens[rider].charge.each.numerator.value() == 0
      }
    }
  }
}

spec fn Posting.is_gain_of(self, rider: Int) -> Bool {
  @entry.rider == rider and @outcome is :sold(loss) and loss.cents.numerator.value() < 0
}

spec fn is_traced(postings: [Posting], wallets: [Wallets]) -> Bool {
  every rider: Int {
    every currency: Currency { is_wallet_traced(postings, wallets, rider, currency) }
  }
}

// The cash that a rider spent, followed by what they still hold, is just the cash that they
// received, in the same order. So it's spent oldest first, and only once.
spec fn is_wallet_traced(
  postings: [Posting],
  wallets: [Wallets],
  rider: Int,
  currency: Currency,
) -> Bool {
  postings.flat_map(posting => posting.spent(rider, currency))
      + laid_out(held(wallets, rider, currency))
    == postings.flat_map(posting => posting.received(rider, currency))
}

spec fn held(wallets: [Wallets], rider: Int, currency: Currency) -> [Lot] {
  if wallets.get(rider) is some(own) and own.get(currency) is some(wallet) {
    wallet.lots
  } else {
    []
  }
}

spec fn row_if(applies: Bool, lots: [Lot]) -> [Source] {
  if applies { laid_out(lots) } else { [] }
}

// What the entry spends leaves the front of a wallet, and what it gives joins the back of one.
spec fn Posting.moves_cash(self, before: [Wallets], after: [Wallets]) -> Bool {
  every rider: Int {
    every currency: Currency {
      @spent(rider, currency) + laid_out(held(after, rider, currency))
        == laid_out(held(before, rider, currency)) + @received(rider, currency)
    }
  }
}

spec fn Posting.spent(self, rider: Int, currency: Currency) -> [Source] {
  row_if(@entry.rider == rider and @entry.outgoing().currency == currency, @outlay.lots)
}

// Cash that's handed over is the very cash that the giver spent. Euros aren't traced.
spec fn Posting.received(self, rider: Int, currency: Currency) -> [Source] {
  if currency == euro { return [] }
  match @entry.event {
    :receipt(_) | :sale(_) => []
    :exchange(exchange) => {
      :bought(lot) = @outcome else return []
      row_if(@entry.rider == rider and exchange.got.currency == currency, [lot])
    }
    :handover(handover) =>
      row_if(handover.receiver == rider and handover.amount.currency == currency, @outlay.lots)
  }
}

// A rider's exact balance is what their receipts and handovers cost them and their sales lost, less
// their part of each entry that they shared or bore. Nothing is rounded on the way.
spec fn are_balances_of(exact: Balances, postings: [Posting], riders: [Rider]) -> Bool {
  denominator = exact.denominator.value()
  exact.numerators.size == riders.size
    and (every posting in postings { posting.is_exact_over(denominator) })
    and every rider in 0..riders.size {
      exact.numerators[rider].value()
        == postings.sum(posting => posting.effect_on(rider, riders, denominator))
    }
}

spec fn Posting.is_exact_over(self, denominator: Int) -> Bool {
  match @outcome {
    :shared(items) => @outlay.cents.is_exact_over(denominator)
      and every priced in items { priced.charge.each.is_exact_over(denominator) }
    :bought(_) => true
    :sold(loss) => loss.cents.is_exact_over(denominator)
      and every burden in loss.burdens { burden.charge.each.is_exact_over(denominator) }
  }
}

// What an entry adds to a rider's balance, in parts of a cent.
spec fn Posting.effect_on(self, rider: Int, riders: [Rider], denominator: Int) -> Int {
  if @outcome is :sold(loss) {
    return (if @entry.rider == rider { loss.cents.over(denominator) } else { 0 })
      - (if loss.burdens.get(rider) is some(burden) {
        burden.charge.each.over(denominator)
      } else {
        0
      })
  }

  has_paid = @entry.rider == rider and @entry.event is not :exchange(_)
  (if has_paid { @outlay.cents.over(denominator) } else { 0 })
    - (if shares(rider, @entry, riders) {
      share_of(@priced_items(), rider, denominator)
    } else {
      0
    })
}

spec fn share_of(items: [PricedItem], rider: Int, denominator: Int) -> Int {
  items.sum(
    priced => priced.item.sharers.count(sharer => sharer == rider)
      * priced.charge.each.over(denominator)
  )
}

// What a sale charges its bearers together, in parts of a cent.
spec fn borne(burdens: [Burden], denominator: Int) -> Int {
  burdens.sum(burden => burden.charge.each.over(denominator))
}

// What a posting puts in the ledger.
spec fn charges_in(posting: Posting) -> [Charge] {
  match posting.outcome {
    :shared(items) => items.map(priced => priced.charge)
    :bought(_) => []
    :sold(loss) => loss.burdens.map(burden => burden.charge)
  }
}

// Whether a rider had any part in an entry, going only by what the guide wrote. A sale counts just
// if it names them, since its other bearers have shared a receipt.
spec fn shares(rider: Int, entry: Entry, riders: [Rider]) -> Bool {
  match entry.event {
    :receipt(receipt) => receipt.extras.any(extra => extra.sharers.has(rider))
      or (sharing.rest_of(receipt) > 0
        and sharing.is_in_company(rider, receipt.company, entry.date, riders))
    :exchange(_) => false
    :handover(handover) => handover.receiver == rider
    :sale(sale) => sale.company is :only(named) and named.has(rider)
  }
}

// The final balances add up to zero, the repayments settle them, and each is less than a step from
// the exact one. That step is a cent for as many bank riders as it can be. Wishes that fit are
// granted.
spec fn Books.is_settled(self, tour: Tour) -> Bool {
  is_cash_rider = tour.riders.map(rider => rider.settles_in_cash)
  denominator = @exact.denominator.value()
  @settlement.is_sound(is_cash_rider, tour.coin)
    and @exact.numerators.size == tour.riders.size
    and (every rider in 0..tour.riders.size {
      (@exact.numerators[rider].value() - @settlement.balances[rider] * denominator).abs()
        < @settlement.steps[rider] * denominator
    })
    and @settlement.spares_bank_riders(
      settlement.values(@exact.numerators),
      denominator,
      is_cash_rider,
    )
    and @settlement.grants_wishes(is_cash_rider, tour.riders.map(rider => rider.repays))
}

spec fn can_post_all(entries: [Entry], riders: [Rider]) -> Bool {
  every at in 0..entries.size { can_post(entries[at], entries[..at], riders) }
}

spec fn can_post(entry: Entry, earlier: [Entry], riders: [Rider]) -> Bool {
  is_allowed(entry, cash_after(earlier, entry.rider, entry.outgoing().currency), riders)
    and if entry.event is :sale(sale) {
      any rider in 0..riders.size { bears(rider, sale, earlier, riders) }
    }
}

// The rider holds the foreign cash that the entry takes, and a receipt has riders to share it.
spec fn is_allowed(entry: Entry, units_held: Int, riders: [Rider]) -> Bool {
  amount = entry.outgoing()
  (amount.currency == euro or is_by_card(entry) or amount.units <= units_held)
    and if entry.event is :receipt(receipt) { sharing.can_be_shared(receipt, entry.date, riders) }
}

spec fn is_by_card(entry: Entry) -> Bool {
  entry.event is :receipt(receipt) and receipt.card_cents is not none
}

// How much of a foreign currency a rider holds, going only by what the guide wrote.
spec fn cash_after(entries: [Entry], rider: Int, currency: Currency) -> Int {
  entries.sum(entry => cash_change(entry, rider, currency))
}

spec fn cash_change(entry: Entry, rider: Int, currency: Currency) -> Int {
  gave = if entry.rider == rider and not is_by_card(entry) {
    units_of(entry.outgoing(), currency)
  } else {
    0
  }

  got = match entry.event {
    :exchange(exchange) if entry.rider == rider => units_of(exchange.got, currency)
    :handover(handover) if handover.receiver == rider => units_of(handover.amount, currency)
    else => 0
  }

  got - gave
}

spec fn units_of(amount: Money, currency: Currency) -> Int {
  if amount.currency == currency { amount.units } else { 0 }
}

// The items that the bookkeeper has counted as uses of a currency.
spec fn Bookkeeper.used(self, currency: Currency) -> [Item] {
  if @usages.get(currency) is some(usage) { usage.items } else { [] }
}

spec fn Bookkeeper.counts(self, currency: Currency) -> Bool {
  @usages.get(currency) is some(usage) and usage.amounts.size == @riders.size
}

// A sale can only be posted if the use of its currency is being counted.
spec fn Bookkeeper.is_ready_for(self, entry: Entry) -> Bool {
  if entry.event is :sale(sale) { @counts(sale.amount.currency) }
}

spec fn Bookkeeper.has_counted(self, postings: [Posting]) -> Bool {
  every currency: Currency {
    if @usages.has(currency) { @used(currency) == cash_items(postings, currency) }
  }
}

// Someone would bear the sale, if the `used` items were paid in its currency before it.
spec fn has_stake(sale: Sale, used: [Item], riders: [Rider]) -> Bool {
  any rider in 0..riders.size { losses.stake_of(rider, sale.company, used).top > 0 }
}
