// Lemmas for the books: that the ledger's charges come to what the entries cost, and that a wallet
// holds what the entries say it does.
part of books

spec fn charges_of(postings: [Posting]) -> [Charge] {
  postings.flat_map(posting => charges_in(posting))
}

proof fn charges_are_exact(postings: [Posting], denominator: Int) {
  require every charge in charges_of(postings) { charge.each.is_exact_over(denominator) }
  claim every posting in postings {
    every charge in charges_in(posting) { charge.each.is_exact_over(denominator) }
  }
}

spec fn charged(items: [PricedItem], denominator: Int) -> Int {
  items.sum(priced => priced.item.sharers.size * priced.charge.each.over(denominator))
}

// Items at one rate are charged for their units at that rate.
proof fn charged_by_units(
  items: [PricedItem],
  payer: Int,
  cents: Fraction,
  total: Money,
  denominator: Int,
) {
  require every priced in items {
    priced.is_priced(payer, cents, total) and priced.charge.each.is_exact_over(denominator)
  }

  claim charged(items, denominator) * cents.denominator.value() * total.units
    == cents.numerator.value() * denominator * items.sum(priced => priced.item.units)

  if items.last() is some(last) {
    charged_by_units(items[..items.size - 1], payer, cents, total, denominator)
    prove last.item.sharers.size * last.charge.each.over(denominator) * cents.denominator.value()
        * total.units
      == cents.numerator.value() * denominator * last.item.units
  }
}

// The sharers are charged just what the entry cost.
proof fn items_add_up(posting: Posting, riders: [Rider], denominator: Int) {
  require posting.is_shared(riders) and posting.outcome is not :sold(_)
  require every priced in posting.priced_items() { priced.charge.each.is_exact_over(denominator) }
  claim posting.is_exact_over(denominator)
  claim posting.entry.event is :exchange(_)
    or charged(posting.priced_items(), denominator) == posting.outlay.cents.over(denominator)

  if posting.entry.event is not :exchange(_) {
    cents = posting.outlay.cents
    charged_by_units(
      posting.priced_items(),
      posting.entry.rider,
      cents,
      posting.entry.outgoing(),
      denominator,
    )
    prove charged(posting.priced_items(), denominator) * cents.denominator.value()
      == cents.numerator.value() * denominator
  }
}

proof fn posting_is_exact(posting: Posting, riders: [Rider], denominator: Int) {
  require posting.is_shared(riders)
  require every charge in charges_in(posting) { charge.each.is_exact_over(denominator) }
  claim posting.is_exact_over(denominator)

  if posting.outcome is :sold(loss) {
    burdens_add_up(loss, posting.entry.rider, denominator)
  } else {
    items_add_up(posting, riders, denominator)
  }
}

proof fn only_sharers_are_listed(posting: Posting, riders: [Rider], rider: Int) {
  require posting.is_shared(riders) and not shares(rider, posting.entry, riders)
  claim every priced in posting.priced_items() { not priced.item.sharers.has(rider) }
}

proof fn items_have_effect(items: [PricedItem], payer: Int, rider: Int, denominator: Int) {
  require every priced in items {
    priced.charge.payer == payer and priced.charge.sharers == priced.item.sharers
  }

  claim items.map(priced => priced.charge).sum(charge => charge.effect_on(rider, denominator))
    == (if payer == rider { charged(items, denominator) } else { 0 })
      - share_of(items, rider, denominator)
  claim if items.all(priced => not priced.item.sharers.has(rider)) {
    share_of(items, rider, denominator) == 0
  }

  if items.size > 0 {
    items_have_effect(items[..items.size - 1], payer, rider, denominator)
  }
}

proof fn postings_add_up(postings: [Posting], riders: [Rider], rider: Int, denominator: Int) {
  require every posting in postings {
    posting.is_shared(riders) and posting.is_exact_over(denominator)
  }

  claim charges_of(postings).sum(charge => charge.effect_on(rider, denominator))
    == postings.sum(posting => posting.effect_on(rider, riders, denominator))

  if postings.last() is some(last) {
    postings_add_up(postings[..postings.size - 1], riders, rider, denominator)
    if last.outcome is :sold(loss) {
      burdens_add_up(loss, last.entry.rider, denominator)
      burdens_have_effect(loss.burdens, last.entry.rider, rider, denominator)
    } else {
      items_add_up(last, riders, denominator)
      items_have_effect(last.priced_items(), last.entry.rider, rider, denominator)
      if not shares(rider, last.entry, riders) { only_sharers_are_listed(last, riders, rider) }
    }
  }
}

proof fn charges_give_balances(
  charges: [Charge],
  exact: Balances,
  postings: [Posting],
  riders: [Rider],
) {
  spec denominator = exact.denominator.value()

  require every posting in postings { posting.is_shared(riders) }
  require charges == charges_of(postings) and exact.numerators.size == riders.size
  require every charge in charges { charge.each.is_exact_over(denominator) }
  require every rider in 0..riders.size {
    exact.numerators[rider].value() == charges.sum(charge => charge.effect_on(rider, denominator))
  }

  claim are_balances_of(exact, postings, riders)

  charges_are_exact(postings, denominator)
  prove every posting in postings { posting.is_exact_over(denominator) } by {
    posting_is_exact(posting, riders, denominator)
  }

  prove every rider in 0..riders.size {
    exact.numerators[rider].value()
      == postings.sum(posting => posting.effect_on(rider, riders, denominator))
  } by {
    postings_add_up(postings, riders, rider, denominator)
  }
}

proof fn bystanders_owe_nothing(exact: Balances, postings: [Posting], tour: Tour) {
  require is_permutation(postings.map(posting => posting.entry), tour.entries)
  require every posting in postings { posting.is_priced() and posting.is_shared(tour.riders) }
  require are_balances_of(exact, postings, tour.riders)
  require fall_on_bearers(postings, tour.riders)
  claim every rider in 0..tour.riders.size {
    if not tour.entries.any(entry => shares(rider, entry, tour.riders)) {
      (postings.any(posting => posting.is_gain_of(rider)) or exact.numerators[rider].value() >= 0)
        and (tour.entries.any(entry => entry.rider == rider)
          or exact.numerators[rider].value() == 0)
    }
  } by {
    bystander_owes_nothing(postings, tour, rider, exact.denominator.value())
  }
}

proof fn bystander_owes_nothing(postings: [Posting], tour: Tour, rider: Int, denominator: Int) {
  require is_permutation(postings.map(posting => posting.entry), tour.entries) and denominator > 0
  require every posting in postings { posting.is_priced() and posting.is_shared(tour.riders) }
  require fall_on_bearers(postings, tour.riders) and 0 <= rider < tour.riders.size
  require not tour.entries.any(entry => shares(rider, entry, tour.riders))

  spec balance = postings.sum(posting => posting.effect_on(rider, tour.riders, denominator))
  claim postings.any(posting => posting.is_gain_of(rider)) or balance >= 0
  claim tour.entries.any(entry => entry.rider == rider) or balance == 0

  prove every posting in postings { tour.entries.has(posting.entry) }
  bystander_bears_nothing(postings, tour.riders, rider)
}

proof fn stays_traced(postings: [Posting], next: Posting, before: [Wallets], after: [Wallets]) {
  require is_traced(postings, before) and next.moves_cash(before, after)
  claim is_traced(postings + [next], after)
}

proof fn wallet_matches_entries(
  postings: [Posting],
  wallets: [Wallets],
  rider: Int,
  currency: Currency,
) {
  require is_wallet_traced(postings, wallets, rider, currency)
  require every posting in postings { posting.is_priced() }
  claim currency == euro
    or units_in(held(wallets, rider, currency))
      == cash_after(postings.map(posting => posting.entry), rider, currency)

  if currency != euro {
    rows_match_entries(postings, rider, currency)
    cash.size_of_row(held(wallets, rider, currency))
  }
}

proof fn rows_match_entries(postings: [Posting], rider: Int, currency: Currency) {
  require currency != euro and every posting in postings { posting.is_priced() }
  claim postings.flat_map(posting => posting.received(rider, currency)).size
      - postings.flat_map(posting => posting.spent(rider, currency)).size
    == cash_after(postings.map(posting => posting.entry), rider, currency)

  if postings.last() is some(last) {
    rows_match_entries(postings[..postings.size - 1], rider, currency)
    cash.size_of_row(last.outlay.lots)
    prove last.received(rider, currency).size - last.spent(rider, currency).size
      == cash_change(last.entry, rider, currency)
  }
}
