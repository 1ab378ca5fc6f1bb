// Lemmas for sales: that the running use matches what the guide wrote, and that the burdens come to
// the loss.
part of books

spec fn fall_on_bearers(postings: [Posting], riders: [Rider]) -> Bool {
  every at in 0..postings.size {
    postings[at].falls_on_bearers(postings.map(posting => posting.entry)[..at], riders)
  }
}

proof fn stays_weighed(postings: [Posting], next: Posting) {
  require are_sales_weighed(postings)
  require next.is_weighed(cash_items(postings, next.entry.outgoing().currency))
  claim are_sales_weighed(postings + [next])
}

proof fn items_list_sharers(items: [Item], entry: Entry, riders: [Rider], rider: Int) {
  require entry.event is :receipt(receipt)
    and sharing.are_items_of(items, receipt, entry.date, riders)
  claim items.any(item => item.sharers.has(rider)) == shares(rider, entry, riders)
}

proof fn users_shared_cash(postings: [Posting], riders: [Rider], rider: Int, currency: Currency) {
  require every posting in postings { posting.is_shared(riders) }
  claim cash_items(postings, currency).any(item => item.sharers.has(rider))
    == postings
      .map(posting => posting.entry)
      .any(entry => is_cash_receipt(entry, currency) and shares(rider, entry, riders))

  if postings.last() is some(last) {
    users_shared_cash(postings[..postings.size - 1], riders, rider, currency)
    if is_cash_receipt(last.entry, currency) {
      items_list_sharers(last.priced_items().map(priced => priced.item), last.entry, riders, rider)
    }
  }
}

// The riders who have a stake in a sale are just its bearers.
proof fn stakes_match_entries(postings: [Posting], entry: Entry, riders: [Rider]) {
  require every posting in postings { posting.is_shared(riders) }
  claim every rider in 0..riders.size {
    if entry.event is :sale(sale) {
      (losses.stake_of(rider, sale.company, cash_items(postings, sale.amount.currency)).top > 0)
        == bears(rider, sale, postings.map(posting => posting.entry), riders)
    }
  } by {
    users_shared_cash(postings, riders, rider, entry.outgoing().currency)
  }
}

proof fn sale_falls_on_bearers(earlier: [Posting], posting: Posting, riders: [Rider]) {
  require every done in earlier { done.is_shared(riders) }
  require posting.is_shared(riders)
    and posting.is_weighed(cash_items(earlier, posting.entry.outgoing().currency))
  claim posting.falls_on_bearers(earlier.map(done => done.entry), riders)

  stakes_match_entries(earlier, posting.entry, riders)
}

proof fn sales_fall_on_bearers(postings: [Posting], riders: [Rider]) {
  require are_sales_weighed(postings) and every posting in postings { posting.is_shared(riders) }
  claim fall_on_bearers(postings, riders)

  prove every at in 0..postings.size {
    postings[at].falls_on_bearers(postings.map(posting => posting.entry)[..at], riders)
  } by {
    sale_falls_on_bearers(postings[..at], postings[at], riders)

    // That lemma speaks of the earlier postings' entries, which are the earlier entries.
    prove postings[..at].map(posting => posting.entry)
      == postings.map(posting => posting.entry)[..at]
  }
}

proof fn bystander_bears_nothing(postings: [Posting], riders: [Rider], rider: Int) {
  require fall_on_bearers(postings, riders) and 0 <= rider < riders.size
  require every posting in postings {
    posting.is_shared(riders) and not shares(rider, posting.entry, riders)
  }

  claim every posting in postings {
    if posting.outcome is :sold(loss) { loss.burdens[rider].charge.each.numerator.value() == 0 }
  }
}

proof fn borne_by_weights(loss: Loss, seller: Int, count: Int, denominator: Int) {
  require loss.is_split(seller) and 0 <= count <= loss.burdens.size
  require every burden in loss.burdens { burden.charge.each.is_exact_over(denominator) }
  claim borne(loss.burdens[..count], denominator) * loss.cents.denominator.value()
      * total(loss.weights)
    == loss.cents.numerator.value() * denominator * total(loss.weights[..count])

  if count > 0 {
    borne_by_weights(loss, seller, count - 1, denominator)
    prove loss.burdens[count - 1].charge.each.over(denominator) * loss.cents.denominator.value()
        * total(loss.weights)
      == loss.cents.numerator.value() * denominator * loss.weights[count - 1].value()
  }
}

// The bearers are charged just what the sale lost.
proof fn burdens_add_up(loss: Loss, seller: Int, denominator: Int) {
  require loss.is_split(seller)
  require every burden in loss.burdens { burden.charge.each.is_exact_over(denominator) }
  claim loss.cents.is_exact_over(denominator)
  claim borne(loss.burdens, denominator) == loss.cents.over(denominator)

  borne_by_weights(loss, seller, loss.burdens.size, denominator)
  prove borne(loss.burdens, denominator) * loss.cents.denominator.value()
    == loss.cents.numerator.value() * denominator
}

proof fn sales_add_up(postings: [Posting], riders: [Rider], denominator: Int) {
  require every posting in postings {
    posting.is_shared(riders) and posting.is_exact_over(denominator)
  }

  claim every posting in postings {
    if posting.outcome is :sold(loss) {
      borne(loss.burdens, denominator) == loss.cents.over(denominator)
    }
  } by {
    if posting.outcome is :sold(loss) { burdens_add_up(loss, posting.entry.rider, denominator) }
  }
}

proof fn burdens_have_effect(burdens: [Burden], seller: Int, rider: Int, denominator: Int) {
  require every at in 0..burdens.size {
    burdens[at].charge.payer == seller and burdens[at].charge.sharers == [at]
  }

  claim burdens.map(burden => burden.charge).sum(charge => charge.effect_on(rider, denominator))
    == (if seller == rider { borne(burdens, denominator) } else { 0 })
      - (if burdens.get(rider) is some(burden) { burden.charge.each.over(denominator) } else { 0 })

  if burdens.size > 0 {
    burdens_have_effect(burdens[..burdens.size - 1], seller, rider, denominator)
  }
}
