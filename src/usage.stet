// Adds up how much of a currency each rider has used.
import big { Integer }
import ./fraction { Ratio }
import ./tour { Item }

// The sum of a rider's equal shares of the items, in units of their currency.
pub spec fn use_of(rider: Int, items: [Item]) -> Ratio {
  claim result.top >= 0 and result.bottom > 0
  claim (result.top > 0) == items.any(item => item.sharers.has(rider))

  last = items.last() else return Ratio { top: 0, bottom: 1 }
  before = use_of(rider, items[..items.size - 1])
  if not last.sharers.has(rider) { return before }
  times_listed = last.sharers.count(sharer => sharer == rider)
  before.plus(Ratio { top: times_listed * last.units, bottom: last.sharers.size })
}

pub spec fn stands_for(amount: Int, denominator: Int, ratio: Ratio) -> Bool {
  amount * ratio.bottom == ratio.top * denominator
}

// Rider r's exact shares come to `amounts[r] / denominator` units. With one denominator, adding a
// share takes no reducing, and the amounts are in the same proportion as the uses.
pub type Usage {
  pub readonly amounts: List<Integer>,
  pub readonly denominator: Integer,
  pub readonly items: ProofOnly<List<Item>> = proof_only([]),  // All that have been added.
}
  claim @denominator.value() > 0
  claim every rider in 0..@amounts.size {
    stands_for(@amounts[rider].value(), @denominator.value(), use_of(rider, @items))
  }

pub fn Usage.new(rider_count: Size) -> Usage {
  claim result.amounts.size == rider_count and result.items == []

  Usage { amounts: List.filled(rider_count, Integer.from_int(0)), denominator: Integer.from_int(1) }
}

// Adds an equal share of the item to the use of each of its sharers.
pub fn Usage.add(edit self, item: Item) {
  claim @items == old @items + [item] and @amounts.size == (old @amounts).size

  share = @split_unit(item.sharers.size).mul_int(item.units)
  spec before = @amounts
  for at, sharer in item.sharers {
    invariant every rider in 0..before.size {
      @amounts[rider].value()
        == before[rider].value() + item.sharers[..at].count(done => done == rider) * share.value()
    }

    @amounts[sharer] = @amounts[sharer].add(share)
  }

  prove every rider in 0..before.size {
    stands_for(@amounts[rider].value(), @denominator.value(), use_of(rider, @items + [item]))
  } by {
    use_grows_by_a_share(
      rider,
      @items,
      item,
      before[rider].value(),
      share.value(),
      @denominator.value(),
    )
  }

  @items = proof_only(@items + [item])
}

// Returns the amount that stands for 1/count of a unit, and widens the denominator if there's none.
fn Usage.split_unit(edit self, count: Size) -> Integer {
  claim result.value() * count == @denominator.value()
  claim @items == old @items and @amounts.size == (old @amounts).size

  division = @denominator.div_rem_floor(Integer.from_int(count)) else panic("an item has a sharer")
  if division.remainder.is_zero() { return division.quotient }

  @amounts = @amounts.map(amount => amount.mul_int(count))

  // A unit now has `count` times as many parts, so the old denominator, which `replace` returns,
  // stands for 1/count of it.
  replace(edit @denominator, @denominator.mul_int(count))
}

proof fn use_grows_by_a_share(
  rider: Int,
  items: [Item],
  item: Item,
  amount: Int,
  share: Int,
  denominator: Int,
) {
  require stands_for(amount, denominator, use_of(rider, items))
  require share * item.sharers.size == item.units * denominator
  claim stands_for(
    amount + item.sharers.count(sharer => sharer == rider) * share,
    denominator,
    use_of(rider, items + [item]),
  )
}
