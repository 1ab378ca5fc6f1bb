// Adds up how much of a currency each rider has used.
import big { Integer }
import ./tour { Item }

// Rider r's exact shares come to `amounts[r] / denominator` units. With one denominator, adding a
// share takes no reducing, and the amounts are in the same proportion as the uses.
pub type Usage { pub readonly amounts: List<Integer>, pub readonly denominator: Integer }

pub fn Usage.new(rider_count: Size) -> Usage {
  Usage { amounts: List.filled(rider_count, Integer.from_int(0)), denominator: Integer.from_int(1) }
}

// Adds an equal share of the item to the use of each of its sharers.
pub fn Usage.add(edit self, item: Item) {
  share = @split_unit(item.sharers.size).mul_int(item.units)
  for sharer in item.sharers { @amounts[sharer] = @amounts[sharer].add(share) }
}

// Returns the amount that stands for 1/count of a unit, and widens the denominator if there's none.
fn Usage.split_unit(edit self, count: Int) -> Integer {
  division = @denominator.div_rem_floor(Integer.from_int(count)) else panic("an item has a sharer")
  if division.remainder.is_zero() { return division.quotient }

  @amounts = @amounts.map(amount => amount.mul_int(count))
  replace(edit @denominator, @denominator.mul_int(count))
}
