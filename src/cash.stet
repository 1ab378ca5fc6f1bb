// Traces foreign cash to the exchanges that it came from.
import ./fraction { Fraction, Ratio }
import ./money { Units }

// An exchange: its line in the tour file, and the euro cents that each unit that it gave has cost.
pub type Source { pub readonly line: Int, pub readonly unit_cost: Fraction }
  claim @unit_cost.is_positive()

pub data Lot { source: Source, units: Units }

// One rider's cash in one currency, in the order that they got it.
pub type Wallet { pub readonly lots: List<Lot> = [] }

pub data Shortfall { held: Int }

// The cash from the exchange on `line`, which gave `units` for what had cost `cents`.
pub fn Lot.bought(line: Int, units: Units, cents: Fraction) -> Lot {
  proved require cents.is_positive()
  claim result.is_bought(line, units, cents)

  Lot { source: Source { line, unit_cost: cents.portion(1, units) }, units }
}

pub spec fn Lot.is_bought(self, line: Int, units: Int, cents: Fraction) -> Bool {
  @source.line == line
    and @units == units
    and @source.unit_cost.is_worth(cents.ratio().times(1, units))
}

pub spec fn Lot.worth(self) -> Ratio { @source.unit_cost.ratio().times(@units, 1) }

// What the lots cost, each at the rate of its own exchange.
pub spec fn worth(lots: [Lot]) -> Ratio {
  last = lots.last() else return Ratio { top: 0, bottom: 1 }
  worth(lots[..lots.size - 1]).plus(last.worth())
}

pub fn Lot.cost(self) -> Fraction {
  claim result.is_worth(@worth()) and result.is_positive()

  @source.unit_cost.portion(@units, 1)
}

pub fn cost(lots: [Lot]) -> Fraction {
  claim result.is_worth(worth(lots))
  claim result.is_positive() == not lots.is_empty()

  var cents = Fraction.whole(0)
  for at, lot in lots {
    invariant cents.is_worth(worth(lots[..at]))
    invariant if at == 0 { cents.numerator.value() == 0 } else { cents.is_positive() }

    lot_cost = lot.cost()
    sum = cents.add(lot_cost)
    proof fraction.worth_of_sum(sum, cents, lot_cost, worth(lots[..at]), lot.worth())
    cents = sum
  }

  cents
}

pub spec fn units_in(lots: [Lot]) -> Int { lots.sum(lot => lot.units) }

// The cash laid out in a row, one unit at a time, each marked with its exchange. Splitting a lot
// doesn't change this row, but losing, doubling or reordering any cash does.
pub spec fn laid_out(lots: [Lot]) -> [Source] {
  lots.flat_map(lot => range_list(0, lot.units).map(_ => lot.source))
}

pub proof fn size_of_row(lots: [Lot]) {
  claim laid_out(lots).size == units_in(lots)

  if lots.size > 0 { size_of_row(lots[..lots.size - 1]) }
}

pub fn Wallet.new() -> Wallet {
  claim result.lots.is_empty()

  Wallet {}
}

// New cash goes behind what's already there.
pub fn Wallet.put_in(edit self, lots: [Lot]) {
  claim @lots == old @lots + lots
  claim laid_out(@lots) == laid_out(old @lots) + laid_out(lots)

  @lots.extend(lots)
}

// Takes out the oldest cash first.
pub fn Wallet.take_out(edit self, units: Units) -> List<Lot> {
  claim fails == (units_in(old @lots) < units)
  claim if fails shortfall { @lots == old @lots and shortfall.held == units_in(@lots) }
  claim if succeeds { units_in(result) == units }
  claim if succeeds {
    1 <= result.size <= (old @lots).size
      and result[..result.size - 1] == (old @lots)[..result.size - 1]
      and result[result.size - 1].source == (old @lots)[result.size - 1].source
  }

  // What's taken is the front of the row, and the rest keeps its order for the next spending. So
  // no exchange's cash is spent twice, and none is lost.
  claim if succeeds { laid_out(result) + laid_out(@lots) == laid_out(old @lots) }

  var whole_lots = 0, needed: Int = units
  while whole_lots < @lots.size and @lots[whole_lots].units <= needed {
    invariant 0 <= whole_lots <= @lots.size and needed >= 0
    invariant units_in(@lots[..whole_lots]) + needed == units

    needed -= @lots[whole_lots].units
    whole_lots += 1
  }

  if needed > 0 and whole_lots == @lots.size { fail Shortfall { held: units - needed } }

  var taken = copy @lots[..whole_lots]
  @lots.remove_range(0, whole_lots)
  prove laid_out(taken) + laid_out(@lots) == laid_out(old @lots)
  if needed > 0 {
    taken.push(Lot { source: @lots[0].source, units: needed })
    @lots[0].units -= needed
  }

  taken
}
