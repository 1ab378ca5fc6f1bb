import ./money

fn june(day: Int) -> Date { Date.of(2027, 6, day) else panic("June has that day") }

fn riders() -> List<Rider> {
  [
    Rider { name: "Anna" },
    Rider { name: "Bram", joins: june(3) },
    Rider { name: "Carla", leaves: june(3) },
  ]
}

test "riders share from the day that they join to the day that they leave" {
  expect sharers(:everyone_except([]), june(2), riders()) == [0, 2]
  expect sharers(:everyone_except([]), june(3), riders()) == [0, 1, 2]
  expect sharers(:everyone_except([]), june(4), riders()) == [0, 1]
  expect sharers(:everyone_except([0, 2]), june(4), riders()) == [1]
}

test "a rider who is named shares even before joining" {
  expect sharers(:only([1, 2]), june(1), riders()) == [1, 2]
}

fn lunch(extra_units: Units, company: Company) -> List<Item> {
  receipt = Receipt {
    description: "Lunch",
    amount: money.Money { units: 3000, currency: money.euro },
    company,
    extras: [Item { description: "Wine", units: extra_units, sharers: [2] }],
  }

  itemize(receipt, june(3), riders())
}

test "an extra comes off the total before the rest is shared" {
  expect lunch(500, :only([0, 1])) == [
    Item { description: "Wine", units: 500, sharers: [2] },
    Item { description: "Lunch", units: 2500, sharers: [0, 1] },
  ]
}

test "extras may make up the whole receipt, but no more" {
  expect lunch(3000, :everyone_except([0, 1, 2])).size == 1
  expect lunch(2999, :everyone_except([0, 1, 2])) fails :nobody_shares
  expect lunch(3001, :everyone_except([])) fails :extras_exceed_total
}
