fn june(day: Int) -> Date { Date.of(2027, 6, day) else panic("June has that day") }

fn riders() -> List<Rider> {
  [
    Rider { name: "Anna" },
    Rider { name: "Bram", joins: june(3) },
    Rider { name: "Carla", leaves: june(3) },
  ]
}

test "riders share from the day that they join to the day that they leave" {
  expect sharers(:everyone_except([]), june(2), riders()) == [0, 2]
  expect sharers(:everyone_except([]), june(3), riders()) == [0, 1, 2]
  expect sharers(:everyone_except([]), june(4), riders()) == [0, 1]
  expect sharers(:everyone_except([0, 2]), june(4), riders()) == [1]
}

test "a rider who is named shares even before joining" {
  expect sharers(:only([1, 2]), june(1), riders()) == [1, 2]
}
