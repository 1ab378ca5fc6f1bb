import time { Date }
import ../tour_file { parse }
import ./helpers { complaint, riders, tea_on_line_3 }

// --- Options ---

test "mistakes in a rider's options are refused" {
  expect complaint("rider Bo: card").starts_with("3: expected 'cash', 'joins DATE'")
  expect complaint("rider Bo: joins 2027-06-01, joins 2027-06-02").starts_with("3: expected 'cash'")
  expect complaint("rider Bo: leaves 2027-06-01, joins 2027-06-02") == "3: Bo leaves before joining"
  expect complaint("rider Bo: joins 2027-06-01, leaves 2027-06-01, cash") == "accepted"
}

test "a rider's options are obeyed or refused, however they're set off from the name" {
  (before, after) = each(
    (": ", ""),
    (" ", ""),
    ("; ", ""),
    (" - ", ""),
    (" (", ")"),
    (" # ", ""),
    ("：", ""),
    ("/", ""),
  )
  options = each(
    "cash",
    "joins 2027-06-03",
    "leaves 2027-06-05",
    "Joins 2027-06-03",
    "from 2027-06-03",
    "joins 3 June",
    "cash: joins 2027-06-03",
    "repays Anna",
  )
  read = parse("rider Zoë{before}{options}{after}\n{riders}") catch problem {
    expect problem.line == 1
    return
  }

  expect read.riders == parse("rider Zoë: {options}\n{riders}").riders
}

// --- Wishes ---

test "riders may repay one whose line stands anywhere" {
  read = parse("rider Bo: repays anna\n{tea_on_line_3}rider Anna\nrider Cy: repays Anna")
  expect read.riders.map(rider => rider.repays) == [1, none, 1]
}

test "'repays' goes with the dates, in any order" {
  var options: List<Text> = ["joins 2027-06-01", "leaves 2027-06-02"]
  options.insert(each(0..=2), "repays Anna")
  expect parse("{riders}rider Bo: {options.join(", ")}").riders[2] == Rider {
    name: "Bo",
    joins: Date.parse("2027-06-01"),
    leaves: Date.parse("2027-06-02"),
    repays: 0,
  }
}

test "'repays' has to name one other rider" {
  expect complaint("rider Bo: repays{each("", " , joins 2027-06-01")}\nrider Cy")
    == "3: a name is missing"
  expect complaint("rider Bo: repays Piet\nrider Cy\nlunch 12") == "3: no rider is named Piet"
  expect complaint("rider Bo: repays BO\nrider Cy") == "3: a rider can only repay someone else"
  expect complaint("rider Bo: repays {each("Anna", "Cy", "")}, repays Anna\nrider Cy")
    == "3: expected 'cash', 'joins DATE', 'leaves DATE' or 'repays NAME', once each, between commas"
}

test "'repays' is refused if either rider settles in cash" {
  expect complaint("rider Bo: {each("cash, repays Anna", "repays Anna, cash")}")
    == "3: 'repays' is only for bank transfers, and Bo settles in cash"
  expect complaint("rider Bo: repays jan de vries")
    == "3: 'repays' is only for bank transfers, and Jan de Vries settles in cash"
}
