import ./money
import ./tour_file

const riders = "rider Anna\nrider Bram\nrider Carla: joins 2027-06-03\n"

// Returns the exact balances of Anna, Bram and Carla.
fn exact_balances(entries: Str) -> Text {
  exact = close(tour_file.parse("{riders}{entries}")).exact
  exact.numerators.map(numerator => money.format_exact(numerator, exact.denominator)).join(" ")
}

test "a late joiner pays nothing toward earlier receipts" {
  expect exact_balances("2027-06-02 Anna pays 10 EUR: Lunch") == "5.0000 -5.0000 0.0000"
  expect exact_balances("2027-06-03 Anna pays 10 EUR: Lunch") == "6.6667 -3.3333 -3.3333"
}

test "only those who had an extra pay for it" {
  entries = """
    2027-06-03 Anna pays 30 EUR: Lunch
      without Carla
      extra 3 for Carla: Coffee
      extra 7 for Bram: Beer
    """
  expect exact_balances(entries) == "20.0000 -17.0000 -3.0000"
}

test "cash is priced at its payer's own exchanges, oldest first, in order of date" {
  entries = """
    2027-06-02 Anna pays 1500 CZK in cash: Lunch
    2027-06-01 Bram exchanges 100 EUR for 1000 CZK
    2027-06-01 Anna exchanges 40 EUR for 1000 CZK
    2027-06-01 Anna exchanges 50 EUR for 1000 CZK
    """
  expect exact_balances(entries) == "32.5000 -32.5000 0.0000"
}

test "cash that was bought with other cash is traced back to euros" {
  entries = """
    2027-06-01 Anna exchanges 100 EUR for 2500 CZK
    2027-06-01 Anna exchanges 500 CZK for 6000 HUF
    2027-06-01 Anna pays 1000 HUF in cash: Inner tube
      shared by Bram
    """
  expect exact_balances(entries) == "3.3333 -3.3333 0.0000"
}

test "a card payment costs what the bank charged, and leaves the cash alone" {
  entries = """
    2027-06-01 Anna exchanges 10 EUR for 100 CZK
    2027-06-01 Anna pays 500 CZK by card for 21 EUR: Lunch
      extra 100 for Bram: Beer
    2027-06-01 Anna pays 100 CZK in cash: Ferry
    """
  expect exact_balances(entries) == "17.6000 -17.6000 0.0000"
}

test "nobody else bears cash that is left over or changed back" {
  entries =
    "2027-06-01 Anna exchanges 100 EUR for 2500 CZK\n2027-06-02 Anna exchanges 2000 CZK for 60 EUR"
  expect exact_balances(entries) == "0.0000 0.0000 0.0000"
}

test "cash can't be spent before it's bought" {
  entries = """
    2027-06-01 Anna exchanges 4 EUR for 100 CZK
    2027-06-01 Anna pays 150 CZK in cash: Ferry
    2027-06-01 Anna exchanges 4 EUR for 100 CZK
    """
  expect exact_balances(entries) fails Problem {
    line: 5,
    message: "Anna needs 150.00 CZK in cash, but has 100.00 CZK by then: is an exchange missing, or listed too late?",
  }
}

test "cash that is handed over keeps its rate" {
  handover =
    "2027-06-01 Anna exchanges 40 EUR for 1000 CZK\n2027-06-01 Anna hands 500 CZK to Bram\n"
  expect exact_balances(handover) == "20.0000 -20.0000 0.0000"
  expect exact_balances("{handover}2027-06-02 Bram pays 500 CZK in cash: Lunch")
    == "10.0000 -10.0000 0.0000"
  expect exact_balances("{handover}2027-06-02 Anna pays 501 CZK in cash: Lunch") fails Problem {
    line: 6,
    ..,
  }
}

test "an early repayment counts toward the balances" {
  expect exact_balances("2027-06-01 Anna pays 10 EUR: Lunch\n2027-06-02 Bram hands 5 EUR to Anna")
    == "0.0000 0.0000 0.0000"
}

const crowns = "2027-06-01 Anna exchanges 100 EUR for 2500 CZK\n"

test "the riders who are named bear a sale equally, even if they're away" {
  (proceeds, balances) = each(
    ("70 EUR", "30.0000 -15.0000 -15.0000"),
    ("nothing", "100.0000 -50.0000 -50.0000"),
    ("100 EUR", "0.0000 0.0000 0.0000"),
    ("100.01 EUR", "-0.0100 0.0050 0.0050"),
  )
  sale = "2027-06-02 Anna sells 2500 CZK for {proceeds}\nshared by Bram, Carla"
  expect exact_balances("{crowns}{sale}") == balances
}

test "a sale takes the oldest cash, and only what's held by then" {
  more = "2027-06-02 Anna exchanges 50 EUR for 1000 CZK\n"
  sale = "2027-06-02 Anna sells 3000 CZK for 100 EUR\nshared by Anna, Bram\n"
  expect exact_balances("{crowns}{more}{sale}") == "12.5000 -12.5000 0.0000"
  expect exact_balances("{crowns}{sale}{more}") fails Problem {
    line: 5,
    message: "Anna needs 3000.00 CZK in cash, but has 2500.00 CZK by then: is an exchange missing, or listed too late?",
  }
}

test "a loss goes by each rider's use before the sale, with extras, whoever paid" {
  entries = """
    2027-06-01 Bram exchanges 10 EUR for 400 CZK
    2027-06-03 Anna sells 1000 CZK for 32 EUR
    2027-06-03 Anna pays 300 CZK in cash: Ferry
    2027-06-02 Bram pays 400 CZK in cash: Lunch
      extra 200 for Bram: Beer
    """
  expect exact_balances("{crowns}{entries}") == "11.5000 -7.5000 -4.0000"
}

test "only a cash receipt in the sold currency is a use of it" {
  other = each(
    "pays 100 CZK by card for 4 EUR: Lunch",
    "pays 4 EUR in cash: Lunch",
    "exchanges 100 CZK for 1500 HUF\n2027-06-01 Anna pays 1500 HUF in cash: Lunch",
    "hands 100 CZK to Bram",
    "sells 100 CZK for nothing\nshared by Bram",
  )
  before = "{crowns}2027-06-01 Anna {other}\n"
  expect exact_balances("{before}2027-06-02 Anna sells 100 CZK for 3 EUR") fails Problem { .. }

  mine = "{before}2027-06-01 Anna pays 1 CZK in cash: Tea\nshared by Anna\n"
  expect exact_balances("{mine}2027-06-02 Anna sells 100 CZK for 3 EUR") == exact_balances(mine)
}

test "a second sale counts the receipts before the first one too" {
  entries = """
    2027-06-01 Anna pays 100 CZK in cash: Tea
      shared by Bram
    2027-06-01 Anna sells 100 CZK for nothing
    2027-06-01 Anna pays 300 CZK in cash: Cake
      shared by Carla
    2027-06-01 Anna sells 100 CZK for nothing
    """
  expect exact_balances("{crowns}{entries}") == "24.0000 -9.0000 -15.0000"
}

test "'without' leaves a sale to the other users, and is refused if there are none" {
  entries = """
    2027-06-01 Anna pays 100 CZK in cash: Tea
    2027-06-03 Anna sells 100 CZK for nothing
    """
  expect exact_balances("{crowns}{entries}\nwithout Anna") == "6.0000 -6.0000 0.0000"
  expect exact_balances("{crowns}{entries}\nwithout Carla") == "4.0000 -4.0000 0.0000"
  expect exact_balances("{crowns}{entries}\nwithout Anna, Bram") fails Problem { line: 6, .. }
}

// Returns the riders who settle by bank, but are rounded to the coin or by a cent or more.
fn bank_riders_off_the_cent(text: Str) -> List<Text> {
  read = tour_file.parse(text)
  closed = close(read)
  cent = closed.exact.denominator
  var names = List<Text>()
  for at, rider in read.riders {
    error = cent.mul_int(closed.settlement.balances[at]).sub(closed.exact.numerators[at])
    is_off = closed.settlement.steps[at] != 1 or error.abs().compare(cent) >= 0
    if is_off and not rider.settles_in_cash { names.push(rider.name) }
  }

  names
}

const six_riders = """
  rider Anna
  rider Bram
  rider Carla
  rider Dirk
  rider Els: cash
  rider Femke: cash
  """

test "one bank rider who is owed just what the cash riders owe is enough" {
  entries = "2027-06-01 Carla pays 50 EUR: Lunch\n2027-06-01 Dirk pays 50 EUR: Ferry"
  expect bank_riders_off_the_cent("{six_riders}\n{entries}") == ["Carla"]
}

test "no bank rider gives up a cent to cash riders who are even among themselves" {
  entries = """
    2027-06-01 Carla pays 50 EUR: Lunch
      shared by Anna, Bram, Carla
    2027-06-01 Els pays 50 EUR: Ferry
      shared by Els, Femke, Gijs
    """
  expect bank_riders_off_the_cent("{six_riders}\nrider Gijs: cash\n{entries}") == []
}
