import ./money
import ./tour_file

const riders = "rider Anna\nrider Bram\nrider Carla: joins 2027-06-03\n"

// Returns the exact balances of Anna, Bram and Carla.
fn exact_balances(entries: Str) -> Text {
  exact = close(tour_file.parse("{riders}{entries}")).exact
  exact.numerators.map(numerator => money.format_exact(numerator, exact.denominator)).join(" ")
}

test "a late joiner pays nothing toward earlier receipts" {
  expect exact_balances("2027-06-02 Anna pays 10 EUR: Lunch") == "5.0000 -5.0000 0.0000"
  expect exact_balances("2027-06-03 Anna pays 10 EUR: Lunch") == "6.6667 -3.3333 -3.3333"
}

test "only those who had an extra pay for it" {
  entries = """
    2027-06-03 Anna pays 30 EUR: Lunch
      without Carla
      extra 3 for Carla: Coffee
      extra 7 for Bram: Beer
    """
  expect exact_balances(entries) == "20.0000 -17.0000 -3.0000"
}
