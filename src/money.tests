test "an amount has a point, a comma or neither" {
  expect parse_units("12", euro) == 1200
  expect parse_units("12.5", euro) == 1250
  expect parse_units("0,05", euro) == 5
  expect parse_units("1.250", "TND") == 1250
}

test "separators for thousands, signs and zero are refused" {
  text = each(
    "1.200",
    "1,200",
    "1.200,00",
    "1,200.00",
    "-5",
    "+5",
    "0",
    "0.00",
    ".5",
    "5.",
    "1e3",
    "",
    "1.é",
  )
  expect parse_units(text, "HUF") is none
}

test "an amount that outgrows an Int is refused" {
  expect parse_units("92233720368547758.07", euro) == Int.max_value()
  expect parse_units("92233720368547758.08", euro) is none
}

test "a printed amount reads back" (units: Units) {
  expect parse_units(format_euros(units), euro) == units
}

test "amounts print with their currency's decimals, and exact costs with four" {
  expect format_euros(-5) == "-0.05"
  expect "{Money { units: 1250, currency: "JOD" }}" == "1.250 JOD"
  expect format_cost(Fraction.whole(-200).portion(1, 3)) == "-0.6667"
  expect format_cost(Fraction.whole(-1).portion(1, 1000)) == "0.0000"
}

test "a percentage has two decimals, and a half goes to the even digit" {
  expect format_percent(Fraction.whole(1)) == "100.00%"
  expect format_percent(Fraction.whole(2).portion(1, 3)) == "66.67%"
  expect format_percent(Fraction.whole(1).portion(1, 32)) == "3.12%"
  expect format_percent(Fraction.whole(3).portion(1, 32)) == "9.38%"
  expect format_percent(Fraction.whole(1).portion(1, 20_000)) == "0.00%"
}
