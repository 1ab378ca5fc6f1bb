// Each kind of entry is tested together with the lines that may stand under it.
import ../money { Money }
import ../tour { Item }
import ./helpers { complaint, only_event, sale_on_line_3, tea_on_line_3 }

// --- Receipts ---

test "a receipt says who shared it, or who didn't" {
  lunch = "2027-06-01 Anna pays 12.5 eur: Lunch: table #4\n"
  expect only_event(lunch) == :receipt(Receipt {
    description: "Lunch: table #4",
    amount: Money { units: 1250, currency: euro },
  })

  expect only_event("{lunch}  shared by jan  DE vries,Anna")
    is :receipt(Receipt { company: :only([1, 0]), .. })
  expect only_event("{lunch}  without Anna")
    is :receipt(Receipt { company: :everyone_except([0]), .. })
}

test "a receipt lists its extras" {
  lunch = "2027-06-01 Anna pays 30 EUR: Lunch\n"
  expect only_event("{lunch}  extra 4,50 for Jan de Vries, Anna: Wine")
    is :receipt(Receipt { extras: [Item { description: "Wine", units: 450, sharers: [1, 0] }], .. })
  expect complaint("{lunch}extra 4 EUR for Anna: Wine")
    == "4: expected 'extra AMOUNT for NAMES: WHAT'"
  expect complaint("extra 4 for Anna: Wine") == "3: this line has to follow a receipt"
}

test "a foreign receipt has to say how it was paid" {
  expect only_event("2027-06-01 Anna pays 540 CZK in cash: Ferry")
    is :receipt(Receipt { card_cents: none, .. })
  expect only_event("2027-06-01 Anna pays 540 CZK by card for 22.13 EUR: Ferry")
    is :receipt(Receipt { card_cents: some(2213), .. })
  how = each("", "by card", "by card for 25 USD")
  expect complaint("2027-06-01 Anna pays 540 CZK {how}: Ferry")
    == "3: after CZK, expected 'in cash' or 'by card for AMOUNT EUR'"
}

test "mistakes in a receipt are refused" {
  expect complaint("2027-02-30 Anna pays 3 EUR: Tea")
    == "3: '2027-02-30' isn't a date such as 2027-06-30"
  expect complaint("2027-06-01 Ana pays 3 EUR: Tea") == "3: no rider is named Ana"
  expect complaint("2027-06-01 Anna pays 3 €: Tea") == "3: '€' isn't a currency code such as EUR"
  expect complaint("2027-06-01 Anna pays 1.200 EUR: Tea").starts_with("3: '1.200' isn't an amount")
  expect complaint("2027-06-01 Anna pays 3 EUR") == "3: say what it was for, after a colon"
  expect complaint("shared by Anna") == "3: this line has to follow a receipt or a sale"
  expect complaint("{tea_on_line_3}shared by Anna, anna") == "4: Anna is listed twice"
  expect complaint("{tea_on_line_3}shared by") == "4: a name is missing"
  expect complaint("{tea_on_line_3}without Anna\nshared by Anna")
    == "5: the receipt already has a 'shared by' or a 'without'"
}

// --- Exchanges and handovers ---

test "mistakes in an exchange are refused" {
  expect complaint("2027-06-01 Anna exchanges 5 EUR for 5 eur")
    == "3: an exchange needs two different currencies"
  expect complaint("2027-06-01 Anna exchanges 5 EUR").starts_with("3: expected 'exchanges AMOUNT")
  expect complaint("2027-06-01 Anna exchanges 5 EUR for 120 CZK\nwithout Anna")
    == "4: this line has to follow a receipt or a sale"
}

test "a handover goes to another rider" {
  expect complaint("2027-06-01 Anna hands 5 EUR to Jan de Vries") == "accepted"
  expect complaint("2027-06-01 Anna hands 5 EUR to Anna")
    == "3: a rider can only hand money to someone else"
  expect complaint("2027-06-01 Anna hands Jan 5 EUR")
    == "3: expected 'hands AMOUNT CURRENCY to NAME'"
}

// --- Sales ---

test "a sale is for euros or for nothing, and may say who bears it" {
  amount = Money { units: 3500, currency: "CZK" }
  expect only_event(sale_on_line_3) == :sale(Sale { amount, received_cents: none })
  expect only_event("2027-06-03 Anna sells 35 czk for 1,20 eur: At the station")
    == :sale(Sale { amount, received_cents: 120 })
  expect only_event("{sale_on_line_3}  shared by Jan de Vries, Anna")
    is :sale(Sale { company: :only([1, 0]), .. })
  expect only_event("{sale_on_line_3}  without Anna")
    is :sale(Sale { company: :everyone_except([0]), .. })
}

test "mistakes in a sale are refused" {
  sells = "2027-06-03 Anna sells"
  expect complaint("{sells} 5 eur for {each("nothing", "4 EUR", "120 CZK")}")
    == "3: only foreign cash can be sold"
  expect complaint("{sells} 35 CZK for 500 {each("HUF", "CZK")}")
    == "3: cash is sold for euros or for nothing: for another currency, write 'exchanges'"
  expect complaint("{sells} 35 CZK for 0 EUR").starts_with("3: '0' isn't an amount")
  expect complaint("2027-06-03 Anna sold 35 CZK for nothing")
    == "3: after the date, expected a name and then 'pays', 'exchanges', 'hands' or 'sells'"
}

test "a sale has to say what it brought, and no more" {
  rest = each("", "for", "for 1", "for 1 EUR cash", "for nothing at all", "to Jan de Vries")
  expect complaint("2027-06-03 Anna sells 35 CZK {rest}")
    == "3: expected 'sells AMOUNT CURRENCY' and then 'for AMOUNT EUR' or 'for nothing'"
}

test "a sale takes one line on who bears it, and no extra" {
  lines = ["shared by Anna", "without Anna"]
  expect complaint("{sale_on_line_3}{each(lines)}\n{each(lines)}")
    == "5: the sale already has a 'shared by' or a 'without'"
  expect complaint("{tea_on_line_3}{sale_on_line_3}extra 1 for Anna: Wine")
    == "5: this line has to follow a receipt"
}
