import time { Date }
import ./money { Money }
import ./reading/helpers {
  complaint, left_behind, misplaced, only_event, riders, sale_on_line_3, tea_on_line_3,
}
import ./tour { Item, Receipt, Rider, Sale }

test "a tour has a name, a coin and riders" {
  expect parse("tour Danube: June\ncoin 0,50\n{riders}") == Tour {
    title: "Danube: June",
    coin: 50,
    riders: [Rider { name: "Anna" }, Rider { name: "Jan de Vries", settles_in_cash: true }],
    entries: [],
  }

  expect parse(riders).coin == 5
}

test "a receipt says who shared it, or who didn't" {
  lunch = "2027-06-01 Anna pays 12.5 eur: Lunch: table #4\n"
  expect only_event(lunch) == :receipt(Receipt {
    description: "Lunch: table #4",
    amount: Money { units: 1250, currency: euro },
  })

  expect only_event("{lunch}  shared by jan  DE vries,Anna")
    is :receipt(Receipt { company: :only([1, 0]), .. })
  expect only_event("{lunch}  without Anna")
    is :receipt(Receipt { company: :everyone_except([0]), .. })
}

test "comments, Windows line ends and a rider who is listed last are accepted" {
  read = parse("\u{feff}# June\r\n\r\n2027-06-01\tZoë pays 1\u{a0}EUR: Tea\r\nrider ZOË\r\n")
  expect read.entries.map(entry => (entry.line, entry.rider)) == [(3, 0)]
}

test "mistakes in the heading are refused" {
  expect parse("") fails Problem { line: 1, .. }
  expect complaint("coin 1\ncoin 2") == "4: the tour already has a coin"
  expect complaint("coin 0").starts_with("3: '0' isn't an amount")
  expect complaint("tour A\ntour B") == "4: the tour already has a name"
  expect complaint("tour \u{1b}[2J") == "3: the line has a control character"
  expect complaint(": what") == "3: the line begins with a colon"
  expect complaint("lunch 12").starts_with("3: expected a date, or 'tour'")
}

test "mistakes in a receipt are refused" {
  expect complaint("2027-02-30 Anna pays 3 EUR: Tea")
    == "3: '2027-02-30' isn't a date such as 2027-06-30"
  expect complaint("2027-06-01 Ana pays 3 EUR: Tea") == "3: no rider is named Ana"
  expect complaint("2027-06-01 Anna pays 3 €: Tea") == "3: '€' isn't a currency code such as EUR"
  expect complaint("2027-06-01 Anna pays 1.200 EUR: Tea").starts_with("3: '1.200' isn't an amount")
  expect complaint("2027-06-01 Anna pays 3 EUR") == "3: say what it was for, after a colon"
  expect complaint("shared by Anna") == "3: this line has to follow a receipt or a sale"
  expect complaint("{tea_on_line_3}shared by Anna, anna") == "4: Anna is listed twice"
  expect complaint("{tea_on_line_3}shared by") == "4: a name is missing"
  expect complaint("{tea_on_line_3}without Anna\nshared by Anna")
    == "5: the receipt already has a 'shared by' or a 'without'"
}

test "a receipt lists its extras" {
  lunch = "2027-06-01 Anna pays 30 EUR: Lunch\n"
  expect only_event("{lunch}  extra 4,50 for Jan de Vries, Anna: Wine")
    is :receipt(Receipt { extras: [Item { description: "Wine", units: 450, sharers: [1, 0] }], .. })
  expect complaint("{lunch}extra 4 EUR for Anna: Wine")
    == "4: expected 'extra AMOUNT for NAMES: WHAT'"
  expect complaint("extra 4 for Anna: Wine") == "3: this line has to follow a receipt"
}

test "a foreign receipt has to say how it was paid" {
  expect only_event("2027-06-01 Anna pays 540 CZK in cash: Ferry")
    is :receipt(Receipt { card_cents: none, .. })
  expect only_event("2027-06-01 Anna pays 540 CZK by card for 22.13 EUR: Ferry")
    is :receipt(Receipt { card_cents: some(2213), .. })
  how = each("", "by card", "by card for 25 USD")
  expect complaint("2027-06-01 Anna pays 540 CZK {how}: Ferry")
    == "3: after CZK, expected 'in cash' or 'by card for AMOUNT EUR'"
}

test "mistakes in an exchange are refused" {
  expect complaint("2027-06-01 Anna exchanges 5 EUR for 5 eur")
    == "3: an exchange needs two different currencies"
  expect complaint("2027-06-01 Anna exchanges 5 EUR").starts_with("3: expected 'exchanges AMOUNT")
  expect complaint("2027-06-01 Anna exchanges 5 EUR for 120 CZK\nwithout Anna")
    == "4: this line has to follow a receipt or a sale"
}

test "a handover goes to another rider" {
  expect complaint("2027-06-01 Anna hands 5 EUR to Jan de Vries") == "accepted"
  expect complaint("2027-06-01 Anna hands 5 EUR to Anna")
    == "3: a rider can only hand money to someone else"
  expect complaint("2027-06-01 Anna hands Jan 5 EUR")
    == "3: expected 'hands AMOUNT CURRENCY to NAME'"
}

test "a sale is for euros or for nothing, and may say who bears it" {
  amount = Money { units: 3500, currency: "CZK" }
  expect only_event(sale_on_line_3) == :sale(Sale { amount, received_cents: none })
  expect only_event("2027-06-03 Anna sells 35 czk for 1,20 eur: At the station")
    == :sale(Sale { amount, received_cents: 120 })
  expect only_event("{sale_on_line_3}  shared by Jan de Vries, Anna")
    is :sale(Sale { company: :only([1, 0]), .. })
  expect only_event("{sale_on_line_3}  without Anna")
    is :sale(Sale { company: :everyone_except([0]), .. })
}

test "mistakes in a sale are refused" {
  sells = "2027-06-03 Anna sells"
  expect complaint("{sells} 5 eur for {each("nothing", "4 EUR", "120 CZK")}")
    == "3: only foreign cash can be sold"
  expect complaint("{sells} 35 CZK for 500 {each("HUF", "CZK")}")
    == "3: cash is sold for euros or for nothing: for another currency, write 'exchanges'"
  expect complaint("{sells} 35 CZK for 0 EUR").starts_with("3: '0' isn't an amount")
  expect complaint("2027-06-03 Anna sold 35 CZK for nothing")
    == "3: after the date, expected a name and then 'pays', 'exchanges', 'hands' or 'sells'"
}

test "a sale has to say what it brought, and no more" {
  rest = each("", "for", "for 1", "for 1 EUR cash", "for nothing at all", "to Jan de Vries")
  expect complaint("2027-06-03 Anna sells 35 CZK {rest}")
    == "3: expected 'sells AMOUNT CURRENCY' and then 'for AMOUNT EUR' or 'for nothing'"
}

test "a sale takes one line on who bears it, and no extra" {
  lines = ["shared by Anna", "without Anna"]
  expect complaint("{sale_on_line_3}{each(lines)}\n{each(lines)}")
    == "5: the sale already has a 'shared by' or a 'without'"
  expect complaint("{tea_on_line_3}{sale_on_line_3}extra 1 for Anna: Wine")
    == "5: this line has to follow a receipt"
}

test "a comment that ends in a lone carriage return doesn't hide the next receipt" {
  expect complaint("# Day 1\r2027-06-01 Anna pays 90 EUR: Hotel")
    == "3: the comment has an unusual line break: type it again"
}

test "no kind of line break loses an entry, whatever it follows" {
  line_break = each("\n", "\r\n", "\r", "\u{b}", "\u{c}", "\u{85}", "\u{2028}", "\u{2029}")
  above = each(
    "",
    "#",
    "# Day 1",
    "tour Texel",
    "rider Bo",
    tea_on_line_3.trim_end(),
    "2027-06-01 Anna hands 3 EUR to Jan de Vries: a loan",
  )
  read = parse("{riders}{above}{line_break}2027-06-02 Anna pays 90 EUR: Hotel") catch problem {
    expect problem.line == 3 and not line_break.has('\n')
    return
  }

  expect read.entries.any(entry => entry.outgoing().units == 9000)
}

test "a comment may have any other character" {
  expect complaint("# \u{200e}Day 1\u{1b}\r\r\n") == "accepted"
}

// Ways to turn a line into a comment.
table Strike | prefix: Str {
  tight      | "#"
  spaced     | "# "
  doubled    | "  ##\t"
  twice      | "# # "
  pasted     | "\u{a0}#\u{2009}#\u{3000}"
}

// What may stand between a receipt and its lines.
table Filler | text: Str {
  nothing    | ""
  blank      | "\n"
  remark     | "# 2027-06-02 Vienna: Anna pays tomorrow\n"
  old_extra  | "#  extra 1 for Anna: Cake\n"
}

table Detail | text: Str {
  extra      | "  extra 1 for Anna: Wine"
  shared_by  | "  shared by Jan de Vries"
  without    | "without Anna"
}

table Heading | text: Str {
  euros       | "2027-06-01 Anna pays 90 EUR: Lunch"
  cash        | "2027-06-03 Jan de Vries pays 540 CZK in cash: Ferry: #2"
  pasted      | "\u{202f}2027-06-02\tANNA\u{a0}pays  540 czk by card for 22,13 EUR:Tea"
  sale        | "2027-06-04 Anna sells 1800 CZK for 60 EUR: At the station"
}

data WrittenEntry { heading: Heading, details: List<(Filler, Detail)> }

// Keeps only the first `shared by` or `without`, and a receipt's extras, so that the entry is
// valid.
fn WrittenEntry.lines(self) -> Text {
  var text = "{@heading.text}\n"
  company_at = @details.find_where(((_, detail)) => detail != :extra)
  for at, (filler, detail) in @details {
    is_allowed = if detail == :extra { @heading != :sale } else { at == company_at }
    if is_allowed { text.add("{filler.text}{detail.text}\n") }
  }

  text
}

test "commenting out an entry's first line removes it or is refused, and changes no other" (
  above: List<WrittenEntry>,
  struck: WrittenEntry,
  below: List<WrittenEntry>,
  strike: Strike,
) {
  before = riders + above.map(entry => entry.lines()).join("")
  after = below.map(entry => entry.lines()).join("")
  var others = parse("{before}{struck.lines()}{after}").entries
  others.remove(above.size)

  read = parse("{before}{strike.prefix}{struck.lines()}{after}") catch _ {
    expect not struck.details.is_empty()
    return
  }

  expect read.entries == others
}

test "a struck-out entry needs only a date, and a verb before any colon" {
  comment = each(Strike.all).prefix + each(
    "2027-06-01 Anna pays 2 EUR: Tea",
    "2027-06-01 Anna exchanges 5 EUR for 120 CZK",
    "2027-06-01 Jan de Vries hands 5 EUR to Anna",
    "2027-06-01 Anna sells 35 CZK for nothing",
    "2027-06-01 pays",
    "2027-06-01 who pays: nobody",
    "2027-06-01\u{a0}Kees\u{1b}\tpays ??",
  )
  expect complaint("{tea_on_line_3}{comment}\n{each(Detail.all).text}") == left_behind(5, 4)
}

test "any other comment counts for no more than a blank line" {
  comment = each(Strike.all).prefix + each(
    "",
    ": 2027-06-01 Anna pays 2 EUR",
    "2027-06-02",
    "2027-06-02 Vienna",
    "2027-06-02: Anna pays",
    "2027-06-02 Vienna: Anna pays",
    "2027-02-30 Anna pays 2 EUR: Tea",
    "2027-6-1 Anna pays 2 EUR: Tea",
    "2027-06-01, Anna pays 2 EUR: Tea",
    "2027-06-01 Anna Pays 2 EUR: Tea",
    "2027-06-01 Anna repays 2 EUR",
    "2027-06-01 Anna pays#",
    "On 2027-06-01 Anna pays 2 EUR: Tea",
    "shared by Anna",
  )
  detail = each(Detail.all).text
  expect only_event("{tea_on_line_3}{comment}\n{detail}") == only_event("{tea_on_line_3}\n{detail}")
}

test "the nearest struck-out entry is named, whatever else stands between" {
  struck = "# 2027-06-01 Anna pays 2 EUR: Tea\n"
  between = each("", "# lost", "#  without Anna", "rider Bo", "tour Texel", "coin 1")
  detail = each(Detail.all).text
  expect complaint("{tea_on_line_3}{struck}{between}\n{detail}\n{struck}") == left_behind(6, 4)
  expect complaint("{tea_on_line_3}{struck}{between}\n{struck}{detail}") == left_behind(7, 6)
  expect complaint("{struck}{tea_on_line_3}{between}\n{detail}\n{struck}") == "accepted"
  expect complaint("{tea_on_line_3}{struck}{between}") == "accepted"
}

test "a line that was left behind is refused for that, whatever else is wrong with it" {
  above = "{tea_on_line_3}without Anna\n# 2027-06-01 Anna pays 9 TND in cash: Dates\n"
  line = each("shared by Anna", "without Kees", "extra 1.250 for Anna: Figs", "extra")
  expect complaint("{above}{line}") == left_behind(6, 5)
}

test "a line that's cut off from a sale is refused, as from a receipt" {
  struck = each("# {tea_on_line_3}", "# {sale_on_line_3}")
  expect complaint("{sale_on_line_3}{struck}{each(Detail.all).text}") == left_behind(5, 4)
  expect complaint("{struck}{sale_on_line_3}without Anna\n{struck}") == "accepted"
}

test "a line that would go to no receipt is refused for that, even under a struck-out entry" {
  entry = each("", "2027-06-01 Anna exchanges 5 EUR for 120 CZK")
  detail = each(Detail.all)
  needed = if detail == :extra { "a receipt" } else { "a receipt or a sale" }
  expect complaint("{entry}\n# 2027-06-01 Anna pays 2 EUR: Tea\n{detail.text}")
    == "5: this line has to follow {needed}"
}

// Every kind of line that takes free text after a colon.
const lines_with_text: List<Text> = [
  "2027-06-01 Anna pays 3 EUR",
  "2027-06-01 Anna exchanges 5 EUR for 120 CZK",
  "2027-06-01 Anna hands 5 EUR to Jan de Vries",
  "2027-06-01 Anna sells 35 CZK for nothing",
  "  extra 1 for Anna",
]

// Returns the complaint about a line 4 that follows a receipt, in a tour with two more riders.
fn complaint_about_text(head: Str, text: Str) -> Text {
  complaint("{tea_on_line_3}{head}:{text}\nrider Zoë\nrider 't Hart (guide)")
}

test "no line's text can say who shares, whatever lines follow" {
  words = "{each("shared by", "without")} Anna"
  below = each("", words, "shared by Zoë", "extra 1 for Anna: Wine", "lunch 12")
  expect complaint_about_text(each(lines_with_text), " {words}\n{below}") == misplaced(words)
}

test "sharers are found anywhere in a text, however they're typed" {
  (typed_phrase, phrase) = each(
    ("without ", "without"),
    ("WITH\u{ad}OUT\t ", "without"),
    ("Shared by ", "shared by"),
    ("shared \u{a0}BY\u{2009}", "shared by"),
  )
  (typed_name, name) = each(
    ("anna", "Anna"),
    ("JAN  de\u{202f}Vr\u{200b}ies", "Jan de Vries"),
    ("ZOE\u{308}", "Zoë"),
    ("'t hart (Guide)", "'t Hart (guide)"),
  )
  before = each("", "Chain, ", "Straße (", "Tea: ", "café_", "Tea without ", "without Annabel or ")
  after = each("", " and Kees", ", Kees", ").", "'s bike", "…")
  expect complaint_about_text(lines_with_text[0], "{before}{typed_phrase}{typed_name}{after}")
    == misplaced("{phrase} {name}")
}

test "a text may have those words if no rider's whole name follows directly" {
  text = each(
    "Coffee without milk",
    "Anna went without",
    "shared by all, Anna too",
    "shared with Anna",
    "without, Anna",
    "without Jan",
    "without Zoe",
    "without Annabel",
    "without Anna2",
    "without Anna٢",
    "without Annaß",
    "without Anna\u{308}",
    "without Anna\u{331}",
    "without Anna\u{ad}bel",
    "without 't Hart (guide)s",
    "withoutAnna",
    "unshared by Anna",
    "2without Anna",
    "cafe\u{301}without Anna",
  )
  expect complaint_about_text(each(lines_with_text), text) == "accepted"
}

test "a title or a comment may say anything about who shares" {
  expect complaint("{each("tour Texel", "# 2027-06-01 Anna pays 3 EUR")}: without Anna")
    == "accepted"
}

// Every kind of line that has a date. A `stay` has two.
type Dated = receipt | exchange | handover | sale | joins | leaves | stay

// Days that are equal, or 299 to 301 days apart, come up often. They span a leap day.
data Day { season: Int where 0 <= it <= 3, offset: Int where 0 <= it <= 2 }

fn Day.date(self) -> Date { Date.from_day_number(21_000 + 300 * @season + @offset) }

// Returns a line, and the dates on it that count.
fn Dated.written(self, number: Int, date: Date, other: Date) -> (Text, List<Date>) {
  match self {
    :receipt => ("{date} Anna pays 3 EUR: Tickets for {other}", [date])
    :exchange => ("{date} Anna exchanges 5 EUR for 120 CZK", [date])
    :handover => ("{date} Anna hands 5 EUR to Jan de Vries: until {other}", [date])
    :sale => ("{date} Anna sells 35 CZK for nothing", [date])
    :joins => ("rider R{number}: joins {date}", [date])
    :leaves => ("rider R{number}: leaves {date}", [date])
    :stay => {
      dates = [date, other].sorted()
      ("rider R{number}: leaves {dates[1]}, joins {dates[0]}", dates)
    }
  }
}

// Walks the calendar a day at a time, given the first line that has each date.
fn complaint_by_calendar(first_lines: Map<Date, Int>) -> Text {
  var latest: (Date, Int)? = none, days_since = 0
  for date in Day { season: 0, offset: 0 }.date().through(Day { season: 3, offset: 2 }.date()) {
    days_since += 1
    line = first_lines.get(date) else continue
    if latest is some((earlier, refused)) and days_since > 300 {
      return "{refused}: more than 300 days pass between {earlier} and the next date, {date} (line {line}): check both years, or give an older deposit a later date"
    }

    latest = (date, line)
    days_since = 0
  }

  "accepted"
}

test "a tour is refused at its earliest gap of over 300 days, whichever lines have the dates" (
  lines: List<(Dated, Day, Day)>,
) {
  var text = "", first_lines = Map<Date, Int>()
  for at, (kind, day, other) in lines {
    number = at + 3
    (line, dates) = kind.written(number, day.date(), other.date())
    text.add("{line}\n")
    for date in dates { _ = first_lines.get_or_insert(date, number) }
    expect complaint(text) == complaint_by_calendar(first_lines)
  }
}

test "any other mistake in reading the file comes before a gap" {
  gap = "{tea_on_line_3}rider Bo: leaves 2026-06-02\n"
  expect complaint(gap).starts_with("4: more than 300 days")
  expect complaint("{gap}{each("without", "rider Cy: repays")} Kees") == "5: no rider is named Kees"
}

test "a date in a comment or a title neither makes a gap nor bridges one" {
  line = each("# 2026-12-01 Anna pays 3 EUR: Tea", "tour 2026-12-01")
  expect complaint("{line}\nrider Bo: joins 2030-06-01") == "accepted"
  expect complaint("{line}\nrider Bo: joins 2026-06-01, leaves 2027-06-01")
    .starts_with("4: more than 300 days")
}

test "a gap can span the whole calendar" {
  expect complaint("rider Bo: joins 0001-01-01, leaves 9999-12-31")
    .starts_with("3: more than 300 days pass between 0001-01-01 and the next date, 9999-12-31")
}

test "a comment is refused at the end of any line that has no free text" {
  line = each(
    lines_with_text + [
      "coin 0.50",
      "rider Bo",
      "rider Bo: cash",
      "rider Bo: joins 2027-06-01",
      "rider Bo: repays Anna",
      "shared by Anna",
      "without Anna",
    ]
  )
  expect complaint("{tea_on_line_3}{line}{each("#", " # cancelled")}").starts_with("4: ")
}

test "a title, a description or a remark may have '#'" {
  expect parse("tour Texel #2\n{riders}").title == "Texel #2"
  expect complaint_about_text(each(lines_with_text), each("Room #4", "# paid")) == "accepted"
}
