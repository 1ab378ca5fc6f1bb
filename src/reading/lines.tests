import ../tour_file { parse }
import ./helpers {
  complaint, left_behind, lines_with_text, only_event, riders, sale_on_line_3, tea_on_line_3,
}

// --- Splitting lines ---

test "comments, Windows line ends and a rider who is listed last are accepted" {
  read = parse("\u{feff}# June\r\n\r\n2027-06-01\tZoë pays 1\u{a0}EUR: Tea\r\nrider ZOË\r\n")
  expect read.entries.map(entry => (entry.line, entry.rider)) == [(3, 0)]
}

test "a line can't have a control character, or begin with a colon" {
  expect complaint("tour \u{1b}[2J") == "3: the line has a control character"
  expect complaint(": what") == "3: the line begins with a colon"
}

test "no kind of line break loses an entry, whatever it follows" {
  line_break = each("\n", "\r\n", "\r", "\u{b}", "\u{c}", "\u{85}", "\u{2028}", "\u{2029}")
  above = each(
    "",
    "#",
    "# Day 1",
    "tour Texel",
    "rider Bo",
    tea_on_line_3.trim_end(),
    "2027-06-01 Anna hands 3 EUR to Jan de Vries: a loan",
  )
  read = parse("{riders}{above}{line_break}2027-06-02 Anna pays 90 EUR: Hotel") catch problem {
    expect problem.line == 3 and not line_break.has('\n')
    return
  }

  expect read.entries.any(entry => entry.outgoing().units == 9000)
}

// --- Comments ---

test "a comment that ends in a lone carriage return doesn't hide the next receipt" {
  expect complaint("# Day 1\r2027-06-01 Anna pays 90 EUR: Hotel")
    == "3: the comment has an unusual line break: type it again"
}

test "a comment may have any other character" {
  expect complaint("# \u{200e}Day 1\u{1b}\r\r\n") == "accepted"
}

test "a comment is refused at the end of any line that has no free text" {
  line = each(
    lines_with_text + [
      "coin 0.50",
      "rider Bo",
      "rider Bo: cash",
      "rider Bo: joins 2027-06-01",
      "rider Bo: repays Anna",
      "shared by Anna",
      "without Anna",
    ]
  )
  expect complaint("{tea_on_line_3}{line}{each("#", " # cancelled")}").starts_with("4: ")
}

// --- Struck-out entries ---

// Ways to turn a line into a comment.
table Strike | prefix: Str {
  tight      | "#"
  spaced     | "# "
  doubled    | "  ##\t"
  twice      | "# # "
  pasted     | "\u{a0}#\u{2009}#\u{3000}"
}

// What may stand between a receipt and its lines.
table Filler | text: Str {
  nothing    | ""
  blank      | "\n"
  remark     | "# 2027-06-02 Vienna: Anna pays tomorrow\n"
  old_extra  | "#  extra 1 for Anna: Cake\n"
}

table Detail | text: Str {
  extra      | "  extra 1 for Anna: Wine"
  shared_by  | "  shared by Jan de Vries"
  without    | "without Anna"
}

table Heading | text: Str {
  euros       | "2027-06-01 Anna pays 90 EUR: Lunch"
  cash        | "2027-06-03 Jan de Vries pays 540 CZK in cash: Ferry: #2"
  pasted      | "\u{202f}2027-06-02\tANNA\u{a0}pays  540 czk by card for 22,13 EUR:Tea"
  sale        | "2027-06-04 Anna sells 1800 CZK for 60 EUR: At the station"
}

data WrittenEntry { heading: Heading, details: List<(Filler, Detail)> }

// Keeps only the first `shared by` or `without`, and a receipt's extras, so that the entry is
// valid.
fn WrittenEntry.lines(self) -> Text {
  var text = "{@heading.text}\n"
  company_at = @details.find_where(((_, detail)) => detail != :extra)
  for at, (filler, detail) in @details {
    is_allowed = if detail == :extra { @heading != :sale } else { at == company_at }
    if is_allowed { text.add("{filler.text}{detail.text}\n") }
  }

  text
}

test "commenting out an entry's first line removes it or is refused, and changes no other" (
  above: List<WrittenEntry>,
  struck: WrittenEntry,
  below: List<WrittenEntry>,
  strike: Strike,
) {
  before = riders + above.map(entry => entry.lines()).join("")
  after = below.map(entry => entry.lines()).join("")
  var others = parse("{before}{struck.lines()}{after}").entries
  others.remove(above.size)

  read = parse("{before}{strike.prefix}{struck.lines()}{after}") catch _ {
    expect not struck.details.is_empty()
    return
  }

  expect read.entries == others
}

test "a struck-out entry needs only a date, and a verb before any colon" {
  comment = each(Strike.all).prefix + each(
    "2027-06-01 Anna pays 2 EUR: Tea",
    "2027-06-01 Anna exchanges 5 EUR for 120 CZK",
    "2027-06-01 Jan de Vries hands 5 EUR to Anna",
    "2027-06-01 Anna sells 35 CZK for nothing",
    "2027-06-01 pays",
    "2027-06-01 who pays: nobody",
    "2027-06-01\u{a0}Kees\u{1b}\tpays ??",
  )
  expect complaint("{tea_on_line_3}{comment}\n{each(Detail.all).text}") == left_behind(5, 4)
}

test "any other comment counts for no more than a blank line" {
  comment = each(Strike.all).prefix + each(
    "",
    ": 2027-06-01 Anna pays 2 EUR",
    "2027-06-02",
    "2027-06-02 Vienna",
    "2027-06-02: Anna pays",
    "2027-06-02 Vienna: Anna pays",
    "2027-02-30 Anna pays 2 EUR: Tea",
    "2027-6-1 Anna pays 2 EUR: Tea",
    "2027-06-01, Anna pays 2 EUR: Tea",
    "2027-06-01 Anna Pays 2 EUR: Tea",
    "2027-06-01 Anna repays 2 EUR",
    "2027-06-01 Anna pays#",
    "On 2027-06-01 Anna pays 2 EUR: Tea",
    "shared by Anna",
  )
  detail = each(Detail.all).text
  expect only_event("{tea_on_line_3}{comment}\n{detail}") == only_event("{tea_on_line_3}\n{detail}")
}

test "the nearest struck-out entry is named, whatever else stands between" {
  struck = "# 2027-06-01 Anna pays 2 EUR: Tea\n"
  between = each("", "# lost", "#  without Anna", "rider Bo", "tour Texel", "coin 1")
  detail = each(Detail.all).text
  expect complaint("{tea_on_line_3}{struck}{between}\n{detail}\n{struck}") == left_behind(6, 4)
  expect complaint("{tea_on_line_3}{struck}{between}\n{struck}{detail}") == left_behind(7, 6)
  expect complaint("{struck}{tea_on_line_3}{between}\n{detail}\n{struck}") == "accepted"
  expect complaint("{tea_on_line_3}{struck}{between}") == "accepted"
}

test "a line that was left behind is refused for that, whatever else is wrong with it" {
  above = "{tea_on_line_3}without Anna\n# 2027-06-01 Anna pays 9 TND in cash: Dates\n"
  line = each("shared by Anna", "without Kees", "extra 1.250 for Anna: Figs", "extra")
  expect complaint("{above}{line}") == left_behind(6, 5)
}

test "a line that's cut off from a sale is refused, as from a receipt" {
  struck = each("# {tea_on_line_3}", "# {sale_on_line_3}")
  expect complaint("{sale_on_line_3}{struck}{each(Detail.all).text}") == left_behind(5, 4)
  expect complaint("{struck}{sale_on_line_3}without Anna\n{struck}") == "accepted"
}

test "a line that would go to no receipt is refused for that, even under a struck-out entry" {
  entry = each("", "2027-06-01 Anna exchanges 5 EUR for 120 CZK")
  detail = each(Detail.all)
  needed = if detail == :extra { "a receipt" } else { "a receipt or a sale" }
  expect complaint("{entry}\n# 2027-06-01 Anna pays 2 EUR: Tea\n{detail.text}")
    == "5: this line has to follow {needed}"
}
