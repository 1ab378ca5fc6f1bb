// The tests on the other kinds of line are in reading/.
import time { Date }
import ./reading/helpers { complaint, riders, tea_on_line_3 }
import ./tour { Rider }

// --- The title and the coin ---

test "a tour has a name, a coin and riders" {
  expect parse("tour Danube: June\ncoin 0,50\n{riders}") == Tour {
    title: "Danube: June",
    coin: 50,
    riders: [Rider { name: "Anna" }, Rider { name: "Jan de Vries", settles_in_cash: true }],
    entries: [],
  }

  expect parse(riders).coin == 5
}

test "mistakes in the heading are refused" {
  expect parse("") fails Problem { line: 1, .. }
  expect complaint("coin 1\ncoin 2") == "4: the tour already has a coin"
  expect complaint("coin 0").starts_with("3: '0' isn't an amount")
  expect complaint("tour A\ntour B") == "4: the tour already has a name"
  expect complaint("lunch 12").starts_with("3: expected a date, or 'tour'")
}

// --- Gaps between dates ---

// Every kind of line that has a date. A `stay` has two.
type Dated = receipt | exchange | handover | sale | joins | leaves | stay

// Days that are equal, or 299 to 301 days apart, come up often. They span a leap day.
data Day { season: Int where 0 <= it <= 3, offset: Int where 0 <= it <= 2 }

fn Day.date(self) -> Date { Date.from_day_number(21_000 + 300 * @season + @offset) }

// Returns a line, and the dates on it that count.
fn Dated.written(self, number: Int, date: Date, other: Date) -> (Text, List<Date>) {
  match self {
    :receipt => ("{date} Anna pays 3 EUR: Tickets for {other}", [date])
    :exchange => ("{date} Anna exchanges 5 EUR for 120 CZK", [date])
    :handover => ("{date} Anna hands 5 EUR to Jan de Vries: until {other}", [date])
    :sale => ("{date} Anna sells 35 CZK for nothing", [date])
    :joins => ("rider R{number}: joins {date}", [date])
    :leaves => ("rider R{number}: leaves {date}", [date])
    :stay => {
      dates = [date, other].sorted()
      ("rider R{number}: leaves {dates[1]}, joins {dates[0]}", dates)
    }
  }
}

// Walks the calendar a day at a time, given the first line that has each date.
fn complaint_by_calendar(first_lines: Map<Date, Int>) -> Text {
  var latest: (Date, Int)? = none, days_since = 0
  for date in Day { season: 0, offset: 0 }.date().through(Day { season: 3, offset: 2 }.date()) {
    days_since += 1
    line = first_lines.get(date) else continue
    if latest is some((earlier, refused)) and days_since > 300 {
      return "{refused}: more than 300 days pass between {earlier} and the next date, {date} (line {line}): check both years, or give an older deposit a later date"
    }

    latest = (date, line)
    days_since = 0
  }

  "accepted"
}

test "a tour is refused at its earliest gap of over 300 days, whichever lines have the dates" (
  lines: List<(Dated, Day, Day)>,
) {
  var text = "", first_lines = Map<Date, Int>()
  for at, (kind, day, other) in lines {
    number = at + 3
    (line, dates) = kind.written(number, day.date(), other.date())
    text.add("{line}\n")
    for date in dates { _ = first_lines.get_or_insert(date, number) }
    expect complaint(text) == complaint_by_calendar(first_lines)
  }
}

test "any other mistake in reading the file comes before a gap" {
  gap = "{tea_on_line_3}rider Bo: leaves 2026-06-02\n"
  expect complaint(gap).starts_with("4: more than 300 days")
  expect complaint("{gap}{each("without", "rider Cy: repays")} Kees") == "5: no rider is named Kees"
}

test "a date in a comment or a title neither makes a gap nor bridges one" {
  line = each("# 2026-12-01 Anna pays 3 EUR: Tea", "tour 2026-12-01")
  expect complaint("{line}\nrider Bo: joins 2030-06-01") == "accepted"
  expect complaint("{line}\nrider Bo: joins 2026-06-01, leaves 2027-06-01")
    .starts_with("4: more than 300 days")
}

test "a gap can span the whole calendar" {
  expect complaint("rider Bo: joins 0001-01-01, leaves 9999-12-31")
    .starts_with("3: more than 300 days pass between 0001-01-01 and the next date, 9999-12-31")
}
