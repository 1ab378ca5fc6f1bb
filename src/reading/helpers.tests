// What the tests on reading share. They all read a whole tour file.
import ../tour { Event }
import ../tour_file { parse }

pub const riders = "rider Anna\nrider Jan de Vries: cash\n"
pub const tea_on_line_3 = "2027-06-01 Anna pays 3 EUR: Tea\n"
pub const sale_on_line_3 = "2027-06-03 Anna sells 35 CZK for nothing\n"

// Every kind of line that takes free text after a colon.
pub const lines_with_text: List<Text> = [
  "2027-06-01 Anna pays 3 EUR",
  "2027-06-01 Anna exchanges 5 EUR for 120 CZK",
  "2027-06-01 Anna hands 5 EUR to Jan de Vries",
  "2027-06-01 Anna sells 35 CZK for nothing",
  "  extra 1 for Anna",
]

// Returns the complaint about some lines that follow the two riders.
pub fn complaint(lines: Str) -> Text {
  _ = parse("{riders}{lines}") catch problem { return "{problem.line}: {problem.message}" }
  "accepted"
}

// Returns what happens in the one entry that follows the two riders.
pub fn only_event(lines: Str) -> Event {
  [entry] = parse("{riders}{lines}").entries else panic("the test has one entry")
  entry.event
}

// The complaint about a line that a struck-out entry cuts off from its receipt or sale.
pub fn left_behind(line: Int, struck_out: Int) -> Text {
  "{line}: the entry on line {struck_out} is commented out: comment out this line too, or move that comment"
}

// The complaint about sharers who are named after the colon of line 4.
pub fn misplaced(words: Str) -> Text {
  "4: '{words}' doesn't count after a colon: reword it, or put it on its own line"
}
