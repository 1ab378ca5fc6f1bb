// Reads a tour file, whose format README.md describes. The modules in reading/ read its lines.
import ./gaps { DatedLine }
import ./money { euro }
import ./reading/detail_lines { read_detail }
import ./reading/entry_lines { read_entry }
import ./reading/lines { Line, split_lines }
import ./reading/names { Roster }
import ./reading/rider_lines { Party, read_party }
import ./reading/syntax { mistake, read_units, unknown_line }
import ./settlement { Coin }
import ./tour { Entry, Problem, Tour }

const dutch_coin: Coin = 5  // Dutch shops round cash to five cents.

type Reader { roster: Roster, title: Text? = none, coin: Coin? = none, entries: List<Entry> = [] }

pub fn parse(text: Str) -> Tour {
  lines = split_lines(text)

  // Riders come first, so that the guide can add one anywhere in the file.
  Party { riders, roster, dates } = read_party(lines)
  var reader = Reader { roster }
  for line in lines {
    reader.read(line) catch e { fail e.on_line(line.number) }
  }

  if riders.is_empty() {
    fail Problem { line: 1, message: "the tour has no riders: add lines such as 'rider Anna'" }
  }

  refuse_gap(dates + reader.entries.map(entry => DatedLine { date: entry.date, line: entry.line }))
  Tour {
    title: reader.title else "Tour kitty",
    coin: reader.coin else dutch_coin,
    riders,
    entries: reader.entries,
  }
}

fn refuse_gap(dates: [DatedLine]) {
  gap = gaps.find_earliest(dates) else return
  message = "more than {gaps.max_days} days pass between {gap.earlier.date} and the next date, {gap.later.date} (line {gap.later.line}): check both years, or give an older deposit a later date"
  fail Problem { line: gap.earlier.line, message }
}

fn Reader.read(edit self, line: Line) {
  match line.words {
    ["rider", ..] => {}  // `read_party` has read it.
    ["tour", ..] => @read_title(line.words[1..], line.note)
    ["coin", amount] if line.note is none => @read_coin(amount)
    ["coin", ..] => fail mistake("expected a line such as 'coin 0.05'")
    ["extra", ..] => read_detail(edit @entries, :extra, line, @roster)
    ["shared", "by", ..] => read_detail(edit @entries, :shared_by, line, @roster)
    ["without", ..] => read_detail(edit @entries, :without, line, @roster)
    [date, ..] if date[0].is_digit() => @entries.push(read_entry(line, @roster))
    else => fail mistake(unknown_line)
  }
}

fn Reader.read_title(edit self, words: [Text], note: Text?) {
  if @title is not none { fail mistake("the tour already has a name") }
  if words.is_empty() {
    fail mistake("expected a line such as 'tour Along the Danube'")
  }

  @title = words.join(" ") + (note.map(rest => ": {rest}") else "")
}

fn Reader.read_coin(edit self, amount: Str) {
  if @coin is not none { fail mistake("the tour already has a coin") }
  @coin = Coin.of(read_units(amount, euro)) else fail mistake("the coin is too large")
}
