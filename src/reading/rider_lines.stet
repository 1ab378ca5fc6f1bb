// Reads the `rider` lines.
import ../gaps { DatedLine }
import ../tour { Rider }
import ./lines { Line }
import ./names { Roster }
import ./syntax { mistake, read_date }

// What the `rider` lines say. The dates are those of `joins` and `leaves`.
pub data Party { riders: List<Rider>, roster: Roster, dates: List<DatedLine> }

// The name after `repays` is kept as it was typed, until all riders have been read.
data RiderLine { number: Int, rider: Rider, repays: Text? = none }

pub fn read_party(lines: [Line]) -> Party {
  var roster = Roster([]), listed = List<RiderLine>()
  for line in lines {
    if line.words[0] != "rider" { continue }
    next = read_rider(line, roster) catch e { fail e.on_line(line.number) }
    roster.add(next.rider.name)
    listed.push(next)
  }

  var riders = listed.map(line => line.rider)
  for sender, line in listed {
    some(name) = line.repays else continue
    receiver = read_wish(name, sender, riders, roster) catch e { fail e.on_line(line.number) }
    riders[sender].repays = receiver
  }

  Party { riders, roster, dates: listed.flat_map(line => line.dates()) }
}

fn read_rider(line: Line, roster: Roster) -> RiderLine {
  name = roster.read_new_name(line.words[1..])
  var listed = RiderLine { number: line.number, rider: Rider { name } }
  if line.note is some(options) { listed.read_options(options) }
  listed
}

fn RiderLine.read_options(edit self, options: Str) {
  for option in options.split(',') { @read_option(option) }
  if @rider.joins is some(first) and @rider.leaves is some(last) and last < first {
    fail mistake("{@rider.name} leaves before joining")
  }
}

fn RiderLine.read_option(edit self, option: Str) {
  words = option.words().list()
  match words {
    ["cash"] if not @rider.settles_in_cash => @rider.settles_in_cash = true
    ["joins", date] if @rider.joins is none => @rider.joins = read_date(date)
    ["leaves", date] if @rider.leaves is none => @rider.leaves = read_date(date)
    ["repays", ..] if @repays is none => @repays = words[1..].join(" ")
    else => fail mistake(
      "expected 'cash', 'joins DATE', 'leaves DATE' or 'repays NAME', once each, between commas"
    )
  }
}

fn RiderLine.dates(self) -> List<DatedLine> {
  [@rider.joins, @rider.leaves].filter_map(date => DatedLine { date: try date, line: @number })
}

// Returns the rider whom the sender would like to repay.
fn read_wish(name: Str, sender: Int, riders: [Rider], roster: Roster) -> Int {
  receiver = roster.read_name(name)
  if receiver == sender { fail mistake("a rider can only repay someone else") }
  for number in [sender, receiver] {
    rider = riders[number]
    if rider.settles_in_cash {
      fail mistake("'repays' is only for bank transfers, and {rider.name} settles in cash")
    }
  }

  receiver
}
