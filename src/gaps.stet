// Finds a long gap between a tour's dates, which is the sign of a mistyped year.
import time { Date }

// The claims below spell out 300 on purpose. If they used this constant, they'd still hold after a
// slip in it.
pub const max_days = 300

// The date of an entry, a `joins` or a `leaves`, and where the tour file has it.
pub data DatedLine { date: Date, line: Int }

pub fn DatedLine.day(self) -> Int { @date.day_number() }

pub data Gap { earlier: DatedLine, later: DatedLine }

// Returns the earliest neighbors in the calendar that are too far apart, each with its first line.
pub fn find_earliest(dates: [DatedLine]) -> Gap? {
  claim (result is not none) == dates.any(dated => starts_gap(dated.day(), dates))
  claim if result is some(gap) {
    is_first_line(gap.earlier, dates)
      and is_first_line(gap.later, dates)
      and gap.later.day() > gap.earlier.day() + 300
  }

  // No date falls inside the gap, and no other gap comes before it.
  claim if result is some(gap) {
    every dated in dates {
      not (gap.earlier.day() < dated.day() < gap.later.day())
        and if dated.day() < gap.earlier.day() { not starts_gap(dated.day(), dates) }
    }
  }

  in_order = dates.sorted_by(dated => (dated.day(), dated.line))
  var earlier = try in_order.first()
  for at, later in in_order {
    invariant is_first_line(earlier, dates)
    invariant earlier.day() == in_order[max(at - 1, 0)].day()
    invariant every dated in dates {
      if dated.day() < earlier.day() { not starts_gap(dated.day(), dates) }
    }

    prove every dated in dates { not (earlier.day() < dated.day() < later.day()) }
    days = later.day() - earlier.day()
    if days > max_days { return Gap { earlier, later } }
    if days > 0 { earlier = later }
  }

  none
}

// There's a later date, but none within 300 days.
spec fn starts_gap(day: Int, dates: [DatedLine]) -> Bool {
  dates.any(other => other.day() > day) and not dates.any(other => day < other.day() <= day + 300)
}

spec fn is_first_line(dated: DatedLine, dates: [DatedLine]) -> Bool {
  dates.has(dated) and every other in dates {
    if other.day() == dated.day() { dated.line <= other.line }
  }
}
