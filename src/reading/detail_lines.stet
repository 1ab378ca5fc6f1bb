// Reads the lines under a receipt or a sale, which say who shares it.
import ../tour { Company, Entry, Item, Receipt }
import ./free_text { refuse_sharers_in }
import ./lines { Line }
import ./names { Roster }
import ./syntax { mistake, read_description, read_units, unknown_line }

pub type Detail = extra | shared_by | without

// Adds what the line says to the last of the entries.
pub fn read_detail(edit entries: List<Entry>, detail: Detail, line: Line, roster: Roster) {
  refuse_if_left_behind(entries, line)
  match detail {
    :extra => read_extra(edit entries, line, roster)
    :shared_by => set_company(edit entries, :only(read_company(line.words[2..], line.note, roster)))
    :without =>
      set_company(edit entries, :everyone_except(read_company(line.words[1..], line.note, roster)))
  }
}

// If a struck-out entry stands between a line and its receipt or sale, it could belong to either.
fn refuse_if_left_behind(entries: [Entry], line: Line) {
  struck_out = line.struck_out_above else return
  entry = entries.last() else return
  if entry.event is :receipt(_) | :sale(_) and entry.line < struck_out {
    fail mistake(
      "the entry on line {struck_out} is commented out: comment out this line too, or move that comment"
    )
  }
}

fn read_extra(edit entries: List<Entry>, line: Line, roster: Roster) {
  [_, amount, "for", ..] = line.words else fail mistake("expected 'extra AMOUNT for NAMES: WHAT'")
  sharers = roster.read_names(line.words[3..])
  edit receipt = last_receipt(edit entries) else fail mistake("this line has to follow a receipt")
  units = read_units(amount, receipt.amount.currency)
  receipt.extras.push(Item { description: read_description(line.note), units, sharers })
  refuse_sharers_in(line.note, roster)
}

fn last_receipt(entries: [Entry]) -> edit Receipt? {
  edit entry = entries.last() else return none
  :receipt(receipt) = edit entry.event else return none
  receipt
}

// A `shared by` or a `without` line has only names, and no colon.
fn read_company(names: [Text], note: Text?, roster: Roster) -> List<Int> {
  if note is not none { fail mistake(unknown_line) }
  roster.read_names(names)
}

fn set_company(edit entries: List<Entry>, take company: Company) {
  misplaced = "this line has to follow a receipt or a sale"
  edit entry = entries.last() else fail mistake(misplaced)
  match edit entry.event {
    :receipt(receipt) => set_once(edit receipt.company, company, "receipt")
    :sale(sale) => set_once(edit sale.company, company, "sale")
    :exchange(_) | :handover(_) => fail mistake(misplaced)
  }
}

fn set_once(edit current: Company, take company: Company, entry_kind: Str) {
  if current != :everyone_except([]) {
    fail mistake("the {entry_kind} already has a 'shared by' or a 'without'")
  }

  current = company
}
