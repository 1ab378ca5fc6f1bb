// Compares the books of generated tours with a slow model, which follows every banknote by itself.
import big { Integer }
import ./books
import ./tour_file

type Who = Int where 0 <= it <= 3
type Day = Int where 1 <= it <= 3
type Notes = Int where 1 <= it <= 4  // An amount in whole euros, crowns or forints.
type Kind = eur | czk | huf
type Group = Int where 1 <= it <= 15  // One bit for each rider.
type Sharing = everyone | only(Group) | without(Group)

type Action =
  | exchange(gave: Notes, from: Kind, got: Notes, to: Kind)
  | hand(amount: Notes, kind: Kind, receiver: Who)
  | pay(Bill)
  | sell(amount: Notes, kind: Kind, euros: Notes?, sharing: Sharing)

data Bill { amount: Notes, kind: Kind, card: Notes?, sharing: Sharing, extra: (Notes, Group)? }
data Step { day: Day, who: Who, action: Action }

const heading = """
  coin 0.20
  rider R0
  rider R1: cash
  rider R2: joins 2027-06-02
  rider R3: leaves 2027-06-02, cash
  """

fn members(group: Group) -> List<Int> { [0, 1, 2, 3].filter(who => ((group >> who) & 1) == 1) }

fn names(group: Group) -> Text { members(group).map(who => "R{who}").join(", ") }

fn Sharing.line(self) -> Text {
  match self {
    :everyone => ""
    :only(group) => "\nshared by {names(group)}"
    :without(group) => "\nwithout {names(group)}"
  }
}

fn Step.lines(self) -> Text {
  start = "\n2027-06-0{@day} R{@who}"
  match @action {
    :exchange(gave, from, got, to) => "{start} exchanges {gave} {from.name} for {got} {to.name}"
    :hand(amount, kind, receiver) => "{start} hands {amount} {kind.name} to R{receiver}"
    :pay(bill) => {
      how = if bill.card is some(euros) { "by card for {euros} EUR" } else { "in cash" }
      var text = "{start} pays {bill.amount} {bill.kind.name} {how}: Lunch{bill.sharing.line()}"
      if bill.extra is some((amount, group)) {
        text.add("\nextra {amount} for {names(group)}: Wine")
      }

      text
    }
    :sell(amount, kind, euros, sharing) => {
      proceeds = euros.map(number => "{number} EUR") else "nothing"
      "{start} sells {amount} {kind.name} for {proceeds}{sharing.line()}"
    }
  }
}

// Values are in parts of a euro. The model only divides by 1 to 4, so a power of 12 keeps it exact,
// until a sale makes the parts smaller.
data Model {
  parts_per_euro: Integer,
  balances: List<Integer>,
  banknotes: Map<(Int, Kind), List<Integer>> = Map(),
  twelfths_used: Map<(Int, Kind), Int> = Map(),
}

data Impossible {}

fn divided(value: Integer, by: Int) -> Integer {
  division = value.div_rem_floor(Integer.from_int(by)) else fail Impossible {}
  if not division.remainder.is_zero() { panic("the model is exact") }
  division.quotient
}

fn worth(notes: [Integer]) -> Integer {
  var sum = Integer.from_int(0)
  for note in notes { sum = sum.add(note) }
  sum
}

fn Model.take_notes(edit self, who: Who, amount: Notes, kind: Kind) -> List<Integer> {
  if kind == :eur { return List.filled(amount, @parts_per_euro) }
  edit wallet = @banknotes.get_or_insert((who, kind), [])
  if wallet.size < amount { fail Impossible {} }
  var notes = List<Integer>()
  for _ in 0..amount { notes.push(wallet.remove(0)) }
  notes
}

fn Model.charge(edit self, payer: Who, sharers: [Int], value: Integer) {
  each = divided(value, sharers.size)
  @balances[payer] = @balances[payer].add(value)
  for who in sharers { @balances[who] = @balances[who].sub(each) }
}

fn Model.share(edit self, payer: Who, bill: Bill, notes: Int, sharers: [Int], per_note: Integer) {
  @charge(payer, sharers, per_note.mul_int(notes))
  if bill.card is none {
    for who in sharers {
      @twelfths_used.get_or_insert((who, bill.kind), 0) += 12 * notes / sharers.size
    }
  }
}

fn Model.pay(edit self, step: Step, bill: Bill) {
  if bill.kind == :eur and bill.card is not none { fail Impossible {} }
  cost = if bill.card is some(euros) {
    @parts_per_euro.mul_int(euros)
  } else {
    worth(@take_notes(step.who, bill.amount, bill.kind))
  }

  per_note = divided(cost, bill.amount)

  var rest: Int = bill.amount
  if bill.extra is some((amount, group)) {
    rest -= amount
    @share(step.who, bill, amount, members(group), per_note)
  }

  present = members(match step.day {
    1 => 0b1011
    2 => 0b1111
    3 => 0b0111
  })

  sharers = match bill.sharing {
    :everyone => present
    :only(group) => members(group)
    :without(group) => present.filter(who => not members(group).has(who))
  }

  if rest < 0 { fail Impossible {} }
  if rest > 0 { @share(step.who, bill, rest, sharers, per_note) }
}

// Each twelfth of a note that a rider used is a ticket, and the loss is split equally among those.
fn Model.sell(edit self, seller: Who, amount: Notes, kind: Kind, euros: Notes?, sharing: Sharing) {
  users = [0, 1, 2, 3].flat_map(who => List.filled(@twelfths_used.get((who, kind)) else 0, who))
  tickets = match sharing {
    :everyone => users
    :only(group) => members(group)
    :without(group) => users.filter(who => not members(group).has(who))
  }

  if kind == :eur or tickets.is_empty() { fail Impossible {} }
  @refine(tickets.size)
  cost = worth(@take_notes(seller, amount, kind))
  @charge(seller, tickets, cost.sub(@parts_per_euro.mul_int(euros else 0)))
}

fn Model.refine(edit self, factor: Int) {
  @parts_per_euro = @parts_per_euro.mul_int(factor)
  for edit balance in @balances { balance = balance.mul_int(factor) }
  for _, edit notes in @banknotes {
    for edit note in notes { note = note.mul_int(factor) }
  }
}

fn Model.apply(edit self, step: Step) {
  match step.action {
    :pay(bill) => @pay(step, bill)
    :sell(amount, kind, euros, sharing) => @sell(step.who, amount, kind, euros, sharing)
    :exchange(gave, from, got, to) => {
      if from == to { fail Impossible {} }
      per_note = divided(worth(@take_notes(step.who, gave, from)), got)
      @banknotes.get_or_insert((step.who, to), []).grow_by(got, per_note)
    }
    :hand(amount, kind, receiver) => {
      if receiver == step.who { fail Impossible {} }
      notes = @take_notes(step.who, amount, kind)
      @charge(step.who, [receiver], worth(notes))
      @banknotes.get_or_insert((receiver, kind), []).append(notes)
    }
  }
}

fn run_model(steps: [Step]) -> Model? {
  var model = Model {
    parts_per_euro: Integer.from_int(12).pow(steps.size + 2),
    balances: List.filled(4, Integer.from_int(0)),
  }

  for day in 1..=3 {
    for step in steps.filter(step => step.day == day) {
      model.apply(step) catch _ { return none }
    }
  }

  model
}

fn run_program(steps: [Step]) -> books.Books? {
  books.close(tour_file.parse(heading + steps.map(step => step.lines()).join(""))) catch _ { none }
}

// Most steps would be refused in an empty tour, so each rider starts with some cash, and a step
// that both sides refuse is dropped.
test "the books agree with the model, and refuse the same tours" (more: List<Step>) {
  var steps = List<Step>()
  for who in 0..4 {
    steps.push(Step { day: 1, who, action: :exchange(who + 1, :eur, 3, :czk) })
    steps.push(Step { day: 1, who, action: :exchange(1, :eur, 4, :czk) })
  }

  for step in more {
    steps.push(step)
    expected = run_model(steps)
    actual = run_program(steps)
    expect (expected is none) == (actual is none)
    if expected is some(model) and actual is some(closed) {
      expect closed.exact.numerators.map(cents => cents.mul(model.parts_per_euro))
        == model.balances.map(parts => parts.mul_int(100).mul(closed.exact.denominator))
    } else {
      _ = steps.pop()
    }
  }
}
