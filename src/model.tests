// Compares the books of generated tours with a slow model, which follows every banknote by itself.
import big { Integer }
import ./books
import ./tour_file

type Who = Int where 0 <= it <= 3
type Day = Int where 1 <= it <= 3
type Notes = Int where 1 <= it <= 4  // An amount in whole euros, crowns or forints.
type Kind = eur | czk | huf
type Group = Int where 1 <= it <= 15  // One bit for each rider.
type Sharing = everyone | only(Group) | without(Group)

type Action =
  | exchange(gave: Notes, from: Kind, got: Notes, to: Kind)
  | hand(amount: Notes, kind: Kind, receiver: Who)
  | pay(Bill)

data Bill { amount: Notes, kind: Kind, card: Notes?, sharing: Sharing, extra: (Notes, Group)? }
data Step { day: Day, who: Who, action: Action }

const heading = """
  coin 0.20
  rider R0
  rider R1: cash
  rider R2: joins 2027-06-02
  rider R3: leaves 2027-06-02, cash
  """

fn members(group: Group) -> List<Int> { [0, 1, 2, 3].filter(who => ((group >> who) & 1) == 1) }

fn names(group: Group) -> Text { members(group).map(who => "R{who}").join(", ") }

fn Step.lines(self) -> Text {
  start = "\n2027-06-0{@day} R{@who}"
  match @action {
    :exchange(gave, from, got, to) => "{start} exchanges {gave} {from.name} for {got} {to.name}"
    :hand(amount, kind, receiver) => "{start} hands {amount} {kind.name} to R{receiver}"
    :pay(bill) => {
      how = if bill.card is some(euros) { "by card for {euros} EUR" } else { "in cash" }
      var text = "{start} pays {bill.amount} {bill.kind.name} {how}: Lunch"
      if bill.sharing is :only(group) { text.add("\nshared by {names(group)}") }
      if bill.sharing is :without(group) { text.add("\nwithout {names(group)}") }
      if bill.extra is some((amount, group)) {
        text.add("\nextra {amount} for {names(group)}: Wine")
      }

      text
    }
  }
}

// Values are in parts of a euro. The model only divides by 1 to 4, so a power of 12 keeps it exact.
data Model {
  parts_per_euro: Integer,
  balances: List<Integer>,
  banknotes: Map<(Int, Kind), List<Integer>> = Map(),
}

data Impossible {}

fn divided(value: Integer, by: Int) -> Integer {
  division = value.div_rem_floor(Integer.from_int(by)) else fail Impossible {}
  if not division.remainder.is_zero() { panic("the model is exact") }
  division.quotient
}

fn worth(notes: [Integer]) -> Integer {
  var sum = Integer.from_int(0)
  for note in notes { sum = sum.add(note) }
  sum
}

fn Model.take_notes(edit self, who: Who, amount: Notes, kind: Kind) -> List<Integer> {
  if kind == :eur { return List.filled(amount, @parts_per_euro) }
  edit wallet = @banknotes.get_or_insert((who, kind), [])
  if wallet.size < amount { fail Impossible {} }
  var notes = List<Integer>()
  for _ in 0..amount { notes.push(wallet.remove(0)) }
  notes
}

fn Model.charge(edit self, payer: Who, sharers: [Int], value: Integer) {
  each = divided(value, sharers.size)
  @balances[payer] = @balances[payer].add(value)
  for who in sharers { @balances[who] = @balances[who].sub(each) }
}

fn Model.pay(edit self, step: Step, bill: Bill) {
  if bill.kind == :eur and bill.card is not none { fail Impossible {} }
  cost = if bill.card is some(euros) {
    @parts_per_euro.mul_int(euros)
  } else {
    worth(@take_notes(step.who, bill.amount, bill.kind))
  }

  per_note = divided(cost, bill.amount)

  var rest: Int = bill.amount
  if bill.extra is some((amount, group)) {
    rest -= amount
    @charge(step.who, members(group), per_note.mul_int(amount))
  }

  present = members(match step.day {
    1 => 0b1011
    2 => 0b1111
    3 => 0b0111
  })

  sharers = match bill.sharing {
    :everyone => present
    :only(group) => members(group)
    :without(group) => present.filter(who => not members(group).has(who))
  }

  if rest < 0 { fail Impossible {} }
  if rest > 0 { @charge(step.who, sharers, per_note.mul_int(rest)) }
}

fn Model.apply(edit self, step: Step) {
  match step.action {
    :pay(bill) => @pay(step, bill)
    :exchange(gave, from, got, to) => {
      if from == to { fail Impossible {} }
      per_note = divided(worth(@take_notes(step.who, gave, from)), got)
      @banknotes.get_or_insert((step.who, to), []).grow_by(got, per_note)
    }
    :hand(amount, kind, receiver) => {
      if receiver == step.who { fail Impossible {} }
      notes = @take_notes(step.who, amount, kind)
      @charge(step.who, [receiver], worth(notes))
      @banknotes.get_or_insert((receiver, kind), []).append(notes)
    }
  }
}

fn run_model(steps: [Step]) -> Model? {
  var model = Model {
    parts_per_euro: Integer.from_int(12).pow(steps.size + 2),
    balances: List.filled(4, Integer.from_int(0)),
  }

  for day in 1..=3 {
    for step in steps.filter(step => step.day == day) {
      model.apply(step) catch _ { return none }
    }
  }

  model
}

fn run_program(steps: [Step]) -> books.Books? {
  books.close(tour_file.parse(heading + steps.map(step => step.lines()).join(""))) catch _ { none }
}

// Most steps would be refused in an empty tour, so each rider starts with some cash, and a step
// that both sides refuse is dropped.
test "the books agree with the model, and refuse the same tours" (more: List<Step>) {
  var steps = List<Step>()
  for who in 0..4 {
    steps.push(Step { day: 1, who, action: :exchange(who + 1, :eur, 3, :czk) })
    steps.push(Step { day: 1, who, action: :exchange(1, :eur, 4, :czk) })
  }

  for step in more {
    steps.push(step)
    expected = run_model(steps)
    actual = run_program(steps)
    expect (expected is none) == (actual is none)
    if expected is some(model) and actual is some(closed) {
      expect closed.exact.numerators.map(cents => cents.mul(model.parts_per_euro))
        == model.balances.map(parts => parts.mul_int(100).mul(closed.exact.denominator))
    } else {
      _ = steps.pop()
    }
  }
}
