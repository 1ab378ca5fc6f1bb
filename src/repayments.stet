// Turns balances into a short list of payments. Riders are numbered by their place in the list of
// balances, and a positive balance means that the rider is owed money.

// The range keeps negating and adding a few balances inside an Int.
pub const max_cents = 1_000_000_000_000_000_000
pub type Cents = Int where -max_cents <= it <= max_cents

pub data Payment { sender: Int, receiver: Int, cents: Cents }

// What the payments bring a rider, less what they take.
pub spec fn net_received(payments: [Payment], rider: Int) -> Int {
  payments.sum(payment => effect_on(payment, rider))
}

spec fn effect_on(payment: Payment, rider: Int) -> Int {
  (if payment.receiver == rider { payment.cents } else { 0 })
    - (if payment.sender == rider { payment.cents } else { 0 })
}

pub spec fn goes_from_debtor_to_creditor(payment: Payment, balances: [Cents]) -> Bool {
  payment.cents > 0
    and 0 <= payment.sender < balances.size
    and balances[payment.sender] < 0
    and 0 <= payment.receiver < balances.size
    and balances[payment.receiver] > 0
}

pub spec fn open_count(balances: [Cents]) -> Int { balances.count(balance => balance != 0) }

// A debtor sends just one payment, to the rider of their wish, if that rider is owed enough for
// them and for all earlier riders who have the same wish.
pub spec fn grants_wishes(payments: [Payment], balances: [Int], wishes: [Int?]) -> Bool {
  wishes.size == balances.size
    and every sender in 0..balances.size { grants_wish(payments, balances, wishes, sender) }
}

spec fn grants_wish(payments: [Payment], balances: [Int], wishes: [Int?], sender: Int) -> Bool {
  if wishes.get(sender) is some(some(receiver))
      and (balances.get(sender) else 0) < 0
      and wished_on(receiver, balances, wishes, sender + 1) <= (balances.get(receiver) else 0) {
    payments.count(payment => payment.sender == sender) == 1 and every payment in payments {
      if payment.sender == sender { payment.receiver == receiver }
    }
  }
}

// The debts of those among the first `n` riders who'd like to repay `receiver`.
spec fn wished_on(receiver: Int, balances: [Int], wishes: [Int?], n: Int) -> Int {
  range_list(0, n).sum(rider => if wishes.get(rider) is some(some(named)) and named == receiver {
    max(-(balances.get(rider) else 0), 0)
  } else {
    0
  })
}

// Rider r would like to pay their whole debt to `wishes[r]`. Those payments are set first, in the
// riders' order. A wish is passed over if its receiver isn't owed that much by then, since they'd
// have to send the rest on, and nobody may both send and receive.
pub fn plan_with_wishes(balances: [Cents], wishes: [Int?]) -> List<Payment> {
  proved require balances.sum() == 0
  require wishes.size == balances.size
  claim every rider in 0..balances.size { net_received(result, rider) == balances[rider] }
  claim every payment in result { goes_from_debtor_to_creditor(payment, balances) }
  claim result.size <= max(open_count(balances) - 1, 0)
  claim grants_wishes(result, balances, wishes)

  // Only a debtor's wish changes anything.
  claim if every rider in 0..balances.size { wishes[rider] is none or balances[rider] >= 0 } {
    result == plan(balances, 1)
  }

  var left = copy balances, granted = List<Payment>()
  for sender, wish in wishes {
    invariant left.size == balances.size and left.sum() == 0
    invariant every rider in 0..left.size {
      net_received(granted, rider) + left[rider] == balances[rider]
        and min(balances[rider], 0) <= left[rider] <= max(balances[rider], 0)
    }

    invariant every payment in granted { goes_from_debtor_to_creditor(payment, balances) }
    invariant granted.size + max(open_count(left) - 1, 0) <= max(open_count(balances) - 1, 0)
    invariant every rider in 0..left.size {
      left[rider] >= balances[rider] - wished_on(rider, balances, wishes, sender)
    }

    invariant every rider in sender..left.size {
      balances[rider] >= 0 or left[rider] == balances[rider]
    }

    invariant every payment in granted { payment.sender < sender and left[payment.sender] == 0 }
    invariant every done in 0..sender { grants_wish(granted, balances, wishes, done) }
    invariant if every rider in 0..balances.size { wishes[rider] is none or balances[rider] >= 0 } {
      granted == [] and left == balances
    }

    cents = -left[sender]
    if wish is some(receiver) and 0 < cents <= left[receiver] {
      left[sender] = 0
      left[receiver] -= cents
      granted.push(Payment { sender, receiver, cents })
    }
  }

  granted + plan(left, 1)
}

// Each payment settles at least one of its two riders, and the last settles both.
// The balances are multiples of `step`, which keeps every payment one too.
pub fn plan(balances: [Cents], step: Int) -> List<Payment> {
  proved require balances.sum() == 0
  require step > 0 and balances.all(balance => balance % step == 0)
  claim never panics
  claim terminates
  claim every rider in 0..balances.size { net_received(result, rider) == balances[rider] }
  claim every payment in result { goes_from_debtor_to_creditor(payment, balances) }
  claim every payment in result { payment.cents % step == 0 }
  claim result.size <= max(open_count(balances) - 1, 0)

  var left = copy balances, payments = List<Payment>()
  while left.any(balance => balance != 0) {
    invariant left.size == balances.size and left.sum() == 0
    invariant every rider in 0..left.size {
      net_received(payments, rider) + left[rider] == balances[rider]
        and min(balances[rider], 0) <= left[rider] <= max(balances[rider], 0)
    }

    invariant every payment in payments { goes_from_debtor_to_creditor(payment, balances) }
    invariant every balance in left { balance % step == 0 }
    invariant every payment in payments { payment.cents % step == 0 }
    invariant payments.size + max(open_count(left) - 1, 0) <= max(open_count(balances) - 1, 0)
    decreases open_count(left)

    (sender, receiver) = next_pair(left)
    cents = min(-left[sender], left[receiver])
    proof multiples_add_up(left[sender], left[receiver], step)
    left[sender] += cents
    left[receiver] -= cents
    payments.push(Payment { sender, receiver, cents })
  }

  payments
}

// Prefers a debt and a credit of the same size, since one payment settles both. Otherwise it pairs
// the largest debt with the largest credit.
fn next_pair(left: [Cents]) -> (Int, Int) {
  proved require left.sum() == 0 and left.any(balance => balance != 0)
  claim 0 <= result.0 < left.size and left[result.0] < 0
  claim 0 <= result.1 < left.size and left[result.1] > 0

  var creditors = Map<Int, Int>()
  for rider, balance in left {
    invariant every credit, creditor in creditors {
      0 <= creditor < left.size and left[creditor] == credit and credit > 0
    }

    if balance > 0 and not creditors.has(balance) { creditors[balance] = rider }
  }

  for debtor, balance in left {
    if creditors.get(-balance) is some(creditor) { return (debtor, creditor) }
  }

  debtor = left.find_min_by(balance => balance) else panic("a balance is open")
  creditor = left.find_max_by(balance => balance) else panic("a balance is open")
  (debtor, creditor)
}

proof fn multiples_add_up(a: Int, b: Int, step: Int) {
  require step > 0 and a % step == 0 and b % step == 0
  claim (a + b) % step == 0 and (-a) % step == 0
}
