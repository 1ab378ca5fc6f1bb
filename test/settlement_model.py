"""Settles a random tour's exact balances, by the rules in README.md and NOTES.md."""
from collections import namedtuple
from fractions import Fraction

# What a wish's sender has to pay by bank, and what its receiver is owed at first and at its turn.
WishTurn = namedtuple("WishTurn", "debt owed still_owed")
Pairing = namedtuple("Pairing", "transfers wish_turns")


def round_by_largest_remainder(amounts, step):
    rounded = {name: amount // step * step for name, amount in amounts.items()}
    missing = -sum(rounded.values()) // step
    for name in sorted(amounts, key=lambda name: -(amounts[name] % step))[:missing]:
        rounded[name] += step
    return rounded


def cash_pool(tour):
    """Returns the part of each rider's exact balance that's settled in coins."""
    exact = {name: Fraction(tour.exact[name]) for name in tour.names}
    cash = {name: exact[name] * (name in tour.in_cash) for name in tour.names}
    while abs(needed := -sum(cash.values())) >= 1:
        free = [name for name in tour.names if not cash[name] and exact[name] * needed > 0]
        matches = [name for name in free if abs(exact[name] - needed) < 1]
        name = matches[0] if matches else max(free, key=lambda name: abs(exact[name]))
        cash[name] = exact[name] if abs(exact[name]) < abs(needed) + 1 else int(needed)
    return cash


def settle(tour):
    """Returns each rider's final balance and step."""
    cash = cash_pool(tour)
    bank = {name: tour.exact[name] - cash[name] for name in tour.names}
    coins = round_by_largest_remainder(cash, tour.coin)
    cents = round_by_largest_remainder(bank, 1)
    steps = {name: tour.coin if name in tour.in_cash or cash[name] else 1 for name in tour.names}
    return [(coins[name] + cents[name], steps[name]) for name in tour.names]


def pair_by_bank(tour, owed):
    """Pairs the riders, wishes first, given what each is owed by bank."""
    left, payments, wish_turns = {name: owed[name] for name in tour.names}, [], []

    def pay(sender, receiver):
        cents = min(-left[sender], left[receiver])
        left[sender] += cents
        left[receiver] -= cents
        payments.append((sender, receiver, cents))

    for sender in tour.names:
        if receiver := tour.wishes.get(sender):
            debt = -owed[sender]
            wish_turns.append(WishTurn(debt, owed[receiver], left[receiver]))
            if 0 < debt <= left[receiver]:
                pay(sender, receiver)
    while any(left.values()):
        matches = [(a, b) for a in left for b in left if 0 < left[b] == -left[a]]
        pay(*matches[0] if matches else (min(left, key=left.get), max(left, key=left.get)))
    return Pairing(sorted(payments), wish_turns)
