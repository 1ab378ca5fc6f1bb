#!/usr/bin/env python3
"""Runs the built program on random tours, and checks the rules on the report that it prints.

The exact balances are worked out here with Python's fractions, as each tour is made up.
"""
import os
import random
import re
import subprocess
from collections import Counter, defaultdict
from fractions import Fraction


def euros(cents):
    return f"{cents // 100}.{cents % 100:02}"


def cents_of(text):
    return Fraction(text) * 100


class Tour:
    def __init__(self, rng, rider_count, entry_count):
        self.rng = rng
        self.names = [f"R{number}" for number in range(rider_count)]
        self.coin = rng.choice([1, 5, 50, 100, 500])
        cash_share = rng.choice([0, 0.2, 0.5, 1])
        self.in_cash = {name for name in self.names if rng.random() < cash_share}
        self.lines = [f"coin {euros(self.coin)}"]
        self.lines += [f"rider {name}" + ": cash" * (name in self.in_cash) for name in self.names]
        self.exact = Counter()
        self.shared = defaultdict(set)
        self.wallets = defaultdict(list)
        for number in range(entry_count):
            self.add_receipt(f"Receipt{number}")

    def spend_crowns(self, payer, amount):
        wallet = self.wallets[payer]
        while sum(units for units, _ in wallet) < amount:
            gave = self.rng.randint(5000, 20000)
            got = gave * 24 + self.rng.randint(0, 9999)
            self.lines.append(f"2027-06-01 {payer} exchanges {euros(gave)} EUR for {euros(got)} CZK")
            wallet.append((got, Fraction(gave, got)))
        cost = 0
        while amount:
            units, rate = wallet.pop(0)
            used = min(units, amount)
            if used < units:
                wallet.insert(0, (units - used, rate))
            cost += used * rate
            amount -= used
        return cost

    def add_receipt(self, label):
        rng = self.rng
        payer = rng.choice(self.names)
        amount = rng.randint(1, rng.choice([10, 1000, 200000]))
        if rng.random() < 0.5:
            cost, how = Fraction(amount), "EUR"
        else:
            cost, how = self.spend_crowns(payer, amount), "CZK in cash"
        sharers = rng.sample(self.names, rng.randint(1, len(self.names)))
        self.lines.append(f"2027-06-01 {payer} pays {euros(amount)} {how}: {label}")
        self.lines.append(f"  shared by {', '.join(sharers)}")
        self.exact[payer] += cost
        for name in sharers:
            self.exact[name] -= cost / len(sharers)
            self.shared[name].add(label)


def check(tour):
    with open("random.tour", "w") as file:
        file.write("\n".join(tour.lines))
    report = subprocess.check_output([os.environ["PROGRAM"], "random.tour"], text=True)
    *statements, balances, repayments = report.split("\n\n")[2:]

    net, senders, receivers = Counter(), set(), set()
    payments = [line.split() for line in repayments.splitlines()[1:]]
    assert len(payments) < len(tour.names)
    for sender, _, receiver, amount, _, method in payments:
        cents = cents_of(amount)
        assert cents > 0 and (method == "cash") == bool({sender, receiver} & tour.in_cash)
        assert method == "bank" or cents % tour.coin == 0
        net[sender] -= cents
        net[receiver] += cents
        senders.add(sender)
        receivers.add(receiver)
    assert not senders & receivers

    rows = [line.split() for line in balances.splitlines()[2:]]
    assert [row[0] for row in rows] == tour.names and len(statements) == len(rows)
    assert sum(cents_of(row[2]) for row in rows) == 0
    for (name, exact, final, step), statement in zip(rows, statements):
        assert abs(cents_of(exact) - tour.exact[name]) <= Fraction(1, 200)
        assert abs(cents_of(final) - tour.exact[name]) < cents_of(step)
        assert cents_of(step) in ((1, tour.coin) if tour.in_cash else (1,))
        assert net[name] == cents_of(final)
        assert re.search(r"Final balance +(\S+)", statement)[1] == final
        assert set(re.findall(r"(Receipt\d+): (?:all|1/\d+) of", statement)) == tour.shared[name]


for seed in range(300):
    rng = random.Random(seed)
    print("seed", seed)
    check(Tour(rng, rider_count=rng.randint(1, 12), entry_count=rng.randint(0, 25)))

# Far more than any real tour, with hundreds of different rates.
check(Tour(random.Random(1), rider_count=60, entry_count=6000))
