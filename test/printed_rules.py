#!/usr/bin/env python3
"""Runs the built program on random tours, and checks the rules on the report that it prints."""
import os
import random
import re
import subprocess
from collections import Counter
from fractions import Fraction

from random_tours import Tour


def cents_of(text):
    return Fraction(text) * 100


def rows_of(section):
    """Returns the cells of each line under a section's title."""
    return [re.split("  +", line.strip()) for line in section.splitlines()[1:]]


def run(*options):
    return subprocess.check_output([os.environ["PROGRAM"], "random.tour", *options], encoding="utf-8")


def check_repayments(tour, section):
    """Returns what the repayments bring each rider."""
    net, senders, receivers = Counter(), set(), set()
    payments = rows_of(section)
    assert len(payments) < len(tour.names)
    for riders, amount, method in payments:
        sender, receiver = riders.split(" pays ")
        cents = cents_of(amount)
        assert cents > 0 and method == ("in cash" if {sender, receiver} & tour.in_cash else "by bank")
        assert method == "by bank" or cents % tour.coin == 0
        net[sender] -= cents
        net[receiver] += cents
        senders.add(sender)
        receivers.add(receiver)
    assert not senders & receivers
    return net


def check(tour):
    with open("random.tour", "w", encoding="utf-8") as file:
        file.write(tour.text)
    *statements, balances, repayments = run().split("\n\n")[2:]
    net = check_repayments(tour, repayments)

    rows = rows_of(balances)[1:]
    assert [row[0] for row in rows] == tour.names and len(statements) == len(rows)
    assert sum(cents_of(row[2]) for row in rows) == 0
    for (name, exact, final, step), statement in zip(rows, statements):
        assert abs(cents_of(exact) - tour.exact[name]) <= Fraction(1, 200)
        assert abs(cents_of(final) - tour.exact[name]) < cents_of(step)
        assert cents_of(step) in ((1, tour.coin) if tour.in_cash else (1,))
        assert net[name] == cents_of(final)
        assert re.search(r"Final balance +(\S+)", statement)[1] == final
        shared = [p.label for e in tour.entries for p in e.parts if p.label and name in p.sharers]
        assert re.findall(r"(Receipt\w+): (?:all|1/\d+) of", statement) == shared


features = Counter()
for seed in range(300):
    rng = random.Random(seed)
    print("seed", seed)
    tour = Tour(rng, rider_count=rng.randint(1, 12), entry_count=rng.randint(0, 25))
    check(tour)
    features.update(tour.features)
assert min(features.values()) >= 20, f"the tours seldom try something: {features}"

# Far more than any real tour, with thousands of different rates.
check(Tour(random.Random(1), rider_count=60, entry_count=6000))
print(features)
