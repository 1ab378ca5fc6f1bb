#!/usr/bin/env python3
"""Runs the built program on random tours, and checks the rules on the report that it prints."""
import os
import random
import subprocess
from collections import Counter
from itertools import zip_longest

from printed_report import Report, cents_of, rows_of
from random_tours import CURRENCIES, Tour, decimal, money
from settlement_model import pair_by_bank, settle
from tour_coverage import Coverage


def run(*options):
    command = [os.environ["PROGRAM"], "random.tour", *options]
    return subprocess.check_output(command, encoding="utf-8")


def check_repayments(tour, payments):
    """Returns what the repayments bring each rider."""
    net, senders, receivers = Counter(), set(), set()
    assert len(payments) < len(tour.names)
    for sender, receiver, amount, method in payments:
        cents = cents_of(amount)
        assert method == ("in cash" if {sender, receiver} & tour.in_cash else "by bank")
        assert cents > 0 and (method == "by bank" or cents % tour.coin == 0)
        net[sender] -= cents
        net[receiver] += cents
        senders.add(sender)
        receivers.add(receiver)
    assert not senders & receivers
    return net


def four_places(cents):
    return decimal(round(cents * 100), 4)


def origin_of(lot, currency):
    amount, worth = money(lot.units, currency), four_places(lot.units * lot.rate)
    return f"{amount} from the exchange on line {lot.exchange.line}, worth {worth}"


def expect_rows(actual, expected):
    for printed, wanted in zip_longest(actual, expected):
        assert printed == wanted, f"printed {printed}, but expected {wanted}"


def check_journal(tour, section):
    rows = [["Line", "Date", "Entry", "Cost"]]
    for entry in tour.entries:
        summary = f"{entry.rider} {entry.summary}"
        rows.append([str(entry.line), str(entry.day), summary, four_places(entry.cost)])
        rows += [[origin_of(lot, entry.currency)] for lot in entry.lots]
    expect_rows(rows_of(section), rows)


def statement_entries(tour):
    """Returns each rider's rows for what they paid and what they shared."""
    rows = {name: [] for name in tour.names}
    for entry in tour.entries:
        if entry.credit:
            credit = entry.cost if entry.loss is None else entry.loss
            rows[entry.rider].append([str(entry.day), entry.credit, four_places(credit)])
        for name, part in entry.bearers.items() if entry.loss else []:
            sale = f"{money(entry.units, entry.currency)} sold by {entry.rider}"
            percent = decimal(round(part * 10000), 2)
            what = f"{'Loss' if entry.loss > 0 else 'Gain'} on {sale}: {percent}%"
            rows[name].append([str(entry.day), what, four_places(-entry.loss * part)])
        for part in entry.parts:
            amount = money(part.units, entry.currency)
            share = f"1/{len(part.sharers)}" if len(part.sharers) > 1 else "all"
            what = f"{part.label}: {share} of" if part.label else f"{entry.rider} handed you"
            row = [str(entry.day), f"{what} {amount}", four_places(-part.each)]
            for name in part.sharers:
                rows[name].append(row)
    return rows


def check_statement(tour, section, entries, balance, payments):
    name, exact, final, step = balance
    assert section.startswith(f"Statement for {name}\n")
    expected = entries + [
        ["Exact balance", exact],
        [f"Rounding, by less than {step}", four_places(cents_of(final) - tour.exact[name])],
        ["Final balance", final],
    ]
    rows = rows_of(section)
    expect_rows(rows[: len(expected)], expected)

    advice = []
    for sender, receiver, amount, method in payments:
        if name == sender:
            advice.append([f"You pay {receiver} {amount} {method}."])
        if name == receiver:
            advice.append([f"{sender} pays you {amount} {method}."])
    advice = advice or [["You have nothing to pay or receive."]]
    rows = rows[len(expected) :]
    expect_rows(sorted(rows[: len(advice)]), sorted(advice))

    # The currencies may come in any order, but each one's cash is listed oldest first.
    kept = [
        [f"You keep {origin_of(lot, currency)}."]
        for currency in sorted(CURRENCIES)
        for lot in tour.wallets[name, currency]
    ]
    expect_rows(sorted(rows[len(advice) :], key=lambda row: row[0].split()[3]), kept)


def check_report(tour):
    """Runs the program on a tour, and returns its report."""
    with open("random.tour", "w", encoding="utf-8") as file:
        file.write(tour.text)
    report = Report(run())
    check_journal(tour, report.journal)
    net = check_repayments(tour, report.repayments)

    entries = statement_entries(tour)
    assert [balance.name for balance in report.balances] == tour.names
    assert len(report.statements) == len(tour.names)
    assert sum(cents_of(balance.final) for balance in report.balances) == 0
    for balance, statement in zip(report.balances, report.statements):
        name, exact, final, step = balance
        assert exact == four_places(tour.exact[name])
        assert abs(cents_of(final) - tour.exact[name]) < cents_of(step)
        assert cents_of(step) in ((1, tour.coin) if tour.in_cash else (1,))
        assert net[name] == cents_of(final)
        check_statement(tour, statement, entries[name], balance, report.repayments)

    summary = [report.heading, report.balances_text, report.repayments_text]
    assert run("--summary") == "\n\n".join(summary)
    name, statement = tour.rng.choice(list(zip(tour.names, report.statements)))
    assert run("--rider", name.upper()) == f"{report.heading}\n\n{statement}\n"
    return report


def check(tour):
    """Checks a tour without wishes, and then that they change just who is paired by bank.

    Returns how things stood at each wish's turn.
    """
    plain = check_report(tour)
    settled = [(cents_of(balance.final), cents_of(balance.step)) for balance in plain.balances]
    expect_rows(settled, settle(tour))
    owed = Counter()
    for sender, receiver, cents in plain.transfers("by bank"):
        owed.update({sender: -cents, receiver: cents})
    expect_rows(plain.transfers("by bank"), pair_by_bank(tour, owed).transfers)

    tour.add_wishes()
    wished = check_report(tour)
    assert wished.balances_text == plain.balances_text
    expect_rows(wished.transfers("in cash"), plain.transfers("in cash"))
    pairing = pair_by_bank(tour, owed)
    expect_rows(wished.transfers("by bank"), pairing.transfers)
    return pairing.wish_turns


coverage = Coverage()
for seed in range(300):
    rng = random.Random(seed)
    print("seed", seed)
    tour = Tour(rng, rider_count=rng.randint(1, 12), entry_count=rng.randint(0, 25))
    wish_turns = check(tour)
    coverage.add(tour, wish_turns)
coverage.expect_each_tried(times=20)

# Far more than any real tour, with thousands of different rates.
largest = Tour(random.Random(1), rider_count=60, entry_count=6000, sale_chance=0.02)
assert sum(entry.loss is not None for entry in largest.entries) >= 100
check(largest)
