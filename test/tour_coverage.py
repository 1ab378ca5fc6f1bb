"""Counts what the random tours tried, so that no check passes for lack of cases.

A tour counts its own kinds of entry in `features`. This adds how it came to be settled.
"""
from collections import Counter

from settlement_model import cash_pool


class Coverage:
    def __init__(self):
        self.counts = Counter()

    def add(self, tour, wish_turns):
        self.counts.update(tour.features)
        self.add_pools(tour)
        for turn in wish_turns:
            self.add_wish(*turn)

    def add_pools(self, tour):
        cash = cash_pool(tour)
        bank_riders = [name for name in tour.names if tour.exact[name] and name not in tour.in_cash]
        picked = sum(cash[name] != 0 for name in bank_riders)
        self.counts["several bank riders are picked"] += picked > 1
        self.counts["some bank riders aren't picked"] += 0 < picked < len(bank_riders)
        self.counts["a cash rider is even"] += any(not tour.exact[name] for name in tour.in_cash)

    def add_wish(self, debt, owed, still_owed):
        self.counts["a wish with nothing to pay"] += debt <= 0
        self.counts["a wish for a debtor"] += owed < 0 < debt
        self.counts["a wish is too large"] += 0 < owed < debt
        self.counts["a wish comes too late"] += 0 <= still_owed < debt <= owed
        self.counts["a wish is granted"] += 0 < debt <= still_owed

    def expect_each_tried(self, times):
        assert min(self.counts.values()) >= times, f"the tours seldom try something: {self.counts}"
