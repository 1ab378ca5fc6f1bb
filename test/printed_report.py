"""Takes apart the report that the program prints."""
import re
from collections import namedtuple
from fractions import Fraction

# Their amounts are text, just as it was printed.
Balance = namedtuple("Balance", "name exact final step")
Repayment = namedtuple("Repayment", "sender receiver amount method")


def cents_of(text):
    return Fraction(text) * 100


def rows_of(section):
    """Returns the cells of each line under a section's title."""
    return [re.split("  +", line.strip()) for line in section.splitlines()[1:]]


def read_repayment(row):
    riders, amount, method = row
    sender, receiver = riders.split(" pays ")
    return Repayment(sender, receiver, amount, method)


class Report:
    """The text of each section, and the rows of the last two."""

    def __init__(self, text):
        *sections, self.balances_text, self.repayments_text = text.split("\n\n")
        self.heading, self.journal, *self.statements = sections
        self.balances = [Balance(*row) for row in rows_of(self.balances_text)[1:]]
        self.repayments = [read_repayment(row) for row in rows_of(self.repayments_text)]

    def transfers(self, method):
        """Returns the sender, receiver and cents of each repayment that's made that way."""
        return sorted(
            (payment.sender, payment.receiver, cents_of(payment.amount))
            for payment in self.repayments
            if payment.method == method
        )
