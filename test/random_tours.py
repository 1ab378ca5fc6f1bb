"""Makes up tours that use every kind of line, and keeps their books with Python's fractions.

Amounts are in their currency's smallest unit, and costs are in euro cents.
"""
import datetime
from collections import Counter, defaultdict, namedtuple
from dataclasses import dataclass, field
from fractions import Fraction

UNITS_PER_CENT = {"EUR": 1, "CZK": 24, "HUF": 390, "TND": 34}
CURRENCIES = list(UNITS_PER_CENT)
NAMES = ["R", "Zoë ", "Jan de R", "İpek Yıldız "]
DAYS = [datetime.date(2027, 12, 29) + datetime.timedelta(day) for day in range(6)]

Lot = namedtuple("Lot", "units exchange rate")
Part = namedtuple("Part", "label units sharers each")


@dataclass(eq=False)
class Entry:
    day: datetime.date
    rider: str
    units: int
    currency: str
    cost: Fraction
    lots: list
    summary: str = ""  # What the journal says after the rider's name.
    credit: str = ""  # What the rider's own statement calls it.
    text: list = field(default_factory=list)
    parts: list = field(default_factory=list)
    loss: Fraction = None  # Only a sale has one.
    bearers: dict = field(default_factory=dict)  # Each one's part of the loss.
    line: int = 0


@dataclass
class RiderLine:
    name: str
    options: list

    def __str__(self):
        head = f"rider {self.name}"
        return f"{head}: {', '.join(self.options)}" if self.options else head


def decimal(number, places):
    whole, rest = divmod(abs(number), 10**places)
    return f"{'-' * (number < 0)}{whole}.{rest:0{places}}"


def number_in(units, currency):
    return decimal(units, 3 if currency == "TND" else 2)


def money(units, currency):
    return f"{number_in(units, currency)} {currency}"


class Tour:
    """Entries are made in the order that they count, and then written in another."""

    def __init__(self, rng, rider_count, entry_count, sale_chance=0.2):
        self.rng = rng
        self.names = [f"{rng.choice(NAMES)}{n}" for n in range(rider_count)]
        self.coin = rng.choice([1, 5, 50, 100, 500])
        cash_share = rng.choice([0, 0.2, 0.5, 1])
        self.in_cash = {name for name in self.names if rng.random() < cash_share}
        self.days_on_tour = {}
        self.wishes = {}
        self.entries = []
        self.exact = Counter()
        self.wallets = defaultdict(list)
        self.used = defaultdict(Counter)
        self.features = Counter()

        heading = [f"coin {self.typed(self.coin, 'EUR')}", "# A remark", ""]
        heading += [self.add_rider(name) for name in self.names]
        for day in sorted(rng.choices(DAYS, k=entry_count)):
            rider = rng.choice(self.names)
            self.add_receipt(day, rider)
            if rng.random() < 0.2 and rider_count > 1:
                self.add_handover(day, rider)
            if rng.random() < 0.2:
                self.add_exchange(day, rider, *rng.sample(CURRENCIES, 2))
            if rng.random() < sale_chance:
                self.add_sale(day, rider)
        self.lines = self.lay_out(heading)

    @property
    def text(self):
        return "\n".join(map(str, self.lines))

    def typed(self, units, currency):
        number = number_in(units, currency)
        if self.rng.random() < 0.5:
            number = number.rstrip("0").rstrip(".")
        return number.replace(".", self.rng.choice(".,"))

    def typed_money(self, units, currency):
        return f"{self.typed(units, currency)} {self.rng.choice([currency, currency.lower()])}"

    def typed_names(self, *names):
        return ", ".join(self.rng.choice([name, name, name.upper()]) for name in names)

    def some_riders(self):
        return self.rng.sample(self.names, self.rng.randint(1, len(self.names)))

    def some_units(self):
        # Round amounts make ties, and balances that match.
        if self.rng.random() < 0.2:
            return 600 * self.rng.randint(1, 3)
        return self.rng.randint(1, self.rng.choice([10, 1000, 200000]))

    def add_rider(self, name):
        first, last = sorted(self.rng.choices(DAYS, k=2))
        joins, leaves = self.rng.random() < 0.3, self.rng.random() < 0.3
        self.days_on_tour[name] = [
            day for day in DAYS if not (joins and day < first or leaves and day > last)
        ]
        options = ["cash"] * (name in self.in_cash)
        options += [f"joins {first}"] * joins + [f"leaves {last}"] * leaves
        self.rng.shuffle(options)
        return RiderLine(name, options)

    def add_wishes(self):
        """Gives some bank riders a `repays`, often for a guide who is owed money."""
        bank_riders = [name for name in self.names if name not in self.in_cash]
        guide = self.rng.choice([name for name in bank_riders if self.exact[name] > 0] or [None])
        rider_lines = [line for line in self.lines if isinstance(line, RiderLine)]
        for line in rider_lines:
            name = line.name
            if name not in bank_riders or len(bank_riders) == 1 or self.rng.random() < 0.3:
                continue
            others = [other for other in bank_riders if other != name]
            names_guide = guide in others and self.rng.random() < 0.6
            self.wishes[name] = guide if names_guide else self.rng.choice(others)
            line.options.append(f"repays {self.typed_names(self.wishes[name])}")
            self.rng.shuffle(line.options)

    def held(self, rider, currency):
        return sum(lot.units for lot in self.wallets[rider, currency])

    def spend(self, day, rider, currency):
        """Adds an entry that takes some cash, after any exchanges that it needs."""
        units = self.some_units()
        if currency == "EUR":
            self.entries.append(Entry(day, rider, units, currency, Fraction(units), []))
            return self.entries[-1]

        if self.rng.random() < 0.1:
            units = self.held(rider, currency) or units
        while self.held(rider, currency) < units:
            self.add_exchange(day, rider, "EUR", currency)
        wallet, lots, needed = self.wallets[rider, currency], [], units
        while needed:
            lot = wallet.pop(0)
            if lot.units > needed:
                wallet.insert(0, lot._replace(units=lot.units - needed))
            lots.append(lot._replace(units=min(lot.units, needed)))
            needed -= lots[-1].units
            self.features["cash from a chained exchange"] += lot.exchange.currency != "EUR"
            self.features["cash from another rider"] += lot.exchange.rider != rider
        self.features["cash from several exchanges"] += len(lots) > 1
        cost = sum(lot.units * lot.rate for lot in lots)
        self.entries.append(Entry(day, rider, units, currency, cost, lots))
        return self.entries[-1]

    def charge(self, entry, label, units, sharers):
        cost = entry.cost * units / entry.units
        entry.parts.append(Part(label, units, sharers, cost / len(sharers)))
        self.exact[entry.rider] += cost
        for name in sharers:
            self.exact[name] -= entry.parts[-1].each

    def add_exchange(self, day, rider, gave, got):
        entry = self.spend(day, rider, gave)
        fair = entry.units * UNITS_PER_CENT[got] // UNITS_PER_CENT[gave]
        units = self.rng.randint(fair * 9 // 10, fair) + 1
        if got != "EUR":
            self.wallets[rider, got].append(Lot(units, entry, entry.cost / units))
        self.features["cash changed back"] += got == "EUR"
        entry.summary = f"exchanges {money(entry.units, gave)} for {money(units, got)}"
        entry.text = [
            f"exchanges {self.typed_money(entry.units, gave)} for {self.typed_money(units, got)}"
            + self.rng.choice(["", ": at the station"])
        ]

    def add_handover(self, day, rider):
        receiver = self.rng.choice([name for name in self.names if name != rider])
        entry = self.spend(day, rider, self.rng.choice(CURRENCIES))
        self.wallets[receiver, entry.currency] += entry.lots
        self.charge(entry, None, entry.units, [receiver])
        amount = money(entry.units, entry.currency)
        entry.summary = f"hands {amount} to {receiver}"
        entry.credit = f"You handed {amount} to {receiver}"
        typed = self.typed_money(entry.units, entry.currency)
        entry.text = [f"hands {typed} to {self.typed_names(receiver)}"]

    def add_receipt(self, day, rider):
        rng = self.rng
        currency = rng.choice(["EUR"] + CURRENCIES)
        by_card = currency != "EUR" and rng.random() < 0.25
        if by_card:
            cents = self.some_units()
            entry = Entry(day, rider, self.some_units(), currency, Fraction(cents), [])
            self.entries.append(entry)
            how = f" by card for {self.typed_money(cents, 'EUR')}"
            self.features["card"] += 1
        else:
            entry = self.spend(day, rider, currency)
            how = rng.choice(["", " in cash", " by card"]) if currency == "EUR" else " in cash"

        label, rest, details = f"Receipt{len(self.entries)}", entry.units, []
        while rest and rng.random() < 0.25:
            units, sharers = rng.choice([rest, rng.randint(1, rest), 1]), self.some_riders()
            extra = f"{label}x{len(details)}"
            details.append(
                f"  extra {self.typed(units, currency)} for {self.typed_names(*sharers)}: {extra}"
            )
            self.charge(entry, extra, units, sharers)
            rest -= units
        self.features["several extras"] += len(details) > 1
        self.features["nothing but extras"] += rest == 0

        sharers, line = self.choose_company(day)
        if line:
            details.insert(rng.randint(0, len(details)), line)
        if rest:
            self.charge(entry, label, rest, sharers)
        for part in [] if by_card else entry.parts:
            for name in part.sharers:
                self.used[currency][name] += Fraction(part.units, len(part.sharers))
        amount = money(entry.units, currency)
        entry.summary = f"pays {amount}{' by card' * by_card}: {label}"
        entry.credit = f"{label}: you paid {amount}"
        entry.text = [f"pays {self.typed_money(entry.units, currency)}{how}: {label}"] + details

    def choose_company(self, day):
        """Returns who shares a receipt, and the line that says so if it needs one."""
        present = [name for name in self.names if day in self.days_on_tour[name]]
        named, way = self.some_riders(), self.rng.choice(["everyone", "without", "shared by"])
        if way == "everyone" and present:
            self.features["a rider is away"] += present != self.names
            return present, None
        if way == "without" and set(present) - set(named):
            self.features["without"] += 1
            sharers = [name for name in present if name not in named]
            return sharers, f"  without {self.typed_names(*named)}"
        self.features["a named rider is away"] += bool(set(named) - set(present))
        return named, f"  shared by {self.typed_names(*named)}"

    def add_sale(self, day, rider):
        rng = self.rng
        entry = self.spend(day, rider, rng.choice(CURRENCIES[1:]))
        cents = rng.choice([0, round(entry.cost), round(entry.cost * rng.randint(80, 110) / 100)])
        weights, lines = self.choose_bearers(entry.currency)
        entry.loss, whole = entry.cost - cents, sum(weights.values())
        entry.bearers = {name: Fraction(weight) / whole for name, weight in weights.items()}
        self.exact[rider] += entry.loss
        for name, part in entry.bearers.items():
            self.exact[name] -= entry.loss * part
            self.features["a bearer is away"] += day not in self.days_on_tour[name]
        self.features["a gain"] += entry.loss < 0
        self.features["a sale for nothing"] += cents == 0
        self.features["unequal bearers"] += len(set(weights.values())) > 1

        terms = f"{money(entry.units, entry.currency)} for "
        terms += money(cents, "EUR") if cents else "nothing"
        entry.summary, entry.credit = f"sells {terms}", f"You sold {terms}"
        typed = f"{self.typed_money(entry.units, entry.currency)} for "
        typed += self.typed_money(cents, "EUR") if cents else "nothing"
        entry.text = [f"sells {typed}{rng.choice(['', ': at the border'])}", *lines]

    def choose_bearers(self, currency):
        """Returns the weight of each bearer of a sale, and any line that it needs to say so."""
        used = self.used[currency]
        named, way = self.some_riders(), self.rng.choice(["users", "without", "shared by"])
        if way == "users" and used:
            self.features["a rider has no use"] += len(used) < len(self.names)
            return dict(used), []
        others = {name: use for name, use in used.items() if name not in named}
        if way == "without" and others:
            self.features["a user is left out"] += len(others) < len(used)
            return others, [f"  without {self.typed_names(*named)}"]
        return dict.fromkeys(named, 1), [f"  shared by {self.typed_names(*named)}"]

    def lay_out(self, heading):
        """Mixes the days and the heading's lines together, keeping the order within each."""
        queues = [[entry for entry in self.entries if entry.day == day] for day in DAYS] + [heading]
        turns = [queue for queue in queues for _ in queue]
        self.rng.shuffle(turns)
        lines = []
        for queue in turns:
            item = queue.pop(0)
            if isinstance(item, Entry):
                first, *details = item.text
                written = [f"{item.day} {self.typed_names(item.rider)} {first}", *details]
                if self.rng.random() < 0.1:
                    self.features["a struck-out entry"] += 1
                    lines += [f"# {line}" for line in written]
                item.line = len(lines) + 1
                lines += written
            else:
                lines.append(item)
        return lines
