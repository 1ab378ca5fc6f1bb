# kitty

`kitty` settles the shared costs of a cycling tour. On tour, riders pay for one another's lunches,
ferries and repairs, in several currencies. The guide writes the receipts and the cash exchanges in
a text file, and `kitty` works out who should pay whom, in euros. It prices foreign cash at the
exchange that it came from, shares every cost exactly, and rounds only the final balances.

## Settling a tour

First build the program, in this folder:

    stet release -o out/kitty

Then list the riders, and what each of them paid. To try it, save this as `moravia.tour`:

```
# Comments have a line to themselves.
tour Moravia
coin 0.50

rider Anna
rider Jan de Vries: cash
rider Zoë: joins 2027-06-02, leaves 2027-06-05

2027-06-01 Anna exchanges 50 EUR for 1210 CZK
2027-06-01 Anna pays 940 CZK in cash: Lunch
  extra 130 for Jan de Vries: Beer
2027-06-02 Anna hands 200 CZK to Zoë
2027-06-02 Zoë pays 2400 CZK by card for 99.17 EUR: Guesthouse
  shared by Anna, Zoë
2027-06-03 Jan de Vries pays 12,60 EUR: Ferry
  without Anna
```

Each receipt is shared equally by everyone who is on tour that day, unless a line under it says
otherwise. Now ask for the summary:

```
out/kitty moravia.tour --summary
```

The program prints:

```
Moravia
Amounts are in euros, unless they name a currency.

Balances (below zero: owes money)
  Rider            Exact   Final  Step
  Anna          -19.2131  -19.22  0.01
  Jan de Vries  -15.8074  -16.00  0.50
  Zoë            35.0205   35.22  0.50

Repayments
  Anna pays Zoë          19.22  by bank
  Jan de Vries pays Zoë  16.00  in cash
```

Once Anna and Jan have made those two repayments, the tour is settled.

Leave out `--summary` to get the whole report, which also has a journal of what everything cost and
a statement for each rider. Write `--rider Zoë` in its place to get just her statement. There's a
longer tour in examples/danube.tour, and its whole report is in examples/danube.report.

## Reading the balances

A rider's *exact balance* is what they paid for the group, less their own shares. Their *final
balance* is that amount, rounded so that it can be paid.

A *cash rider* is one who pays or is repaid in cash at the end, as Jan does, and has `cash` on their
`rider` line. Everyone else is a *bank rider*. The *coin* is the smallest amount that's used in a cash
repayment, so such a repayment never has odd cents.

A rider's *payment step* says how coarsely they're rounded: their final balance is less than one step
from the exact one. A cash rider's step is the coin. A bank rider's is a cent, except for the few who
are picked to settle with the cash riders, as Zoë is. Their step is the coin too, and they may even
handle no cash at all. With a coin of 5.00, one who is owed 52.40 can get 50.00 by bank.

## The tour file

A line that begins with a date is an *entry*. After the date come a rider's name and then `pays`,
`exchanges`, `hands` or `sells`. Entries count in order of date, and within a day in the order that
they're written.

| Word | Meaning |
|-|-|
| `tour` | This gives the report a title, and may be left out. |
| `coin` | This sets the coin, which is otherwise 0.05. |
| `rider` | This names a rider. Any options follow a colon, with commas between them. `cash` makes them a cash rider. They're on tour from `joins` through `leaves`. `repays` names whom they'd like to repay by bank. |
| `pays` | This is a receipt. Foreign cash comes out of the payer's own wallet, oldest first, and the tour is refused if they don't hold it by then. A card payment costs the euros that the bank charged. |
| `shared by`, `without` | Just these riders share the receipt above, or everyone on tour but these. One of the two may also follow a sale. |
| `extra` | This is a part of that receipt's total, in its currency, that only these riders share. |
| `exchanges` | This says what was given and got, fees included. Use it also for a cash machine, or for cash that was bought at home. Either side may be foreign. |
| `hands` | This passes money to another rider, who then owes what it cost. Foreign cash keeps its rate, and goes behind what the receiver already holds. Use it also for an early repayment. |
| `sells` | This gives up leftover foreign cash, for euros or for nothing. Those who used the currency bear the loss. |

## Leftover foreign cash

What to write depends on whose cash it is, and on what becomes of it.

| The cash | Write | Who bears a loss, or gets a gain |
|-|-|-|
| was the group's, and is changed back | `2027-06-03 Anna sells 1800 CZK for 60 EUR` | those who used the currency |
| was the group's, and no bank takes it | `2027-06-03 Bram sells 35 CZK for nothing` | those who used the currency |
| is the rider's own, and is changed back | `2027-06-03 Anna exchanges 1800 CZK for 60 EUR` | its holder |
| is changed into another foreign currency | `2027-06-03 Anna exchanges 600 CZK for 9100 HUF` | nobody yet: the new cash costs what the old did |
| is kept | no entry | its holder |

A sale takes the seller's oldest cash. Its *loss* is what that cash cost, less the euros received.
The seller's balance rises by the loss, and the bearers' balances fall by their parts of it. A gain
works the other way, so the seller then owes it to the bearers.

The bearers are the riders with any *use* of the currency, in proportion to it, even if they've left
the tour. Your use is the sum of your shares, extras included, of the receipts that were paid in
cash in that currency and count before the sale, whoever paid them. Card payments, handovers,
exchanges and other sales add nothing.

Under a sale, `without` leaves some riders out, and the other bearers share it all. `shared by`
makes just those riders bear it, equally, whatever their use. A sale can't have an `extra`, and is
refused if nobody would bear it. A rider's part isn't limited by their use, so if little was paid in
cash, name the bearers with `shared by`.

Leave out a loan of foreign cash that was returned unspent. Cash that's handed back goes oldest first
too, so if the borrower also holds some at another rate, the two `hands` lines can leave a debt.

## Choosing whom to repay

A bank rider can make a *wish* about whom they repay:

    rider Gijs: repays Anna
    rider Zoë: joins 2027-06-02, repays Anna

Gijs asks that whatever he has to pay by bank goes to Anna, in one transfer. Such transfers are set
first, in the order of the `rider` lines, and the other bank repayments are paired from what's left.
If Gijs has nothing to pay by bank, it changes nothing. It never changes a balance, a payment step or
a repayment in cash. A rider can name one other rider, and neither may be a `cash` rider.

**A wish is granted only if Anna is still owed that much by bank,** after any cash repayments and
earlier wishes. Otherwise she'd have to send the rest on, and no rider both sends and receives. Gijs
is then paired as if he had no wish, and the report doesn't remark on it. A later wish that fits is
still granted. If several riders name Anna and they don't all fit, list first the one whose wish
matters most.

## The fine print

### Exit codes

The program exits with 1 for a mistake in the tour, whose line it names, with 2 for a wrong command
line or a file that it can't read, and with 3 if output was lost. A closed pipe ends it quietly
with 141.

### Text and amounts

The file is UTF-8. Amounts take a decimal point or comma, and no separators for thousands. A single
amount is at most 92,233,720,368,547,758.07, or a tenth of that in a currency with three decimals,
and a larger one is refused on its line as not an amount.

### Names

A name matches whatever its case, in the file and after `--rider`, and prints as on its `rider` line.
I, i, İ and ı count as one letter, so `Yıldız`, `YILDIZ` and `Yildiz` are one rider, and a second
`rider` line for her is refused. Other accents count: `Zoe` isn't `Zoë`.

### Dates

To catch a mistyped year, the dates of all entries, `joins` and `leaves` are put in calendar order,
and the tour is refused if two neighbors are more than 300 days apart. The message gives the earliest
such pair, and the first line that has each date. Either may be the wrong one. If a deposit really
was paid that long before, give it a later date. A wrong day or month goes unnoticed, like any wrong
date that leaves no such gap.

### Text after a colon

Who shares goes on a line of its own. An entry or an `extra` is refused if its text after the colon
has `shared by` or `without`, in any case, directly followed by a rider's name, whatever lines
follow. Only whole words count, which no letter or digit touches, so `Coffee without milk` is fine.
Other wordings, such as `not for Els`, go unnoticed. So does a line that a lost line break has joined
to the remark of an exchange, a handover or a sale, unless it has those words.

### Comments

A comment needs its own line, so a name with `#` is refused, as in `rider Cas # cancelled`. In a
title, a description or a remark, `#` is ordinary text.

To comment out a receipt or a sale, put a `#` before each of its lines. A comment is a *struck-out
entry* if, after any `#` signs and white space, its first word is a date, and a later word, before
any colon, is `pays`, `exchanges`, `hands` or `sells`. An `extra`, `shared by` or `without` line is
refused if a struck-out entry stands anywhere between it and the receipt or sale above it, and the
message names the nearest one. So to keep an entry's old wording as a comment, put it above the
entry. Other comments are ignored.

## What's proved

Stet's compiler proves the rules in this section for every tour, and not just for those that a test
tries. `stet prove --thorough` checks the proofs, and `stet test --thorough --scripts` runs the tests.

One part of reading a tour is proved, in src/gaps.stet. Among the dates that were gathered, a gap is
found just when two neighbors are more than 300 days apart. It's the earliest, with the first line
that has each of its dates. Gathering the dates, and refusing the tour for that gap, are only tested.

The other proofs start at a tour that has been read, and end at the numbers that the report is printed
from. Most are claims on `close` in src/books.stet, in the terms that src/book_rules.stet defines.

### What things cost

- Every entry counts once, in order of date, and within a day in the order that it was written.
- Euros cost their face value, and a card payment what the bank charged. Foreign cash costs what was
  given for it at its exchange, also through further exchanges and handovers.
- Each rider spends their foreign cash in the order that they got it, over the whole tour. Selling it
  counts as spending. None is spent twice or before it's held, and what isn't spent is what they
  keep.
- An entry is refused if its cash isn't held by then, its extras exceed its total, nobody is left to
  share the rest, or it's a sale with no bearer. No other entry that could be read is refused. The
  line that's named is that of the earliest such entry.

### Who pays for them

- A receipt's extras and its shared rest add up to its total. The rest is shared by the riders who
  are named, or else by those on tour that day who aren't left out. Each part is split equally, at
  the receipt's rate.
- A sale's loss is what its cash cost, less the euros received. It's split equally among the riders
  who are named, or else among those who aren't left out, in exact proportion to their use.
- A sale credits its seller with exactly what it charges its bearers.
- Unless `shared by` names them, a rider bears nothing of a sale if they shared no earlier cash
  receipt in its currency.
- A rider's exact balance rises by what they paid for receipts, handed over or lost on a sale. It
  falls by their shares of receipts and losses, and by what they were handed. No other entry moves
  it, and nothing is rounded.
- A rider who shared nothing, was handed nothing and isn't named to bear a sale sends no repayment,
  unless they sold cash at a gain. If they have no entry of their own either, they end at zero. If
  they paid for others, they're rounded like anyone else.

### How that's settled

- The final balances add up to exactly zero.
- Each is less than one payment step from its exact value. A cash rider's step is always the coin,
  and a bank rider's is a cent or the coin. Within that step, a rider's rounding can depend on
  expenses that they didn't share.
- No more bank riders are rounded to the coin than it takes to cover what the cash riders owe or are
  owed together. So none is if nobody settles in cash, or if those who do are even among themselves.
- The repayments settle every final balance. If there are any, they're fewer than the riders whose
  final balance isn't zero. They aren't always the fewest possible.
- No rider both sends and receives. Only a rider whose exact balance is a debt sends a repayment,
  and only one whose exact balance is a credit receives one.
- Every repayment to or from a cash rider is a whole number of coins.
- A rider with `repays` who has to pay by bank makes just one transfer, to the rider they name, if
  that one is owed enough by bank for them and for all earlier riders who name the same one. "Owed
  by bank" is what's left after the cash repayments, which may be nothing.
- Settling the same exact balances with other `repays` wishes, or with none, gives the same final
  balances, payment steps and repayments in cash.
- No tour that has been read is refused as too large while its coin and its exact balances are
  within 10^15 euros.

## What's checked on every run

The proofs cover the runs that finish, and a run stops unless these hold:

- Reducing a fraction, and putting it over the common denominator, leave no remainder. The greatest
  common divisor that both use isn't proved.
- Whoever pays or shares a cost, or is to be repaid by a wish, is one of the riders, and every extra
  has a sharer. A file that breaks either rule is refused as it's read.

## What's only tested

- Reading the file and the command line is only tested, as is the rule that nobody is listed twice
  for one item. That includes refusing sharers after a colon or a `#` in a name, and matching names,
  which is tried with every capital and small letter in Unicode.
- Tests check that the lines under a struck-out entry never go to another entry. A comment with a
  mistyped date or verb, or a word before its date, isn't a struck-out entry: the lines under it go
  to the receipt or sale above, with no warning.
- The printed report, the help, the exit codes and the wording of errors are only tested. One test
  runs the example at the top of this page.
- No proof says which way a balance is rounded within its step, which bank riders settle with the
  cash riders when several could, or who else is paired with whom.
- Tests check that `repays` changes no exact balance, and nothing in a tour's report if its rider has
  nothing to pay by bank. They also check that a wish that fits is granted even after an earlier one
  was passed over.

The exact balances are compared with a model that follows each banknote. A script makes up 300 tours
with every kind of entry, keeps their books in Python, and checks every row of the printed journal,
statements and balances, and the rules on the repayments. It runs each tour with and without
`repays`, and compares the bank transfers with a model's. It does the same for a tour with 60 riders,
6,000 receipts and over 100 sales, which takes under a second to settle.
