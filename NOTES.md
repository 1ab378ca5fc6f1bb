# Notes

## Open questions
None.

## Rules that must always hold
1. The final balances add up to exactly zero.
2. My final balance is less than one payment step from my exact one. A cash rider's step is always
   the coin, even if they have nothing to settle. It's also the coin for as few bank riders as can
   cover the cash riders' exact total, and a cent for the others.
3. I never pay toward an expense that I didn't share. So unless `shared by` names me, I bear nothing
   of a sale if I shared no earlier cash receipt in its currency.
4. I never both send and receive a repayment.
5. The repayments settle my final balance exactly, and in whole coins if I settle in cash. A cash
   repayment never has odd cents.
6. Foreign cash counts for what it cost at the exchange that it came from, and is spent or sold only
   once, oldest first.
7. Commenting out the first line of a receipt or a sale never changes who shares another receipt, or
   its extras, or who is named under another sale. The tour is refused instead. That holds only if
   the comment is a struck-out entry as README.md defines it, so not if its date or verb is mistyped,
   or a word stands before its date.
8. No tour is refused as too large while its coin and exact balances are within 10^15 euros. The
   limit on a single amount isn't such a refusal.
9. A sale credits its seller with exactly what it charges its bearers.
10. `repays` never changes anyone's exact balance, final balance or payment step, or any repayment in
    cash.
11. My name in capitals or in lower case is still me, and never a second rider. The one limit is that
    in an entry, the first verb in lower case ends the name. So Anna Hands has to keep a capital
    there, and `anna hands pays …` is refused.

## Other rules that a user would notice
These are the ones that neither SPEC.md nor README.md gives.

### Reading the file
- The first mistake stops the run, and no report is printed. Mistakes in reading the file come first,
  then a gap of over 300 days, and then those in keeping the books, such as missing cash.
- A `rider` line may stand anywhere in the file. All of them are read first, so a mistake in one is
  named before a mistake in the words of any other line.
- The name after `repays` is checked once all `rider` lines have been read, and before any entry: first
  that it's known, then that it's someone else, and then that both riders settle by bank. That holds
  even if the rider has nothing to pay.
- Lines end in LF or CR LF. Any other line break inside a line is refused, even in a comment.
- A line that a struck-out entry cuts off from its receipt or sale is refused for that, even if it
  has another mistake in its words, or is an `extra` under a sale. With neither to go to, it's
  refused for lacking one.
- Text after a colon on an exchange, a handover or a sale is a remark, which isn't printed.
- After a colon, a name follows `shared by` or `without` directly if only white space is between
  them. An accent is part of its word, and invisible characters don't count. So `without Els's bike`
  is refused, and `without (Els)` isn't. Any other mistake in reading that line is named first.
- A gap is refused on the first line that has its earlier date. A date in a comment, a title, a
  description or a remark neither makes a gap nor bridges one.

### Names
- Names match whatever their spacing and invisible characters. But outside a comment, a direction
  mark such as U+200E is refused as a control character, in a name too. `--rider` ignores it.
- A name can't have a comma, a colon, a date, or in lower case the word "pays", "exchanges", "hands",
  "sells", "cash", "joins", "leaves" or "repays".
- A name with `#` is refused for that, even if it also has a comma, a date or one of those words.

### Amounts and receipts
- An amount has at most two decimals, or three in BHD, IQD, JOD, KWD, LYD, OMR and TND. So "1.200"
  is otherwise refused, and not taken for 1.20.
- An amount of zero is refused, so a sale for no euros has to say `for nothing`.
- A bill that two riders paid is entered as two receipts. There are no refunds or negative amounts:
  the guide lowers the receipt instead.
- Euros need no exchange before they're spent. For foreign cash, no rate is ever guessed or borrowed.
- A rider who is named in `shared by` or `extra` shares even outside their dates, as for a hotel
  that's paid in advance. Anyone may pay on any date.
- A rider can have an extra without sharing the rest of the receipt. Extras may make up the whole
  total. If its cash came from several exchanges, all are priced at the receipt's average rate.

### Sales
- A sale doesn't reset anyone's use: a second sale counts the receipts before the first one too.
- `without` under a sale may name a rider who has no use, which changes nothing.
- A sale that lacks both its cash and a bearer is refused for the cash.
- A seller's statement shows the sale even if its loss is zero. A bearer's shows any other loss,
  even if their part prints as 0.00%.

### Settling and printing
- Rounding is by largest remainder, apart for what's settled in coins and what's settled in cents.
  A tie favors the rider who is listed first.
- The bank riders who settle with cash riders are one whose balance is less than a cent from what's
  needed, or else those with the largest balances, and of equals the first listed. The last of them
  may have both cash and bank repayments. They're picked whatever they shared, even if others would
  need less rounding.
- A final balance beyond 10^16 euros is refused.
- Costs and exact balances are printed to four decimals, so a printed column may not quite add up.
