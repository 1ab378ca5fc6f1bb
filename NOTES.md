# Notes

## Open questions
None.

## Rules that must always hold
1. The final balances add up to exactly zero.
2. My final balance is less than one payment step from my exact one. That step is the coin for cash
   riders and for as few bank riders as can cover their exact total, and a cent for the others.
3. I never pay toward an expense that I didn't share.
4. I never both send and receive a repayment.
5. The repayments settle my final balance exactly, and in whole coins if I settle in cash. A cash
   repayment never has odd cents.
6. Foreign cash counts for what it cost at the exchange that it came from, and is spent only once,
   oldest first.
7. Commenting out the first line of a receipt or a sale never changes who shares another receipt, or
   its extras, or who is named under another sale. The tour is refused instead. That holds only if
   the comment is a struck-out entry as README.md defines it, so not if its date or verb is mistyped,
   or a word stands before its date.
8. No tour is refused as too large while its coin and exact balances are within 10^15 euros. The
   limit on a single amount isn't such a refusal.
9. A sale credits its seller with exactly what it charges its bearers. Sold cash can't be spent
   again.
10. Unless `shared by` names me, I bear nothing of a sale if I shared no earlier cash receipt in its
    currency.
11. `repays` never changes anyone's exact balance, final balance or payment step, or any repayment in
    cash.
12. A tour without the word `repays` gets the report that it would if there were no such option.
13. A cash rider's payment step is always the coin, even if they have nothing to settle.
14. My name in capitals or in lower case is still me, and never a second rider.

## Other rules that a user would notice
- Cash that its payer doesn't hold by then is refused. No rate is ever guessed or borrowed.
- Euros always count at face value, and need no exchange before they're spent.
- Cash that's handed over keeps its rate, and goes behind what the receiver already holds. Cash
  that's handed back goes oldest first too, so a loan that's returned unspent can leave a debt.
- Foreign cash that's unsold, or changed back with `exchanges`, is its holder's own. The loss or the
  gain on cash that's sold goes to those who used the currency, in proportion to their use.
- A rider's part of a loss isn't limited by their use. `shared by` overrides who bears it.
- A sale doesn't reset anyone's use: a second sale counts the receipts before the first one too.
- `without` under a sale may name a rider who has no use, which changes nothing.
- A sale for no euros is written `for nothing`. "0 EUR" is refused, like any amount of zero.
- A sale that lacks both its cash and a bearer is refused for the cash.
- A seller's statement shows the sale even if its loss is zero. A bearer's shows any other loss,
  even if their part prints as 0.00%.
- A rider who is named in `shared by` or `extra` shares even outside their dates, as for a hotel
  that's paid in advance. Anyone may pay on any date.
- A rider can have an extra without sharing the rest of the receipt. Extras may make up the whole
  total but no more, and all are priced at the receipt's average rate.
- A bill that two riders paid is entered as two receipts. There are no refunds or negative amounts:
  the guide lowers the receipt instead.
- Rounding is by largest remainder, apart for what's settled in coins and what's settled in cents.
  A tie favors the rider who is listed first.
- A rider who only paid for others is rounded like anyone else, by less than their step. A guide who
  lays out 12.40 for a cash rider gets 10.00 if the coin is 5.00.
- The bank riders who settle with cash riders are one whose balance is less than a cent from what's
  needed, or else those with the largest balances, and of equals the first listed. The last of them
  may have both cash and bank repayments, or may only absorb the cash riders' odd cents and handle
  no cash. They're picked whatever they shared, even if others would need less rounding.
- A `repays` wish is granted whole or not at all. Wishes are taken in the order of the `rider` lines,
  and each is granted if the named rider is still owed that much by bank. One that doesn't fit is
  passed over without remark, even where cash repayments took the named rider's credit, since nobody
  both sends and receives. It doesn't stop a later one that fits.
- The name after `repays` is checked once all `rider` lines have been read, and before any entry: first
  that it's known, then that it's someone else, and then that both riders settle by bank. That holds
  even if the rider has nothing to pay.
- Costs and exact balances are printed to four decimals, so a printed column may not quite add up.
- An amount has at most two decimals, or three in BHD, IQD, JOD, KWD, LYD, OMR and TND. So "1.200"
  is otherwise refused, and not taken for 1.20. A final balance beyond 10^16 euros is refused.
- Names match whatever their case, spacing and invisible characters. But outside a comment, a
  direction mark such as U+200E is refused as a control character, in a name too. `--rider` ignores it.
- A name can't have a comma, a colon, a date, or in lower case the word "pays", "exchanges", "hands",
  "sells", "cash", "joins", "leaves" or "repays". A `rider` line may stand anywhere in the file.
- In an entry, the first verb in lower case ends the name. So Anna Hands has to keep a capital there:
  `anna hands pays …` is refused.
- A name with `#` is refused for that, even if it also has a comma, a date or one of those words.
- Text after a colon on an exchange, a handover or a sale is a remark, which isn't printed.
- After a colon, a name follows `shared by` or `without` directly if only white space is between
  them. An accent is part of its word, and invisible characters don't count. So `without Els's bike`
  is refused, and `without (Els)` isn't. Any other mistake in reading that line is named first.
- Lines end in LF or CR LF. Any other line break inside a line is refused, even in a comment.
- A line that a struck-out entry cuts off from its receipt or sale is refused for that, even if it
  has another mistake in its words, or is an `extra` under a sale. With neither to go to, it's
  refused for lacking one.
- The first mistake stops the run, and no report is printed. Mistakes in reading the file come first,
  then a gap of over 300 days, and then those in keeping the books, such as missing cash.
- A gap is refused on the first line that has its earlier date. A date in a comment, a title, a
  description or a remark neither makes a gap nor bridges one.
