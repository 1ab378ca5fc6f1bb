# Notes

## Open questions
- **Whose "payment step" bounds a balance when cash and bank riders mix?** It can't always be the
  rider's own. If a cash rider owes a bank rider 10.02 and the coin is 0.05, the bank rider has to
  give up two cents. So the step is the coin for those who settle in cash, and for the few bank
  riders who are picked to settle with them. For everyone else it's one cent. Such a bank rider may
  handle no cash at all: with a coin of 5.00, if one cash rider owes 12.40, another is owed 10.00
  and a bank rider is owed 52.40, the bank rider gets 50.00 by bank. The alternative is to allow odd
  cents between cash and bank riders, which keeps every bank rider to the cent.
- **May rounding cost a rider who shared nothing?** They never send a repayment, but if they paid
  for others, they can get back less than they paid, by less than their step. A guide who lays out
  12.40 for a cash rider gets 10.00 if the coin is 5.00. The alternative is to round in such a
  rider's favor wherever that can be done, at the others' cost.
- **Who bears foreign cash that's left over, or changed back at a loss?** The spec doesn't say. It
  stays with the rider who holds it, since nobody shared it.

## Rules that must always hold
1. The final balances add up to exactly zero.
2. My final balance is less than one payment step from my exact one. That step is the coin for as
   few bank riders as can cover the cash riders' exact total, and a cent for the others.
3. I never pay toward an expense that I didn't share.
4. I never both send and receive a repayment.
5. The repayments settle my final balance exactly, and in whole coins if I settle in cash.
6. Foreign cash counts for what it cost at the exchange that it came from, and is spent only once,
   oldest first.
7. Commenting out a receipt's first line never changes who shares another receipt, or its extras.
   The tour is refused instead.
8. No tour is refused as too large while its coin and exact balances are within 10^15 euros.

## Other rules that a user would notice
- Cash that its payer doesn't hold by then is refused. No rate is ever guessed or borrowed.
- Euros always count at face value, and need no exchange before they're spent.
- Cash that's handed over keeps its rate, and goes behind what the receiver already holds.
- A rider who is named in `shared by` or `extra` shares even outside their dates, as for a hotel
  that's paid in advance. Anyone may pay on any date.
- A rider can have an extra without sharing the rest of the receipt. Extras may make up the whole
  total but no more, and all are priced at the receipt's average rate.
- A bill that two riders paid is entered as two receipts. There are no refunds or negative amounts:
  the guide lowers the receipt instead.
- Rounding is by largest remainder, apart for what's settled in coins and what's settled in cents.
  A tie favors the rider who is listed first.
- The bank riders who settle with cash riders are one whose balance is less than a cent from what's
  needed, or else those with the largest balances, and of equals the first listed. The last of them
  may have both cash and bank repayments, or may only absorb the cash riders' odd cents and handle
  no cash.
- Costs and exact balances are printed to four decimals, so a printed column may not quite add up.
- An amount has at most two decimals, or three in BHD, IQD, JOD, KWD, LYD, OMR and TND. So "1.200"
  is otherwise refused, and not taken for 1.20. A final balance beyond 10^16 euros is refused.
- Names match whatever their case, spacing and invisible characters. They can't have a comma, a
  colon, a date, or in lower case the word "pays", "exchanges", "hands", "cash", "joins" or
  "leaves". A `rider` line may stand anywhere in the file.
- Text after a colon on an exchange or a handover is a remark, which isn't printed.
- Lines end in LF or CR LF. Any other line break inside a line is refused, even in a comment.
- A line that a struck-out entry cuts off from its receipt is refused for that, even if it has
  another mistake in its words. With no receipt to go to, it's refused for lacking one.
- The first mistake stops the run, and no report is printed.
