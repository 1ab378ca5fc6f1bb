# Notes

## Open questions
- **Whose "payment step" bounds a balance when cash and bank riders mix?** It can't always be the
  rider's own. If a cash rider owes a bank rider 10.02 and the coin is 0.05, the bank rider has to
  give up two cents. So the step is the coin for those who settle in cash, and for the few bank
  riders who are picked to settle with them. For everyone else it's one cent.
- **Who bears foreign cash that's left over, or changed back at a loss?** The spec doesn't say. It
  stays with the rider who holds it, since nobody shared it.

## Rules that must always hold
1. The final balances add up to exactly zero.
2. My final balance is less than one payment step from my exact one.
3. I never pay toward an expense that I didn't share.
4. I never both send and receive a repayment.
5. The repayments settle my final balance exactly, and in whole coins if I settle in cash.
6. Foreign cash counts for what it cost at the exchange that it came from, and is spent only once.
