# Reviews

## 2027-01-07, at 43aca9e

Two small bugs, and four cases for the owner. The first of those cases matters more than the bugs.
I found no wrong sum and no panic.

### What I tried
- 4,000 small tours with cash riders, odd coins and fractions of a cent, each with and without
  `repays`, against exact fractions. SPEC.md's rules held. All 1,945 wishes that fit were granted,
  and none changed a balance, a step or a cash repayment.
- Wishes in a circle, a cent short, and for a rider who is repaid in cash, and each refusal of one.
- Odd names, spaces, dates, amounts and encodings, the largest amount and coin, descriptions that
  look like entries, a receipt or a tour written twice, and many ways to comment out an entry.
- A tour cut off at every byte, 3,000 with words replaced, a link, a folder, a full disk, and the
  report piped back in.
- 60 riders with 6,000 receipts and 100 sales: 0.3 s. It takes 7 s if all the cash is also changed
  between two foreign currencies 3,000 times.

### Bugs, worst first
1. **A Turkish name doesn't match itself in capitals.**

       rider Yıldız
       rider Gijs: repays YILDIZ

   This should be accepted, since NOTES.md says that names match whatever their case. The program
   exits with "line 2: no rider is named YILDIZ". `İpek` and `ipek` don't match either. And with the
   riders Anna, Yıldız and YILDIZ, the third should be refused as a repeat. Instead a lunch of 30.00
   is split three ways, and she pays twice.

2. **A cash rider who is exactly even is shown with the wrong step.**

       coin 0.50
       rider Anna
       rider Henk: cash

   Henk's step should be 0.50, since rule 2 of NOTES.md makes it the coin for cash riders. The
   report gives 0.01, also if he has receipts that cancel out. No payment is affected.

### For the owner to decide
1. **Should a commented-out receipt with a mistyped date or verb count as struck out?**

       rider Anna
       rider Bram
       rider Els
       2027-06-30 Anna pays 90 EUR: Lunch
       # 2027-06-31 Anna pays 25 EUR: New chain
         shared by Bram

   This prints "Bram pays Anna 90.00" with no warning, so Bram buys everyone's lunch. A guide could
   get here by commenting out the line that the program has just refused. The same happens with
   `2027-6-1`, with `paid`, or with a word before the date, as in `# double: 2027-06-01 …`. It
   follows README.md's definition of a struck-out entry, which is the owner's, but rule 7 of NOTES.md
   says that this never happens.

2. **Should the guide be told when a wish is passed over?** NOTES.md asks about a named rider who
   isn't owed enough. But it also happens to one who is:

       rider Anna
       rider Els
       rider Gijs: repays Anna
       rider Henk: cash
       2027-06-01 Anna pays 45 EUR: Tyre
         shared by Gijs
       2027-06-01 Els pays 45 EUR: Chain
         shared by Henk

   Gijs owes 45.00 and Anna is owed 45.00, yet he's told to pay Els, with no remark. Anna was picked
   to take Henk's cash, so she's owed nothing by bank. With the first two lines swapped, he pays
   Anna. The ticket lets `repays` change no cash repayment, and allows no new wording in the report.

3. **May the cash rounding fall on a rider who shared nothing with a cash rider?** The coin is 5.00.
   Henk, who settles in cash, pays 12.60 for Anna and Els, and Cas pays 100.00 for Bram. Anna and Els
   repay exactly 6.30 each, but Bram repays 102.40, of which 15.00 goes to Henk. That's within his
   step, but he could fairly say that he pays toward an expense that he didn't share.

4. **Should a name with an invisible direction mark match?** A pasted name can have one, such as
   U+200E. NOTES.md says that names match whatever their invisible characters, and `--rider` accepts
   it. In the tour file it's refused, with "the line has a control character".
