# Reviews

## 2027-01-07, at 43aca9e

Two small bugs, and four cases for the owner. The first of those cases matters more than the bugs.
I found no wrong sum and no panic.

### What I tried
- 4,000 small tours with cash riders, odd coins and fractions of a cent, each with and without
  `repays`, against exact fractions. SPEC.md's rules held. All 1,945 wishes that fit were granted,
  and none changed a balance, a step or a cash repayment.
- Wishes in a circle, a cent short, and for a rider who is repaid in cash, and each refusal of one.
- Odd names, spaces, dates, amounts and encodings, the largest amount and coin, descriptions that
  look like entries, a receipt or a tour written twice, and many ways to comment out an entry.
- A tour cut off at every byte, 3,000 with words replaced, a link, a folder, a full disk, and the
  report piped back in.
- 60 riders with 6,000 receipts and 100 sales: 0.3 s. It takes 7 s if all the cash is also changed
  between two foreign currencies 3,000 times.

### Bugs, worst first
1. **A Turkish name doesn't match itself in capitals.**

       rider Yıldız
       rider Gijs: repays YILDIZ

   This should be accepted, since NOTES.md says that names match whatever their case. The program
   exits with "line 2: no rider is named YILDIZ". `İpek` and `ipek` don't match either. And with the
   riders Anna, Yıldız and YILDIZ, the third should be refused as a repeat. Instead a lunch of 30.00
   is split three ways, and she pays twice.

2. **A cash rider who is exactly even is shown with the wrong step.**

       coin 0.50
       rider Anna
       rider Henk: cash

   Henk's step should be 0.50, since rule 2 of NOTES.md makes it the coin for cash riders. The
   report gives 0.01, also if he has receipts that cancel out. No payment is affected.

### For the owner to decide
1. **Should a commented-out receipt with a mistyped date or verb count as struck out?**

       rider Anna
       rider Bram
       rider Els
       2027-06-30 Anna pays 90 EUR: Lunch
       # 2027-06-31 Anna pays 25 EUR: New chain
         shared by Bram

   This prints "Bram pays Anna 90.00" with no warning, so Bram buys everyone's lunch. A guide could
   get here by commenting out the line that the program has just refused. The same happens with
   `2027-6-1`, with `paid`, or with a word before the date, as in `# double: 2027-06-01 …`. It
   follows README.md's definition of a struck-out entry, which is the owner's, but rule 7 of NOTES.md
   says that this never happens.

2. **Should the guide be told when a wish is passed over?** NOTES.md asks about a named rider who
   isn't owed enough. But it also happens to one who is:

       rider Anna
       rider Els
       rider Gijs: repays Anna
       rider Henk: cash
       2027-06-01 Anna pays 45 EUR: Tyre
         shared by Gijs
       2027-06-01 Els pays 45 EUR: Chain
         shared by Henk

   Gijs owes 45.00 and Anna is owed 45.00, yet he's told to pay Els, with no remark. Anna was picked
   to take Henk's cash, so she's owed nothing by bank. With the first two lines swapped, he pays
   Anna. The ticket lets `repays` change no cash repayment, and allows no new wording in the report.

3. **May the cash rounding fall on a rider who shared nothing with a cash rider?** The coin is 5.00.
   Henk, who settles in cash, pays 12.60 for Anna and Els, and Cas pays 100.00 for Bram. Anna and Els
   repay exactly 6.30 each, but Bram repays 102.40, of which 15.00 goes to Henk. That's within his
   step, but he could fairly say that he pays toward an expense that he didn't share.

4. **Should a name with an invisible direction mark match?** A pasted name can have one, such as
   U+200E. NOTES.md says that names match whatever their invisible characters, and `--rider` accepts
   it. In the tour file it's refused, with "the line has a control character".

## 2027-01-07, a second look, at feaa576

No new bug, and six more cases for the owner. The code hasn't changed, so the findings above stand.

### What I tried
- 3,000 tours with three foreign currencies, handovers, extras and 3,739 sales, against a model of my
  own in exact fractions. Days and `rider` lines were mixed up, and riders had names such as `for`,
  `EUR` and `shared by`. The statements' costs, exact balances and kept cash all matched, and
  SPEC.md's rules held.
- On those tours, `--rider` and `--summary` agreed with the whole report. That report was the same as
  from 689364c, before `repays`, as the ticket requires.
- 130 spaces, controls and invisible characters, at five places in a receipt, live and commented out.
- Names that look alike, wide and right-to-left text, comments at the end of a line, odd file names,
  and repeated or malformed options. With `--rider` twice, only the last one's statement is printed.
- 60 riders with 6,000 receipts, each with its own exchange and three extras: 1.4 s with 100 sales,
  and 2.8 s with 1,000. One purse handed on 300 times, and 5,000 riders with 50 receipts, took under
  2 s each. No run needed 200 MB.

### For the owner to decide
Each of these follows README.md and NOTES.md, and each costs a rider money with no warning.

1. **Should a name with `#` be refused?**

       rider Anna
       rider Cas # cancelled
       2027-06-01 Anna pays 30 EUR: Lunch

   This prints "Cas # cancelled pays Anna 15.00". Comments have a line to themselves, so the remark
   becomes part of his name, and he shares every receipt.

2. **Should a remark be refused if it reads like an instruction?** A rider's options go after a
   colon, so a guide may well write:

       2027-06-03 Anna sells 2000 CZK for 50 EUR: without Els

   With a loss of 30.00 and three equal users, Els still bears 10.00. The remark isn't printed, so
   nobody who reads the report sees that it was ignored. A whole receipt vanishes the same way if a
   lost line break joins it to an exchange's remark. And `…: New chain, shared by Bram` is shared by
   everyone, though there the words are printed.

3. **Should the cash go to riders who need no rounding, where there are some?**

       coin 5
       rider Anna
       rider Bram
       rider Cas
       rider Els
       rider Henk: cash
       2027-06-01 Anna pays 8 EUR: Tube
         shared by Bram
       2027-06-01 Cas pays 5 EUR: Ferry
         shared by Henk
       2027-06-01 Els pays 5 EUR: Coffee
         shared by Henk

   Cas gets 3.00 for his 5.00, and Anna gets 10.00 for her 8.00, since the largest balances are
   picked. Yet Henk could give Cas and Els a coin each, and Bram could send Anna 8.00. That's exact,
   with no more repayments and no more riders dealing in coins.

4. **Should a date far from all the others be refused?** Anna and Bram ride the whole tour, and Zoë
   joins on 2027-06-02. Anna pays 300.00 for the next day's hotel, but it's typed as `2026-06-03`.
   Zoë then pays nothing toward it, and Bram pays 150.00, not 100.00.

5. **Should a rider's part of a loss be limited by what they used?** Anna exchanges 400 EUR for
   10000 CZK, but the group pays by card. The only cash receipt is Bram's coffee, of 50 CZK or 2.00.
   She sells the other 9950 CZK for 350 EUR, and Bram alone bears the loss of 48.00. `shared by` under
   the sale mends it, if the guide notices.

6. **Should a loan of foreign cash that's handed back leave a debt?**

       2027-06-01 Anna exchanges 40 EUR for 1000 CZK
       2027-06-01 Bram exchanges 50 EUR for 1000 CZK
       2027-06-02 Anna hands 1000 CZK to Bram
       2027-06-02 Bram hands 1000 CZK to Anna

   Nothing was spent, and each holds 1000 CZK again, yet this prints "Anna pays Bram 10.00". The
   oldest cash goes first, so she's taken to have bought his dearer crowns.
