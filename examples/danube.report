Moravia to the Danube
Amounts are in euros, unless they name a currency.

Journal
  Line  Date        Entry                                                         Cost
    10  2027-06-01  Anna exchanges 50.00 EUR for 1210.00 CZK                   50.0000
    11  2027-06-01  Anna pays 940.00 CZK: Lunch in Mikulov                     38.8430
                      940.00 CZK from the exchange on line 10, worth 38.8430
    13  2027-06-02  Anna exchanges 40.00 EUR for 935.00 CZK                    40.0000
    14  2027-06-02  Anna pays 450.00 CZK: New chain                            18.8576
                      270.00 CZK from the exchange on line 10, worth 11.1570
                      180.00 CZK from the exchange on line 13, worth 7.7005
    16  2027-06-02  Bram pays 2400.00 CZK by card: Guesthouse                  99.1700
    18  2027-06-03  Anna exchanges 600.00 CZK for 9100.00 HUF                  25.6684
                      600.00 CZK from the exchange on line 13, worth 25.6684
    19  2027-06-03  Anna hands 5000.00 HUF to Zoë                              14.1035
                      5000.00 HUF from the exchange on line 18, worth 14.1035
    20  2027-06-03  Zoë pays 4800.00 HUF: Ferry                                13.5394
                      4800.00 HUF from the exchange on line 18, worth 13.5394
    21  2027-06-04  Zoë pays 86.40 EUR: Farewell dinner                        86.4000

Statement for Anna
  2027-06-01  Lunch in Mikulov: you paid 940.00 CZK   38.8430
  2027-06-01  Lunch in Mikulov: 1/3 of 810.00 CZK    -11.1570
  2027-06-02  New chain: you paid 450.00 CZK          18.8576
  2027-06-02  Guesthouse: 1/3 of 2400.00 CZK         -33.0567
  2027-06-03  You handed 5000.00 HUF to Zoë           14.1035
  2027-06-03  Ferry: 1/4 of 4800.00 HUF               -3.3849
  2027-06-04  Farewell dinner: 1/3 of 86.40 EUR      -28.8000
              Exact balance                           -4.5945
              Rounding, by less than 0.01              0.0045
              Final balance                           -4.59
  You pay Bram 4.59 by bank.
  You keep 155.00 CZK from the exchange on line 13, worth 6.6310.
  You keep 4100.00 HUF from the exchange on line 18, worth 11.5649.

Statement for Bram
  2027-06-01  Beer: 1/2 of 130.00 CZK               -2.6860
  2027-06-01  Lunch in Mikulov: 1/3 of 810.00 CZK  -11.1570
  2027-06-02  Guesthouse: you paid 2400.00 CZK      99.1700
  2027-06-02  Guesthouse: 1/3 of 2400.00 CZK       -33.0567
  2027-06-03  Ferry: 1/4 of 4800.00 HUF             -3.3849
              Exact balance                         48.8855
              Rounding, by less than 0.50            0.2045
              Final balance                         49.09
  Jan de Vries pays you 44.50 in cash.
  Anna pays you 4.59 by bank.

Statement for Jan de Vries
  2027-06-01  Beer: 1/2 of 130.00 CZK               -2.6860
  2027-06-01  Lunch in Mikulov: 1/3 of 810.00 CZK  -11.1570
  2027-06-02  New chain: all of 450.00 CZK         -18.8576
  2027-06-02  Guesthouse: 1/3 of 2400.00 CZK       -33.0567
  2027-06-03  Ferry: 1/4 of 4800.00 HUF             -3.3849
  2027-06-04  Farewell dinner: 1/3 of 86.40 EUR    -28.8000
              Exact balance                        -97.9421
              Rounding, by less than 0.50           -0.0579
              Final balance                        -98.00
  You pay Zoë 53.50 in cash.
  You pay Bram 44.50 in cash.

Statement for Zoë
  2027-06-03  Anna handed you 5000.00 HUF          -14.1035
  2027-06-03  Ferry: you paid 4800.00 HUF           13.5394
  2027-06-03  Ferry: 1/4 of 4800.00 HUF             -3.3849
  2027-06-04  Farewell dinner: you paid 86.40 EUR   86.4000
  2027-06-04  Farewell dinner: 1/3 of 86.40 EUR    -28.8000
              Exact balance                         53.6510
              Rounding, by less than 0.50           -0.1510
              Final balance                         53.50
  Jan de Vries pays you 53.50 in cash.
  You keep 200.00 HUF from the exchange on line 18, worth 0.5641.

Balances (below zero: owes money)
  Rider            Exact   Final  Step
  Anna           -4.5945   -4.59  0.01
  Bram           48.8855   49.09  0.50
  Jan de Vries  -97.9421  -98.00  0.50
  Zoë            53.6510   53.50  0.50

Repayments
  Anna pays Bram           4.59  by bank
  Jan de Vries pays Bram  44.50  in cash
  Jan de Vries pays Zoë   53.50  in cash
