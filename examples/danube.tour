# A short tour from Moravia into Hungary.
tour Moravia to the Danube
coin 0.50

rider Anna
rider Bram
rider Jan de Vries: cash
rider Zoë: joins 2027-06-03

2027-06-01 Anna exchanges 50 EUR for 1210 CZK
2027-06-01 Anna pays 940 CZK in cash: Lunch in Mikulov
  extra 130 for Bram, Jan de Vries: Beer
2027-06-02 Anna exchanges 40 EUR for 935 CZK
2027-06-02 Anna pays 450 CZK in cash: New chain
  shared by Jan de Vries
2027-06-02 Bram pays 2400 CZK by card for 99.17 EUR: Guesthouse

2027-06-03 Anna exchanges 600 CZK for 9100 HUF
2027-06-03 Anna hands 5000 HUF to Zoë
2027-06-03 Zoë pays 4800 HUF in cash: Ferry
2027-06-04 Zoë pays 86.40 EUR: Farewell dinner
  without Bram
