// These tests run the real main on a simulated machine.
import tasks
import server/scenarios { CommandResult, run_command, start_command }
import ./reading/helpers { left_behind }

// Runs a test's commands on a machine that has this text in the file `tour`.
fn with_tour(text: Str, scene: fn()) {
  scenarios.run(main, autostart: false, files: [("tour", text)], scene)
}

// A run that prints the report's heading, and then these sections.
fn report_with(sections: Str, title: Str = "Tour kitty") -> CommandResult {
  heading = "{title}\nAmounts are in euros, unless they name a currency.\n"
  CommandResult { stdout: "{heading}\n{sections}" }
}

fn refusal(exit_code: u8, message: Str) -> CommandResult {
  CommandResult { exit_code, stderr: "kitty: {message}\n" }
}

const day_trip = """
  tour Texel
  rider Anna
  rider Bram
  rider Carla: cash
  2027-06-01 Anna pays 100 EUR: Lunch
  2027-06-01 Bram pays 7.01 EUR: Ferry
    without Anna
  """

const readme: Str = embed "../README.md"
const example: Str = embed "../examples/danube.tour"
const example_report: Str = embed "../examples/danube.report"

const lunch_for_three = "rider Anna\nrider Bram\nrider Els\n2027-06-01 Anna pays 90 EUR: Lunch\n"
const crowns_for_two = "rider Anna\nrider Bram\n2027-06-01 Anna exchanges 100 EUR for 2400 CZK\n"

// --- The report ---

test "a day trip is settled" with scenarios {
  expected = """
    Balances (below zero: owes money)
      Rider     Exact   Final  Step
      Anna    66.6667   66.68  0.05
      Bram   -29.8283  -29.83  0.01
      Carla  -36.8383  -36.85  0.05

    Repayments
      Bram pays Anna   29.83  by bank
      Carla pays Anna  36.85  in cash

    """
  with_tour(day_trip, () => {
    expect run_command("tour --summary") == report_with(expected, title: "Texel")
  })
}

// README.md fences just three blocks: a tour, a command, and what that prints.
test "README.md's example runs as shown" with scenarios {
  pieces = readme.split_text("```\n")
  [_, text, _, command, _, printed, _] = pieces else panic("README.md has three fenced blocks")
  arguments = command.trim().strip_prefix("out/kitty ") else panic("the command runs kitty")
  scenarios.run(main, autostart: false, files: [("moravia.tour", text)], () => {
    expect run_command(arguments) == CommandResult { stdout: printed }
  })
}

test "the example's whole report" with scenarios {
  with_tour(example, () => {
    expect run_command("tour") == CommandResult { stdout: example_report }
  })
}

test "a rider's statement has only what they paid and shared" with scenarios {
  expected = """
    Statement for Bram
      2027-06-01  Lunch: 1/3 of 100.00 EUR     -33.3333
      2027-06-01  Ferry: you paid 7.01 EUR       7.0100
      2027-06-01  Ferry: 1/2 of 7.01 EUR        -3.5050
                  Exact balance                -29.8283
                  Rounding, by less than 0.01   -0.0017
                  Final balance                -29.83
      You pay Anna 29.83 by bank.

    """
  with_tour(day_trip, () => {
    expect run_command("tour --rider bram") == report_with(expected, title: "Texel")
    expect not run_command("tour --rider Anna").stdout.contains("Ferry")
    expect run_command("tour --rider Dirk") == refusal(2, "no rider is named Dirk")
    expect run_command("tour --rider Bram --summary").exit_code == 2
  })
}

test "a tour with no receipts needs no repayments" with scenarios {
  with_tour("rider Anna", () => {
    expect run_command("tour").stdout.ends_with("\nNo repayments are needed.\n")
  })
}

// --- The command line and the output ---

test "a missing file or a wrong command line exits with 2" with scenarios {
  with_tour(day_trip, () => {
    expect run_command("x") == refusal(2, "\"x\": no such file or folder")
    expect run_command("").exit_code == 2
    expect run_command("--help").stdout.contains("usage")
  })
}

test "the help lists the options" with scenarios {
  expected = """
    usage: kitty [options] TOUR
    Settles a cycling tour's shared costs, and ends with a short list of repayments.
      TOUR          the tour file
      --summary     print only the balances and the repayments
      --rider NAME  print only this rider's statement
      -h, --help

    """
  with_tour(day_trip, () => {
    expect run_command(each("--help", "-h", "tour --help")) == CommandResult { stdout: expected }
  })
}

test "a reader that goes away ends the tool with 141" with scenarios {
  with_tour(day_trip, () => {
    process = start_command(each("tour", "--help"))
    process.close_output()
    expect process.wait_for_exit(1m) == 141
  })
}

// --- Mistakes, and which is named first ---

test "a mistake in the tour is reported with its line, and nothing is printed" with scenarios {
  with_tour("{day_trip}\n2027-06-02 Anna pays 5 EUR: Tea\nwithout Anna, Bram, Carla", () => {
    expect run_command("tour") == refusal(1, "line 8: nobody is left to share this receipt")
  })
}

test "a mistake in a rider's line is named before one in a wish or an entry" with scenarios {
  text = """
    rider Anna
    2027-06-31 Anna pays 10 EUR: Lunch
    rider Gijs: repays Piet
    rider Zoë: joins 2027-06-03, leaves 2027-06-02
    """
  with_tour(text, () => {
    expect run_command("tour") == refusal(1, "line 4: Zoë leaves before joining")
  })
}

test "of two entries that can't be posted, the earlier by date is named" with scenarios {
  text = """
    rider Anna
    rider Bram
    2027-06-02 Anna pays 90 CZK in cash: Ferry
    2027-06-01 Anna pays 10 EUR: Lunch
      extra 6 for Anna: Wine
      extra 4.01 for Bram: Beer
    """
  with_tour(text, () => {
    expect run_command("tour") == refusal(1, "line 4: the extras add up to more than the receipt")
  })
}

// Changes each byte of the example in turn, or cuts it off there.
test "a damaged tour gives a report or names a line" {
  var input = copy example.bytes
  index = each(0..example.size)
  change = each("", "9", " ", ":", ",", "\n")
  if change.is_empty() { input.truncate(index) } else { input[index] = change[0] }
  text = input.utf8_lossy()
  tasks.isolated(limits: tasks.Limits { cpu: :total(1s), memory: 1 << 28 }, () => {
    tour = tour_file.parse(text) catch problem {
      expect 1 <= problem.line <= max(text.lines().size, 1)
      return
    }

    closed = books.close(tour) catch Problem(problem) {
      expect tour.entries.any(entry => entry.line == problem.line)
      return
    }

    expect report.full(tour, closed).contains("Balances")
  })
}

// --- Names ---

test "a Turkish name matches itself in capitals and in lower case" with scenarios {
  text = """
    rider Yıldız
    rider İpek
    rider Gijs: repays YILDIZ
    2027-06-01 YILDIZ pays 30 EUR: Lunch
      without ipek
    """
  expected = """
    Balances (below zero: owes money)
      Rider      Exact   Final  Step
      Yıldız   15.0000   15.00  0.01
      İpek      0.0000    0.00  0.01
      Gijs    -15.0000  -15.00  0.01

    Repayments
      Gijs pays Yıldız  15.00  by bank

    """
  with_tour(text, () => {
    expect run_command("tour --summary") == report_with(expected)

    name = each("YILDIZ", "Yildiz")
    expect run_command("tour --rider {name}").stdout.contains("Statement for Yıldız\n")
    scenarios.write_file("twice", "{text}\nrider {name}")
    expect run_command("twice") == refusal(1, "line 6: there's already a rider named {name}")
  })
}

test "a name without its accent is unknown to --rider" with scenarios {
  text = """
    rider Anna
    rider Zoë
    2027-06-01 Anna pays 10 EUR: Lunch
    """
  with_tour(text, () => {
    expect run_command("tour --rider Zoe") == refusal(2, "no rider is named Zoe")
  })
}

test "a comment after a rider's name is refused" with scenarios {
  with_tour("rider Anna\nrider Cas # cancelled\n2027-06-01 Anna pays 30 EUR: Lunch\n", () => {
    expect run_command("tour --summary")
      == refusal(1, "line 2: a name can't have '#': a comment needs its own line")
  })
}

// --- Comments ---

test "a line that's left under a struck-out entry is refused" with scenarios {
  (lines, refused, struck_out) = each(
    ("# 2027-06-01 Anna pays 25 EUR: New chain\n  shared by Bram\n", 6, 5),
    ("# 2027-06-02 Bram pays 30 EUR: Ferry\n#  extra 6 for Anna: Trailer\n  without Els\n", 7, 5),
    ("# 2027-06-01 Bram hands 10 EUR to Anna\n  without Els\n", 6, 5),
    (
      """
          extra 6 for Els: Cake
          ##2027-06-01\tKees pays ?? EUR: Dinner

        # lost the receipt
        rider Femke
          extra 12 for Bram: Wine
        """,
      10,
      6,
    ),
  )
  message = "line {left_behind(refused, struck_out)}"
  with_tour("{lunch_for_three}{lines}", () => {
    expect run_command("tour --summary") == refusal(1, message)
  })
}

test "a line that's left under a struck-out sale is refused" with scenarios {
  lines = """
    2027-06-01 Anna pays 600 CZK in cash: Lunch
    # 2027-06-02 Anna sells 1800 CZK for 60 EUR
      without Bram
    """
  message = "line {left_behind(6, 5)}"
  with_tour("{crowns_for_two}{lines}", () => {
    expect run_command("tour --summary") == refusal(1, message)
  })
}

test "a receipt that's wholly commented out is ignored, like old wording above one" with scenarios {
  text = """
    rider Anna
    rider Bram
    rider Els
    # 2027-06-01 Anna pays 80 EUR: Lunch
    2027-06-01 Anna pays 90 EUR: Lunch
      without Els
    # 2027-06-01 Anna pays 25 EUR: New chain
    #  shared by Bram
    2027-06-02 Anna pays 20 EUR: Ferry
      shared by Els
    """
  expected = """
    Balances (below zero: owes money)
      Rider     Exact   Final  Step
      Anna    65.0000   65.00  0.01
      Bram   -45.0000  -45.00  0.01
      Els    -20.0000  -20.00  0.01

    Repayments
      Bram pays Anna  45.00  by bank
      Els pays Anna   20.00  by bank

    """
  with_tour(text, () => {
    expect run_command("tour --summary") == report_with(expected)
  })
}

test "other comments may stand between a receipt and its lines" with scenarios {
  lines = """
    # 2027-06-01 Vienna: Bram pays tomorrow
    # Els pays for her own cake
    #  extra 6 for Els: Cake
      extra 12 for Bram: Wine
    """
  expected = """
    Balances (below zero: owes money)
      Rider     Exact   Final  Step
      Anna    64.0000   64.00  0.01
      Bram   -38.0000  -38.00  0.01
      Els    -26.0000  -26.00  0.01

    Repayments
      Bram pays Anna  38.00  by bank
      Els pays Anna   26.00  by bank

    """
  with_tour("{lunch_for_three}{lines}", () => {
    expect run_command("tour --summary") == report_with(expected)
  })
}

// --- Free text and dates ---

test "sharers who are named after a colon are refused" with scenarios {
  sale = """
    rider Anna
    rider Bram
    rider Els
    2027-06-01 Anna exchanges 200 EUR for 5000 CZK
    2027-06-01 Anna pays 3000 CZK in cash: Lunch
    2027-06-03 Anna sells 2000 CZK for 50 EUR: without Els
    """
  receipt = """
    rider Anna
    2027-06-01 Anna pays 30 EUR: New chain (Shared by jan de vries)
    rider Jan de Vries
    """
  (text, line, words) = each((sale, 6, "without Els"), (receipt, 2, "shared by Jan de Vries"))
  message =
    "line {line}: '{words}' doesn't count after a colon: reword it, or put it on its own line"
  with_tour(text, () => { expect run_command("tour --summary") == refusal(1, message) })
}

test "a mistyped year is refused, even before the cash that it leaves missing" with scenarios {
  (lines, dates) = each(
    (
      "rider Zoë: joins 2027-06-02\n2026-06-03 Anna pays 300 EUR: Hotel\n",
      "2026-06-03 and the next date, 2027-06-02",
    ),
    (
      "2027-06-01 Anna exchanges 40 EUR for 1000 CZK\n2026-08-04 Anna pays 500 CZK in cash: Lunch\n",
      "2026-08-04 and the next date, 2027-06-01",
    ),
  )
  message = "line 4: more than 300 days pass between {dates} (line 3): check both years, or give an older deposit a later date"
  with_tour("rider Anna\nrider Bram\n{lines}", () => {
    expect run_command("tour --summary") == refusal(1, message)
  })
}

test "a deposit 300 days ahead is settled, and so are texts that name no rider" with scenarios {
  text = """
    rider Anna
    rider Bram
    rider Els
    # 2025-06-01 was our first tour
    2026-08-05 Anna pays 90 EUR: Deposit for room #4
    2027-06-01 Anna pays 9 EUR: Coffee without milk
    2027-06-02 Anna pays 21 EUR: Ferry without Elsa
    """
  expected = """
    Balances (below zero: owes money)
      Rider     Exact   Final  Step
      Anna    80.0000   80.00  0.01
      Bram   -40.0000  -40.00  0.01
      Els    -40.0000  -40.00  0.01

    Repayments
      Bram pays Anna  40.00  by bank
      Els pays Anna   40.00  by bank

    """
  with_tour(text, () => {
    expect run_command("tour --summary") == report_with(expected)
  })
}

// --- Foreign cash ---

test "a rider who is named shares a receipt in dinars before she joins" with scenarios {
  text = """
    rider Anna
    rider Bram
    rider Zoë: joins 2027-06-03
    2027-06-01 Anna exchanges 30 EUR for 100 TND
    2027-06-01 Anna pays 12,345 tnd in cash: Museum tickets
      shared by Bram, Zoë
    """
  expected = """
    Statement for Zoë
      2027-06-01  Museum tickets: 1/2 of 12.345 TND  -1.8518
                  Exact balance                      -1.8518
                  Rounding, by less than 0.01         0.0018
                  Final balance                      -1.85
      You pay Anna 1.85 by bank.

    """
  with_tour(text, () => {
    expect run_command("tour --rider Zoë") == report_with(expected)
  })
}

test "a loan of foreign cash that's handed back can leave a debt" with scenarios {
  text = """
    rider Anna
    rider Bram
    2027-06-01 Anna exchanges 40 EUR for 1000 CZK
    2027-06-01 Bram exchanges 50 EUR for 1000 CZK
    2027-06-02 Anna hands 1000 CZK to Bram
    2027-06-02 Bram hands 1000 CZK to Anna
    """
  expected = """
    Statement for Anna
      2027-06-02  You handed 1000.00 CZK to Bram   40.0000
      2027-06-02  Bram handed you 1000.00 CZK     -50.0000
                  Exact balance                   -10.0000
                  Rounding, by less than 0.01       0.0000
                  Final balance                   -10.00
      You pay Bram 10.00 by bank.
      You keep 1000.00 CZK from the exchange on line 4, worth 50.0000.

    """
  with_tour(text, () => {
    expect run_command("tour --rider Anna") == report_with(expected)
  })
}

// --- Sales ---

test "a sale's whole report" with scenarios {
  text = """
    rider Anna
    rider Bram
    rider Zoë: joins 2027-06-02
    2027-06-01 Anna exchanges 100 EUR for 2400 CZK
    2027-06-01 Anna pays 240 CZK in cash: Coffee
    2027-06-02 Anna pays 360 CZK in cash: Ferry
    2027-06-03 Anna sells 1800 CZK for 60 EUR: At the station
    """
  expected = """
    Journal
      Line  Date        Entry                                                         Cost
         4  2027-06-01  Anna exchanges 100.00 EUR for 2400.00 CZK                 100.0000
         5  2027-06-01  Anna pays 240.00 CZK: Coffee                               10.0000
                          240.00 CZK from the exchange on line 4, worth 10.0000
         6  2027-06-02  Anna pays 360.00 CZK: Ferry                                15.0000
                          360.00 CZK from the exchange on line 4, worth 15.0000
         7  2027-06-03  Anna sells 1800.00 CZK for 60.00 EUR                       75.0000
                          1800.00 CZK from the exchange on line 4, worth 75.0000

    Statement for Anna
      2027-06-01  Coffee: you paid 240.00 CZK               10.0000
      2027-06-01  Coffee: 1/2 of 240.00 CZK                 -5.0000
      2027-06-02  Ferry: you paid 360.00 CZK                15.0000
      2027-06-02  Ferry: 1/3 of 360.00 CZK                  -5.0000
      2027-06-03  You sold 1800.00 CZK for 60.00 EUR        15.0000
      2027-06-03  Loss on 1800.00 CZK sold by Anna: 40.00%  -6.0000
                  Exact balance                             24.0000
                  Rounding, by less than 0.01                0.0000
                  Final balance                             24.00
      Bram pays you 16.00 by bank.
      Zoë pays you 8.00 by bank.

    Statement for Bram
      2027-06-01  Coffee: 1/2 of 240.00 CZK                  -5.0000
      2027-06-02  Ferry: 1/3 of 360.00 CZK                   -5.0000
      2027-06-03  Loss on 1800.00 CZK sold by Anna: 40.00%   -6.0000
                  Exact balance                             -16.0000
                  Rounding, by less than 0.01                 0.0000
                  Final balance                             -16.00
      You pay Anna 16.00 by bank.

    Statement for Zoë
      2027-06-02  Ferry: 1/3 of 360.00 CZK                  -5.0000
      2027-06-03  Loss on 1800.00 CZK sold by Anna: 20.00%  -3.0000
                  Exact balance                             -8.0000
                  Rounding, by less than 0.01                0.0000
                  Final balance                             -8.00
      You pay Anna 8.00 by bank.

    Balances (below zero: owes money)
      Rider     Exact   Final  Step
      Anna    24.0000   24.00  0.01
      Bram   -16.0000  -16.00  0.01
      Zoë     -8.0000   -8.00  0.01

    Repayments
      Bram pays Anna  16.00  by bank
      Zoë pays Anna    8.00  by bank

    """
  with_tour(text, () => { expect run_command("tour") == report_with(expected) })
}

test "a statement shows a rider's own sales, and their part of any loss or gain" with scenarios {
  text = """
    rider Anna
    rider Bram
    2027-06-01 Anna exchanges 100 EUR for 2500 CZK
    2027-06-02 Anna sells 1000 CZK for 40 EUR
      shared by Anna, Bram
    2027-06-03 Anna sells 1400 CZK for 57 EUR
      shared by Anna, Bram
    2027-06-04 Anna sells 65 CZK for 2 EUR
      shared by Bram
    2027-06-05 Anna sells 35 CZK for nothing
      shared by Anna
    """
  expected = """
    Statement for Anna
      2027-06-02  You sold 1000.00 CZK for 40.00 EUR         0.0000
      2027-06-03  You sold 1400.00 CZK for 57.00 EUR        -1.0000
      2027-06-03  Gain on 1400.00 CZK sold by Anna: 50.00%   0.5000
      2027-06-04  You sold 65.00 CZK for 2.00 EUR            0.6000
      2027-06-05  You sold 35.00 CZK for nothing             1.4000
      2027-06-05  Loss on 35.00 CZK sold by Anna: 100.00%   -1.4000
                  Exact balance                              0.1000
                  Rounding, by less than 0.01                0.0000
                  Final balance                              0.10
      Bram pays you 0.10 by bank.

    """
  with_tour(text, () => {
    expect run_command("tour --rider Anna") == report_with(expected)
  })
}

test "a seller who shared nothing repays a gain" with scenarios {
  text = """
    rider Anna
    rider Bram
    rider Gijs
    2027-06-01 Gijs exchanges 100 EUR for 2500 CZK
    2027-06-02 Gijs sells 2500 CZK for 104 EUR
      shared by Anna, Bram
    """
  expected = """
    Balances (below zero: owes money)
      Rider    Exact  Final  Step
      Anna    2.0000   2.00  0.01
      Bram    2.0000   2.00  0.01
      Gijs   -4.0000  -4.00  0.01

    Repayments
      Gijs pays Anna  2.00  by bank
      Gijs pays Bram  2.00  by bank

    """
  with_tour(text, () => {
    expect run_command("tour --summary") == report_with(expected)
  })
}

test "a rider who has left bears a sale, and one who has used nothing yet doesn't" with scenarios {
  text = """
    rider Anna
    rider Bram
    rider Els: leaves 2027-06-01
    rider Zoë: joins 2027-06-03
    2027-06-01 Anna exchanges 200 EUR for 5000 CZK
    2027-06-01 Anna hands 1000 CZK to Bram
    2027-06-01 Bram pays 900 CZK in cash: Lunch
      extra 300 for Els: Wine
    2027-06-02 Anna pays 2000 CZK by card for 82 EUR: Hotel
    2027-06-03 Anna sells 3000 CZK for 100 EUR
    2027-06-03 Anna pays 300 CZK in cash: Ferry
    2027-06-02 Anna pays 100 CZK in cash: Coffee
    """
  expected = """
    Balances (below zero: owes money)
      Rider     Exact   Final  Step
      Anna    98.0000   98.00  0.01
      Bram   -64.0000  -64.00  0.01
      Els    -30.0000  -30.00  0.01
      Zoë     -4.0000   -4.00  0.01

    Repayments
      Bram pays Anna  64.00  by bank
      Els pays Anna   30.00  by bank
      Zoë pays Anna    4.00  by bank

    """
  with_tour(text, () => {
    expect run_command("tour --summary") == report_with(expected)
  })
}

test "a gain on cash from several exchanges is shared by use" with scenarios {
  text = """
    rider Anna
    rider Bram
    2027-06-01 Anna exchanges 40 EUR for 1000 CZK
    2027-06-01 Anna exchanges 1000 CZK for 16000 HUF
    2027-06-01 Anna exchanges 30 EUR for 10000 HUF
    2027-06-02 Anna pays 6000 HUF in cash: Lunch
      extra 2000 for Bram: Beer
    2027-06-03 Anna sells 15000 HUF for 43 EUR
    """
  expected = """
    Statement for Anna
      2027-06-02  Lunch: you paid 6000.00 HUF                15.0000
      2027-06-02  Lunch: 1/2 of 4000.00 HUF                  -5.0000
      2027-06-03  You sold 15000.00 HUF for 43.00 EUR        -3.0000
      2027-06-03  Gain on 15000.00 HUF sold by Anna: 33.33%   1.0000
                  Exact balance                               8.0000
                  Rounding, by less than 0.01                 0.0000
                  Final balance                               8.00
      Bram pays you 8.00 by bank.
      You keep 5000.00 HUF from the exchange on line 5, worth 15.0000.

    """
  with_tour(text, () => {
    expect run_command("tour --rider Anna") == report_with(expected)
  })
}

test "coins that are sold for nothing are borne by the users who aren't left out" with scenarios {
  text = """
    coin 0.50
    rider Anna
    rider Bram
    rider Els: cash
    2027-06-01 Anna exchanges 50 EUR for 1200 CZK
    2027-06-01 Anna pays 1130 CZK in cash: Lunch
      extra 230 for Els: Cake
    2027-06-02 Anna sells 70 CZK for nothing
      without Bram
    """
  expected = """
    Balances (below zero: owes money)
      Rider     Exact   Final  Step
      Anna    36.4458   36.50  0.50
      Bram   -12.5000  -12.50  0.01
      Els    -23.9458  -24.00  0.50

    Repayments
      Bram pays Anna  12.50  by bank
      Els pays Anna   24.00  in cash

    """
  with_tour(text, () => {
    expect run_command("tour --summary") == report_with(expected)
  })
}

test "a sale with no bearer is refused, even if nothing is lost" with scenarios {
  lines = """
    2027-06-01 Anna pays 480 CZK by card for 20 EUR: Lunch
    2027-06-01 Anna hands 1200 CZK to Bram
    2027-06-02 Bram sells 1200 CZK for 50 EUR
    """
  message = "line 6: nobody is left to bear this sale: name its bearers with 'shared by', or write 'exchanges' to leave it to the seller"
  with_tour("{crowns_for_two}{lines}", () => {
    expect run_command("tour --summary") == refusal(1, message)
  })
}

test "sold cash can't be spent again" with scenarios {
  lines = """
    2027-06-01 Anna pays 600 CZK in cash: Lunch
    2027-06-02 Anna sells 1800 CZK for 60 EUR
    2027-06-03 Anna pays 50 CZK in cash: Coffee
    """
  message = "line 6: Anna needs 50.00 CZK in cash, but has 0.00 CZK by then: is an exchange missing, or listed too late?"
  with_tour("{crowns_for_two}{lines}", () => {
    expect run_command("tour --summary") == refusal(1, message)
  })
}

// --- Rounding and payment steps ---

test "a tie in rounding favors the riders who are listed first" with scenarios {
  text = """
    rider Els
    rider Bram
    rider Anna
    2027-06-01 Anna pays 10 EUR: Ferry
    """
  expected = """
    Balances (below zero: owes money)
      Rider    Exact  Final  Step
      Els    -3.3333  -3.33  0.01
      Bram   -3.3333  -3.33  0.01
      Anna    6.6667   6.66  0.01

    Repayments
      Els pays Anna   3.33  by bank
      Bram pays Anna  3.33  by bank

    """
  with_tour(text, () => {
    expect run_command("tour --summary") == report_with(expected)
  })
}

test "a bank rider who is repaid both in cash and by bank has the coin as her step" with scenarios {
  text = """
    # Comments have a line to themselves.
    tour Moravia
    coin 0.50

    rider Anna
    rider Jan de Vries: cash
    rider Zoë: joins 2027-06-02, leaves 2027-06-05

    2027-06-01 Anna exchanges 50 EUR for 1210 CZK
    2027-06-01 Anna pays 940 CZK in cash: Lunch
      extra 130 for Jan de Vries: Beer
    2027-06-02 Anna hands 200 CZK to Zoë
    2027-06-02 Zoë pays 2400 CZK by card for 99.17 EUR: Guesthouse
      shared by Anna, Zoë
    2027-06-03 Jan de Vries pays 12,60 EUR: Ferry
      without Anna
    """
  expected = """
    Balances (below zero: owes money)
      Rider            Exact   Final  Step
      Anna          -19.2131  -19.22  0.01
      Jan de Vries  -15.8074  -16.00  0.50
      Zoë            35.0205   35.22  0.50

    Repayments
      Anna pays Zoë          19.22  by bank
      Jan de Vries pays Zoë  16.00  in cash

    """
  with_tour(text, () => {
    expect run_command("tour --summary") == report_with(expected, title: "Moravia")
  })
}

test "a cash rider who is even has the coin as his step" with scenarios {
  text = """
    coin 0.50
    rider Anna
    rider Henk: cash
    2027-06-01 Anna pays 12 EUR: Lunch
    2027-06-02 Henk pays 12 EUR: Ferry
    """
  expected = """
    Balances (below zero: owes money)
      Rider   Exact  Final  Step
      Anna   0.0000   0.00  0.01
      Henk   0.0000   0.00  0.50

    No repayments are needed.

    """
  with_tour(text, () => {
    expect run_command("tour --summary") == report_with(expected)
    expect run_command("tour --rider Henk").stdout.contains("Rounding, by less than 0.50 ")
  })
}

// --- Wishes ---

test "a rider repays the one they name, in one transfer" with scenarios {
  text = """
    rider Anna
    rider Bram
    rider Els
    rider Gijs: repays Anna
    2027-06-01 Anna pays 100 EUR: Dinner
    2027-06-02 Els pays 80 EUR: Lunch
    """
  expected = """
    Balances (below zero: owes money)
      Rider     Exact   Final  Step
      Anna    55.0000   55.00  0.01
      Bram   -45.0000  -45.00  0.01
      Els     35.0000   35.00  0.01
      Gijs   -45.0000  -45.00  0.01

    Repayments
      Bram pays Anna  10.00  by bank
      Bram pays Els   35.00  by bank
      Gijs pays Anna  45.00  by bank

    """
  statement = """
    Statement for Gijs
      2027-06-01  Dinner: 1/4 of 100.00 EUR    -25.0000
      2027-06-02  Lunch: 1/4 of 80.00 EUR      -20.0000
                  Exact balance                -45.0000
                  Rounding, by less than 0.01    0.0000
                  Final balance                -45.00
      You pay Anna 45.00 by bank.

    """
  with_tour(text, () => {
    expect run_command("tour --summary") == report_with(expected)
    expect run_command("tour --rider Gijs") == report_with(statement)
    expect run_command("tour --rider Anna").stdout.contains("  Gijs pays you 45.00 by bank.\n")
  })
}

test "several riders repay one who is listed last" with scenarios {
  text = """
    rider Anna
    rider Bram
    rider Gijs: repays jan  de VRIES, leaves 2027-06-01
    rider Zoë: joins 2027-06-02, repays Jan de Vries
    2027-06-01 Anna pays 80 EUR: Lunch
    2027-06-02 Jan de Vries pays 2400 CZK by card for 99.16 EUR: Dinner
    rider Jan de Vries
    """
  expected = """
    Balances (below zero: owes money)
      Rider            Exact   Final  Step
      Anna           35.2100   35.21  0.01
      Bram          -44.7900  -44.79  0.01
      Gijs          -20.0000  -20.00  0.01
      Zoë           -24.7900  -24.79  0.01
      Jan de Vries   54.3700   54.37  0.01

    Repayments
      Bram pays Anna          35.21  by bank
      Bram pays Jan de Vries   9.58  by bank
      Gijs pays Jan de Vries  20.00  by bank
      Zoë pays Jan de Vries   24.79  by bank

    """
  with_tour(text, () => {
    expect run_command("tour --summary") == report_with(expected)
  })
}

test "a wish changes nothing for a rider who has nothing to pay" with scenarios {
  text = """
    rider Anna
    rider Bram
    rider Els
    rider Gijs
    rider Iris: joins 2027-06-03, repays Anna
    2027-06-01 Anna pays 100 EUR: Dinner
    2027-06-02 Els pays 80 EUR: Lunch
    """
  expected = """
    Balances (below zero: owes money)
      Rider     Exact   Final  Step
      Anna    55.0000   55.00  0.01
      Bram   -45.0000  -45.00  0.01
      Els     35.0000   35.00  0.01
      Gijs   -45.0000  -45.00  0.01
      Iris     0.0000    0.00  0.01

    Repayments
      Bram pays Anna  45.00  by bank
      Gijs pays Anna  10.00  by bank
      Gijs pays Els   35.00  by bank

    """
  with_tour(text, () => {
    expect run_command("tour --summary") == report_with(expected)
  })
}

test "a wish leaves the rider's cash repayment as it is" with scenarios {
  text = """
    rider Anna
    rider Bram: repays Anna
    rider Els
    rider Gijs
    rider Henk: cash
    2027-06-01 Anna pays 100 EUR: Dinner
    2027-06-02 Els pays 90 EUR: Lunch
    2027-06-02 Henk pays 60 EUR: Ferry
    """
  expected = """
    Balances (below zero: owes money)
      Rider     Exact   Final  Step
      Anna    50.0000   50.00  0.01
      Bram   -50.0000  -50.00  0.05
      Els     40.0000   40.00  0.01
      Gijs   -50.0000  -50.00  0.01
      Henk    10.0000   10.00  0.05

    Repayments
      Bram pays Anna  40.00  by bank
      Bram pays Henk  10.00  in cash
      Gijs pays Anna  10.00  by bank
      Gijs pays Els   40.00  by bank

    """
  with_tour(text, () => {
    expect run_command("tour --summary") == report_with(expected)
  })
}

// Anna is owed 55.00 and Els 35.00. If Bram settles in cash, Anna is owed only 10.00 by bank.
test "a wish that would make a rider both receive and send is passed over" with scenarios {
  (bram, named) = each(("Bram", "Els"), ("Bram", "Bram"), ("Bram: cash", "Anna"))
  text = """
    2027-06-01 Anna pays 100 EUR: Dinner
    2027-06-02 Els pays 80 EUR: Lunch
    rider Anna
    rider {bram}
    rider Els
    rider Gijs
    """
  with_tour(text, () => {
    scenarios.write_file("wished", "{text}: repays {named}")
    expect run_command("wished") == CommandResult { stdout: run_command("tour").stdout }
  })
}

test "a wish that fits is granted after an earlier one was passed over" with scenarios {
  text = """
    rider Anna
    rider Els
    rider Bram: repays Anna
    rider Gijs: repays Anna
    rider Iris: repays Anna
    2027-06-01 Anna pays 50 EUR: Chain
      extra 30 for Bram: Tyre
      shared by Gijs
    2027-06-02 Els pays 35 EUR: Pedals
      extra 15 for Iris: Bell
      shared by Gijs
    """
  expected = """
    Balances (below zero: owes money)
      Rider     Exact   Final  Step
      Anna    50.0000   50.00  0.01
      Els     35.0000   35.00  0.01
      Bram   -30.0000  -30.00  0.01
      Gijs   -40.0000  -40.00  0.01
      Iris   -15.0000  -15.00  0.01

    Repayments
      Bram pays Anna  30.00  by bank
      Gijs pays Anna   5.00  by bank
      Gijs pays Els   35.00  by bank
      Iris pays Anna  15.00  by bank

    """
  with_tour(text, () => {
    expect run_command("tour --summary") == report_with(expected)
  })
}

test "a wish for an unknown rider, oneself or a cash rider is refused on its line" with scenarios {
  (text, message) = each(
    ("rider Anna\nrider Gijs: repays Piet\n", "line 2: no rider is named Piet"),
    ("rider Anna\nrider Gijs: repays gijs\n", "line 2: a rider can only repay someone else"),
    (
      "rider Gijs: repays Henk\nrider Henk: cash\n",
      "line 1: 'repays' is only for bank transfers, and Henk settles in cash",
    ),
  )
  with_tour(text, () => { expect run_command("tour") == refusal(1, message) })
}

// --- The largest amounts ---

test "balances of 10^15 euros are settled" with scenarios {
  text = "rider Anna\nrider Bram\n2027-06-01 Anna pays 2000000000000000 EUR: Everything\n"
  expected = """
    Balances (below zero: owes money)
      Rider                   Exact                 Final  Step
      Anna    1000000000000000.0000   1000000000000000.00  0.01
      Bram   -1000000000000000.0000  -1000000000000000.00  0.01

    Repayments
      Bram pays Anna  1000000000000000.00  by bank

    """
  with_tour(text, () => {
    expect run_command("tour --summary") == report_with(expected)
  })
}

test "a coin of 10^15 euros is settled, and so are larger sums that cancel out" with scenarios {
  text = """
    coin 1000000000000000
    rider Anna
    rider Bram: cash
    2027-06-01 Anna exchanges 90000000000000000 EUR for 90000000000000000 CZK
    2027-06-01 Anna exchanges 90000000000000000 EUR for 90000000000000000 CZK
    2027-06-01 Anna pays 90000000000000000 CZK in cash: The moon
    2027-06-02 Bram pays 88000000000000000 EUR: The way back
    """
  with_tour(text, () => {
    run = run_command(each("tour", "tour --summary", "tour --rider Bram"))
    expect run.exit_code == 0 and run.stdout.contains(" -1000000000000000.00")
  })
}

test "a balance that's too large is refused" with scenarios {
  with_tour("{day_trip}\n2027-06-02 Anna pays 90000000000000000 EUR: The moon", () => {
    expect run_command("tour") == refusal(1, "a balance is too large to settle")
  })
}
