// Which files are accepted, and how a check that comes again is counted.
import server/scenarios { CommandResult }
import ../main { refusal, run }
import ../testing/fixtures { april, march, may, sample_report }

const check_999 = """
  C ACME       ANN        999        2026-03-25        700.00
  W B W1             2026-01 OIL  RI        1000.00    70.0000 0.01000000        700.00        700.00
  E       1
  """

test "the sample files give the sample report, in any order" with scenarios {
  files = each("march april may", "may march april")
  expect run(files) == CommandResult { stdout: sample_report.utf8_lossy() }
}

test "one file may hold many checks, with Windows line ends" with scenarios {
  all = concat([may, march, april]).replace("\n", "\r\n")
  expect run("all", [("all", all)]) == CommandResult { stdout: sample_report.utf8_lossy() }
}

test "counted files can be joined, and a copy counts toward its H line" with scenarios {
  all = concat(["H       2\n", march, april, "H       2\n", april, may])
  expect run("all", [("all", all)]) == CommandResult {
    stdout: sample_report.utf8_lossy(),
    stderr: "untangle: all: check 1002 from ACME to 70412 was already read, and is counted once\n",
  }
}

test "a file may begin with a count of 0, and its check 1000 follows that day's 999"
    with scenarios {
  counted = """
    H       0
    H       1
    C ACME       ANN        1000       2026-03-25         70.00
    W R W1             2026-01 OIL  RI       -1000.00    70.0000 0.01000000       -700.00       -700.00
    W B W1             2026-01 OIL  RI        1100.00    70.0000 0.01000000        770.00        770.00
    E       2
    """
  report = """
    Royalties of owner ANN
    ======================

    There are no unmatched reversals.

    Production month 2026-01 stands at 770.00
    -----------------------------------------
    Well W1, OIL, RI interest, from ACME
           700.00  First paid on check 999 (2026-03-25) item 1.
                   Volume 1,000.00, price 70.0000, share 0.01000000: 700.00 less 0.00 withheld.
           +70.00  Adjusted on check 1000 (2026-03-25) item 1.
                   Reverses the 700.00 booked on check 999 (2026-03-25) item 1.
                   Rebooked as 770.00 on check 1000 (2026-03-25) item 2.
                       +70.00  Volume rose from 1,000.00 to 1,100.00.
           770.00  Current standing, made up of:
                       770.00  Booking on check 1000 (2026-03-25) item 2.
                               Volume 1,100.00, price 70.0000, share 0.01000000: 770.00 less 0.00 withheld.

    Totals by production month
    --------------------------
    Month    Standing
    2026-01    770.00
    Total      770.00

    Totals by check
    ---------------
    Date        Payor  Check  Amount
    2026-03-25  ACME   999    700.00
    2026-03-25  ACME   1000    70.00
    Total                     770.00
    """
  windows = "{counted}\n".replace("\n", "\r\n")
  expect run("b.txt a.txt", [("b.txt", windows), ("a.txt", check_999)])
    == CommandResult { stdout: "{report}\n" }
}

test "a check that's fed in twice counts once" with scenarios {
  expect run("march april may april") == CommandResult {
    stdout: sample_report.utf8_lossy(),
    stderr: "untangle: april: check 1002 from ACME to 70412 was already read, and is counted once\n",
  }
}

test "two versions of one check are refused" with scenarios {
  other = march.replace("2026-03-25", "2026-03-26")
  expect run("march other", [("other", other)])
    == refusal(1, "other: check 1001 from ACME to 70412 was already read, with different details")
}

test "a check that comes again with a padded number is the same check" with scenarios {
  padded = march.replace("1001 ", "01001")
  expect run("march april may copy", [("copy", padded)]) == CommandResult {
    stdout: sample_report.utf8_lossy(),
    stderr: "untangle: copy: check 1001 from ACME to 70412 was already read, and is counted once\n",
  }

  other = padded.replace("2026-03-25", "2026-03-26")
  expect run("march other", [("other", other)])
    == refusal(1, "other: check 1001 from ACME to 70412 was already read, with different details")
}

test "a bad file gives an error and no report" with scenarios {
  cut = april[..april.size - 10]
  expect run("march cut", [("cut", cut)]) == refusal(1, "cut:1: check 1002 has no E line to end it")
  expect run("march june") == refusal(2, "june: no such file or folder")
  expect run("").exit_code == 2
}

test "a file that says how many checks it has is refused with fewer or more" with scenarios {
  cut = concat(["H       3\n", march, april])
  expect run("cut", [("cut", cut)])
    == refusal(1, "cut:1: the H line counts 3 checks, but has 2 under it")

  more = concat(["H       2\n", march, april, may])
  expect run("march more", [("more", more)])
    == refusal(1, "more:1: the H line counts 2 checks, but has 3 under it")
}

test "a price without all of its places is refused" with scenarios {
  short = """
    C ACME       ANN        1000       2026-03-25         70.00
    W R W1             2026-01 OIL  RI       -1000.00      70.00 0.01000000       -700.00       -700.00
    W B W1             2026-01 OIL  RI        1100.00    70.0000 0.01000000        770.00        770.00
    E       2
    """
  expect run("a.txt b.txt", [("a.txt", check_999), ("b.txt", short)]) == refusal(
    1,
    `b.txt:2: columns 51-60: expected the price with 4 decimal places, but found "70.00"`,
  )
}
