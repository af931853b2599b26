// Whole reports, for written and made-up checks.
import random
import server/scenarios
import ../main { output_of, run }
import ../testing/audits { audit_report, expect_report }
import ../testing/drafts { Draft, checks_of }
import ../testing/fixtures { april }
import ../testing/statements { Item, Statement, detail_file }

test "owners are kept apart" with scenarios {
  other = april.replace("70412", "10001")
  files: [(Str, [u8])] = [("other", other)]
  expect run("march other", files).stdout
    == run("other", files).stdout + "\n\n" + run("march").stdout
}

test "amounts that are wider than their column are printed whole" with scenarios {
  large = Item {
    is_reversal: false,
    month: "2026-01",
    well: "W1",
    product: "OIL",
    interest: "WI",
    well_name: "",
    volume: 100_000,
    price: 9_999.9999,
    share: 1,
    value: 999_999_990,
    withheld: [],
  }

  first = Statement { payor: "ACME", owner: "ANN", number: "1", date: "2026-03-25", items: [large] }
  checks = [first, Statement { ..first, number: "2", items: [large.turned()] }]
  expect_report(output_of("", detail_file(checks)), checks)
}

test "a well has its latest booking's name in every month, for each payor" with scenarios {
  file = """
    C ACME       ANN        1          2026-03-25       1400.00
    W B W1             2026-01 OIL  RI        1000.00    70.0000 0.01000000        700.00        700.00 Old
    W B W1             2025-12 OIL  RI        1000.00    70.0000 0.01000000        700.00        700.00
    E       2
    C ACME       ANN        2          2026-04-25       -630.00
    W B W1             2026-01 OIL  RI        1100.00    70.0000 0.01000000        770.00        770.00 New
    W R W1             2026-01 OIL  RI       -1000.00    70.0000 0.01000000       -700.00       -700.00 Old
    W R W2             2026-01 OIL  RI       -1000.00    70.0000 0.01000000       -700.00       -700.00 Jones 2
    E       3
    C BIG        ANN        9          2026-05-25        700.00
    W B W1             2026-03 OIL  RI        1000.00    70.0000 0.01000000        700.00        700.00 Other
    E       1
    """
  expect output_of("", file) == """
    Royalties of owner ANN
    ======================

    1 unmatched reversal
    --------------------
          -700.00  Production month 2026-01, on check 2 (2026-04-25) item 3.
                   Well W2 (Jones 2), OIL, RI interest, from ACME.
                   The files have no earlier booking for that month, well, product, interest and payor.

    Production month 2025-12 stands at 700.00
    -----------------------------------------
    Well W1 (New), OIL, RI interest, from ACME
           700.00  First paid on check 1 (2026-03-25) item 2.
                   Volume 1,000.00, price 70.0000, share 0.01000000: 700.00 less 0.00 withheld.
           700.00  Current standing, never adjusted.

    Production month 2026-01 stands at 70.00
    ----------------------------------------
    Well W1 (New), OIL, RI interest, from ACME
           700.00  First paid on check 1 (2026-03-25) item 1.
                   Volume 1,000.00, price 70.0000, share 0.01000000: 700.00 less 0.00 withheld.
           +70.00  Adjusted on check 2 (2026-04-25) item 2.
                   Reverses the 700.00 booked on check 1 (2026-03-25) item 1.
                   Rebooked as 770.00 on check 2 (2026-04-25) item 1.
                       +70.00  Volume rose from 1,000.00 to 1,100.00.
           770.00  Current standing, made up of:
                       770.00  Booking on check 2 (2026-04-25) item 1.
                               Volume 1,100.00, price 70.0000, share 0.01000000: 770.00 less 0.00 withheld.

    Well W2 (Jones 2), OIL, RI interest, from ACME
          -700.00  Adjusted on check 2 (2026-04-25) item 3.
                   UNMATCHED: reverses 700.00, but cancels no booking.
                   Not rebooked.
                      -700.00  The unmatched reversal itself.
          -700.00  Current standing, made up of:
                      -700.00  UNMATCHED reversal on check 2 (2026-04-25) item 3.
                               Volume -1,000.00, price 70.0000, share 0.01000000: -700.00 less 0.00 withheld.

    Production month 2026-03 stands at 700.00
    -----------------------------------------
    Well W1 (Other), OIL, RI interest, from BIG
           700.00  First paid on check 9 (2026-05-25) item 1.
                   Volume 1,000.00, price 70.0000, share 0.01000000: 700.00 less 0.00 withheld.
           700.00  Current standing, never adjusted.

    Totals by production month
    --------------------------
    Month    Standing
    2025-12    700.00
    2026-01     70.00
    2026-03    700.00
    Total    1,470.00

    Totals by check
    ---------------
    Date        Payor  Check    Amount
    2026-03-25  ACME   1      1,400.00
    2026-04-25  ACME   2       -630.00
    2026-05-25  BIG    9        700.00
    Total                     1,470.00
    """
}

test "whatever the checks hold, the printed report passes an audit" (drafts: List<Draft>)
    with scenarios {
  audit_report(output_of("", detail_file(checks_of(drafts))), drafts)
}

test "for several owners and payors, every line of the report is what a clerk works out" (seed: u64)
    with scenarios {
  checks = statements.make_up(seed)

  // The check in the middle is in both files, and each pads its number in its own way.
  var rng = random.new(seed)
  middle = checks.size / 2
  a = detail_file(checks[..middle + 1])
  b = detail_file(checks[middle..].map(check => check.padded(edit rng)))
  ended = run("a b", [("a", a), ("b", b)])
  copied = checks[middle]
  expect ended.exit_code == 0
  expect ended.stderr
    == "untangle: b: check {copied.number} from {copied.payor} to {copied.owner} was already read, and is counted once\n"
  expect_report(ended.stdout, checks)
}
