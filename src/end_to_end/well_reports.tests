// The report that --well prints.
import server/scenarios
import ../main { output_of, refusal, run }
import ../testing/audits { expect_lines }
import ../testing/clerk
import ../testing/fixtures { a_payor_for_each_well, three_checks }
import ../testing/printout
import ../testing/statements { detail_file, wells_in }

test "a well's report says that it's for that well only" with scenarios {
  file = """
    C ACME       ANN        1          2026-03-25          0.00
    W B W1             2026-01 OIL  RI        1000.00    70.0000 0.01000000        700.00        700.00 Old
    W R W2             2026-01 OIL  RI       -1000.00    70.0000 0.01000000       -700.00       -700.00
    E       2
    """
  expect output_of("--well W1", file) == """
    Royalties of owner ANN from well W1 only
    ========================================

    There are no unmatched reversals for this well.

    Production month 2026-01 stands at 700.00
    -----------------------------------------
    Well W1 (Old), OIL, RI interest, from ACME
           700.00  First paid on check 1 (2026-03-25) item 1.
                   Volume 1,000.00, price 70.0000, share 0.01000000: 700.00 less 0.00 withheld.
           700.00  Current standing, never adjusted.

    Totals by production month
    --------------------------
    Month    Standing
    2026-01    700.00
    Total      700.00

    Totals by check
    ---------------
    Date        Payor  Check  Amount  This well
    2026-03-25  ACME   1        0.00     700.00
    Total                                700.00
    """
}

test "--well leaves out other wells' accounts, months and checks" with scenarios {
  expect output_of("--well 42-301-00001", a_payor_for_each_well) == """
    Royalties of owner 70412 from well 42-301-00001 only
    ====================================================

    There are no unmatched reversals for this well.

    Production month 2026-01 stands at 858.60
    -----------------------------------------
    Well 42-301-00001 (Smith 1H), OIL, RI interest, from ACME
           834.75  First paid on check 1001 (2026-03-25) item 1.
                   Volume 1,000.00, price 70.0000, share 0.01250000: 875.00 less 40.25 withheld.
           +23.85  Adjusted on check 1002 (2026-04-25) item 1.
                   Reverses the 834.75 booked on check 1001 (2026-03-25) item 1.
                   Rebooked as 858.60 on check 1002 (2026-04-25) item 2.
                       +25.00  Price rose from 70.0000 to 72.0000.
                        -1.15  Taxes and deductions rose from 40.25 to 41.40.
                                 SEVERANCE tax rose from 40.25 to 41.40.
           858.60  Current standing, made up of:
                       858.60  Booking on check 1002 (2026-04-25) item 2.
                               Volume 1,000.00, price 72.0000, share 0.01250000: 900.00 less 41.40 withheld.

    Production month 2026-02 stands at 762.01
    -----------------------------------------
    Well 42-301-00001 (Smith 1H), OIL, RI interest, from ACME
           762.01  First paid on check 1002 (2026-04-25) item 3.
                   Volume 900.00, price 71.0000, share 0.01250000: 798.75 less 36.74 withheld.
           762.01  Current standing, never adjusted.

    Totals by production month
    --------------------------
    Month    Standing
    2026-01    858.60
    2026-02    762.01
    Total    1,620.61

    Totals by check
    ---------------
    Date        Payor  Check    Amount
    2026-03-25  ACME   1001     834.75
    2026-04-25  ACME   1002     785.86
    Total                     1,620.61
    """
}

test "a check that also pays for other wells shows its amount beside the well's part"
    with scenarios {
  expect output_of("--well W2", three_checks) == """
    Royalties of owner 70412 from well W2 only
    ==========================================

    There are no unmatched reversals for this well.

    Production month 2026-01 stands at 422.50
    -----------------------------------------
    Well W2, OIL, RI interest, from ACME
           338.00  First paid on check 1001 (2026-03-25) item 2.
                   Volume 500.00, price 70.0000, share 0.01000000: 350.00 less 12.00 withheld.
           +84.50  Adjusted on check 1002 (2026-04-25) item 4.
                   Reverses the 338.00 booked on check 1001 (2026-03-25) item 2.
                   Rebooked as 422.50 on check 1003 (2026-05-25) item 1.
                       +87.50  Share rose from 0.01000000 to 0.01250000.
                        -3.00  Taxes and deductions rose from 12.00 to 15.00.
                                 GATHERING deduction rose from 12.00 to 15.00.
           422.50  Current standing, made up of:
                       422.50  Booking on check 1003 (2026-05-25) item 1.
                               Volume 500.00, price 70.0000, share 0.01250000: 437.50 less 15.00 withheld.

    Totals by production month
    --------------------------
    Month    Standing
    2026-01    422.50
    Total      422.50

    Totals by check
    ---------------
    Date        Payor  Check    Amount  This well
    2026-03-25  ACME   1001   1,005.80     338.00
    2026-04-25  ACME   1002     344.64    -338.00
    2026-05-25  ACME   1003    -245.30     422.50
    Total                                  422.50
    """
}

const one_well_many_ways = """
  C ACME       70412      1001       2026-03-25       1019.45
  W B 42-301-00001   2026-01 OIL  RI        1000.00    70.0000 0.01250000        875.00        834.75 Smith 1H
  T SEVERANCE                    40.25
  W B 42-301-00001   2026-01 GAS  RI        8000.00     3.1000 0.00500000        124.00        114.70 Smith 1H
  T SEVERANCE                     9.30
  W B 42-301-00001   2026-01 OIL  ORRI      1000.00    70.0000 0.00100000         70.00         70.00 Smith 1H
  E       3
  C NEWCO      70412      1          2026-04-25        762.01
  W B 42-301-00001   2026-02 OIL  RI         900.00    71.0000 0.01250000        798.75        762.01 Smith 1H
  T SEVERANCE                    36.74
  E       1
  C ACME       70412      1004       2026-04-25          0.00
  E       0
  C ACME       70500      1002       2026-03-25        762.01
  W B 42-301-000010  2026-01 OIL  RI         900.00    71.0000 0.01250000        798.75        762.01 Lee 10
  T SEVERANCE                    36.74
  E       1
  C ACME       70600      1003       2026-03-25         23.85
  W R 42-301-00001   2023-06 OIL  RI       -1000.00    70.0000 0.01250000       -875.00       -834.75 Smith 1H
  T SEVERANCE                   -40.25
  W B 42-301-00001   2023-06 OIL  RI        1000.00    72.0000 0.01250000        900.00        858.60 Smith 1H
  T SEVERANCE                    41.40
  E       2
  """

test "--well takes in every product, interest and payor, but no longer number" with scenarios {
  expect output_of("--well 42-301-00001", one_well_many_ways) == """
    Royalties of owner 70412 from well 42-301-00001 only
    ====================================================

    There are no unmatched reversals for this well.

    Production month 2026-01 stands at 1,019.45
    -------------------------------------------
    Well 42-301-00001 (Smith 1H), GAS, RI interest, from ACME
           114.70  First paid on check 1001 (2026-03-25) item 2.
                   Volume 8,000.00, price 3.1000, share 0.00500000: 124.00 less 9.30 withheld.
           114.70  Current standing, never adjusted.

    Well 42-301-00001 (Smith 1H), OIL, ORRI interest, from ACME
            70.00  First paid on check 1001 (2026-03-25) item 3.
                   Volume 1,000.00, price 70.0000, share 0.00100000: 70.00 less 0.00 withheld.
            70.00  Current standing, never adjusted.

    Well 42-301-00001 (Smith 1H), OIL, RI interest, from ACME
           834.75  First paid on check 1001 (2026-03-25) item 1.
                   Volume 1,000.00, price 70.0000, share 0.01250000: 875.00 less 40.25 withheld.
           834.75  Current standing, never adjusted.

    Production month 2026-02 stands at 762.01
    -----------------------------------------
    Well 42-301-00001 (Smith 1H), OIL, RI interest, from NEWCO
           762.01  First paid on check 1 (2026-04-25) item 1.
                   Volume 900.00, price 71.0000, share 0.01250000: 798.75 less 36.74 withheld.
           762.01  Current standing, never adjusted.

    Totals by production month
    --------------------------
    Month    Standing
    2026-01  1,019.45
    2026-02    762.01
    Total    1,781.46

    Totals by check
    ---------------
    Date        Payor  Check    Amount
    2026-03-25  ACME   1001   1,019.45
    2026-04-25  NEWCO  1        762.01
    Total                     1,781.46


    Royalties of owner 70600 from well 42-301-00001 only
    ====================================================

    1 unmatched reversal
    --------------------
          -834.75  Production month 2023-06, on check 1003 (2026-03-25) item 1.
                   Well 42-301-00001 (Smith 1H), OIL, RI interest, from ACME.
                   The files have no earlier booking for that month, well, product, interest and payor.

    Production month 2023-06 stands at 23.85
    ----------------------------------------
    Well 42-301-00001 (Smith 1H), OIL, RI interest, from ACME
           +23.85  Adjusted on check 1003 (2026-03-25) item 1.
                   UNMATCHED: reverses 834.75, but cancels no booking.
                   Rebooked as 858.60 on check 1003 (2026-03-25) item 2.
                       +25.00  Price rose from 70.0000 to 72.0000.
                        -1.15  Taxes and deductions rose from 40.25 to 41.40.
                                 SEVERANCE tax rose from 40.25 to 41.40.
            23.85  Current standing, made up of:
                      -834.75  UNMATCHED reversal on check 1003 (2026-03-25) item 1.
                               Volume -1,000.00, price 70.0000, share 0.01250000: -875.00 less -40.25 withheld.
                       858.60  Booking on check 1003 (2026-03-25) item 2.
                               Volume 1,000.00, price 72.0000, share 0.01250000: 900.00 less 41.40 withheld.

    Totals by production month
    --------------------------
    Month    Standing
    2023-06     23.85
    Total       23.85

    Totals by check
    ---------------
    Date        Payor  Check  Amount
    2026-03-25  ACME   1003    23.85
    Total                      23.85
    """
}

test "--well goes with --owner, and the last one counts" with scenarios {
  expect output_of("--well 42-301-00002 --owner 70600 --well 42-301-00001", one_well_many_ways)
    == """
      Royalties of owner 70600 from well 42-301-00001 only
      ====================================================

      1 unmatched reversal
      --------------------
            -834.75  Production month 2023-06, on check 1003 (2026-03-25) item 1.
                     Well 42-301-00001 (Smith 1H), OIL, RI interest, from ACME.
                     The files have no earlier booking for that month, well, product, interest and payor.

      Production month 2023-06 stands at 23.85
      ----------------------------------------
      Well 42-301-00001 (Smith 1H), OIL, RI interest, from ACME
             +23.85  Adjusted on check 1003 (2026-03-25) item 1.
                     UNMATCHED: reverses 834.75, but cancels no booking.
                     Rebooked as 858.60 on check 1003 (2026-03-25) item 2.
                         +25.00  Price rose from 70.0000 to 72.0000.
                          -1.15  Taxes and deductions rose from 40.25 to 41.40.
                                   SEVERANCE tax rose from 40.25 to 41.40.
              23.85  Current standing, made up of:
                        -834.75  UNMATCHED reversal on check 1003 (2026-03-25) item 1.
                                 Volume -1,000.00, price 70.0000, share 0.01250000: -875.00 less -40.25 withheld.
                         858.60  Booking on check 1003 (2026-03-25) item 2.
                                 Volume 1,000.00, price 72.0000, share 0.01250000: 900.00 less 41.40 withheld.

      Totals by production month
      --------------------------
      Month    Standing
      2023-06     23.85
      Total       23.85

      Totals by check
      ---------------
      Date        Payor  Check  Amount
      2026-03-25  ACME   1003    23.85
      Total                      23.85
      """
}

test "--well goes by the whole number, as it's written" with scenarios {
  well = each("4230100001", "42-301-0000", "042-301-00001", "' 42-301-00001'", "''")
  expect run("--well {well} in", [("in", a_payor_for_each_well)]) == refusal(2, "no check matches")
}

test "damage to another well's check is still refused" with scenarios {
  cut = a_payor_for_each_well.trim_suffix("E       1")
  expect run("--well 42-301-00001 a.txt", [("a.txt", cut)])
    == refusal(1, "a.txt:23: check 503 has no E line to end it")
}

test "for each well, every line that's printed is what a clerk works out" (seed: u64)
    with scenarios {
  checks = statements.make_up(seed)
  date = checks[0].date
  file = detail_file(checks)
  for well in wells_in(checks) {
    expect_lines(output_of("--well {well}", file), clerk.report(checks, well))

    // Nothing is printed if the well has no line on that day.
    expect_lines(
      run("--well {well} --date {date} in", [("in", file)]).stdout,
      clerk.explanations(checks, check => check.date == date, well),
    )
  }
}

test "a well's accounts read just as they do without --well, and no others are told" (seed: u64)
    with scenarios {
  checks = statements.make_up(seed)
  file = detail_file(checks)
  for options in ["", "--check {checks[0].number}"] {
    all = printout.accounts_in(output_of(options, file))
    for well in wells_in(checks[..1]) {
      own = all.filter(
        text => text.starts_with("Well {well},") or text.starts_with("Well {well} (")
      )
      expect not own.is_empty()
        and printout.accounts_in(output_of("{options} --well {well}", file)) == own
    }
  }
}

test "a well's report claims nothing that the owner's full report belies" (seed: u64)
    with scenarios {
  checks = statements.make_up(seed)
  file = detail_file(checks)
  full = output_of("--owner {checks[0].owner}", file)
  for well in wells_in(checks[..1]) {
    printed = output_of("--owner {checks[0].owner} --well {well}", file)
    [title, underline, ..] = printed.lines() else panic("a report has a heading")
    expect title.words().has(well) and underline == "=".repeat(title.size)

    if printed.lines().first_where(line => line.starts_with("There are no")) is some(denial) {
      covered = if denial.contains("this well") { printed } else { full }
      expect not covered.contains("UNMATCHED")
    }
  }
}
