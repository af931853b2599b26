// These tests run the real main on a simulated machine.
import server/scenarios { CommandResult, run_command, write_file }
import ./testing/audits { audit_explanations, expect_lines }
import ./testing/clerk
import ./testing/fixtures { a_payor_for_each_well, april, march, may, sample_report, three_checks }
import ./testing/printout
import ./testing/statements { detail_file, wells_in }

// Runs one command on a new machine, which has these files and any samples that the command names.
pub fn run(arguments: Str, files: [(Str, [u8])] = []) -> CommandResult {
  var ended = CommandResult {}
  scenarios.run(main, autostart: false, () => {
    for (name, bytes) in [("march", march), ("april", april), ("may", may)] {
      if arguments.words().has(name) { write_file(name, bytes) }
    }

    for (name, bytes) in files { write_file(name, bytes) }
    ended = run_command(arguments)
  })

  ended
}

// Expects a run on this one file to succeed, and returns what it printed but for the last newline.
pub fn output_of(options: Str, file: Str) -> Text {
  ended = run("{options} in", [("in", file)])
  expect ended == CommandResult { stdout: ended.stdout } and ended.stdout.ends_with("\n")
  ended.stdout.trim_suffix("\n")
}

pub fn refusal(exit_code: u8, message: Str) -> CommandResult {
  CommandResult { exit_code, stderr: "untangle: {message}\n" }
}

test "--owner prints that owner's report alone, going by the code as it's written" with scenarios {
  other = april.replace("70412 ", "070412")
  files: [(Str, [u8])] = [("other", other)]
  expect run("--owner 70412 march april may other", files)
    == CommandResult { stdout: sample_report.utf8_lossy() }
  expect run("--owner 070412 march other", files) == run("other", files)
  expect run("--owner 0070412 march other", files) == refusal(2, "no check matches")
  expect run("--owner 070412 --owner 70412 march other", files) == run("march")
}

test "another owner's bad file is still refused" with scenarios {
  cut = april[..april.size - 10].replace("70412", "10001")
  expect run("--owner 70412 march cut", [("cut", cut)])
    == refusal(1, "cut:1: check 1002 has no E line to end it")
}

test "a check's number may be padded, but a blank one isn't check 0" with scenarios {
  zero = march.replace("1001", "0000")
  files: [(Str, [u8])] = [("zero", zero)]
  explained = run("--check 0 zero", files)
  expect explained.stdout.starts_with("Check 0 (2026-03-25) from ACME to owner 70412\n")
  expect run("--check ' 0 00 ' zero", files) == explained
  expect run("--check '' zero", files) == refusal(2, "no check matches")
  expect run("--check ' ' zero", files) == refusal(2, "no check matches")
}

test "an impossible date is a bad command line" with scenarios {
  date = each("2026-02-29", "2026-13-01", "2026-3-25", "2026-03", "20260325", "''")
  ended = run("--date {date} march")
  expect ended.exit_code == 2 and ended.stdout == "" and ended.stderr.contains("--date")
}

test "--help gives the options" with scenarios {
  help = run("--help").stdout
  for option in ["--owner CODE", "--well NUMBER", "--check NUMBER", "--date YYYY-MM-DD"] {
    expect help.contains(option)
  }
}

const three_owners = """
  C ACME       8          5          2026-04-25        700.00
  W B W1             2026-01 OIL  RI        1000.00    70.0000 0.01000000        700.00        700.00
  E       1
  C BIG        70412      5          2026-04-25        338.00
  W B W1             2026-01 OIL  RI         500.00    70.0000 0.01000000        350.00        338.00
  D GATHERING                    12.00
  E       1
  C ACME       70412      005        2026-04-25          0.00
  E       0
  C ACME       9          5          2026-03-25        667.80
  W B W1             2026-01 OIL  RI        1000.00    70.0000 0.01000000        700.00        667.80
  T SEVERANCE                    32.20
  E       1
  C ACME       8          6          2026-04-25        667.80
  W B W1             2026-01 OIL  RI        1000.00    70.0000 0.01000000        700.00        667.80
  T SEVERANCE                    32.20
  E       1
  """

test "the checks that match every option are explained by owner, even an empty one" with scenarios {
  expect output_of("--check 5 --date 2026-04-25", three_owners) == """
    Check 5 (2026-04-25) from ACME to owner 70412
    =============================================
             0.00  Amount of the check

    There are no unmatched reversals.


    Check 5 (2026-04-25) from BIG to owner 70412
    ============================================
           338.00  First payments
           338.00  Amount of the check

    There are no unmatched reversals.

    Production month 2026-01 has 338.00 on this check
    -------------------------------------------------
    Well W1, OIL, RI interest, from BIG
           338.00  First paid on check 5 (2026-04-25) item 1.
                   Volume 500.00, price 70.0000, share 0.01000000: 350.00 less 12.00 withheld.
           338.00  Standing after this check.


    Check 5 (2026-04-25) from ACME to owner 8
    =========================================
           700.00  First payments
           700.00  Amount of the check

    There are no unmatched reversals.

    Production month 2026-01 has 700.00 on this check
    -------------------------------------------------
    Well W1, OIL, RI interest, from ACME
           700.00  First paid on check 5 (2026-04-25) item 1.
                   Volume 1,000.00, price 70.0000, share 0.01000000: 700.00 less 0.00 withheld.
           700.00  Standing after this check.
    """
}

test "--owner alone explains no check" with scenarios {
  expect output_of("--owner 8", three_owners) == """
    Royalties of owner 8
    ====================

    There are no unmatched reversals.

    Production month 2026-01 stands at 1,367.80
    -------------------------------------------
    Well W1, OIL, RI interest, from ACME
           700.00  First paid on check 5 (2026-04-25) item 1.
                   Volume 1,000.00, price 70.0000, share 0.01000000: 700.00 less 0.00 withheld.
          +667.80  Adjusted on check 6 (2026-04-25) item 1.
                   An added booking, which replaces nothing.
                   Volume 1,000.00, price 70.0000, share 0.01000000: 700.00 less 32.20 withheld.
                      +667.80  The booking was added.
         1,367.80  Current standing, made up of:
                       700.00  Booking on check 5 (2026-04-25) item 1.
                               Volume 1,000.00, price 70.0000, share 0.01000000: 700.00 less 0.00 withheld.
                       667.80  Booking on check 6 (2026-04-25) item 1.
                               Volume 1,000.00, price 70.0000, share 0.01000000: 700.00 less 32.20 withheld.

    Totals by production month
    --------------------------
    Month    Standing
    2026-01  1,367.80
    Total    1,367.80

    Totals by check
    ---------------
    Date        Payor  Check    Amount
    2026-04-25  ACME   5        700.00
    2026-04-25  ACME   6        667.80
    Total                     1,367.80
    """
}

test "nothing is explained if no check matches every option, or another is damaged" with scenarios {
  files: [(Str, [u8])] = [("in", three_owners)]
  expect run("--owner 70412 --check 6 in", files) == refusal(2, "no check matches")
  expect run("--check 6 --date 2026-03-25 in", files) == refusal(2, "no check matches")

  bad = """
    C ACME       8          5          2026-04-25        700.00
    W B W1             2026-01 OIL  RI        1000.00    70.0000 0.01000000        700.00        700.00
    E       1
    C ACME       9          5          2026-03-25        667.81
    W B W1             2026-01 OIL  RI        1000.00    70.0000 0.01000000        700.00        667.80
    T SEVERANCE                    32.20
    E       1
    """
  expect run("--owner 8 --check 5 bad", [("bad", bad)])
    == refusal(1, "bad:4: check 5 is for 667.81, but its lines add up to 667.80")
}

test "--well leaves out other wells' accounts, months and checks" with scenarios {
  expect output_of("--well 42-301-00001", a_payor_for_each_well) == """
    Royalties of owner 70412 from well 42-301-00001 only
    ====================================================

    There are no unmatched reversals for this well.

    Production month 2026-01 stands at 858.60
    -----------------------------------------
    Well 42-301-00001 (Smith 1H), OIL, RI interest, from ACME
           834.75  First paid on check 1001 (2026-03-25) item 1.
                   Volume 1,000.00, price 70.0000, share 0.01250000: 875.00 less 40.25 withheld.
           +23.85  Adjusted on check 1002 (2026-04-25) item 1.
                   Reverses the 834.75 booked on check 1001 (2026-03-25) item 1.
                   Rebooked as 858.60 on check 1002 (2026-04-25) item 2.
                       +25.00  Price rose from 70.0000 to 72.0000.
                        -1.15  Taxes and deductions rose from 40.25 to 41.40.
                                 SEVERANCE tax rose from 40.25 to 41.40.
           858.60  Current standing, made up of:
                       858.60  Booking on check 1002 (2026-04-25) item 2.
                               Volume 1,000.00, price 72.0000, share 0.01250000: 900.00 less 41.40 withheld.

    Production month 2026-02 stands at 762.01
    -----------------------------------------
    Well 42-301-00001 (Smith 1H), OIL, RI interest, from ACME
           762.01  First paid on check 1002 (2026-04-25) item 3.
                   Volume 900.00, price 71.0000, share 0.01250000: 798.75 less 36.74 withheld.
           762.01  Current standing, never adjusted.

    Totals by production month
    --------------------------
    Month    Standing
    2026-01    858.60
    2026-02    762.01
    Total    1,620.61

    Totals by check
    ---------------
    Date        Payor  Check    Amount
    2026-03-25  ACME   1001     834.75
    2026-04-25  ACME   1002     785.86
    Total                     1,620.61
    """
}

const one_well_many_ways = """
  C ACME       70412      1001       2026-03-25       1019.45
  W B 42-301-00001   2026-01 OIL  RI        1000.00    70.0000 0.01250000        875.00        834.75 Smith 1H
  T SEVERANCE                    40.25
  W B 42-301-00001   2026-01 GAS  RI        8000.00     3.1000 0.00500000        124.00        114.70 Smith 1H
  T SEVERANCE                     9.30
  W B 42-301-00001   2026-01 OIL  ORRI      1000.00    70.0000 0.00100000         70.00         70.00 Smith 1H
  E       3
  C NEWCO      70412      1          2026-04-25        762.01
  W B 42-301-00001   2026-02 OIL  RI         900.00    71.0000 0.01250000        798.75        762.01 Smith 1H
  T SEVERANCE                    36.74
  E       1
  C ACME       70412      1004       2026-04-25          0.00
  E       0
  C ACME       70500      1002       2026-03-25        762.01
  W B 42-301-000010  2026-01 OIL  RI         900.00    71.0000 0.01250000        798.75        762.01 Lee 10
  T SEVERANCE                    36.74
  E       1
  C ACME       70600      1003       2026-03-25         23.85
  W R 42-301-00001   2023-06 OIL  RI       -1000.00    70.0000 0.01250000       -875.00       -834.75 Smith 1H
  T SEVERANCE                   -40.25
  W B 42-301-00001   2023-06 OIL  RI        1000.00    72.0000 0.01250000        900.00        858.60 Smith 1H
  T SEVERANCE                    41.40
  E       2
  """

test "--well takes in every product, interest and payor, but no longer number" with scenarios {
  expect output_of("--well 42-301-00001", one_well_many_ways) == """
    Royalties of owner 70412 from well 42-301-00001 only
    ====================================================

    There are no unmatched reversals for this well.

    Production month 2026-01 stands at 1,019.45
    -------------------------------------------
    Well 42-301-00001 (Smith 1H), GAS, RI interest, from ACME
           114.70  First paid on check 1001 (2026-03-25) item 2.
                   Volume 8,000.00, price 3.1000, share 0.00500000: 124.00 less 9.30 withheld.
           114.70  Current standing, never adjusted.

    Well 42-301-00001 (Smith 1H), OIL, ORRI interest, from ACME
            70.00  First paid on check 1001 (2026-03-25) item 3.
                   Volume 1,000.00, price 70.0000, share 0.00100000: 70.00 less 0.00 withheld.
            70.00  Current standing, never adjusted.

    Well 42-301-00001 (Smith 1H), OIL, RI interest, from ACME
           834.75  First paid on check 1001 (2026-03-25) item 1.
                   Volume 1,000.00, price 70.0000, share 0.01250000: 875.00 less 40.25 withheld.
           834.75  Current standing, never adjusted.

    Production month 2026-02 stands at 762.01
    -----------------------------------------
    Well 42-301-00001 (Smith 1H), OIL, RI interest, from NEWCO
           762.01  First paid on check 1 (2026-04-25) item 1.
                   Volume 900.00, price 71.0000, share 0.01250000: 798.75 less 36.74 withheld.
           762.01  Current standing, never adjusted.

    Totals by production month
    --------------------------
    Month    Standing
    2026-01  1,019.45
    2026-02    762.01
    Total    1,781.46

    Totals by check
    ---------------
    Date        Payor  Check    Amount
    2026-03-25  ACME   1001   1,019.45
    2026-04-25  NEWCO  1        762.01
    Total                     1,781.46


    Royalties of owner 70600 from well 42-301-00001 only
    ====================================================

    1 unmatched reversal
    --------------------
          -834.75  Production month 2023-06, on check 1003 (2026-03-25) item 1.
                   Well 42-301-00001 (Smith 1H), OIL, RI interest, from ACME.
                   The files have no earlier booking for that month, well, product, interest and payor.

    Production month 2023-06 stands at 23.85
    ----------------------------------------
    Well 42-301-00001 (Smith 1H), OIL, RI interest, from ACME
           +23.85  Adjusted on check 1003 (2026-03-25) item 1.
                   UNMATCHED: reverses 834.75, but cancels no booking.
                   Rebooked as 858.60 on check 1003 (2026-03-25) item 2.
                       +25.00  Price rose from 70.0000 to 72.0000.
                        -1.15  Taxes and deductions rose from 40.25 to 41.40.
                                 SEVERANCE tax rose from 40.25 to 41.40.
            23.85  Current standing, made up of:
                      -834.75  UNMATCHED reversal on check 1003 (2026-03-25) item 1.
                               Volume -1,000.00, price 70.0000, share 0.01250000: -875.00 less -40.25 withheld.
                       858.60  Booking on check 1003 (2026-03-25) item 2.
                               Volume 1,000.00, price 72.0000, share 0.01250000: 900.00 less 41.40 withheld.

    Totals by production month
    --------------------------
    Month    Standing
    2023-06     23.85
    Total       23.85

    Totals by check
    ---------------
    Date        Payor  Check  Amount
    2026-03-25  ACME   1003    23.85
    Total                      23.85
    """
}

test "--well goes with --owner, and the last one counts" with scenarios {
  expect output_of("--well 42-301-00002 --owner 70600 --well 42-301-00001", one_well_many_ways)
    == """
      Royalties of owner 70600 from well 42-301-00001 only
      ====================================================

      1 unmatched reversal
      --------------------
            -834.75  Production month 2023-06, on check 1003 (2026-03-25) item 1.
                     Well 42-301-00001 (Smith 1H), OIL, RI interest, from ACME.
                     The files have no earlier booking for that month, well, product, interest and payor.

      Production month 2023-06 stands at 23.85
      ----------------------------------------
      Well 42-301-00001 (Smith 1H), OIL, RI interest, from ACME
             +23.85  Adjusted on check 1003 (2026-03-25) item 1.
                     UNMATCHED: reverses 834.75, but cancels no booking.
                     Rebooked as 858.60 on check 1003 (2026-03-25) item 2.
                         +25.00  Price rose from 70.0000 to 72.0000.
                          -1.15  Taxes and deductions rose from 40.25 to 41.40.
                                   SEVERANCE tax rose from 40.25 to 41.40.
              23.85  Current standing, made up of:
                        -834.75  UNMATCHED reversal on check 1003 (2026-03-25) item 1.
                                 Volume -1,000.00, price 70.0000, share 0.01250000: -875.00 less -40.25 withheld.
                         858.60  Booking on check 1003 (2026-03-25) item 2.
                                 Volume 1,000.00, price 72.0000, share 0.01250000: 900.00 less 41.40 withheld.

      Totals by production month
      --------------------------
      Month    Standing
      2023-06     23.85
      Total       23.85

      Totals by check
      ---------------
      Date        Payor  Check  Amount
      2026-03-25  ACME   1003    23.85
      Total                      23.85
      """
}

test "--well goes by the whole number, as it's written" with scenarios {
  well = each("4230100001", "42-301-0000", "042-301-00001", "' 42-301-00001'", "''")
  expect run("--well {well} in", [("in", a_payor_for_each_well)]) == refusal(2, "no check matches")
}

test "damage to another well's check is still refused" with scenarios {
  cut = a_payor_for_each_well.trim_suffix("E       1")
  expect run("--well 42-301-00001 a.txt", [("a.txt", cut)])
    == refusal(1, "a.txt:23: check 503 has no E line to end it")
}

test "a check that also pays for other wells shows its amount beside the well's part"
    with scenarios {
  expect output_of("--well W2", three_checks) == """
    Royalties of owner 70412 from well W2 only
    ==========================================

    There are no unmatched reversals for this well.

    Production month 2026-01 stands at 422.50
    -----------------------------------------
    Well W2, OIL, RI interest, from ACME
           338.00  First paid on check 1001 (2026-03-25) item 2.
                   Volume 500.00, price 70.0000, share 0.01000000: 350.00 less 12.00 withheld.
           +84.50  Adjusted on check 1002 (2026-04-25) item 4.
                   Reverses the 338.00 booked on check 1001 (2026-03-25) item 2.
                   Rebooked as 422.50 on check 1003 (2026-05-25) item 1.
                       +87.50  Share rose from 0.01000000 to 0.01250000.
                        -3.00  Taxes and deductions rose from 12.00 to 15.00.
                                 GATHERING deduction rose from 12.00 to 15.00.
           422.50  Current standing, made up of:
                       422.50  Booking on check 1003 (2026-05-25) item 1.
                               Volume 500.00, price 70.0000, share 0.01250000: 437.50 less 15.00 withheld.

    Totals by production month
    --------------------------
    Month    Standing
    2026-01    422.50
    Total      422.50

    Totals by check
    ---------------
    Date        Payor  Check    Amount  This well
    2026-03-25  ACME   1001   1,005.80     338.00
    2026-04-25  ACME   1002     344.64    -338.00
    2026-05-25  ACME   1003    -245.30     422.50
    Total                                  422.50
    """
}

test "--date with --well explains only the checks with a line for it" with scenarios {
  expect output_of("--date 2026-04-25 --well 42-301-00002", a_payor_for_each_well) == """
    Check 502 (2026-04-25) from BIGCO to owner 70412
    ================================================
          -114.70  Taken back until a later check
          -114.70  Amount of the check

    There are no unmatched reversals.

    Production month 2026-01 has -114.70 on this check
    --------------------------------------------------
    Well 42-301-00002 (Jones 2), GAS, RI interest, from BIGCO
          -114.70  Adjusted on check 502 (2026-04-25) item 1.
                   Reverses the 114.70 booked on check 501 (2026-03-25) item 2.
                   Rebooked as 143.37 on check 503 (2026-05-25) item 1.
                      -114.70  Taken back until a later check.
             0.00  Standing after this check.
    """
}

test "--check with --well explains a check that's all for that well" with scenarios {
  expect output_of("--well 42-301-00001 --check 001002", a_payor_for_each_well) == """
    Check 1002 (2026-04-25) from ACME to owner 70412
    ================================================
           762.01  First payments
           +25.00  Price changes
            -1.15  Tax and deduction changes
           785.86  Amount of the check

    There are no unmatched reversals.

    Production month 2026-01 has 23.85 on this check
    ------------------------------------------------
    Well 42-301-00001 (Smith 1H), OIL, RI interest, from ACME
           +23.85  Adjusted on check 1002 (2026-04-25) item 1.
                   Reverses the 834.75 booked on check 1001 (2026-03-25) item 1.
                   Rebooked as 858.60 on check 1002 (2026-04-25) item 2.
                       +25.00  Price rose from 70.0000 to 72.0000.
                        -1.15  Taxes and deductions rose from 40.25 to 41.40.
                                 SEVERANCE tax rose from 40.25 to 41.40.
           858.60  Standing after this check.

    Production month 2026-02 has 762.01 on this check
    -------------------------------------------------
    Well 42-301-00001 (Smith 1H), OIL, RI interest, from ACME
           762.01  First paid on check 1002 (2026-04-25) item 3.
                   Volume 900.00, price 71.0000, share 0.01250000: 798.75 less 36.74 withheld.
           762.01  Standing after this check.
    """
}

test "a check with no line for the well doesn't match" with scenarios {
  expect run("--well 42-301-00001 --check 502 in", [("in", a_payor_for_each_well)])
    == refusal(2, "no check matches")
}

test "under --well a check still adds up, and lists another well's unmatched reversal"
    with scenarios {
  expect output_of("--well W2 --check 1002", three_checks) == """
    Check 1002 (2026-04-25) from ACME to owner 70412
    ================================================
          -338.00  Taken back until a later check
           682.64  Other wells
           344.64  Amount of the check

    1 unmatched reversal
    --------------------
          -132.00  Production month 2023-06, on check 1002 (2026-04-25) item 5.
                   Well W1 (Smith 1H), OIL, RI interest, from ACME.
                   The files have no earlier booking for that month, well, product, interest and payor.

    Production month 2023-06 has 1.60 on this check
    -----------------------------------------------
             1.60  Other wells.

    Production month 2026-01 has -286.96 on this check
    --------------------------------------------------
    Well W2, OIL, RI interest, from ACME
          -338.00  Adjusted on check 1002 (2026-04-25) item 4.
                   Reverses the 338.00 booked on check 1001 (2026-03-25) item 2.
                   Rebooked as 422.50 on check 1003 (2026-05-25) item 1.
                      -338.00  Taken back until a later check.
             0.00  Standing after this check.

            51.04  Other wells.

    Production month 2026-02 has 630.00 on this check
    -------------------------------------------------
           630.00  Other wells.
    """
}

test "for each well, every line that's printed is what a clerk works out" (seed: u64)
    with scenarios {
  checks = statements.make_up(seed)
  date = checks[0].date
  file = detail_file(checks)
  for well in wells_in(checks) {
    expect_lines(output_of("--well {well}", file), clerk.report(checks, well))

    // Nothing is printed if the well has no line on that day.
    expect_lines(
      run("--well {well} --date {date} in", [("in", file)]).stdout,
      clerk.explanations(checks, check => check.date == date, well),
    )
  }
}

test "a well's explanations add up, hide no unmatched reversal and agree with its report" (
  seed: u64,
) with scenarios {
  checks = statements.make_up(seed)
  for well in wells_in(checks[..1]) {
    audit_explanations(
      checks,
      "--owner {checks[0].owner} --well {well}",
      check => check.items.any(item => item.well == well),
    )
  }
}

test "a well's accounts read just as they do without --well, and no others are told" (seed: u64)
    with scenarios {
  checks = statements.make_up(seed)
  file = detail_file(checks)
  for options in ["", "--check {checks[0].number}"] {
    all = printout.accounts_in(output_of(options, file))
    for well in wells_in(checks[..1]) {
      own = all.filter(
        text => text.starts_with("Well {well},") or text.starts_with("Well {well} (")
      )
      expect not own.is_empty()
        and printout.accounts_in(output_of("{options} --well {well}", file)) == own
    }
  }
}

test "a well's report says that it's for that well only" with scenarios {
  file = """
    C ACME       ANN        1          2026-03-25          0.00
    W B W1             2026-01 OIL  RI        1000.00    70.0000 0.01000000        700.00        700.00 Old
    W R W2             2026-01 OIL  RI       -1000.00    70.0000 0.01000000       -700.00       -700.00
    E       2
    """
  expect output_of("--well W1", file) == """
    Royalties of owner ANN from well W1 only
    ========================================

    There are no unmatched reversals for this well.

    Production month 2026-01 stands at 700.00
    -----------------------------------------
    Well W1 (Old), OIL, RI interest, from ACME
           700.00  First paid on check 1 (2026-03-25) item 1.
                   Volume 1,000.00, price 70.0000, share 0.01000000: 700.00 less 0.00 withheld.
           700.00  Current standing, never adjusted.

    Totals by production month
    --------------------------
    Month    Standing
    2026-01    700.00
    Total      700.00

    Totals by check
    ---------------
    Date        Payor  Check  Amount  This well
    2026-03-25  ACME   1        0.00     700.00
    Total                                700.00
    """
}

test "a well's report claims nothing that the owner's full report belies" (seed: u64)
    with scenarios {
  checks = statements.make_up(seed)
  file = detail_file(checks)
  full = output_of("--owner {checks[0].owner}", file)
  for well in wells_in(checks[..1]) {
    printed = output_of("--owner {checks[0].owner} --well {well}", file)
    [title, underline, ..] = printed.lines() else panic("a report has a heading")
    expect title.words().has(well) and underline == "=".repeat(title.size)

    if printed.lines().first_where(line => line.starts_with("There are no")) is some(denial) {
      covered = if denial.contains("this well") { printed } else { full }
      expect not covered.contains("UNMATCHED")
    }
  }
}
