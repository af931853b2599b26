// What --check and --date print. Which checks they choose is tested in main.tests.
import server/scenarios
import ../main { output_of }
import ../testing/audits { audit_explanations, expect_lines }
import ../testing/clerk
import ../testing/fixtures { three_checks }
import ../testing/statements { Statement, detail_file }

test "--check explains a check, with a reversal that a later one rebooks" with scenarios {
  expect output_of("--check 01002", three_checks) == """
    Check 1002 (2026-04-25) from ACME to owner 70412
    ================================================
           630.00  First payments
           +70.00  Volume changes
           -14.90  Price changes
            -2.46  Tax and deduction changes
          -338.00  Taken back until a later check
           344.64  Amount of the check

    1 unmatched reversal
    --------------------
          -132.00  Production month 2023-06, on check 1002 (2026-04-25) item 5.
                   Well W1 (Smith 1H), OIL, RI interest, from ACME.
                   The files have no earlier booking for that month, well, product, interest and payor.

    Production month 2023-06 has 1.60 on this check
    -----------------------------------------------
    Well W1 (Smith 1H), OIL, RI interest, from ACME
            +1.60  Adjusted on check 1002 (2026-04-25) item 5.
                   UNMATCHED: reverses 132.00, but cancels no booking.
                   Rebooked as 133.60 on check 1002 (2026-04-25) item 6.
                        +1.60  Price rose from 66.0000 to 66.8000.
             1.60  Standing after this check.

    Production month 2026-01 has -286.96 on this check
    --------------------------------------------------
    Well W1 (Smith 1H), OIL, RI interest, from ACME
           +51.04  Adjusted on check 1002 (2026-04-25) item 2.
                   Reverses the 667.80 booked on check 1001 (2026-03-25) item 1.
                   Rebooked as 718.84 on check 1002 (2026-04-25) item 3.
                       +70.00  Volume rose from 1,000.00 to 1,100.00.
                       -16.50  Price fell from 70.0000 to 68.5000.
                        -2.46  Taxes and deductions rose from 32.20 to 34.66.
                                 SEVERANCE tax rose from 32.20 to 34.66.
           718.84  Standing after this check.

    Well W2, OIL, RI interest, from ACME
          -338.00  Adjusted on check 1002 (2026-04-25) item 4.
                   Reverses the 338.00 booked on check 1001 (2026-03-25) item 2.
                   Rebooked as 422.50 on check 1003 (2026-05-25) item 1.
                      -338.00  Taken back until a later check.
             0.00  Standing after this check.

    Production month 2026-02 has 630.00 on this check
    -------------------------------------------------
    Well W1 (Smith 1H), OIL, RI interest, from ACME
           630.00  First paid on check 1002 (2026-04-25) item 1.
                   Volume 900.00, price 70.0000, share 0.01000000: 630.00 less 0.00 withheld.
           630.00  Standing after this check.
    """
}

test "a replacement's check returns what an earlier one took back" with scenarios {
  expect output_of("--check 1003", three_checks) == """
    Check 1003 (2026-05-25) from ACME to owner 70412
    ================================================
           +87.50  Share changes
            -3.00  Tax and deduction changes
          -667.80  Unmatched reversals not rebooked
          +338.00  Returned from an earlier check
          -245.30  Amount of the check

    1 unmatched reversal
    --------------------
          -667.80  Production month 2026-01, on check 1003 (2026-05-25) item 2.
                   Well W1 (Smith 1H), OIL, RI interest, from ACME.
                   Its booking was already reversed on check 1002 (2026-04-25) item 2.

    Production month 2026-01 has -245.30 on this check
    --------------------------------------------------
    Well W1 (Smith 1H), OIL, RI interest, from ACME
          -667.80  Adjusted on check 1003 (2026-05-25) item 2.
                   UNMATCHED: reverses 667.80, but cancels no booking.
                   Not rebooked.
                      -667.80  The unmatched reversal itself.
            51.04  Standing after this check.

    Well W2, OIL, RI interest, from ACME
          +422.50  Adjusted on check 1002 (2026-04-25) item 4.
                   Reverses the 338.00 booked on check 1001 (2026-03-25) item 2.
                   Rebooked as 422.50 on check 1003 (2026-05-25) item 1.
                      +338.00  Returned from an earlier check.
                       +87.50  Share rose from 0.01000000 to 0.01250000.
                        -3.00  Taxes and deductions rose from 12.00 to 15.00.
                                 GATHERING deduction rose from 12.00 to 15.00.
           422.50  Standing after this check.
    """
}

test "a summary has each kind of amount that occurs, even one that comes to 0.00" with scenarios {
  file = """
    C ACME       70412      1          2026-03-25       2800.00
    W B W1             2026-01 OIL  RI        1000.00    70.0000 0.01000000        700.00        700.00
    W B W2             2026-01 OIL  RI        1000.00    70.0000 0.01000000        700.00        700.00
    W B W3             2026-01 OIL  RI        1000.00    70.0000 0.01000000        700.00        700.00
    W B W4             2026-01 OIL  RI        1000.00    70.0000 0.01000000        700.00        700.00
    E       4
    C ACME       70412      2          2026-04-25       -709.99
    W R W1             2026-01 OIL  RI       -1000.00    70.0000 0.01000000       -700.00       -700.00
    W B W1             2026-01 OIL  RI        1100.00    70.0000 0.01000000        770.01        770.01
    W R W2             2026-01 OIL  RI       -1000.00    70.0000 0.01000000       -700.00       -700.00
    W B W2             2026-01 OIL  RI         900.00    70.0000 0.01000000        625.00        625.00
    W R W3             2026-01 OIL  RI       -1000.00    70.0000 0.01000000       -700.00       -700.00
    W B W4             2026-01 OIL  RI         100.00    70.0000 0.01000000          7.00          7.00
    W B W4             2026-01 OIL  RI           0.00     0.0000 0.01000000          0.00        -12.00
    D GATHERING                    12.00
    E       7
    """
  expect output_of("--check 2", file) == """
    Check 2 (2026-04-25) from ACME to owner 70412
    =============================================
             0.00  Volume changes
           -12.00  Tax and deduction changes
            +0.01  Rounding
            -5.00  The payor's arithmetic
          -700.00  Withdrawn bookings
            +7.00  Added bookings
          -709.99  Amount of the check

    There are no unmatched reversals.

    Production month 2026-01 has -709.99 on this check
    --------------------------------------------------
    Well W1, OIL, RI interest, from ACME
           +70.01  Adjusted on check 2 (2026-04-25) item 1.
                   Reverses the 700.00 booked on check 1 (2026-03-25) item 1.
                   Rebooked as 770.01 on check 2 (2026-04-25) item 2.
                       +70.00  Volume rose from 1,000.00 to 1,100.00.
                        +0.01  Rounding.
           770.01  Standing after this check.

    Well W2, OIL, RI interest, from ACME
           -75.00  Adjusted on check 2 (2026-04-25) item 3.
                   Reverses the 700.00 booked on check 1 (2026-03-25) item 2.
                   Rebooked as 625.00 on check 2 (2026-04-25) item 4.
                   WARNING: volume x price x share is 630.00, not 625.00.
                       -70.00  Volume fell from 1,000.00 to 900.00.
                        -5.00  The payor's arithmetic: a stated value isn't volume x price x share.
           625.00  Standing after this check.

    Well W3, OIL, RI interest, from ACME
          -700.00  Adjusted on check 2 (2026-04-25) item 5.
                   Reverses the 700.00 booked on check 1 (2026-03-25) item 3.
                   Not rebooked.
                      -700.00  The booking was withdrawn.
             0.00  Standing after this check.

    Well W4, OIL, RI interest, from ACME
            +7.00  Adjusted on check 2 (2026-04-25) item 6.
                   An added booking, which replaces nothing.
                   Volume 100.00, price 70.0000, share 0.01000000: 7.00 less 0.00 withheld.
                   WARNING: volume x price x share is 70.00, not 7.00.
                        +7.00  The booking was added.
           -12.00  Adjusted on check 2 (2026-04-25) item 7.
                   An added booking, which replaces nothing.
                   Volume 0.00, price 0.0000, share 0.01000000: 0.00 less 12.00 withheld.
                       -12.00  Taxes and deductions rose from 0.00 to 12.00.
                                 GATHERING deduction rose from 0.00 to 12.00.
           695.00  Standing after this check.
    """
}

test "--date explains two checks of one day, each with its own part of the money" with scenarios {
  file = """
    C ACME       70412      12         2026-05-25        710.00
    W B W1             2026-01 OIL  RI        1000.00    71.0000 0.01000000        710.00        710.00
    E       1
    C ACME       70412      11         2026-04-25        133.60
    W B W1             2026-01 OIL  RI        1000.00    70.0000 0.01000000        700.00        700.00
    W B W2             2026-01 OIL  RI         200.00    66.8000 0.01000000        133.60        133.60
    W R W1             2026-01 OIL  RI       -1000.00    70.0000 0.01000000       -700.00       -700.00
    E       3
    C ACME       70412      10         2026-04-25       -832.00
    W R W1             2026-01 OIL  RI       -1000.00    70.0000 0.01000000       -700.00       -700.00
    W R W2             2026-01 OIL  RI        -200.00    66.0000 0.01000000       -132.00       -132.00
    E       2
    C ACME       70412      9          2026-03-25        700.00
    W B W1             2026-01 OIL  RI        1000.00    70.0000 0.01000000        700.00        700.00
    E       1
    """
  expect output_of("--date 2026-04-25", file) == """
    Check 10 (2026-04-25) from ACME to owner 70412
    ==============================================
          -832.00  Taken back until a later check
          -832.00  Amount of the check

    1 unmatched reversal
    --------------------
          -132.00  Production month 2026-01, on check 10 (2026-04-25) item 2.
                   Well W2, OIL, RI interest, from ACME.
                   The files have no earlier booking for that month, well, product, interest and payor.

    Production month 2026-01 has -832.00 on this check
    --------------------------------------------------
    Well W1, OIL, RI interest, from ACME
          -700.00  Adjusted on check 10 (2026-04-25) item 1.
                   Reverses the 700.00 booked on check 9 (2026-03-25) item 1.
                   Rebooked as 700.00 on check 11 (2026-04-25) item 1.
                      -700.00  Taken back until a later check.
             0.00  Standing after this check.

    Well W2, OIL, RI interest, from ACME
          -132.00  Adjusted on check 10 (2026-04-25) item 2.
                   UNMATCHED: reverses 132.00, but cancels no booking.
                   Rebooked as 133.60 on check 11 (2026-04-25) item 2.
                      -132.00  Taken back until a later check.
          -132.00  Standing after this check.


    Check 11 (2026-04-25) from ACME to owner 70412
    ==============================================
            +1.60  Price changes
          -700.00  Taken back until a later check
          +832.00  Returned from an earlier check
           133.60  Amount of the check

    There are no unmatched reversals.

    Production month 2026-01 has 133.60 on this check
    -------------------------------------------------
    Well W1, OIL, RI interest, from ACME
          +700.00  Adjusted on check 10 (2026-04-25) item 1.
                   Reverses the 700.00 booked on check 9 (2026-03-25) item 1.
                   Rebooked as 700.00 on check 11 (2026-04-25) item 1.
                      +700.00  Returned from an earlier check.
                   None of the figures changed.
          -700.00  Adjusted on check 11 (2026-04-25) item 3.
                   Reverses the 700.00 booked on check 11 (2026-04-25) item 1.
                   Rebooked as 710.00 on check 12 (2026-05-25) item 1.
                      -700.00  Taken back until a later check.
             0.00  Standing after this check.

    Well W2, OIL, RI interest, from ACME
          +133.60  Adjusted on check 10 (2026-04-25) item 2.
                   UNMATCHED: reverses 132.00, but cancels no booking.
                   Rebooked as 133.60 on check 11 (2026-04-25) item 2.
                      +132.00  Returned from an earlier check.
                        +1.60  Price rose from 66.0000 to 66.8000.
             1.60  Standing after this check.
    """
}

test "whatever is chosen, every line of the explanations is what a clerk works out" (seed: u64)
    with scenarios {
  checks = statements.make_up(seed)
  file = detail_file(checks)
  for Statement { owner, number, padding, date, .. } in checks {
    expect_lines(
      output_of("--check '{padding}{number}'", file),
      clerk.explanations(checks, check => check.number == number),
    )
    expect_lines(
      output_of("--owner {owner} --date {date}", file),
      clerk.explanations(checks, check => check.owner == owner and check.date == date),
    )
  }
}

test "an owner's explanations add up, and agree with the full report" (seed: u64) with scenarios {
  checks = statements.make_up(seed)
  audit_explanations(checks, "--owner {checks[0].owner}", _ => true)
}
