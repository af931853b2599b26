// Reversals that cancel nothing, and the reasons that are given for them.
import server/scenarios
import ../main { output_of, run }
import ../testing/fixtures { april, may }

test "a reversal that's a cent off is listed as unmatched" with scenarios {
  expect run("march").stdout.contains("There are no unmatched reversals.")

  other = april.replace("-9.30", "-9.31").replace("-12.00", "-11.99")
  expect run("march other", [("other", other)]).stdout.contains("""
          -102.70  Production month 2026-01, on check 1002 (2026-04-25) item 6.
                   Well 42-301-00002 (Jones 2), GAS, RI interest, from ACME.
                   No earlier booking for that month, well, product, interest and payor has the same figures.
    """)
}

test "a new operator's reversal isn't said to have no booking for its month" with scenarios {
  other = may.replace("ACME  ", "ZENITH")
  printed = run("march other", [("other", other)]).stdout
  expect printed.contains("834.75  First paid on check 1001")
  expect printed.contains("""
          -834.75  Production month 2026-01, on check 1003 (2026-05-25) item 2.
                   Well 42-301-00001 (Smith 1H), OIL, RI interest, from ZENITH.
                   The files have no earlier booking for that month, well, product, interest and payor.
    """)
}

test "a reversal that's a cent off, or from a new operator, still counts in the totals"
    with scenarios {
  file = """
    C ACME       ANN        1          2026-03-25        700.00
    W B W1             2026-01 OIL  RI        1000.00    70.0000 0.01000000        700.00        700.00
    E       1
    C ACME       ANN        2          2026-04-25       -700.01
    W R W1             2026-01 OIL  RI       -1000.00    70.0000 0.01000000       -700.01       -700.01
    E       1
    C ZENITH     ANN        7          2026-05-25       -700.00
    W R W1             2026-01 OIL  RI       -1000.00    70.0000 0.01000000       -700.00       -700.00
    E       1
    """
  expect output_of("", file) == """
    Royalties of owner ANN
    ======================

    2 unmatched reversals
    ---------------------
          -700.01  Production month 2026-01, on check 2 (2026-04-25) item 1.
                   Well W1, OIL, RI interest, from ACME.
                   No earlier booking for that month, well, product, interest and payor has the same figures.
          -700.00  Production month 2026-01, on check 7 (2026-05-25) item 1.
                   Well W1, OIL, RI interest, from ZENITH.
                   The files have no earlier booking for that month, well, product, interest and payor.

    Production month 2026-01 stands at -700.01
    ------------------------------------------
    Well W1, OIL, RI interest, from ACME
           700.00  First paid on check 1 (2026-03-25) item 1.
                   Volume 1,000.00, price 70.0000, share 0.01000000: 700.00 less 0.00 withheld.
          -700.01  Adjusted on check 2 (2026-04-25) item 1.
                   UNMATCHED: reverses 700.01, but cancels no booking.
                   Not rebooked.
                      -700.01  The unmatched reversal itself.
            -0.01  Current standing, made up of:
                       700.00  Booking on check 1 (2026-03-25) item 1.
                               Volume 1,000.00, price 70.0000, share 0.01000000: 700.00 less 0.00 withheld.
                      -700.01  UNMATCHED reversal on check 2 (2026-04-25) item 1.
                               Volume -1,000.00, price 70.0000, share 0.01000000: -700.01 less 0.00 withheld.

    Well W1, OIL, RI interest, from ZENITH
          -700.00  Adjusted on check 7 (2026-05-25) item 1.
                   UNMATCHED: reverses 700.00, but cancels no booking.
                   Not rebooked.
                      -700.00  The unmatched reversal itself.
          -700.00  Current standing, made up of:
                      -700.00  UNMATCHED reversal on check 7 (2026-05-25) item 1.
                               Volume -1,000.00, price 70.0000, share 0.01000000: -700.00 less 0.00 withheld.

    Totals by production month
    --------------------------
    Month    Standing
    2026-01   -700.01
    Total     -700.01

    Totals by check
    ---------------
    Date        Payor   Check   Amount
    2026-03-25  ACME    1       700.00
    2026-04-25  ACME    2      -700.01
    2026-05-25  ZENITH  7      -700.00
    Total                      -700.01
    """
}

test "a repeat comes last for a replacement, though the first payment isn't in the files"
    with scenarios {
  file = """
    C ACME       ANN        2          2026-04-25         70.00
    W R W1             2026-01 OIL  RI       -1000.00    70.0000 0.01000000       -700.00       -700.00
    W B W1             2026-01 OIL  RI        1100.00    70.0000 0.01000000        770.00        770.00
    E       2
    C ACME       ANN        3          2026-05-25       -750.00
    W R W1             2026-01 OIL  RI       -1000.00    70.0000 0.01000000       -700.00       -700.00
    W R W1             2026-01 OIL  RI       -1100.00    70.0000 0.01000000       -770.00       -770.00
    W B W1             2026-01 OIL  RI        1000.00    72.0000 0.01000000        720.00        720.00
    E       3
    """
  expect output_of("--check 3", file) == """
    Check 3 (2026-05-25) from ACME to owner ANN
    ===========================================
           -70.00  Volume changes
           +20.00  Price changes
          -700.00  Unmatched reversals not rebooked
          -750.00  Amount of the check

    1 unmatched reversal
    --------------------
          -700.00  Production month 2026-01, on check 3 (2026-05-25) item 1.
                   Well W1, OIL, RI interest, from ACME.
                   It has the same figures as the unmatched reversal on check 2 (2026-04-25) item 1.

    Production month 2026-01 has -750.00 on this check
    --------------------------------------------------
    Well W1, OIL, RI interest, from ACME
          -700.00  Adjusted on check 3 (2026-05-25) item 1.
                   UNMATCHED: reverses 700.00, but cancels no booking.
                   Not rebooked.
                      -700.00  The unmatched reversal itself.
           -50.00  Adjusted on check 3 (2026-05-25) item 2.
                   Reverses the 770.00 booked on check 2 (2026-04-25) item 2.
                   Rebooked as 720.00 on check 3 (2026-05-25) item 3.
                       -70.00  Volume fell from 1,100.00 to 1,000.00.
                       +20.00  Price rose from 70.0000 to 72.0000.
          -680.00  Standing after this check.
    """
}

test "a repeat of unmatched reversals names the first of them" with scenarios {
  file = """
    C ACME       ANN        2          2026-04-25         20.00
    W R W1             2026-01 OIL  RI       -1000.00    70.0000 0.01000000       -700.00       -700.00
    W R W1             2026-01 OIL  RI       -1000.00    70.0000 0.01000000       -700.00       -700.00
    W B W1             2026-01 OIL  RI        1000.00    71.0000 0.01000000        710.00        710.00
    W B W1             2026-01 OIL  RI        1000.00    71.0000 0.01000000        710.00        710.00
    E       4
    C ACME       ANN        3          2026-05-25       -700.00
    W R W1             2026-01 OIL  RI       -1000.00    70.0000 0.01000000       -700.00       -700.00
    E       1
    """
  expect output_of("", file) == """
    Royalties of owner ANN
    ======================

    3 unmatched reversals
    ---------------------
          -700.00  Production month 2026-01, on check 2 (2026-04-25) item 1.
                   Well W1, OIL, RI interest, from ACME.
                   The files have no earlier booking for that month, well, product, interest and payor.
          -700.00  Production month 2026-01, on check 2 (2026-04-25) item 2.
                   Well W1, OIL, RI interest, from ACME.
                   It has the same figures as the unmatched reversal on check 2 (2026-04-25) item 1.
          -700.00  Production month 2026-01, on check 3 (2026-05-25) item 1.
                   Well W1, OIL, RI interest, from ACME.
                   It has the same figures as the unmatched reversal on check 2 (2026-04-25) item 1.

    Production month 2026-01 stands at -680.00
    ------------------------------------------
    Well W1, OIL, RI interest, from ACME
           +10.00  Adjusted on check 2 (2026-04-25) item 1.
                   UNMATCHED: reverses 700.00, but cancels no booking.
                   Rebooked as 710.00 on check 2 (2026-04-25) item 3.
                       +10.00  Price rose from 70.0000 to 71.0000.
           +10.00  Adjusted on check 2 (2026-04-25) item 2.
                   UNMATCHED: reverses 700.00, but cancels no booking.
                   Rebooked as 710.00 on check 2 (2026-04-25) item 4.
                       +10.00  Price rose from 70.0000 to 71.0000.
          -700.00  Adjusted on check 3 (2026-05-25) item 1.
                   UNMATCHED: reverses 700.00, but cancels no booking.
                   Not rebooked.
                      -700.00  The unmatched reversal itself.
          -680.00  Current standing, made up of:
                      -700.00  UNMATCHED reversal on check 2 (2026-04-25) item 1.
                               Volume -1,000.00, price 70.0000, share 0.01000000: -700.00 less 0.00 withheld.
                      -700.00  UNMATCHED reversal on check 2 (2026-04-25) item 2.
                               Volume -1,000.00, price 70.0000, share 0.01000000: -700.00 less 0.00 withheld.
                       710.00  Booking on check 2 (2026-04-25) item 3.
                               Volume 1,000.00, price 71.0000, share 0.01000000: 710.00 less 0.00 withheld.
                       710.00  Booking on check 2 (2026-04-25) item 4.
                               Volume 1,000.00, price 71.0000, share 0.01000000: 710.00 less 0.00 withheld.
                      -700.00  UNMATCHED reversal on check 3 (2026-05-25) item 1.
                               Volume -1,000.00, price 70.0000, share 0.01000000: -700.00 less 0.00 withheld.

    Totals by production month
    --------------------------
    Month    Standing
    2026-01   -680.00
    Total     -680.00

    Totals by check
    ---------------
    Date        Payor  Check   Amount
    2026-04-25  ACME   2        20.00
    2026-05-25  ACME   3      -700.00
    Total                     -680.00
    """
}
