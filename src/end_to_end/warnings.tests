// Warnings of a value that isn't volume × price × share.
import server/scenarios
import ../main { output_of }
import ../testing/clerk
import ../testing/fixtures { check_text, oil }
import ../testing/printout { without_spacing }
import ../testing/statements { Item, detail_file }

test "a first payment or added booking that's over two cents off has a warning" with scenarios {
  first = Item { ..oil(), value: 70, withheld: [] }
  second = Item { ..first, well: "42-301-00002", value: 700.02 }
  text = check_text(1001, [first, second])
    + check_text(1002, [Item { ..second, volume: 100, value: 70.03 }])
  expect output_of("", text) == """
    Royalties of owner 70412
    ========================

    There are no unmatched reversals.

    Production month 2026-01 stands at 840.05
    -----------------------------------------
    Well 42-301-00001, OIL, RI interest, from ACME
            70.00  First paid on check 1001 (2026-03-25) item 1.
                   Volume 1,000.00, price 70.0000, share 0.01000000: 70.00 less 0.00 withheld.
                   WARNING: volume x price x share is 700.00, not 70.00.
            70.00  Current standing, never adjusted.

    Well 42-301-00002, OIL, RI interest, from ACME
           700.02  First paid on check 1001 (2026-03-25) item 2.
                   Volume 1,000.00, price 70.0000, share 0.01000000: 700.02 less 0.00 withheld.
           +70.03  Adjusted on check 1002 (2026-04-25) item 1.
                   An added booking, which replaces nothing.
                   Volume 100.00, price 70.0000, share 0.01000000: 70.03 less 0.00 withheld.
                   WARNING: volume x price x share is 70.00, not 70.03.
                       +70.03  The booking was added.
           770.05  Current standing, made up of:
                       700.02  Booking on check 1001 (2026-03-25) item 2.
                               Volume 1,000.00, price 70.0000, share 0.01000000: 700.02 less 0.00 withheld.
                        70.03  Booking on check 1002 (2026-04-25) item 1.
                               Volume 100.00, price 70.0000, share 0.01000000: 70.03 less 0.00 withheld.

    Totals by production month
    --------------------------
    Month    Standing
    2026-01    840.05
    Total      840.05

    Totals by check
    ---------------
    Date        Payor  Check  Amount
    2026-03-25  ACME   1001   770.02
    2026-04-25  ACME   1002    70.03
    Total                     840.05
    """
}

test "a rebooking that's over two cents off has a warning, even if nothing changed" with scenarios {
  file = """
    C ACME       ANN        2          2026-04-25          9.98
    W R W1             2026-01 OIL  RI       -1000.00    70.0000 0.01000000        -70.00        -70.00
    W B W1             2026-01 OIL  RI        1000.00    70.0000 0.01000000         70.00         70.00
    W R W2             2026-01 OIL  RI       -1000.00    70.0000 0.01000000       -700.00       -700.00
    W B W2             2026-01 OIL  RI        1000.00    71.0000 0.01000000        709.98        709.98
    E       4
    """
  expect output_of("", file) == """
    Royalties of owner ANN
    ======================

    2 unmatched reversals
    ---------------------
           -70.00  Production month 2026-01, on check 2 (2026-04-25) item 1.
                   Well W1, OIL, RI interest, from ACME.
                   The files have no earlier booking for that month, well, product, interest and payor.
          -700.00  Production month 2026-01, on check 2 (2026-04-25) item 3.
                   Well W2, OIL, RI interest, from ACME.
                   The files have no earlier booking for that month, well, product, interest and payor.

    Production month 2026-01 stands at 9.98
    ---------------------------------------
    Well W1, OIL, RI interest, from ACME
             0.00  Adjusted on check 2 (2026-04-25) item 1.
                   UNMATCHED: reverses 70.00, but cancels no booking.
                   Rebooked as 70.00 on check 2 (2026-04-25) item 2.
                   WARNING: volume x price x share is 700.00, not 70.00.
                   None of the figures changed.
             0.00  Current standing, made up of:
                       -70.00  UNMATCHED reversal on check 2 (2026-04-25) item 1.
                               Volume -1,000.00, price 70.0000, share 0.01000000: -70.00 less 0.00 withheld.
                        70.00  Booking on check 2 (2026-04-25) item 2.
                               Volume 1,000.00, price 70.0000, share 0.01000000: 70.00 less 0.00 withheld.

    Well W2, OIL, RI interest, from ACME
            +9.98  Adjusted on check 2 (2026-04-25) item 3.
                   UNMATCHED: reverses 700.00, but cancels no booking.
                   Rebooked as 709.98 on check 2 (2026-04-25) item 4.
                       +10.00  Price rose from 70.0000 to 71.0000.
                        -0.02  Rounding.
             9.98  Current standing, made up of:
                      -700.00  UNMATCHED reversal on check 2 (2026-04-25) item 3.
                               Volume -1,000.00, price 70.0000, share 0.01000000: -700.00 less 0.00 withheld.
                       709.98  Booking on check 2 (2026-04-25) item 4.
                               Volume 1,000.00, price 71.0000, share 0.01000000: 709.98 less 0.00 withheld.

    Totals by production month
    --------------------------
    Month    Standing
    2026-01      9.98
    Total        9.98

    Totals by check
    ---------------
    Date        Payor  Check  Amount
    2026-04-25  ACME   2        9.98
    Total                       9.98
    """
}

test "a rebooking on a later check has its warning there, and on its reversal's check"
    with scenarios {
  file = """
    C ACME       ANN        1          2026-03-25        700.00
    W B W1             2026-01 OIL  RI        1000.00    70.0000 0.01000000        700.00        700.00
    E       1
    C ACME       ANN        2          2026-04-25       -700.00
    W R W1             2026-01 OIL  RI       -1000.00    70.0000 0.01000000       -700.00       -700.00
    E       1
    C ACME       ANN        3          2026-05-25         71.00
    W B W1             2026-01 OIL  RI        1000.00    71.0000 0.01000000         71.00         71.00
    E       1
    """
  expect output_of("--check 2", file) == """
    Check 2 (2026-04-25) from ACME to owner ANN
    ===========================================
          -700.00  Taken back until a later check
          -700.00  Amount of the check

    There are no unmatched reversals.

    Production month 2026-01 has -700.00 on this check
    --------------------------------------------------
    Well W1, OIL, RI interest, from ACME
          -700.00  Adjusted on check 2 (2026-04-25) item 1.
                   Reverses the 700.00 booked on check 1 (2026-03-25) item 1.
                   Rebooked as 71.00 on check 3 (2026-05-25) item 1.
                   WARNING: volume x price x share is 710.00, not 71.00.
                      -700.00  Taken back until a later check.
             0.00  Standing after this check.
    """
  expect output_of("--check 3", file) == """
    Check 3 (2026-05-25) from ACME to owner ANN
    ===========================================
           +10.00  Price changes
          -639.00  The payor's arithmetic
          +700.00  Returned from an earlier check
            71.00  Amount of the check

    There are no unmatched reversals.

    Production month 2026-01 has 71.00 on this check
    ------------------------------------------------
    Well W1, OIL, RI interest, from ACME
           +71.00  Adjusted on check 2 (2026-04-25) item 1.
                   Reverses the 700.00 booked on check 1 (2026-03-25) item 1.
                   Rebooked as 71.00 on check 3 (2026-05-25) item 1.
                   WARNING: volume x price x share is 710.00, not 71.00.
                      +700.00  Returned from an earlier check.
                       +10.00  Price rose from 70.0000 to 71.0000.
                      -639.00  The payor's arithmetic: a stated value isn't volume x price x share.
            71.00  Standing after this check.
    """
}

// This goes by the files' lines alone, so it holds whichever part a booking is found to play.
test "a report warns once of each booking that doesn't multiply out, and of nothing else" (
  seed: u64,
) with scenarios {
  checks = statements.make_up(seed)
  bookings = checks.flat_map(check => check.items).filter(item => not item.is_reversal)
  printed = without_spacing(output_of("", detail_file(checks)))
  expect printed.filter(line => line.starts_with("WARNING")).sorted()
    == bookings.flat_map(clerk.warnings).sorted()
}
