// Which part each line is said to play, and what is blamed for an adjustment.
import server/scenarios
import ../main { output_of }
import ../testing/fixtures { check_text, oil }
import ../testing/statements { Item, Withheld }

test "a booking that's moved to another interest was withdrawn" with scenarios {
  text =
    check_text(1001, [oil()]) + check_text(1002, [oil().turned(), Item { ..oil(), interest: "OR" }])
  expect output_of("", text) == """
    Royalties of owner 70412
    ========================

    There are no unmatched reversals.

    Production month 2026-01 stands at 667.80
    -----------------------------------------
    Well 42-301-00001, OIL, OR interest, from ACME
           667.80  First paid on check 1002 (2026-04-25) item 2.
                   Volume 1,000.00, price 70.0000, share 0.01000000: 700.00 less 32.20 withheld.
           667.80  Current standing, never adjusted.

    Well 42-301-00001, OIL, RI interest, from ACME
           667.80  First paid on check 1001 (2026-03-25) item 1.
                   Volume 1,000.00, price 70.0000, share 0.01000000: 700.00 less 32.20 withheld.
          -667.80  Adjusted on check 1002 (2026-04-25) item 1.
                   Reverses the 667.80 booked on check 1001 (2026-03-25) item 1.
                   Not rebooked.
                      -667.80  The booking was withdrawn.
             0.00  Current standing: every booking has been reversed.

    Totals by production month
    --------------------------
    Month    Standing
    2026-01    667.80
    Total      667.80

    Totals by check
    ---------------
    Date        Payor  Check  Amount
    2026-03-25  ACME   1001   667.80
    2026-04-25  ACME   1002     0.00
    Total                     667.80
    """
}

test "a second payment was added, but a late deduction is told as a deduction" with scenarios {
  gathering = Withheld { is_tax: false, name: "GATHERING", amount: 12 }
  late = Item { ..oil(), volume: 0, price: 0, value: 0, withheld: [gathering] }
  negative = Item { ..oil(), volume: -50, value: -35, withheld: [] }
  text = check_text(1001, [oil()])
    + check_text(1002, [oil()])
    + check_text(1003, [late, negative])
    + check_text(1004, [late.turned()])
  expect output_of("", text) == """
    Royalties of owner 70412
    ========================

    There are no unmatched reversals.

    Production month 2026-01 stands at 1,300.60
    -------------------------------------------
    Well 42-301-00001, OIL, RI interest, from ACME
           667.80  First paid on check 1001 (2026-03-25) item 1.
                   Volume 1,000.00, price 70.0000, share 0.01000000: 700.00 less 32.20 withheld.
          +667.80  Adjusted on check 1002 (2026-04-25) item 1.
                   An added booking, which replaces nothing.
                   Volume 1,000.00, price 70.0000, share 0.01000000: 700.00 less 32.20 withheld.
                      +667.80  The booking was added.
           -12.00  Adjusted on check 1003 (2026-05-25) item 1.
                   An added booking, which replaces nothing.
                   Volume 0.00, price 0.0000, share 0.01000000: 0.00 less 12.00 withheld.
                       -12.00  Taxes and deductions rose from 0.00 to 12.00.
                                 GATHERING deduction rose from 0.00 to 12.00.
           -35.00  Adjusted on check 1003 (2026-05-25) item 2.
                   An added booking, which replaces nothing.
                   Volume -50.00, price 70.0000, share 0.01000000: -35.00 less 0.00 withheld.
                       -35.00  The booking was added.
           +12.00  Adjusted on check 1004 (2026-06-25) item 1.
                   Reverses the -12.00 booked on check 1003 (2026-05-25) item 1.
                   Not rebooked.
                       +12.00  Taxes and deductions fell from 12.00 to 0.00.
                                 GATHERING deduction fell from 12.00 to 0.00.
         1,300.60  Current standing, made up of:
                       667.80  Booking on check 1001 (2026-03-25) item 1.
                               Volume 1,000.00, price 70.0000, share 0.01000000: 700.00 less 32.20 withheld.
                       667.80  Booking on check 1002 (2026-04-25) item 1.
                               Volume 1,000.00, price 70.0000, share 0.01000000: 700.00 less 32.20 withheld.
                       -35.00  Booking on check 1003 (2026-05-25) item 2.
                               Volume -50.00, price 70.0000, share 0.01000000: -35.00 less 0.00 withheld.

    Totals by production month
    --------------------------
    Month    Standing
    2026-01  1,300.60
    Total    1,300.60

    Totals by check
    ---------------
    Date        Payor  Check    Amount
    2026-03-25  ACME   1001     667.80
    2026-04-25  ACME   1002     667.80
    2026-05-25  ACME   1003     -47.00
    2026-06-25  ACME   1004      12.00
    Total                     1,300.60
    """
}

test "a late deduction for a month from before the files is no first payment" with scenarios {
  file = """
    C ACME       ANN        1          2026-03-25        688.00
    W B W1             2026-01 OIL  RI        1000.00    70.0000 0.01000000        700.00        700.00
    W B W1             2023-06 OIL  RI           0.00     0.0000 0.01000000          0.00        -12.00
    D GATHERING                    12.00
    E       2
    """
  expect output_of("--check 1", file) == """
    Check 1 (2026-03-25) from ACME to owner ANN
    ===========================================
           700.00  First payments
           -12.00  Tax and deduction changes
           688.00  Amount of the check

    There are no unmatched reversals.

    Production month 2023-06 has -12.00 on this check
    -------------------------------------------------
    Well W1, OIL, RI interest, from ACME
           -12.00  Adjusted on check 1 (2026-03-25) item 2.
                   An added booking, which replaces nothing.
                   Volume 0.00, price 0.0000, share 0.01000000: 0.00 less 12.00 withheld.
                       -12.00  Taxes and deductions rose from 0.00 to 12.00.
                                 GATHERING deduction rose from 0.00 to 12.00.
           -12.00  Standing after this check.

    Production month 2026-01 has 700.00 on this check
    -------------------------------------------------
    Well W1, OIL, RI interest, from ACME
           700.00  First paid on check 1 (2026-03-25) item 1.
                   Volume 1,000.00, price 70.0000, share 0.01000000: 700.00 less 0.00 withheld.
           700.00  Standing after this check.
    """
}

test "a first check's refund or deduction is no first payment, but a line of 0.00 is"
    with scenarios {
  file = """
    C ACME       ANN        1          2026-03-25        693.00
    W B W1             2023-06 OIL  RI           0.00     0.0000 0.01000000          0.00          5.00
    T SEVERANCE                    -5.00
    W B W1             2026-01 OIL  RI        1000.00    70.0000 0.01000000        700.00        700.00
    W B W1             2026-01 OIL  RI           0.00     0.0000 0.01000000          0.00        -12.00
    D GATHERING                    12.00
    W B W2             2026-01 OIL  RI           0.00     0.0000 0.01000000          0.00          0.00
    E       4
    """
  expect output_of("", file) == """
    Royalties of owner ANN
    ======================

    There are no unmatched reversals.

    Production month 2023-06 stands at 5.00
    ---------------------------------------
    Well W1, OIL, RI interest, from ACME
            +5.00  Adjusted on check 1 (2026-03-25) item 1.
                   An added booking, which replaces nothing.
                   Volume 0.00, price 0.0000, share 0.01000000: 0.00 less -5.00 withheld.
                        +5.00  Taxes and deductions fell from 0.00 to -5.00.
                                 SEVERANCE tax fell from 0.00 to -5.00.
             5.00  Current standing, made up of:
                         5.00  Booking on check 1 (2026-03-25) item 1.
                               Volume 0.00, price 0.0000, share 0.01000000: 0.00 less -5.00 withheld.

    Production month 2026-01 stands at 688.00
    -----------------------------------------
    Well W1, OIL, RI interest, from ACME
           700.00  First paid on check 1 (2026-03-25) item 2.
                   Volume 1,000.00, price 70.0000, share 0.01000000: 700.00 less 0.00 withheld.
           -12.00  Adjusted on check 1 (2026-03-25) item 3.
                   An added booking, which replaces nothing.
                   Volume 0.00, price 0.0000, share 0.01000000: 0.00 less 12.00 withheld.
                       -12.00  Taxes and deductions rose from 0.00 to 12.00.
                                 GATHERING deduction rose from 0.00 to 12.00.
           688.00  Current standing, made up of:
                       700.00  Booking on check 1 (2026-03-25) item 2.
                               Volume 1,000.00, price 70.0000, share 0.01000000: 700.00 less 0.00 withheld.
                       -12.00  Booking on check 1 (2026-03-25) item 3.
                               Volume 0.00, price 0.0000, share 0.01000000: 0.00 less 12.00 withheld.

    Well W2, OIL, RI interest, from ACME
             0.00  First paid on check 1 (2026-03-25) item 4.
                   Volume 0.00, price 0.0000, share 0.01000000: 0.00 less 0.00 withheld.
             0.00  Current standing, never adjusted.

    Totals by production month
    --------------------------
    Month    Standing
    2023-06      5.00
    2026-01    688.00
    Total      693.00

    Totals by check
    ---------------
    Date        Payor  Check  Amount
    2026-03-25  ACME   1      693.00
    Total                     693.00
    """
}

test "a payment after a check with only a deduction was added" with scenarios {
  file = """
    C ACME       ANN        1          2026-03-25        -12.00
    W B W1             2026-01 OIL  RI           0.00     0.0000 0.01000000          0.00        -12.00
    D GATHERING                    12.00
    E       1
    C ACME       ANN        2          2026-04-25        700.00
    W B W1             2026-01 OIL  RI        1000.00    70.0000 0.01000000        700.00        700.00
    E       1
    """
  expect output_of("", file) == """
    Royalties of owner ANN
    ======================

    There are no unmatched reversals.

    Production month 2026-01 stands at 688.00
    -----------------------------------------
    Well W1, OIL, RI interest, from ACME
           -12.00  Adjusted on check 1 (2026-03-25) item 1.
                   An added booking, which replaces nothing.
                   Volume 0.00, price 0.0000, share 0.01000000: 0.00 less 12.00 withheld.
                       -12.00  Taxes and deductions rose from 0.00 to 12.00.
                                 GATHERING deduction rose from 0.00 to 12.00.
          +700.00  Adjusted on check 2 (2026-04-25) item 1.
                   An added booking, which replaces nothing.
                   Volume 1,000.00, price 70.0000, share 0.01000000: 700.00 less 0.00 withheld.
                      +700.00  The booking was added.
           688.00  Current standing, made up of:
                       -12.00  Booking on check 1 (2026-03-25) item 1.
                               Volume 0.00, price 0.0000, share 0.01000000: 0.00 less 12.00 withheld.
                       700.00  Booking on check 2 (2026-04-25) item 1.
                               Volume 1,000.00, price 70.0000, share 0.01000000: 700.00 less 0.00 withheld.

    Totals by production month
    --------------------------
    Month    Standing
    2026-01    688.00
    Total      688.00

    Totals by check
    ---------------
    Date        Payor  Check  Amount
    2026-03-25  ACME   1      -12.00
    2026-04-25  ACME   2      700.00
    Total                     688.00
    """
}

test "a reversal may list its charges another way, and a price may be below zero" with scenarios {
  file = """
    C ACME       ANN        1          2026-03-25        657.29
    W B W1             2026-01 OIL  RI        1000.00    70.0000 0.01000000        700.00        657.80
    T SEVERANCE                    32.20
    D FUEL                         10.00
    W B W2             2026-01 GAS  RI         101.00    -0.5000 0.01000000         -0.51         -0.51
    E       2
    C ACME       ANN        2          2026-04-25         -1.00
    W R W1             2026-01 OIL  RI       -1000.00    70.0000 0.01000000       -700.00       -657.80
    D FUEL                         -4.00
    D FEE                           0.00
    T SEVERANCE                   -32.20
    D FUEL                         -6.00
    W B W1             2026-01 OIL  RI        1000.00    70.0000 0.01000000        700.00        657.80
    T SEVERANCE                    32.20
    T FUEL                         10.00
    W R W2             2026-01 GAS  RI        -101.00    -0.5000 0.01000000          0.51          0.51
    W B W2             2026-01 GAS  RI         301.00    -0.5000 0.01000000         -1.51         -1.51
    E       4
    """
  expect output_of("--check 2", file) == """
    Check 2 (2026-04-25) from ACME to owner ANN
    ===========================================
            -1.00  Volume changes
             0.00  Tax and deduction changes
            -1.00  Amount of the check

    There are no unmatched reversals.

    Production month 2026-01 has -1.00 on this check
    ------------------------------------------------
    Well W1, OIL, RI interest, from ACME
             0.00  Adjusted on check 2 (2026-04-25) item 1.
                   Reverses the 657.80 booked on check 1 (2026-03-25) item 1.
                   Rebooked as 657.80 on check 2 (2026-04-25) item 2.
                         0.00  Taxes and deductions stayed at 42.20.
                                 FUEL tax rose from 0.00 to 10.00.
                                 FUEL deduction fell from 10.00 to 0.00.
           657.80  Standing after this check.

    Well W2, GAS, RI interest, from ACME
            -1.00  Adjusted on check 2 (2026-04-25) item 3.
                   Reverses the -0.51 booked on check 1 (2026-03-25) item 2.
                   Rebooked as -1.51 on check 2 (2026-04-25) item 4.
                        -1.00  Volume rose from 101.00 to 301.00.
            -1.51  Standing after this check.
    """
}

test "one check may correct a booking twice, or list rebookings above their reversals"
    with scenarios {
  file = """
    C ACME       ANN        1          2026-03-25       1750.00
    W B W1             2026-01 OIL  RI        1000.00    70.0000 0.01000000        700.00        700.00
    W B W2             2026-01 OIL  RI         500.00    70.0000 0.01000000        350.00        350.00
    W B W2             2026-01 OIL  RI         500.00    70.0000 0.02000000        700.00        700.00
    E       3
    C ACME       ANN        2          2026-04-25         63.00
    W R W1             2026-01 OIL  RI       -1000.00    70.0000 0.01000000       -700.00       -700.00
    W B W1             2026-01 OIL  RI        1100.00    70.0000 0.01000000        770.00        770.00
    W R W1             2026-01 OIL  RI       -1100.00    70.0000 0.01000000       -770.00       -770.00
    W B W1             2026-01 OIL  RI        1100.00    68.0000 0.01000000        748.00        748.00
    W B W2             2026-01 OIL  RI         500.00    71.0000 0.02000000        710.00        710.00
    W B W2             2026-01 OIL  RI         500.00    71.0000 0.01000000        355.00        355.00
    W R W2             2026-01 OIL  RI        -500.00    70.0000 0.01000000       -350.00       -350.00
    W R W2             2026-01 OIL  RI        -500.00    70.0000 0.02000000       -700.00       -700.00
    E       8
    """
  expect output_of("--check 2", file) == """
    Check 2 (2026-04-25) from ACME to owner ANN
    ===========================================
           +70.00  Volume changes
            -7.00  Price changes
            63.00  Amount of the check

    There are no unmatched reversals.

    Production month 2026-01 has 63.00 on this check
    ------------------------------------------------
    Well W1, OIL, RI interest, from ACME
           +70.00  Adjusted on check 2 (2026-04-25) item 1.
                   Reverses the 700.00 booked on check 1 (2026-03-25) item 1.
                   Rebooked as 770.00 on check 2 (2026-04-25) item 2.
                       +70.00  Volume rose from 1,000.00 to 1,100.00.
           -22.00  Adjusted on check 2 (2026-04-25) item 3.
                   Reverses the 770.00 booked on check 2 (2026-04-25) item 2.
                   Rebooked as 748.00 on check 2 (2026-04-25) item 4.
                       -22.00  Price fell from 70.0000 to 68.0000.
           748.00  Standing after this check.

    Well W2, OIL, RI interest, from ACME
            +5.00  Adjusted on check 2 (2026-04-25) item 7.
                   Reverses the 350.00 booked on check 1 (2026-03-25) item 2.
                   Rebooked as 355.00 on check 2 (2026-04-25) item 6.
                        +5.00  Price rose from 70.0000 to 71.0000.
           +10.00  Adjusted on check 2 (2026-04-25) item 8.
                   Reverses the 700.00 booked on check 1 (2026-03-25) item 3.
                   Rebooked as 710.00 on check 2 (2026-04-25) item 5.
                       +10.00  Price rose from 70.0000 to 71.0000.
         1,065.00  Standing after this check.
    """
}
