Royalties of owner 70412
========================

2 unmatched reversals
---------------------
    -1,180.57  Production month 2023-06, on check 1002 (2026-04-25) item 4.
               Well 42-301-00001 (Smith 1H), OIL, RI interest, from ACME.
               The files have no earlier booking for that month, well, product, interest and payor.
      -834.75  Production month 2026-01, on check 1003 (2026-05-25) item 2.
               Well 42-301-00001 (Smith 1H), OIL, RI interest, from ACME.
               Its booking was already reversed on check 1002 (2026-04-25) item 2.

Production month 2023-06 stands at 14.31
----------------------------------------
Well 42-301-00001 (Smith 1H), OIL, RI interest, from ACME
       +14.31  Adjusted on check 1002 (2026-04-25) item 4.
               UNMATCHED: reverses 1,180.57, but cancels no booking.
               Rebooked as 1,194.88 on check 1002 (2026-04-25) item 5.
                   +15.00  Price rose from 66.0000 to 66.8000.
                    -0.69  Taxes and deductions rose from 56.93 to 57.62.
                             SEVERANCE tax rose from 56.93 to 57.62.
        14.31  Current standing, made up of:
                -1,180.57  UNMATCHED reversal on check 1002 (2026-04-25) item 4.
                           Volume -1,500.00, price 66.0000, share 0.01250000: -1,237.50 less -56.93 withheld.
                 1,194.88  Booking on check 1002 (2026-04-25) item 5.
                           Volume 1,500.00, price 66.8000, share 0.01250000: 1,252.50 less 57.62 withheld.

Production month 2026-01 stands at 185.77
-----------------------------------------
Well 42-301-00001 (Smith 1H), OIL, RI interest, from ACME
       834.75  First paid on check 1001 (2026-03-25) item 1.
               Volume 1,000.00, price 70.0000, share 0.01250000: 875.00 less 40.25 withheld.
       +63.80  Adjusted on check 1002 (2026-04-25) item 2.
               Reverses the 834.75 booked on check 1001 (2026-03-25) item 1.
               Rebooked as 898.55 on check 1002 (2026-04-25) item 3.
                   +87.50  Volume rose from 1,000.00 to 1,100.00.
                   -20.62  Price fell from 70.0000 to 68.5000.
                    -3.08  Taxes and deductions rose from 40.25 to 43.33.
                             SEVERANCE tax rose from 40.25 to 43.33.
      -834.75  Adjusted on check 1003 (2026-05-25) item 2.
               UNMATCHED: reverses 834.75, but cancels no booking.
               Not rebooked.
                  -834.75  The unmatched reversal itself.
        63.80  Current standing, made up of:
                   898.55  Booking on check 1002 (2026-04-25) item 3.
                           Volume 1,100.00, price 68.5000, share 0.01250000: 941.88 less 43.33 withheld.
                  -834.75  UNMATCHED reversal on check 1003 (2026-05-25) item 2.
                           Volume -1,000.00, price 70.0000, share 0.01250000: -875.00 less -40.25 withheld.

Well 42-301-00002 (Jones 2), GAS, RI interest, from ACME
       102.70  First paid on check 1001 (2026-03-25) item 2.
               Volume 8,000.00, price 3.1000, share 0.00500000: 124.00 less 21.30 withheld.
       +19.27  Adjusted on check 1002 (2026-04-25) item 6.
               Reverses the 102.70 booked on check 1001 (2026-03-25) item 2.
               Rebooked as 121.97 on check 1003 (2026-05-25) item 1.
                   +31.00  Share rose from 0.00500000 to 0.00625000.
                   -11.73  Taxes and deductions rose from 21.30 to 33.03.
                             SEVERANCE tax rose from 9.30 to 11.63.
                             COMPRESSION deduction rose from 0.00 to 6.40.
                             GATHERING deduction rose from 12.00 to 15.00.
       121.97  Current standing, made up of:
                   121.97  Booking on check 1003 (2026-05-25) item 1.
                           Volume 8,000.00, price 3.1000, share 0.00625000: 155.00 less 33.03 withheld.

Production month 2026-02 stands at 809.89
-----------------------------------------
Well 42-301-00001 (Smith 1H), OIL, RI interest, from ACME
       809.89  First paid on check 1002 (2026-04-25) item 1.
               Volume 940.00, price 72.2500, share 0.01250000: 848.94 less 39.05 withheld.
       809.89  Current standing, never adjusted.

Totals by production month
--------------------------
Month    Standing
2023-06     14.31
2026-01    185.77
2026-02    809.89
Total    1,009.97

Totals by check
---------------
Date        Payor  Check    Amount
2026-03-25  ACME   1001     937.45
2026-04-25  ACME   1002     785.30
2026-05-25  ACME   1003    -712.78
Total                     1,009.97
