Royalties of owner 70412
========================

Totals by production month
--------------------------
Month    Standing
2023-06     14.31
2026-01    185.77
2026-02    809.89
Total    1,009.97

Totals by check
---------------
Date        Payor  Check    Amount
2026-03-25  ACME   1001     937.45
2026-04-25  ACME   1002     785.30
2026-05-25  ACME   1003    -712.78
Total                     1,009.97
