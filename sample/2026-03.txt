C ACME       70412      1001       2026-03-25        937.45
W B 42-301-00001   2026-01 OIL  RI        1000.00    70.0000 0.01250000        875.00        834.75 Smith 1H
T SEVERANCE                    40.25
W B 42-301-00002   2026-01 GAS  RI        8000.00     3.1000 0.00500000        124.00        102.70 Jones 2
T SEVERANCE                     9.30
D GATHERING                    12.00
E       2
