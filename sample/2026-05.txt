C ACME       70412      1003       2026-05-25       -712.78
W B 42-301-00002   2026-01 GAS  RI        8000.00     3.1000 0.00625000        155.00        121.97 Jones 2
T SEVERANCE                    11.63
D GATHERING                    15.00
D COMPRESSION                   6.40
W R 42-301-00001   2026-01 OIL  RI       -1000.00    70.0000 0.01250000       -875.00       -834.75 Smith 1H
T SEVERANCE                   -40.25
E       2
