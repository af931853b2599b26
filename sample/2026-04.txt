C ACME       70412      1002       2026-04-25        785.30
W B 42-301-00001   2026-02 OIL  RI         940.00    72.2500 0.01250000        848.94        809.89 Smith 1H
T SEVERANCE                    39.05
W R 42-301-00001   2026-01 OIL  RI       -1000.00    70.0000 0.01250000       -875.00       -834.75 Smith 1H
T SEVERANCE                   -40.25
W B 42-301-00001   2026-01 OIL  RI        1100.00    68.5000 0.01250000        941.88        898.55 Smith 1H
T SEVERANCE                    43.33
W R 42-301-00001   2023-06 OIL  RI       -1500.00    66.0000 0.01250000      -1237.50      -1180.57 Smith 1H
T SEVERANCE                   -56.93
W B 42-301-00001   2023-06 OIL  RI        1500.00    66.8000 0.01250000       1252.50       1194.88 Smith 1H
T SEVERANCE                    57.62
W R 42-301-00002   2026-01 GAS  RI       -8000.00     3.1000 0.00500000       -124.00       -102.70 Jones 2
T SEVERANCE                    -9.30
D GATHERING                   -12.00
E       6
