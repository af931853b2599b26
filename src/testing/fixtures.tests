// Detail files, and parts of them, that tests of several subjects run the program on.
import ./statements { Item, Statement, Withheld }

pub const march: [u8] = embed "../../sample/2026-03.txt"
pub const april: [u8] = embed "../../sample/2026-04.txt"
pub const may: [u8] = embed "../../sample/2026-05.txt"
pub const sample_report: [u8] = embed "../../sample/report.out"

// A booking of 700.00 less 32.20.
pub fn oil() -> Item {
  Item {
    is_reversal: false,
    month: "2026-01",
    well: "42-301-00001",
    product: "OIL",
    interest: "RI",
    well_name: "",
    volume: 1000,
    price: 70,
    share: 0.01,
    value: 700,
    withheld: [Withheld { is_tax: true, name: "SEVERANCE", amount: 32.20 }],
  }
}

// Check 1001 is from March, 1002 from April, and so on.
pub fn check_text(number: Int, items: [Item]) -> Text {
  date = "2026-0{number - 998}-25"
  Statement { payor: "ACME", owner: "70412", number: "{number}", date, items }.text()
}

pub const three_checks = """
  C ACME       70412      1001       2026-03-25       1005.80
  W B W1             2026-01 OIL  RI        1000.00    70.0000 0.01000000        700.00        667.80 Smith 1H
  T SEVERANCE                    32.20
  W B W2             2026-01 OIL  RI         500.00    70.0000 0.01000000        350.00        338.00
  D GATHERING                    12.00
  E       2
  C ACME       70412      1002       2026-04-25        344.64
  W B W1             2026-02 OIL  RI         900.00    70.0000 0.01000000        630.00        630.00
  W R W1             2026-01 OIL  RI       -1000.00    70.0000 0.01000000       -700.00       -667.80
  T SEVERANCE                   -32.20
  W B W1             2026-01 OIL  RI        1100.00    68.5000 0.01000000        753.50        718.84
  T SEVERANCE                    34.66
  W R W2             2026-01 OIL  RI        -500.00    70.0000 0.01000000       -350.00       -338.00
  D GATHERING                   -12.00
  W R W1             2023-06 OIL  RI        -200.00    66.0000 0.01000000       -132.00       -132.00
  W B W1             2023-06 OIL  RI         200.00    66.8000 0.01000000        133.60        133.60
  E       6
  C ACME       70412      1003       2026-05-25       -245.30
  W B W2             2026-01 OIL  RI         500.00    70.0000 0.01250000        437.50        422.50
  D GATHERING                    15.00
  W R W1             2026-01 OIL  RI       -1000.00    70.0000 0.01000000       -700.00       -667.80
  T SEVERANCE                   -32.20
  E       2
  """

pub const a_payor_for_each_well = """
  C ACME       70412      1001       2026-03-25        834.75
  W B 42-301-00001   2026-01 OIL  RI        1000.00    70.0000 0.01250000        875.00        834.75 Smith 1H
  T SEVERANCE                    40.25
  E       1
  C BIGCO      70412      501        2026-03-25        229.40
  W B 42-301-00002   2025-12 GAS  RI        8000.00     3.1000 0.00500000        124.00        114.70 Jones 2
  T SEVERANCE                     9.30
  W B 42-301-00002   2026-01 GAS  RI        8000.00     3.1000 0.00500000        124.00        114.70 Jones 2
  T SEVERANCE                     9.30
  E       2
  C ACME       70412      1002       2026-04-25        785.86
  W R 42-301-00001   2026-01 OIL  RI       -1000.00    70.0000 0.01250000       -875.00       -834.75 Smith 1H
  T SEVERANCE                   -40.25
  W B 42-301-00001   2026-01 OIL  RI        1000.00    72.0000 0.01250000        900.00        858.60 Smith 1H
  T SEVERANCE                    41.40
  W B 42-301-00001   2026-02 OIL  RI         900.00    71.0000 0.01250000        798.75        762.01 Smith 1H
  T SEVERANCE                    36.74
  E       3
  C BIGCO      70412      502        2026-04-25       -114.70
  W R 42-301-00002   2026-01 GAS  RI       -8000.00     3.1000 0.00500000       -124.00       -114.70 Jones 2
  T SEVERANCE                    -9.30
  E       1
  C BIGCO      70412      503        2026-05-25        143.37
  W B 42-301-00002   2026-01 GAS  RI        8000.00     3.1000 0.00625000        155.00        143.37 Jones 2
  T SEVERANCE                    11.63
  E       1
  """
