// What --well prints with --check or --date.
import server/scenarios
import ../main { output_of, refusal, run }
import ../testing/audits { audit_explanations }
import ../testing/fixtures { a_payor_for_each_well, three_checks }
import ../testing/statements { wells_in }

test "--date with --well explains only the checks with a line for it" with scenarios {
  expect output_of("--date 2026-04-25 --well 42-301-00002", a_payor_for_each_well) == """
    Check 502 (2026-04-25) from BIGCO to owner 70412
    ================================================
          -114.70  Taken back until a later check
          -114.70  Amount of the check

    There are no unmatched reversals.

    Production month 2026-01 has -114.70 on this check
    --------------------------------------------------
    Well 42-301-00002 (Jones 2), GAS, RI interest, from BIGCO
          -114.70  Adjusted on check 502 (2026-04-25) item 1.
                   Reverses the 114.70 booked on check 501 (2026-03-25) item 2.
                   Rebooked as 143.37 on check 503 (2026-05-25) item 1.
                      -114.70  Taken back until a later check.
             0.00  Standing after this check.
    """
}

test "--check with --well explains a check that's all for that well" with scenarios {
  expect output_of("--well 42-301-00001 --check 001002", a_payor_for_each_well) == """
    Check 1002 (2026-04-25) from ACME to owner 70412
    ================================================
           762.01  First payments
           +25.00  Price changes
            -1.15  Tax and deduction changes
           785.86  Amount of the check

    There are no unmatched reversals.

    Production month 2026-01 has 23.85 on this check
    ------------------------------------------------
    Well 42-301-00001 (Smith 1H), OIL, RI interest, from ACME
           +23.85  Adjusted on check 1002 (2026-04-25) item 1.
                   Reverses the 834.75 booked on check 1001 (2026-03-25) item 1.
                   Rebooked as 858.60 on check 1002 (2026-04-25) item 2.
                       +25.00  Price rose from 70.0000 to 72.0000.
                        -1.15  Taxes and deductions rose from 40.25 to 41.40.
                                 SEVERANCE tax rose from 40.25 to 41.40.
           858.60  Standing after this check.

    Production month 2026-02 has 762.01 on this check
    -------------------------------------------------
    Well 42-301-00001 (Smith 1H), OIL, RI interest, from ACME
           762.01  First paid on check 1002 (2026-04-25) item 3.
                   Volume 900.00, price 71.0000, share 0.01250000: 798.75 less 36.74 withheld.
           762.01  Standing after this check.
    """
}

test "a check with no line for the well doesn't match" with scenarios {
  expect run("--well 42-301-00001 --check 502 in", [("in", a_payor_for_each_well)])
    == refusal(2, "no check matches")
}

test "under --well a check still adds up, and lists another well's unmatched reversal"
    with scenarios {
  expect output_of("--well W2 --check 1002", three_checks) == """
    Check 1002 (2026-04-25) from ACME to owner 70412
    ================================================
          -338.00  Taken back until a later check
           682.64  Other wells
           344.64  Amount of the check

    1 unmatched reversal
    --------------------
          -132.00  Production month 2023-06, on check 1002 (2026-04-25) item 5.
                   Well W1 (Smith 1H), OIL, RI interest, from ACME.
                   The files have no earlier booking for that month, well, product, interest and payor.

    Production month 2023-06 has 1.60 on this check
    -----------------------------------------------
             1.60  Other wells.

    Production month 2026-01 has -286.96 on this check
    --------------------------------------------------
    Well W2, OIL, RI interest, from ACME
          -338.00  Adjusted on check 1002 (2026-04-25) item 4.
                   Reverses the 338.00 booked on check 1001 (2026-03-25) item 2.
                   Rebooked as 422.50 on check 1003 (2026-05-25) item 1.
                      -338.00  Taken back until a later check.
             0.00  Standing after this check.

            51.04  Other wells.

    Production month 2026-02 has 630.00 on this check
    -------------------------------------------------
           630.00  Other wells.
    """
}

test "a well's explanations add up, hide no unmatched reversal and agree with its report" (
  seed: u64,
) with scenarios {
  checks = statements.make_up(seed)
  for well in wells_in(checks[..1]) {
    audit_explanations(
      checks,
      "--owner {checks[0].owner} --well {well}",
      check => check.items.any(item => item.well == well),
    )
  }
}
