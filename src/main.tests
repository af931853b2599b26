// Runs the real main on a simulated machine. The tests here are of the command line, and those in
// end_to_end/ are of what the program reads and prints.
import server/scenarios { CommandResult, run_command, write_file }
import ./testing/fixtures { april, march, may, sample_report }

// Runs one command on a new machine, which has these files and any samples that the command names.
pub fn run(arguments: Str, files: [(Str, [u8])] = []) -> CommandResult {
  var ended = CommandResult {}
  scenarios.run(main, autostart: false, () => {
    for (name, bytes) in [("march", march), ("april", april), ("may", may)] {
      if arguments.words().has(name) { write_file(name, bytes) }
    }

    for (name, bytes) in files { write_file(name, bytes) }
    ended = run_command(arguments)
  })

  ended
}

// Expects a run on this one file to succeed, and returns what it printed but for the last newline.
pub fn output_of(options: Str, file: Str) -> Text {
  ended = run("{options} in", [("in", file)])
  expect ended == CommandResult { stdout: ended.stdout } and ended.stdout.ends_with("\n")
  ended.stdout.trim_suffix("\n")
}

pub fn refusal(exit_code: u8, message: Str) -> CommandResult {
  CommandResult { exit_code, stderr: "untangle: {message}\n" }
}

test "--help gives the options" with scenarios {
  help = run("--help").stdout
  for option in ["--owner CODE", "--well NUMBER", "--check NUMBER", "--date YYYY-MM-DD"] {
    expect help.contains(option)
  }
}

test "an impossible date is a bad command line" with scenarios {
  date = each("2026-02-29", "2026-13-01", "2026-3-25", "2026-03", "20260325", "''")
  ended = run("--date {date} march")
  expect ended.exit_code == 2 and ended.stdout == "" and ended.stderr.contains("--date")
}

test "--owner prints that owner's report alone, going by the code as it's written" with scenarios {
  other = april.replace("70412 ", "070412")
  files: [(Str, [u8])] = [("other", other)]
  expect run("--owner 70412 march april may other", files)
    == CommandResult { stdout: sample_report.utf8_lossy() }
  expect run("--owner 070412 march other", files) == run("other", files)
  expect run("--owner 0070412 march other", files) == refusal(2, "no check matches")
  expect run("--owner 070412 --owner 70412 march other", files) == run("march")
}

test "another owner's bad file is still refused" with scenarios {
  cut = april[..april.size - 10].replace("70412", "10001")
  expect run("--owner 70412 march cut", [("cut", cut)])
    == refusal(1, "cut:1: check 1002 has no E line to end it")
}

test "a check's number may be padded, but a blank one isn't check 0" with scenarios {
  zero = march.replace("1001", "0000")
  files: [(Str, [u8])] = [("zero", zero)]
  explained = run("--check 0 zero", files)
  expect explained.stdout.starts_with("Check 0 (2026-03-25) from ACME to owner 70412\n")
  expect run("--check ' 0 00 ' zero", files) == explained
  expect run("--check '' zero", files) == refusal(2, "no check matches")
  expect run("--check ' ' zero", files) == refusal(2, "no check matches")
}

const three_owners = """
  C ACME       8          5          2026-04-25        700.00
  W B W1             2026-01 OIL  RI        1000.00    70.0000 0.01000000        700.00        700.00
  E       1
  C BIG        70412      5          2026-04-25        338.00
  W B W1             2026-01 OIL  RI         500.00    70.0000 0.01000000        350.00        338.00
  D GATHERING                    12.00
  E       1
  C ACME       70412      005        2026-04-25          0.00
  E       0
  C ACME       9          5          2026-03-25        667.80
  W B W1             2026-01 OIL  RI        1000.00    70.0000 0.01000000        700.00        667.80
  T SEVERANCE                    32.20
  E       1
  C ACME       8          6          2026-04-25        667.80
  W B W1             2026-01 OIL  RI        1000.00    70.0000 0.01000000        700.00        667.80
  T SEVERANCE                    32.20
  E       1
  """

test "--owner alone explains no check" with scenarios {
  expect output_of("--owner 8", three_owners) == """
    Royalties of owner 8
    ====================

    There are no unmatched reversals.

    Production month 2026-01 stands at 1,367.80
    -------------------------------------------
    Well W1, OIL, RI interest, from ACME
           700.00  First paid on check 5 (2026-04-25) item 1.
                   Volume 1,000.00, price 70.0000, share 0.01000000: 700.00 less 0.00 withheld.
          +667.80  Adjusted on check 6 (2026-04-25) item 1.
                   An added booking, which replaces nothing.
                   Volume 1,000.00, price 70.0000, share 0.01000000: 700.00 less 32.20 withheld.
                      +667.80  The booking was added.
         1,367.80  Current standing, made up of:
                       700.00  Booking on check 5 (2026-04-25) item 1.
                               Volume 1,000.00, price 70.0000, share 0.01000000: 700.00 less 0.00 withheld.
                       667.80  Booking on check 6 (2026-04-25) item 1.
                               Volume 1,000.00, price 70.0000, share 0.01000000: 700.00 less 32.20 withheld.

    Totals by production month
    --------------------------
    Month    Standing
    2026-01  1,367.80
    Total    1,367.80

    Totals by check
    ---------------
    Date        Payor  Check    Amount
    2026-04-25  ACME   5        700.00
    2026-04-25  ACME   6        667.80
    Total                     1,367.80
    """
}

test "the checks that match every option are explained by owner, even an empty one" with scenarios {
  expect output_of("--check 5 --date 2026-04-25", three_owners) == """
    Check 5 (2026-04-25) from ACME to owner 70412
    =============================================
             0.00  Amount of the check

    There are no unmatched reversals.


    Check 5 (2026-04-25) from BIG to owner 70412
    ============================================
           338.00  First payments
           338.00  Amount of the check

    There are no unmatched reversals.

    Production month 2026-01 has 338.00 on this check
    -------------------------------------------------
    Well W1, OIL, RI interest, from BIG
           338.00  First paid on check 5 (2026-04-25) item 1.
                   Volume 500.00, price 70.0000, share 0.01000000: 350.00 less 12.00 withheld.
           338.00  Standing after this check.


    Check 5 (2026-04-25) from ACME to owner 8
    =========================================
           700.00  First payments
           700.00  Amount of the check

    There are no unmatched reversals.

    Production month 2026-01 has 700.00 on this check
    -------------------------------------------------
    Well W1, OIL, RI interest, from ACME
           700.00  First paid on check 5 (2026-04-25) item 1.
                   Volume 1,000.00, price 70.0000, share 0.01000000: 700.00 less 0.00 withheld.
           700.00  Standing after this check.
    """
}

test "nothing is explained if no check matches every option, or another is damaged" with scenarios {
  files: [(Str, [u8])] = [("in", three_owners)]
  expect run("--owner 70412 --check 6 in", files) == refusal(2, "no check matches")
  expect run("--check 6 --date 2026-03-25 in", files) == refusal(2, "no check matches")

  bad = """
    C ACME       8          5          2026-04-25        700.00
    W B W1             2026-01 OIL  RI        1000.00    70.0000 0.01000000        700.00        700.00
    E       1
    C ACME       9          5          2026-03-25        667.81
    W B W1             2026-01 OIL  RI        1000.00    70.0000 0.01000000        700.00        667.80
    T SEVERANCE                    32.20
    E       1
    """
  expect run("--owner 8 --check 5 bad", [("bad", bad)])
    == refusal(1, "bad:4: check 5 is for 667.81, but its lines add up to 667.80")
}
