// Which files are accepted, and how a check that comes again is counted.
import server/scenarios { CommandResult }
import ../main { refusal, run }
import ../testing/fixtures { april, march, may, sample_report }

test "the sample files give the sample report, in any order" with scenarios {
  files = each("march april may", "may march april")
  expect run(files) == CommandResult { stdout: sample_report.utf8_lossy() }
}

test "one file may hold many checks, with Windows line ends" with scenarios {
  all = concat([may, march, april]).replace("\n", "\r\n")
  expect run("all", [("all", all)]) == CommandResult { stdout: sample_report.utf8_lossy() }
}

test "counted files can be joined, and a copy counts toward its H line" with scenarios {
  all = concat(["H       2\n", march, april, "H       2\n", april, may])
  expect run("all", [("all", all)]) == CommandResult {
    stdout: sample_report.utf8_lossy(),
    stderr: "untangle: all: check 1002 from ACME to 70412 was already read, and is counted once\n",
  }
}

test "a check that's fed in twice counts once" with scenarios {
  expect run("march april may april") == CommandResult {
    stdout: sample_report.utf8_lossy(),
    stderr: "untangle: april: check 1002 from ACME to 70412 was already read, and is counted once\n",
  }
}

test "two versions of one check are refused" with scenarios {
  other = march.replace("2026-03-25", "2026-03-26")
  expect run("march other", [("other", other)])
    == refusal(1, "other: check 1001 from ACME to 70412 was already read, with different details")
}

test "a check that comes again with a padded number is the same check" with scenarios {
  padded = march.replace("1001 ", "01001")
  expect run("march april may copy", [("copy", padded)]) == CommandResult {
    stdout: sample_report.utf8_lossy(),
    stderr: "untangle: copy: check 1001 from ACME to 70412 was already read, and is counted once\n",
  }

  other = padded.replace("2026-03-25", "2026-03-26")
  expect run("march other", [("other", other)])
    == refusal(1, "other: check 1001 from ACME to 70412 was already read, with different details")
}

test "a bad file gives an error and no report" with scenarios {
  cut = april[..april.size - 10]
  expect run("march cut", [("cut", cut)]) == refusal(1, "cut:1: check 1002 has no E line to end it")
  expect run("march june") == refusal(2, "june: no such file or folder")
  expect run("").exit_code == 2
}

test "a file that says how many checks it has is refused with fewer or more" with scenarios {
  cut = concat(["H       3\n", march, april])
  expect run("cut", [("cut", cut)])
    == refusal(1, "cut:1: the H line counts 3 checks, but has 2 under it")

  more = concat(["H       2\n", march, april, may])
  expect run("march more", [("more", more)])
    == refusal(1, "more:1: the H line counts 2 checks, but has 3 under it")
}
