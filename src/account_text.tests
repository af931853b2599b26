import ./checks { Entry }
import ./figures { Figures }
import ./testing/samples { booking, account_of, less, paid, reversal }

fn text_of(entries: [Entry]) -> List<Text> {
  of_account(account_of(entries)).lines().map(line => Text(line.trim()))
}

test "a booking that's taken back for good" {
  expect text_of([booking(1, paid(10)), reversal(2, paid(10))]) == [
    "Well W1, OIL, RI interest, from ACME",
    "7.00  First paid on check 1 (2026-03-01) item 1.",
    "Volume 10.00, price 70.0000, share 0.01000000: 7.00 less 0.00 withheld.",
    "-7.00  Adjusted on check 2 (2026-03-02) item 1.",
    "Reverses the 7.00 booked on check 1 (2026-03-01) item 1.",
    "Not rebooked.",
    "-7.00  The booking was withdrawn.",
    "0.00  Current standing: every booking has been reversed.",
  ]
}

test "a booking that's added later" {
  expect text_of([booking(1, paid(10)), booking(2, paid(5))])[3..8] == [
    "+3.50  Adjusted on check 2 (2026-03-02) item 1.",
    "An added booking, which replaces nothing.",
    "Volume 5.00, price 70.0000, share 0.01000000: 3.50 less 0.00 withheld.",
    "+3.50  The booking was added.",
    "10.50  Current standing, made up of:",
  ]
}

test "either a volume or a value makes it a booking that's added or withdrawn" {
  (stated, net) = each((paid(10, price: 0), "2.00"), (Figures { ..paid(0), value: 0.01 }, "1.99"))
  extra = less(stated, 2)
  told = text_of([booking(1, paid(10)), booking(2, extra), reversal(3, extra)])
  expect told[6] == "-{net}  The booking was added."
  expect told[10] == "+{net}  The booking was withdrawn."
}

test "a line of 0.00 can be a first payment, but is never said to be added or withdrawn" {
  told = text_of([booking(1, paid(0)), booking(2, paid(0)), reversal(3, paid(0))])
  expect told[1] == "0.00  First paid on check 1 (2026-03-01) item 1."
  expect told[6] == "None of the figures changed." and told[10] == told[6]
}

test "no cause is made up for an unmatched reversal that isn't rebooked" {
  expect text_of([reversal(1, paid(10))])[2..6] == [
    "UNMATCHED: reverses 7.00, but cancels no booking.",
    "Not rebooked.",
    "-7.00  The unmatched reversal itself.",
    "-7.00  Current standing, made up of:",
  ]
}

test "a rebooking that changes nothing says so" {
  expect text_of([booking(1, paid(10)), reversal(2, paid(10)), booking(2, paid(10))])
    .has("None of the figures changed.")
}

test "a warning stays when its booking is reversed" {
  short = Figures { ..paid(10_000), value: 700 }
  told = text_of([booking(1, short), reversal(2, short)])
  expect told[3] == "WARNING: volume x price x share is 7,000.00, not 700.00."
  expect told.count(line => line.contains("WARNING")) == 1
}
