import ./testing/samples { booking, account_of, paid, reversal }
import ./wording

// Gives each portion's check, amount and standing, and then its reasons.
fn told(entries: [Entry]) -> List<Text> {
  account = account_of(entries)
  of_account(account).flat_map(
    portion => ["check {portion.entry().check}: {portion.amount()} to {portion.standing}"]
      + reasons_for(portion)
  )
}

fn reasons_for(portion: Portion) -> List<Text> {
  portion.reasons().map(reason => {
    :adjustment(made) = portion.account.steps[portion.at] else panic("a payment has no reasons")
    "{reason.amount} {wording.of_cause(reason.cause, made.before, made.after)}"
  })
}

test "a reversal and its replacement on one check stay whole" {
  expect told([booking(1, paid(10)), booking(2, paid(12)), reversal(2, paid(10))])
    == ["check 1: 7.00 to 7.00", "check 2: 1.40 to 8.40", "1.40 Volume rose from 10.00 to 12.00."]
}

test "on two checks, the first takes the money back and the second returns it" {
  expect told([booking(1, paid(10)), reversal(2, paid(10)), booking(3, paid(12))])[1..] == [
    "check 2: -7.00 to 0.00",
    "-7.00 Taken back until a later check.",
    "check 3: 8.40 to 8.40",
    "7.00 Returned from an earlier check.",
    "1.40 Volume rose from 10.00 to 12.00.",
  ]
}

test "an unmatched reversal is divided too, even if nothing changed" {
  expect told([reversal(1, paid(10)), booking(2, paid(10))]) == [
    "check 1: -7.00 to -7.00",
    "-7.00 Taken back until a later check.",
    "check 2: 7.00 to 0.00",
    "7.00 Returned from an earlier check.",
  ]
}

test "a standing counts all of its own check, and no later one" {
  expect told([booking(1, paid(10)), booking(1, paid(5)), reversal(2, paid(10))]) == [
    "check 1: 7.00 to 10.50",
    "check 1: 3.50 to 10.50",
    "check 2: -7.00 to 3.50",
    "-7.00 The booking was withdrawn.",
  ]
}
