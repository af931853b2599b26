import ./testing/samples { booking, ledger_of, paid, reversal }

fn amounts(explanation: Explanation) -> Text {
  "{explanation.check.id.number}: {explanation.portions.map(portion => portion.amount())}"
}

test "a chosen check is paired with later ones that aren't chosen" {
  ledger = ledger_of([booking(3, paid(12)), reversal(2, paid(10)), booking(1, paid(10))])
  explained = of_ledger(ledger, :every_well, check => check.id.number != "3")
  expect explained.map(each => amounts(each)) == ["1: [7.00]", "2: [-7.00]"]
  expect explained[1].portions[0].side == :taken_back
}

test "two payors' checks with one number are kept apart" {
  var other = reversal(1, paid(20))
  other.account_id.payor = "ZENITH"
  ledger = ledger_of([other, booking(1, paid(10))])
  explained = of_ledger(ledger, :every_well, _ => true)
  expect explained.map(each => amounts(each)) == ["1: [7.00]", "1: [-14.00]"]
  expect explained.map(each => each.unmatched.size) == [0, 1]
}

test "an unmatched reversal is listed on its own check, and not on its replacement's" {
  ledger = ledger_of([reversal(1, paid(10)), booking(2, paid(12))])
  expect of_ledger(ledger, :every_well, _ => true).map(each => each.unmatched.size) == [1, 0]
}
