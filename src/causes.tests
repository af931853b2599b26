import ./figures { Amount, ChargeKind, Label }
import ./layout { signed }
import ./testing/samples { paid }
import ./wording { of_cause, of_change }

fn lines(before: Figures, after: Figures) -> List<Text> {
  reasons(before, after).flat_map(
    reason => ["{signed(reason.amount)} {of_cause(reason.cause, before, after)}"]
      + reason.details.map(of_change)
  )
}

fn charged(charges: [(ChargeKind, Str, Amount)]) -> Figures {
  var figures = paid(10)
  for (kind, name, amount) in charges { figures.charges.add(Label { kind, name }, amount) }
  figures
}

test "only what changed is named" {
  expect lines(paid(10), paid(10)).is_empty()
  expect lines(paid(2000), paid(1000, 71, 0.02)) == [
    "-700.00 Volume fell from 2,000.00 to 1,000.00.",
    "+10.00 Price rose from 70.0000 to 71.0000.",
    "+710.00 Share rose from 0.01000000 to 0.02000000.",
  ]
}

test "a change that's worth less than a cent is still named" {
  expect lines(paid(10), paid(10, 70.0001)) == ["0.00 Price rose from 70.0000 to 70.0001."]
}

test "each charge that changed is listed, even if the total didn't" {
  before = charged([(:deduction, "FUEL", 1), (:deduction, "FEE", 2), (:tax, "STATE", 3)])
  after = charged([(:deduction, "FEE", 2), (:tax, "STATE", 3), (:tax, "FUEL", 1)])
  expect lines(before, after) == [
    "0.00 Taxes and deductions stayed at 6.00.",
    "FUEL tax rose from 0.00 to 1.00.",
    "FUEL deduction fell from 1.00 to 0.00.",
  ]
}

test "two cents are rounding, and more is the payor's arithmetic" {
  expect lines(paid(10), Figures { ..paid(10), value: 6.98 }) == ["-0.02 Rounding."]
  expect lines(paid(10), Figures { ..paid(10), value: 6.97 })
    == ["-0.03 The payor's arithmetic: a stated value isn't volume x price x share."]
}
