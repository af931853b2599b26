import ./testing/samples { booking, check_of, for_well, in_february, paid, reversal }

fn two_wells() -> Ledger {
  Ledger.new("ANN", [
    check_of([booking(1, paid(10)), for_well("W10", booking(1, paid(20)))]),
    check_of([for_well("W10", in_february(reversal(2, paid(30))))]),
    check_of([reversal(3, paid(10)), booking(3, paid(10))]),
  ])
}

fn months(excerpt: Excerpt) -> List<Text> {
  excerpt.months.map(part => "{part.month} {part.total}")
}

fn amounts(excerpt: Excerpt) -> List<Text> {
  excerpt.checks.map(part => "{part.check.id.number}: {part.amount} of {part.check.amount}")
}

test "a well has its own months, and its part of each check with a line for it" {
  ledger = two_wells()
  excerpt = Excerpt.new(ledger, :only("W1"))
  expect months(excerpt) == ["2026-01 7.00"]
  expect amounts(excerpt) == ["1: 7.00 of 21.00", "3: 0.00 of 0.00"]
  expect excerpt.checks.map(part => part.has_other_wells) == [true, false]
}

test "a well has only its own unmatched reversals" {
  ledger = two_wells()
  expect Excerpt.new(ledger, :only("W1")).unmatched.is_empty()
  expect Excerpt.new(ledger, :only("W10")).unmatched.size == 1
}

test "with every well, nothing is left out" {
  ledger = two_wells()
  excerpt = Excerpt.new(ledger, :every_well)
  expect months(excerpt) == ["2026-01 21.00", "2026-02 -21.00"]
  expect amounts(excerpt) == ["1: 21.00 of 21.00", "2: -21.00 of -21.00", "3: 0.00 of 0.00"]
  expect excerpt.unmatched.size == 1
}
