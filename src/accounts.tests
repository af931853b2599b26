import ./testing/samples { booking, account_of, paid, reversal }

test "a reversal and its replacement make one adjustment" {
  account = account_of([booking(1, paid(10)), reversal(2, paid(10)), booking(2, paid(12))])
  expect account.steps == [
    :first_payment(paid(10)),
    :adjustment(Adjustment { before: paid(10), after: paid(12), replacement: 2 }),
    :replacement,
  ]
  expect account.standing == 8.40
}

test "a reversal alone goes to nothing, and a later booking comes from nothing" {
  account = account_of([booking(1, paid(10)), booking(2, paid(3)), reversal(3, paid(10))])
  expect account.steps[1] == :adjustment(Adjustment { before: paid(0), after: paid(3) })
  expect account.steps[2] == :adjustment(Adjustment { before: paid(10), after: paid(0) })
  expect account.standing == 2.10
}

test "an unmatched reversal is explained from its own figures, and still counts" {
  account = account_of([reversal(1, paid(10)), booking(1, paid(12))])
  expect account.steps[0]
    == :adjustment(Adjustment { before: paid(10), after: paid(12), replacement: 1 })
  expect account.lines[0].is_unmatched() and account.standing == 1.40
}
