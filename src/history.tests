import ./testing/samples { booking, history_of, paid, reversal }

test "a reversal and its replacement make one adjustment" {
  history = history_of([booking(1, paid(10)), reversal(2, paid(10)), booking(2, paid(12))])
  expect history.steps == [
    :first_payment(paid(10)),
    :adjustment(Adjustment { before: paid(10), after: paid(12), replacement: 2 }),
    :replacement,
  ]
  expect history.standing == 8.40
}

test "a reversal alone goes to nothing, and a later booking comes from nothing" {
  history = history_of([booking(1, paid(10)), booking(2, paid(3)), reversal(3, paid(10))])
  expect history.steps[1] == :adjustment(Adjustment { before: paid(0), after: paid(3) })
  expect history.steps[2] == :adjustment(Adjustment { before: paid(10), after: paid(0) })
  expect history.standing == 2.10
}

test "an unmatched reversal is explained from its own figures, and still counts" {
  history = history_of([reversal(1, paid(10)), booking(1, paid(12))])
  expect history.steps[0]
    == :adjustment(Adjustment { before: paid(10), after: paid(12), replacement: 1 })
  expect history.lines[0].is_unmatched() and history.standing == 1.40
}
