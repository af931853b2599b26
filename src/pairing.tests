import ./figures { Charges, Label }
import ./testing/samples { booking, paid, reversal }

fn partners(entries: [Entry]) -> List<Size?> { pair(entries).map(line => line.partner) }

test "a reversal cancels the booking that it mirrors" {
  expect partners([booking(1, paid(10)), booking(1, paid(20)), reversal(2, paid(20))])
    == [none, 2, 1]
}

test "a second reversal of one booking is unmatched" {
  lines = pair([booking(1, paid(10)), reversal(2, paid(10)), reversal(3, paid(10))])
  expect lines.map(line => line.is_unmatched()) == [false, false, true]
  expect lines.sum(line => line.standing()) == -7
}

test "of equal bookings, the oldest is canceled first" {
  expect partners([booking(1, paid(10)), booking(2, paid(10)), reversal(2, paid(10))])
    == [2, none, 0]
}

test "a reversal doesn't cancel a booking that comes after it" {
  expect partners([reversal(1, paid(10)), booking(1, paid(10))]) == [none, none]
}

test "a reversal that differs in any figure is unmatched" {
  var fee = Charges.new()
  fee.add(Label { kind: :deduction, name: "FEE" }, 1)
  different = each(
    Figures { ..paid(10), volume: 10.01 },
    Figures { ..paid(10), price: 70.0001 },
    Figures { ..paid(10), share: 0.01000001 },
    Figures { ..paid(10), value: 7.01 },
    Figures { ..paid(10), charges: fee },
    paid(10).mirrored(),
  )
  expect partners([booking(1, paid(10)), reversal(2, different)]) == [none, none]
}
