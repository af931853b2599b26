import ./pairing
import ./testing/samples { booking, paid, reversal }

test "each unmatched reversal gets its reason" {
  lines = pairing.pair([
    reversal(1, paid(10)),
    booking(2, paid(10)),
    reversal(3, paid(11)),
    reversal(4, paid(10)),
    reversal(5, paid(10)),
  ])
  expect find(lines) == [
    Unmatched { at: 0, why: :no_booking },
    Unmatched { at: 2, why: :differs },
    Unmatched { at: 4, why: :repeats(3) },
  ]
}

test "a repeat names the first unmatched reversal like it, until one cancels a booking" {
  taken = reversal(1, paid(10))
  lines = pairing.pair([taken, taken, taken, booking(1, paid(10)), taken, taken])
  expect find(lines).map(found => found.why)
    == [:no_booking, :repeats_unmatched(0), :repeats_unmatched(0), :repeats(4)]
}
