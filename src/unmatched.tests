import ./pairing
import ./samples { booking, paid, reversal }

test "each unmatched reversal gets its reason" {
  lines = pairing.pair([
    reversal(1, paid(10)),
    booking(2, paid(10)),
    reversal(3, paid(11)),
    reversal(4, paid(10)),
    reversal(5, paid(10)),
  ])
  expect find(lines) == [
    Unmatched { at: 0, why: :no_booking },
    Unmatched { at: 2, why: :differs },
    Unmatched { at: 4, why: :repeats(3) },
  ]
}
