import ./checks { Entry }
import ./testing/samples { booking, account_of, paid, reversal }
import ./wording

fn summary_of(number: Str, entries: [Entry]) -> List<Text> {
  account = account_of(entries)
  on_check = portions.of_account(account).filter(portion => portion.entry().check == number)
  of_split(Split.new(on_check, :every_well))
    .map(total => "{total.amount} {wording.of_kind(total.kind)}")
}

test "a kind that occurs is shown, even if it comes to nothing" {
  (small, large) = (paid(10), paid(20, share: 0.02))
  expect summary_of("2", [
    booking(1, small),
    booking(1, large),
    reversal(2, small),
    booking(2, paid(12)),
    reversal(2, large),
    booking(2, paid(19, share: 0.02)),
  ]) == ["0.00 Volume changes"]
}

test "the kinds keep their own order" {
  entries = [
    booking(1, paid(10)),
    reversal(2, paid(10)),
    booking(3, paid(10, 71)),
    booking(3, paid(1, share: 0.1)),
  ]
  expect summary_of("1", entries) == ["7.00 First payments"]
  expect summary_of("2", entries) == ["-7.00 Taken back until a later check"]
  expect summary_of("3", entries)
    == ["0.10 Price changes", "7.00 Added bookings", "7.00 Returned from an earlier check"]
}

expect of_split(Split.new([], :every_well)).is_empty()
