import time
import ./checks { Entry, AccountId }
import ./testing/samples { booking, ledger_of, paid, reversal }

// The reason denies that there's a booking, so it has to name whatever sets this one apart.
test "the reason for an unmatched reversal is true of a booking in another account" {
  own = booking(1, paid(10)).account_id
  (difference, account_id) = each(
    ("month", AccountId { ..own, month: time.YearMonth { year: 2025, month: 12 } }),
    ("well", AccountId { ..own, well: "W2" }),
    ("product", AccountId { ..own, product: "COND" }),
    ("interest", AccountId { ..own, interest: "WI" }),
    ("payor", AccountId { ..own, payor: "ZENITH" }),
  )

  var entries: List<Entry> = [Entry { ..booking(1, paid(10)), account_id }, reversal(3, paid(10))]
  has_own_booking = each(false, true)
  if has_own_booking { entries.push(booking(2, paid(11))) }

  ledger = ledger_of(entries)
  printed = unmatched_reversals(unmatched_list.of_ledger(ledger), none_unmatched)
  reason = printed.lines().last() else panic("the reversal is listed")
  expect reason.contains("earlier booking") and reason.contains(difference)
}
