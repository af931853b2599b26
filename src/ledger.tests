import ./testing/samples { booking, check_of, in_february, ledger_of, paid, reversal }

test "a check's entries go to their own production months" {
  ledger = Ledger.new("ANN", [
    check_of([in_february(booking(2, paid(20))), reversal(2, paid(10)), booking(2, paid(11))]),
    check_of([booking(1, paid(10))]),
  ])
  expect ledger.checks.map(check => check.amount) == [7, 14.70]
  expect ledger.months.map(
    month => "{month.month} {month.accounts.map(account => account.standing)}"
  ) == ["2026-01 [7.70]", "2026-02 [14.00]"]
  expect ledger.months[0].accounts[0].lines[0].partner == 1
}

test "a reversal doesn't cancel a booking for anything else" {
  first = booking(1, paid(10))
  account_id = each(
    AccountId { ..first.account_id, well: "W2" },
    AccountId { ..first.account_id, product: "PROP" },
    AccountId { ..first.account_id, interest: "WI" },
    AccountId { ..first.account_id, payor: "ZENITH" },
    in_february(first).account_id,
  )
  ledger = Ledger.new("ANN", [
    check_of([first]),
    check_of([Entry { ..reversal(2, paid(10)), account_id }]),
  ])
  accounts = ledger.months.flat_map(month => month.accounts)
  expect accounts.map(account => account.standing) == [7, -7]
  expect accounts[1].lines[0].is_unmatched()
}

test "a month that comes to nothing is still listed, with its unmatched reversal" {
  ledger = Ledger.new("ANN", [check_of([reversal(1, paid(10)), booking(1, paid(10))])])
  [month] = ledger.months else panic("there's one month")
  expect month.accounts.map(account => account.standing) == [0]
    and month.accounts[0].lines[0].is_unmatched()
}

test "checks go by date, and on one day by number" {
  ledger = Ledger.new("ANN", [
    check_of([Entry { ..booking(2, paid(1)), check: "5" }]),
    check_of([Entry { ..booking(1, paid(1)), check: "1000" }]),
    check_of([Entry { ..booking(1, paid(1)), check: "999" }]),
  ])
  expect ledger.checks.map(check => check.id.number) == ["999", "1000", "5"]
}

// Returns the names of the accounts, if each entry is a check of its own.
fn names_in(entries: [Entry]) -> List<Text> {
  ledger_of(entries).months.flat_map(month => month.accounts.map(account => account.well_name))
}

fn named(well_name: Str, entry: Entry) -> Entry { Entry { ..entry, well_name } }

test "a well goes by its latest booking that has a name, in whatever month" {
  expect names_in([
    booking(3, paid(1)),
    named("New", booking(2, paid(1))),
    named("Old", in_february(booking(1, paid(1)))),
    named("Old", in_february(reversal(4, paid(1)))),
  ]) == ["New", "New"]
}

test "if no booking has a name, the latest reversal's is used" {
  expect names_in([
    named("Old", reversal(1, paid(1))),
    named("New", reversal(2, paid(1))),
    reversal(3, paid(1)),
    in_february(booking(4, paid(1))),
  ]) == ["New", "New"]
}
