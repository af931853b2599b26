// What follows from a Ledger's claims, mostly for the proofs of the modules that read one.
part of ledger

// Nothing is ever canceled by an older reversal, or replaced by a booking that's older than its
// reversal, going by the dates on the checks.
pub proof fn corrections_follow_dates(ledger: Ledger, month: Month, account: Account) {
  require ledger.months.has(month) and month.accounts.has(account)
  claim every line in account.lines {
    if line.entry.kind == :reversal and line.partner is some(booking) {
      account.lines[booking].entry.date <= line.entry.date
    }
  }

  claim every at, step in account.steps {
    if step is :adjustment(adjustment) and adjustment.replacement is some(booking) {
      account.lines[at].entry.date <= account.lines[booking].entry.date
    }
  }

  spec entries = all_entries(ledger.checks)
  spec own = account.lines.map(line => line.entry)
  entries_follow_dates(ledger.checks)
  prove has_own_lines(account, entries)
  prove goes_by_date(own)
}

spec fn goes_by_date(entries: [Entry]) -> Bool {
  every later in 0..entries.size {
    every earlier in 0..later { entries[earlier].date <= entries[later].date }
  }
}

proof fn entries_follow_dates(checks: [Check]) {
  require is_oldest_first(checks)
  claim goes_by_date(all_entries(checks))
  claim every entry in all_entries(checks) {
    any check in checks { is_on_check(entry, check.id, check.date) }
  }

  if checks.size > 0 { entries_follow_dates(checks[..checks.size - 1]) }
}

// These two amounts are in cents, and count only the kept accounts.
pub spec fn standing_of(month: Month, is_kept: fn(AccountId) -> Bool) -> Int {
  month.accounts.sum(account => if is_kept(account.id) { account.standing.units } else { 0 })
}

pub spec fn net_of(check: Check, is_kept: fn(AccountId) -> Bool) -> Int {
  check.entries.sum(entry => kept_net(entry, is_kept))
}

spec fn kept_net(entry: Entry, is_kept: fn(AccountId) -> Bool) -> Int {
  if is_kept(entry.account_id) { entry.net().units } else { 0 }
}

// Whichever accounts are kept, they stand at what the checks paid for them.
pub proof fn standings_equal_lines(ledger: Ledger, is_kept: fn(AccountId) -> Bool) {
  claim ledger.months.sum(month => standing_of(month, is_kept))
    == ledger.checks.sum(check => net_of(check, is_kept))

  accounts_have_each_line(ledger, entry => kept_net(entry, is_kept))
  prove every month in ledger.months {
    standing_of(month, is_kept)
      == month.accounts.sum(account => account.lines.sum(line => kept_net(line.entry, is_kept)))
  } by {
    prove every account in month.accounts {
      account.lines.sum(line => kept_net(line.entry, is_kept))
        == if is_kept(account.id) { account.standing.units } else { 0 }
    }
  }
}

// The accounts have each line of each check once, so any total comes out the same either way.
pub proof fn accounts_have_each_line(ledger: Ledger, worth: fn(Entry) -> Int) {
  claim ledger.months.sum(
    month => month.accounts.sum(account => account.lines.sum(line => worth(line.entry)))
  ) == ledger.checks.sum(check => check.entries.sum(worth))

  spec entries = all_entries(ledger.checks)
  spec accounts = ledger.months.flat_map(month => month.accounts)
  accounts_are_distinct(ledger.months)
  accounts_cover_total(entries, accounts, worth)
  sum_of_flat_map(ledger.checks, check => check.entries, worth)
  sum_of_flat_map(
    ledger.months,
    month => month.accounts,
    account => account.lines.sum(line => worth(line.entry)),
  )
}

proof fn accounts_are_distinct(months: [Month]) {
  require months.strictly_sorted((a, b) => a.month < b.month)
  claim months.flat_map(month => month.accounts).all_distinct(account => account.id)

  if months.last() is some(last) {
    spec earlier = months[..months.size - 1]
    accounts_are_distinct(earlier)
    spec had = earlier.flat_map(month => month.accounts)
    prove every account in had { account.id.month < last.month }
    prove last.accounts.all_distinct(account => account.id)
  }
}

proof fn sum_of_flat_map<T: Exact, U: Exact>(
  items: [T],
  parts: fn(T) -> List<U>,
  worth: fn(U) -> Int,
) {
  claim items.flat_map(parts).sum(worth) == items.sum(item => parts(item).sum(worth))
}

proof fn own_lines_total(account: Account, entries: [Entry], worth: fn(Entry) -> Int) {
  require has_own_lines(account, entries)
  claim account.lines.sum(line => worth(line.entry))
    == entries.sum(entry => if entry.account_id == account.id { worth(entry) } else { 0 })

  filter_sum(entries, entry => entry.account_id == account.id, worth)
  prove account.lines.map(line => line.entry).sum(worth)
    == account.lines.sum(line => worth(line.entry))
}

proof fn accounts_cover_total(entries: [Entry], accounts: [Account], worth: fn(Entry) -> Int) {
  require accounts.all_distinct(account => account.id)
  require every entry in entries {
    any account in accounts { account.id == entry.account_id }
  }

  require every account in accounts { has_own_lines(account, entries) }
  claim accounts.sum(account => account.lines.sum(line => worth(line.entry))) == entries.sum(worth)

  prove every account in accounts {
    account.lines.sum(line => worth(line.entry))
      == entries.sum(entry => if entry.account_id == account.id { worth(entry) } else { 0 })
  } by {
    own_lines_total(account, entries, worth)
  }

  sum_by_rows_or_columns(
    accounts,
    entries,
    (account, entry) => if entry.account_id == account.id { worth(entry) } else { 0 },
    account => account.lines.sum(line => worth(line.entry)),
    worth,
  )
}
