// What follows from a Ledger's claims, mostly for the proofs of the modules that read one.
part of ledger

// Nothing is ever canceled by an older reversal, or replaced by a booking that's older than its
// reversal, going by the dates on the checks.
pub proof fn corrections_follow_dates(ledger: Ledger, month: Month, history: History) {
  require ledger.months.has(month) and month.histories.has(history)
  claim every line in history.lines {
    if line.entry.kind == :reversal and line.partner is some(booking) {
      history.lines[booking].entry.date <= line.entry.date
    }
  }

  claim every at, step in history.steps {
    if step is :adjustment(adjustment) and adjustment.replacement is some(booking) {
      history.lines[at].entry.date <= history.lines[booking].entry.date
    }
  }

  spec entries = all_entries(ledger.checks)
  spec own = history.lines.map(line => line.entry)
  entries_follow_dates(ledger.checks)
  prove has_own_lines(history, entries)
  prove goes_by_date(own)
}

spec fn goes_by_date(entries: [Entry]) -> Bool {
  every later in 0..entries.size {
    every earlier in 0..later { entries[earlier].date <= entries[later].date }
  }
}

proof fn entries_follow_dates(checks: [Check]) {
  require is_oldest_first(checks)
  claim goes_by_date(all_entries(checks))
  claim every entry in all_entries(checks) {
    any check in checks { is_on_check(entry, check.id, check.date) }
  }

  if checks.size > 0 { entries_follow_dates(checks[..checks.size - 1]) }
}

// These two amounts are in cents, and count only the kept subjects.
pub spec fn standing_of(month: Month, is_kept: fn(Subject) -> Bool) -> Int {
  month.histories.sum(history => if is_kept(history.subject) { history.standing.units } else { 0 })
}

pub spec fn net_of(check: Check, is_kept: fn(Subject) -> Bool) -> Int {
  check.entries.sum(entry => kept_net(entry, is_kept))
}

spec fn kept_net(entry: Entry, is_kept: fn(Subject) -> Bool) -> Int {
  if is_kept(entry.subject) { entry.net().units } else { 0 }
}

// Whichever subjects are kept, their histories stand at what the checks paid for them.
pub proof fn standings_equal_lines(ledger: Ledger, is_kept: fn(Subject) -> Bool) {
  claim ledger.months.sum(month => standing_of(month, is_kept))
    == ledger.checks.sum(check => net_of(check, is_kept))

  histories_have_each_line(ledger, entry => kept_net(entry, is_kept))
  prove every month in ledger.months {
    standing_of(month, is_kept)
      == month.histories.sum(history => history.lines.sum(line => kept_net(line.entry, is_kept)))
  } by {
    prove every history in month.histories {
      history.lines.sum(line => kept_net(line.entry, is_kept))
        == if is_kept(history.subject) { history.standing.units } else { 0 }
    }
  }
}

// The histories have each line of each check once, so any total comes out the same either way.
pub proof fn histories_have_each_line(ledger: Ledger, worth: fn(Entry) -> Int) {
  claim ledger.months.sum(
    month => month.histories.sum(history => history.lines.sum(line => worth(line.entry)))
  ) == ledger.checks.sum(check => check.entries.sum(worth))

  spec entries = all_entries(ledger.checks)
  spec histories = ledger.months.flat_map(month => month.histories)
  subjects_are_distinct(ledger.months)
  subjects_cover_total(entries, histories, worth)
  sum_of_flat_map(ledger.checks, check => check.entries, worth)
  sum_of_flat_map(
    ledger.months,
    month => month.histories,
    history => history.lines.sum(line => worth(line.entry)),
  )
}

proof fn subjects_are_distinct(months: [Month]) {
  require months.strictly_sorted((a, b) => a.month < b.month)
  claim months.flat_map(month => month.histories).all_distinct(history => history.subject)

  if months.last() is some(last) {
    spec earlier = months[..months.size - 1]
    subjects_are_distinct(earlier)
    spec had = earlier.flat_map(month => month.histories)
    prove every history in had { history.subject.month < last.month }
    prove last.histories.all_distinct(history => history.subject)
  }
}

proof fn sum_of_flat_map<T: Exact, U: Exact>(
  items: [T],
  parts: fn(T) -> List<U>,
  worth: fn(U) -> Int,
) {
  claim items.flat_map(parts).sum(worth) == items.sum(item => parts(item).sum(worth))
}

proof fn own_lines_total(history: History, entries: [Entry], worth: fn(Entry) -> Int) {
  require has_own_lines(history, entries)
  claim history.lines.sum(line => worth(line.entry))
    == entries.sum(entry => if entry.subject == history.subject { worth(entry) } else { 0 })

  filter_sum(entries, entry => entry.subject == history.subject, worth)
  prove history.lines.map(line => line.entry).sum(worth)
    == history.lines.sum(line => worth(line.entry))
}

proof fn subjects_cover_total(entries: [Entry], histories: [History], worth: fn(Entry) -> Int) {
  require histories.all_distinct(history => history.subject)
  require every entry in entries {
    any history in histories { history.subject == entry.subject }
  }

  require every history in histories { has_own_lines(history, entries) }
  claim histories.sum(history => history.lines.sum(line => worth(line.entry))) == entries.sum(worth)

  prove every history in histories {
    history.lines.sum(line => worth(line.entry))
      == entries.sum(entry => if entry.subject == history.subject { worth(entry) } else { 0 })
  } by {
    own_lines_total(history, entries, worth)
  }

  sum_by_rows_or_columns(
    histories,
    entries,
    (history, entry) => if entry.subject == history.subject { worth(entry) } else { 0 },
    history => history.lines.sum(line => worth(line.entry)),
    worth,
  )
}
