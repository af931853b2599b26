// Sorts an owner's checks into production months.
import time
import ./checks { Check, Entry, Subject, is_on_check }
import ./figures { Usd }
import ./history { History }
import ./names { WellNames, latest_name }
import ./unmatched { Unmatched }

pub type Month {
  pub readonly month: time.YearMonth,
  pub readonly histories: List<History>,
  pub readonly total: Usd,
}
  claim @total == @histories.sum(history => history.standing)
  claim every history in @histories { history.subject.month == @month }

  // The order is strict, so no well is listed twice.
  claim @histories.strictly_sorted((a, b) => a.subject < b.subject)

pub type Ledger {
  pub readonly owner: Text,
  pub readonly checks: List<Check>,  // oldest first
  pub readonly months: List<Month>,  // oldest first
}
  claim every check in @checks { check.id.owner == @owner }
  claim @checks.all_distinct(check => check.id)
  claim is_oldest_first(@checks)

  // The totals by production month equal the totals by check.
  claim @months.sum(month => month.total) == @checks.sum(check => check.amount)

  // No month is listed twice.
  claim @months.strictly_sorted((a, b) => a.month < b.month)

  // Every line reaches a history, even where a month or a well comes to 0.00.
  claim every entry in all_entries(@checks) {
    any month in @months { has_history(month, entry.subject) }
  }

  // A history has all of its subject's lines and no others, in the order of the checks. So the
  // rules of pairing, which History claims of its lines, hold of all the owner's checks.
  claim every month in @months {
    not month.histories.is_empty()
      and every history in month.histories { has_own_lines(history, all_entries(@checks)) }
  }

  // A payor's well has one name, its latest, in every month and for every product and interest.
  claim every month in @months {
    every history in month.histories {
      history.well_name == latest_name(all_entries(@checks), history.subject)
    }
  }

spec fn is_oldest_first(checks: [Check]) -> Bool {
  every later in 0..checks.size {
    every earlier in 0..later { is_earlier(checks[earlier], checks[later]) }
  }
}

// By date, and on one day by payor and then by number, where a shorter number comes first.
spec fn is_earlier(a: Check, b: Check) -> Bool {
  if a.date != b.date { return a.date < b.date }
  if a.id.payor != b.id.payor { return a.id.payor < b.id.payor }
  if a.id.number.size != b.id.number.size { return a.id.number.size < b.id.number.size }
  a.id.number < b.id.number
}

spec fn all_entries(checks: [Check]) -> [Entry] { checks.flat_map(check => check.entries) }

spec fn has_history(month: Month, subject: Subject) -> Bool {
  any history in month.histories { history.subject == subject }
}

spec fn has_own_lines(history: History, entries: [Entry]) -> Bool {
  not history.lines.is_empty()
    and history.lines.map(line => line.entry)
      == entries.filter(entry => entry.subject == history.subject)
}

// Takes the owner's checks in any order.
pub fn Ledger.new(owner: Str, take checks: List<Check>) -> Ledger {
  proved require every check in checks { check.id.owner == owner }
  proved require checks.all_distinct(check => check.id)
  claim result.owner == owner and is_permutation(result.checks, old checks)

  // No money ends up under another production month.
  claim every month in result.months {
    month.total
      == entries_of(result.checks)
        .filter(entry => entry.subject.month == month.month)
        .sum(entry => entry.net())
  }

  // Comparing sizes first puts check 999 before check 1000.
  checks.sort_by(
    check => (check.date, check.id.payor[..], check.id.number.size, check.id.number[..])
  )
  months = months_of(entries_of(checks))
  Ledger { owner, checks, months }
}

// An unmatched reversal, with the history that it's in.
pub type Listing { pub readonly history: read History, pub readonly found: Unmatched }
  claim @found.at < @history.lines.size and @history.lines[@found.at].is_unmatched()

pub fn Listing.entry(self) -> read Entry { @history.lines[@found.at].entry }

// Returns them by month and history.
pub fn Ledger.unmatched(self) -> List<Listing> {
  claim every month in @months {
    every history in month.histories { lists_unmatched(result, history) }
  }

  @months.flat_map(month => month.histories.flat_map(history => listings_of(history)))
}

pub spec fn lists_unmatched(listings: [Listing], history: History) -> Bool {
  every at, line in history.lines {
    if line.is_unmatched() { is_listed(listings, history, at) }
  }
}

pub spec fn is_listed(listings: [Listing], history: History, at: Size) -> Bool {
  any listing in listings {
    identical(listing.history, history) and listing.found.at == at
  }
}

fn listings_of(history: History) -> List<Listing> {
  claim lists_unmatched(result, history)

  unmatched.find(history.lines).map(found => Listing { history, found })
}

fn months_of(entries: [Entry]) -> List<Month> {
  claim result.sum(month => month.total) == entries.sum(entry => entry.net())
  claim result.strictly_sorted((a, b) => a.month < b.month)
  claim every entry in entries {
    any month in result { has_history(month, entry.subject) }
  }

  claim every month in result {
    month.total
      == entries.filter(entry => entry.subject.month == month.month).sum(entry => entry.net())
  }

  claim every month in result {
    not month.histories.is_empty()
      and every history in month.histories { has_own_lines(history, entries) }
  }

  claim every month in result {
    every history in month.histories { history.well_name == latest_name(entries, history.subject) }
  }

  names = WellNames.new(entries)
  groups = entries.group_by(entry => entry.subject.month)
  proof sum_by_groups(entries, entry => entry.subject.month, groups, entry => entry.net().units)
  var months = List<Month>()
  for produced, group in take groups {  // Taking them frees each group once it has been used.
    invariant every month in months {
      not month.histories.is_empty()
        and every history in month.histories { has_own_lines(history, entries) }
    }

    month = Month.new(produced, group, names)
    prove has_history(month, group[0].subject)
    prove every history in month.histories { has_own_lines(history, entries) } by {
      month_has_whole_subject(entries, history.subject)
    }

    months.push(month)
  }

  months.sort_by(month => month.month)
  months
}

proof fn month_has_whole_subject(entries: [Entry], subject: Subject) {
  claim entries
      .filter(entry => entry.subject.month == subject.month)
      .filter(entry => entry.subject == subject)
    == entries.filter(entry => entry.subject == subject)
}

fn entries_of(checks: [Check]) -> List<Entry> {
  claim result == all_entries(checks)
  claim result.sum(entry => entry.net()) == checks.sum(check => check.amount)

  checks.flat_map(check => check.entries)
}

fn Month.new(month: time.YearMonth, entries: [Entry], names: WellNames) -> Month {
  proved require every entry in entries { entry.subject.month == month }
  claim result.month == month and result.total == entries.sum(entry => entry.net())
  claim every entry in entries { has_history(result, entry.subject) }
  claim every history in result.histories { history.well_name == names.of(history.subject) }

  // A reversal never meets a booking for another well, product, interest or payor.
  claim every history in result.histories { has_own_lines(history, entries) }

  groups = entries.group_by(entry => entry.subject)
  proof sum_by_groups(entries, entry => entry.subject, groups, entry => entry.net().units)

  // With a `map` in place of this loop, History's own claims are no longer proved.
  var histories = List<History>()
  for subject, group in groups {
    histories.push(History.new(subject, group, names.of(subject)))
  }

  histories.sort_by(history => history.subject)
  Month { month, total: histories.sum(history => history.standing), histories }
}

// Nothing is ever canceled by an older reversal, or replaced by a booking that's older than its
// reversal, going by the dates on the checks.
pub proof fn corrections_follow_dates(ledger: Ledger, month: Month, history: History) {
  require ledger.months.has(month) and month.histories.has(history)
  claim every line in history.lines {
    if line.entry.kind == :reversal and line.partner is some(booking) {
      history.lines[booking].entry.date <= line.entry.date
    }
  }

  claim every at, step in history.steps {
    if step is :adjustment(adjustment) and adjustment.replacement is some(booking) {
      history.lines[at].entry.date <= history.lines[booking].entry.date
    }
  }

  spec entries = all_entries(ledger.checks)
  spec own = history.lines.map(line => line.entry)
  entries_follow_dates(ledger.checks)
  prove has_own_lines(history, entries)
  prove goes_by_date(own)
}

spec fn goes_by_date(entries: [Entry]) -> Bool {
  every later in 0..entries.size {
    every earlier in 0..later { entries[earlier].date <= entries[later].date }
  }
}

proof fn entries_follow_dates(checks: [Check]) {
  require is_oldest_first(checks)
  claim goes_by_date(all_entries(checks))
  claim every entry in all_entries(checks) {
    any check in checks { is_on_check(entry, check.id, check.date) }
  }

  if checks.size > 0 { entries_follow_dates(checks[..checks.size - 1]) }
}

// The histories have each line of each check once, so any total comes out the same either way.
pub proof fn histories_have_each_line(ledger: Ledger, worth: fn(Entry) -> Int) {
  claim ledger.months.sum(
    month => month.histories.sum(history => history.lines.sum(line => worth(line.entry)))
  ) == ledger.checks.sum(check => check.entries.sum(worth))

  spec entries = all_entries(ledger.checks)
  spec histories = ledger.months.flat_map(month => month.histories)
  subjects_are_distinct(ledger.months)
  subjects_cover_total(entries, histories, worth)
  sum_of_flat_map(ledger.checks, check => check.entries, worth)
  sum_of_flat_map(
    ledger.months,
    month => month.histories,
    history => history.lines.sum(line => worth(line.entry)),
  )
}

proof fn subjects_are_distinct(months: [Month]) {
  require months.strictly_sorted((a, b) => a.month < b.month)
  claim months.flat_map(month => month.histories).all_distinct(history => history.subject)

  if months.last() is some(last) {
    spec earlier = months[..months.size - 1]
    subjects_are_distinct(earlier)
    spec had = earlier.flat_map(month => month.histories)
    prove every history in had { history.subject.month < last.month }
    prove last.histories.all_distinct(history => history.subject)
  }
}

proof fn sum_of_flat_map<T: Exact, U: Exact>(
  items: [T],
  parts: fn(T) -> List<U>,
  worth: fn(U) -> Int,
) {
  claim items.flat_map(parts).sum(worth) == items.sum(item => parts(item).sum(worth))
}

proof fn own_lines_total(history: History, entries: [Entry], worth: fn(Entry) -> Int) {
  require has_own_lines(history, entries)
  claim history.lines.sum(line => worth(line.entry))
    == entries.sum(entry => if entry.subject == history.subject { worth(entry) } else { 0 })

  filter_sum(entries, entry => entry.subject == history.subject, worth)
  prove history.lines.map(line => line.entry).sum(worth)
    == history.lines.sum(line => worth(line.entry))
}

proof fn subjects_cover_total(entries: [Entry], histories: [History], worth: fn(Entry) -> Int) {
  require histories.all_distinct(history => history.subject)
  require every entry in entries {
    any history in histories { history.subject == entry.subject }
  }

  require every history in histories { has_own_lines(history, entries) }
  claim histories.sum(history => history.lines.sum(line => worth(line.entry))) == entries.sum(worth)

  prove every history in histories {
    history.lines.sum(line => worth(line.entry))
      == entries.sum(entry => if entry.subject == history.subject { worth(entry) } else { 0 })
  } by {
    own_lines_total(history, entries, worth)
  }

  sum_by_rows_or_columns(
    histories,
    entries,
    (history, entry) => if entry.subject == history.subject { worth(entry) } else { 0 },
    history => history.lines.sum(line => worth(line.entry)),
    worth,
  )
}
