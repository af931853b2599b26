// Sorts an owner's checks into production months.
import time
import ./checks { Check, Entry, Subject, is_on_check }
import ./history { History }
import ./names { WellNames, latest_name }

part ledger_proofs

// A month's total depends on which wells are kept, so it's in excerpts.stet.
pub type Month { pub readonly month: time.YearMonth, pub readonly histories: List<History> }
  claim every history in @histories { history.subject.month == @month }

  // The order is strict, so no well is listed twice.
  claim @histories.strictly_sorted((a, b) => a.subject < b.subject)

pub type Ledger {
  pub readonly owner: Text,
  pub readonly checks: List<Check>,  // oldest first
  pub readonly months: List<Month>,  // oldest first
}
  claim every check in @checks { check.id.owner == @owner }
  claim @checks.all_distinct(check => check.id)
  claim is_oldest_first(@checks)

  // No month is listed twice.
  claim @months.strictly_sorted((a, b) => a.month < b.month)

  // Every line reaches a history, even where a month or a well comes to 0.00.
  claim every entry in all_entries(@checks) {
    any month in @months { has_history(month, entry.subject) }
  }

  // A history has all of its subject's lines and no others, in the order of the checks. So the
  // rules of pairing, which History claims of its lines, hold of all the owner's checks.
  claim every month in @months {
    not month.histories.is_empty()
      and every history in month.histories { has_own_lines(history, all_entries(@checks)) }
  }

  // A payor's well has one name, its latest, in every month and for every product and interest.
  claim every month in @months {
    every history in month.histories {
      history.well_name == latest_name(all_entries(@checks), history.subject)
    }
  }

spec fn is_oldest_first(checks: [Check]) -> Bool {
  every later in 0..checks.size {
    every earlier in 0..later { is_earlier(checks[earlier], checks[later]) }
  }
}

// By date, and on one day by payor and then by number, where a shorter number comes first.
spec fn is_earlier(a: Check, b: Check) -> Bool {
  if a.date != b.date { return a.date < b.date }
  if a.id.payor != b.id.payor { return a.id.payor < b.id.payor }
  if a.id.number.size != b.id.number.size { return a.id.number.size < b.id.number.size }
  a.id.number < b.id.number
}

spec fn all_entries(checks: [Check]) -> [Entry] { checks.flat_map(check => check.entries) }

spec fn has_history(month: Month, subject: Subject) -> Bool {
  any history in month.histories { history.subject == subject }
}

spec fn has_own_lines(history: History, entries: [Entry]) -> Bool {
  not history.lines.is_empty()
    and history.lines.map(line => line.entry)
      == entries.filter(entry => entry.subject == history.subject)
}

// Takes the owner's checks in any order.
pub fn Ledger.new(owner: Str, take checks: List<Check>) -> Ledger {
  proved require every check in checks { check.id.owner == owner }
  proved require checks.all_distinct(check => check.id)
  claim result.owner == owner and is_permutation(result.checks, old checks)

  // Comparing sizes first puts check 999 before check 1000.
  checks.sort_by(
    check => (check.date, check.id.payor[..], check.id.number.size, check.id.number[..])
  )
  months = months_of(entries_of(checks))
  Ledger { owner, checks, months }
}

fn months_of(entries: [Entry]) -> List<Month> {
  claim result.strictly_sorted((a, b) => a.month < b.month)
  claim every entry in entries {
    any month in result { has_history(month, entry.subject) }
  }

  claim every month in result {
    not month.histories.is_empty()
      and every history in month.histories { has_own_lines(history, entries) }
  }

  claim every month in result {
    every history in month.histories { history.well_name == latest_name(entries, history.subject) }
  }

  names = WellNames.new(entries)
  groups = entries.group_by(entry => entry.subject.month)
  var months = List<Month>()
  for produced, group in take groups {  // Taking them frees each group once it has been used.
    invariant every month in months {
      not month.histories.is_empty()
        and every history in month.histories { has_own_lines(history, entries) }
    }

    month = Month.new(produced, group, names)
    prove has_history(month, group[0].subject)
    prove every history in month.histories { has_own_lines(history, entries) } by {
      month_has_whole_subject(entries, history.subject)
    }

    months.push(month)
  }

  months.sort_by(month => month.month)
  months
}

proof fn month_has_whole_subject(entries: [Entry], subject: Subject) {
  claim entries
      .filter(entry => entry.subject.month == subject.month)
      .filter(entry => entry.subject == subject)
    == entries.filter(entry => entry.subject == subject)
}

fn entries_of(checks: [Check]) -> List<Entry> {
  claim result == all_entries(checks)

  checks.flat_map(check => check.entries)
}

fn Month.new(month: time.YearMonth, entries: [Entry], names: WellNames) -> Month {
  proved require every entry in entries { entry.subject.month == month }
  claim result.month == month
  claim every entry in entries { has_history(result, entry.subject) }
  claim every history in result.histories { history.well_name == names.of(history.subject) }

  // A reversal never meets a booking for another well, product, interest or payor.
  claim every history in result.histories { has_own_lines(history, entries) }

  groups = entries.group_by(entry => entry.subject)

  // With a `map` in place of this loop, History's own claims are no longer proved.
  var histories = List<History>()
  for subject, group in groups {
    histories.push(History.new(subject, group, names.of(subject)))
  }

  histories.sort_by(history => history.subject)
  Month { month, histories }
}
