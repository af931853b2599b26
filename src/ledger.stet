// Sorts an owner's checks into production months.
import time
import ./checks { Check, Entry }
import ./figures { Usd }
import ./history { History }

pub type Month {
  pub readonly month: time.YearMonth,
  pub readonly histories: List<History>,
  pub readonly total: Usd,
}

pub type Ledger {
  pub readonly owner: Text,
  pub readonly checks: List<Check>,  // oldest first
  pub readonly months: List<Month>,  // oldest first
}
  // The totals by production month equal the totals by check.
  claim @months.sum(month => month.total) == @checks.sum(check => check.amount)

// Takes the owner's checks in any order.
pub fn Ledger.new(owner: Str, take checks: List<Check>) -> Ledger {
  claim is_permutation(result.checks, old checks)

  // No money ends up under another production month.
  claim every month in result.months {
    month.total
      == entries_of(result.checks)
        .filter(entry => entry.subject.month == month.month)
        .sum(entry => entry.net())
  }

  // Comparing sizes first puts check 999 before check 1000.
  checks.sort_by(
    check => (check.date, check.id.payor[..], check.id.number.size, check.id.number[..])
  )
  entries = entries_of(checks)
  groups = entries.group_by(entry => entry.subject.month)
  proof sum_by_groups(entries, entry => entry.subject.month, groups, entry => entry.net().units)
  var months = groups.entry_list().map(group => Month.new(group.key, group.value))
  months.sort_by(month => month.month)
  Ledger { owner, checks, months }
}

fn entries_of(checks: [Check]) -> List<Entry> {
  claim result.sum(entry => entry.net()) == checks.sum(check => check.amount)

  checks.flat_map(check => check.entries)
}

fn Month.new(month: time.YearMonth, entries: [Entry]) -> Month {
  claim result.month == month and result.total == entries.sum(entry => entry.net())
  claim result.total == result.histories.sum(history => history.standing)

  // A reversal never meets a booking for another well, product, interest or payor.
  claim every history in result.histories {
    history.lines.map(line => line.entry)
      == entries.filter(entry => entry.subject == history.subject)
  }

  groups = entries.group_by(entry => entry.subject)
  proof sum_by_groups(entries, entry => entry.subject, groups, entry => entry.net().units)
  var histories = groups.entry_list().map(group => History.new(group.key, group.value))
  histories.sort_by(history => history.subject)
  Month { month, total: histories.sum(history => history.standing), histories }
}
