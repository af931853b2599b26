// Picks out what a report tells of a ledger. The histories are the ledger's own, so an account
// reads the same whichever wells are kept.
import time
import ./checks { Check, Entry }
import ./figures { Usd }
import ./history { History }
import ./ledger { Ledger, Listing, Month, histories_have_each_line, lists_unmatched }
import ./wells { Wells }

// What the kept wells have of a production month, and of a check.
pub data MonthPart { month: time.YearMonth, histories: List<read History>, total: Usd }
pub data CheckPart { check: read Check, amount: Usd, has_other_wells: Bool }

// The lists are in the ledger's order.
pub type Excerpt {
  pub readonly owner: Str,
  pub readonly wells: read Wells,
  pub readonly unmatched: List<Listing>,
  pub readonly months: List<MonthPart>,
  pub readonly checks: List<CheckPart>,
}
  // The totals by production month equal the totals by check.
  claim @months.sum(part => part.total) == @checks.sum(part => part.amount)

  // A month's total is that of the accounts under it, and it has some.
  claim every part in @months { is_totaled(part) }

spec fn is_totaled(part: MonthPart) -> Bool {
  not part.histories.is_empty()
    and part.total == part.histories.sum(history => history.standing)
    and every history in part.histories { history.subject.month == part.month }
}

pub fn Excerpt.new(ledger: Ledger, wells: Wells) -> Excerpt {
  claim result.owner == ledger.owner and result.wells == wells

  // It has each of the kept wells' accounts once, just as it is in the ledger, and no others.
  claim identical(result.months.flat_map(part => part.histories), kept_in(ledger.months, wells))

  claim every listing in result.unmatched { wells.has(listing.history.subject) }
  claim every month in ledger.months {
    every history in month.histories {
      if wells.has(history.subject) { lists_unmatched(result.unmatched, history) }
    }
  }

  claim result.checks.map(part => part.check.id)
    == ledger.checks.filter(check => wells.keeps(check)).map(check => check.id)
  claim every part in result.checks { part.amount.units == paid_for(part.check, wells) }

  proof months_equal_checks(ledger, wells)
  var unmatched = ledger.unmatched()
  unmatched.retain(listing => wells.has(listing.history.subject))
  months = months_of(ledger, wells)
  Excerpt { owner: ledger.owner, wells, unmatched, months, checks: checks_of(ledger, wells) }
}

fn months_of(ledger: Ledger, wells: Wells) -> List<MonthPart> {
  claim identical(result.flat_map(part => part.histories), kept_in(ledger.months, wells))
  claim every part in result { is_totaled(part) }
  claim result.sum(part => part.total.units) == ledger.months.sum(month => stands_for(month, wells))

  var parts = List<MonthPart>()
  for at, month in ledger.months {
    invariant parts.sum(each => each.total.units)
      == ledger.months[..at].sum(each => stands_for(each, wells))

    part = part_of_month(month, wells)
    if not part.histories.is_empty() { parts.push(part) }
  }

  parts
}

fn part_of_month(month: Month, wells: Wells) -> MonthPart {
  claim identical(result.histories, month.histories.filter(history => wells.has(history.subject)))
  claim result.total.units == stands_for(month, wells)
  claim if result.histories.is_empty() { result.total == 0 } else { is_totaled(result) }

  var histories = List<read History>()
  for history in month.histories {
    if wells.has(history.subject) { histories.push(history) }
  }

  MonthPart { month: month.month, total: histories.sum(history => history.standing), histories }
}

fn checks_of(ledger: Ledger, wells: Wells) -> List<CheckPart> {
  claim result.map(part => part.check.id)
    == ledger.checks.filter(check => wells.keeps(check)).map(check => check.id)
  claim every part in result { part.amount.units == paid_for(part.check, wells) }
  claim result.sum(part => part.amount.units) == ledger.checks.sum(check => paid_for(check, wells))

  var parts = List<CheckPart>()
  for check in ledger.checks {
    if wells.keeps(check) { parts.push(part_of_check(check, wells)) }
  }

  parts
}

fn part_of_check(check: Check, wells: Wells) -> CheckPart {
  CheckPart {
    check,
    amount: check.entries.sum(entry => if wells.has(entry.subject) { entry.net() } else { 0 }),
    has_other_wells: check.entries.any(entry => not wells.has(entry.subject)),
  }
}

spec fn kept_in(months: [Month], wells: Wells) -> [History] {
  months.flat_map(month => month.histories.filter(history => wells.has(history.subject)))
}

// These three amounts are in cents, and count only the kept wells' lines.
spec fn stands_for(month: Month, wells: Wells) -> Int {
  month.histories.sum(history => if wells.has(history.subject) {
    history.standing.units
  } else {
    0
  })
}

spec fn paid_for(check: Check, wells: Wells) -> Int {
  check.entries.sum(entry => net_for(entry, wells))
}

spec fn net_for(entry: Entry, wells: Wells) -> Int {
  if wells.has(entry.subject) { entry.net().units } else { 0 }
}

proof fn months_equal_checks(ledger: Ledger, wells: Wells) {
  claim ledger.months.sum(month => stands_for(month, wells))
    == ledger.checks.sum(check => paid_for(check, wells))

  histories_have_each_line(ledger, entry => net_for(entry, wells))
  prove every month in ledger.months {
    stands_for(month, wells)
      == month.histories.sum(history => history.lines.sum(line => net_for(line.entry, wells)))
  } by {
    prove every history in month.histories {
      every line in history.lines { line.entry.subject == history.subject }
    }

    is_kept_whole(month, wells)
  }
}

proof fn is_kept_whole(month: Month, wells: Wells) {
  require every history in month.histories {
    every line in history.lines { line.entry.subject == history.subject }
  }

  claim stands_for(month, wells)
    == month.histories.sum(history => history.lines.sum(line => net_for(line.entry, wells)))

  prove every history in month.histories {
    history.lines.sum(line => net_for(line.entry, wells))
      == if wells.has(history.subject) { history.standing.units } else { 0 }
  }
}
