// Picks out what a report tells of a ledger. The histories are the ledger's own, so an account
// reads the same whichever wells are kept.
import time
import ./checks { Check }
import ./figures { Usd }
import ./history { History }
import ./ledger { Ledger, Listing, Month }
import ./wells { Wells }

// What the kept wells have of a production month, and of a check.
pub data MonthPart { month: time.YearMonth, histories: List<read History>, total: Usd }
pub data CheckPart { check: read Check, amount: Usd, has_other_wells: Bool }

// The lists are in the ledger's order.
pub type Excerpt {
  pub readonly owner: Str,
  pub readonly unmatched: List<Listing>,
  pub readonly months: List<MonthPart>,
  pub readonly checks: List<CheckPart>,
}

pub fn Excerpt.new(ledger: Ledger, wells: Wells) -> Excerpt {
  var unmatched = ledger.unmatched()
  unmatched.retain(listing => wells.has(listing.history.subject))
  months = months_of(ledger, wells)
  Excerpt { owner: ledger.owner, unmatched, months, checks: checks_of(ledger, wells) }
}

fn months_of(ledger: Ledger, wells: Wells) -> List<MonthPart> {
  var parts = List<MonthPart>()
  for month in ledger.months {
    part = part_of_month(month, wells)
    if not part.histories.is_empty() { parts.push(part) }
  }

  parts
}

fn part_of_month(month: Month, wells: Wells) -> MonthPart {
  var histories = List<read History>()
  for history in month.histories {
    if wells.has(history.subject) { histories.push(history) }
  }

  MonthPart { month: month.month, total: histories.sum(history => history.standing), histories }
}

fn checks_of(ledger: Ledger, wells: Wells) -> List<CheckPart> {
  var parts = List<CheckPart>()
  for check in ledger.checks {
    if wells.keeps(check) { parts.push(part_of_check(check, wells)) }
  }

  parts
}

fn part_of_check(check: Check, wells: Wells) -> CheckPart {
  CheckPart {
    check,
    amount: check.entries.sum(entry => if wells.has(entry.subject) { entry.net() } else { 0 }),
    has_other_wells: check.entries.any(entry => not wells.has(entry.subject)),
  }
}
