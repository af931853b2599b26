// Picks out what a report tells of a ledger. The accounts are the ledger's own, so an account
// reads the same whichever wells are kept.
import time
import ./accounts { Account }
import ./checks { Check, Entry }
import ./figures { Usd }
import ./ledger { Ledger, Month, net_of, standing_of, standings_equal_lines }
import ./unmatched_list { Listing, lists_unmatched }
import ./wells { Wells }

// What the kept wells have of a production month, and of a check.
pub data MonthPart { month: time.YearMonth, accounts: List<read Account>, total: Usd }
pub data CheckPart { check: read Check, amount: Usd, has_other_wells: Bool }

// The lists are in the ledger's order.
pub type Excerpt {
  pub readonly owner: Str,
  pub readonly wells: read Wells,
  pub readonly unmatched: List<Listing>,
  pub readonly months: List<MonthPart>,
  pub readonly checks: List<CheckPart>,
}
  // The totals by production month equal the totals by check.
  claim @months.sum(part => part.total) == @checks.sum(part => part.amount)

  // No month is listed twice.
  claim @months.strictly_sorted((a, b) => a.month < b.month)

  // A month's total is that of the accounts under it, and it has some.
  claim every part in @months { is_totaled(part) }

spec fn is_totaled(part: MonthPart) -> Bool {
  not part.accounts.is_empty()
    and part.total == part.accounts.sum(account => account.standing)
    and every account in part.accounts { account.id.month == part.month }
}

pub fn Excerpt.new(ledger: Ledger, wells: Wells) -> Excerpt {
  claim result.owner == ledger.owner and result.wells == wells

  // It has each of the kept wells' accounts once, just as it is in the ledger, and no others.
  claim identical(result.months.flat_map(part => part.accounts), kept_in(ledger.months, wells))

  // Each month that a kept line pays for is there, with the total of all such lines on the checks.
  claim every check in ledger.checks {
    every entry in check.entries {
      if wells.has(entry.account_id) { has_month(result.months, entry.account_id.month) }
    }
  } by {
    line_is_in_its_month(ledger, check, entry, wells)
  }

  claim every part in result.months {
    part.total.units == paid_in(ledger.checks, part.month, wells)
  }

  claim every listing in result.unmatched { wells.has(listing.account.id) }
  claim every month in ledger.months {
    every account in month.accounts {
      if wells.has(account.id) { lists_unmatched(result.unmatched, account) }
    }
  }

  claim result.checks.map(part => part.check.id)
    == ledger.checks.filter(check => wells.keeps(check)).map(check => check.id)
  claim every part in result.checks { part.amount.units == paid_for(part.check, wells) }

  // With every well kept, the months come to the amounts that are written on the checks.
  claim if wells is :every_well {
    result.months.sum(part => part.total) == ledger.checks.sum(check => check.amount)
  } by {
    every_well_is_all(ledger.checks, wells)
  }

  proof standings_equal_lines(ledger, id => wells.has(id))
  var unmatched = unmatched_list.of_ledger(ledger)
  unmatched.retain(listing => wells.has(listing.account.id))
  months = months_of(ledger, wells)
  Excerpt { owner: ledger.owner, wells, unmatched, months, checks: checks_of(ledger, wells) }
}

fn months_of(ledger: Ledger, wells: Wells) -> List<MonthPart> {
  claim identical(result.flat_map(part => part.accounts), kept_in(ledger.months, wells))
  claim every part in result { is_totaled(part) }
  claim result.strictly_sorted((a, b) => a.month < b.month)
  claim every part in result {
    part.total.units == paid_in(ledger.checks, part.month, wells)
  }

  claim every month in ledger.months {
    if is_kept(month, wells) { has_month(result, month.month) }
  }

  claim result.sum(part => part.total.units) == ledger.months.sum(month => stands_for(month, wells))

  var parts = List<MonthPart>()
  for at, month in ledger.months {
    invariant parts.sum(each => each.total.units)
      == ledger.months[..at].sum(each => stands_for(each, wells))
    invariant parts.strictly_sorted((a, b) => a.month < b.month)
    invariant every each in parts { at > 0 and each.month <= ledger.months[at - 1].month }

    proof month_equals_its_lines(ledger, month, wells)
    part = part_of_month(month, wells)
    if not part.accounts.is_empty() { parts.push(part) }
  }

  parts
}

fn part_of_month(month: Month, wells: Wells) -> MonthPart {
  claim identical(result.accounts, month.accounts.filter(account => wells.has(account.id)))
  claim result.month == month.month and result.total.units == stands_for(month, wells)
  claim if result.accounts.is_empty() { result.total == 0 } else { is_totaled(result) }

  var accounts = List<read Account>()
  for account in month.accounts {
    if wells.has(account.id) { accounts.push(account) }
  }

  MonthPart { month: month.month, total: accounts.sum(account => account.standing), accounts }
}

fn checks_of(ledger: Ledger, wells: Wells) -> List<CheckPart> {
  claim result.map(part => part.check.id)
    == ledger.checks.filter(check => wells.keeps(check)).map(check => check.id)
  claim every part in result { part.amount.units == paid_for(part.check, wells) }
  claim result.sum(part => part.amount.units) == ledger.checks.sum(check => paid_for(check, wells))

  var parts = List<CheckPart>()
  for check in ledger.checks {
    if wells.keeps(check) { parts.push(part_of_check(check, wells)) }
  }

  parts
}

fn part_of_check(check: Check, wells: Wells) -> CheckPart {
  CheckPart {
    check,
    amount: check.entries.sum(entry => if wells.has(entry.account_id) { entry.net() } else { 0 }),
    has_other_wells: check.entries.any(entry => not wells.has(entry.account_id)),
  }
}

spec fn kept_in(months: [Month], wells: Wells) -> [Account] {
  months.flat_map(month => month.accounts.filter(account => wells.has(account.id)))
}

spec fn is_kept(month: Month, wells: Wells) -> Bool {
  any account in month.accounts { wells.has(account.id) }
}

spec fn has_month(parts: [MonthPart], produced: time.YearMonth) -> Bool {
  any part in parts { part.month == produced }
}

// These amounts are in cents, and count only the kept wells' lines.
spec fn stands_for(month: Month, wells: Wells) -> Int { standing_of(month, id => wells.has(id)) }

spec fn paid_for(check: Check, wells: Wells) -> Int { net_of(check, id => wells.has(id)) }

spec fn paid_in(checks: [Check], produced: time.YearMonth, wells: Wells) -> Int {
  checks.sum(check => net_of(check, id => id.month == produced and wells.has(id)))
}

proof fn line_is_in_its_month(ledger: Ledger, check: Check, entry: Entry, wells: Wells) {
  require ledger.checks.has(check), check.entries.has(entry)
  claim if wells.has(entry.account_id) {
    any month in ledger.months {
      month.month == entry.account_id.month and is_kept(month, wells)
    }
  }
}

proof fn month_equals_its_lines(ledger: Ledger, month: Month, wells: Wells) {
  require ledger.months.has(month)
  claim stands_for(month, wells) == paid_in(ledger.checks, month.month, wells)

  standings_equal_lines(ledger, id => id.month == month.month and wells.has(id))
  prove every other in ledger.months {
    standing_of(other, id => id.month == month.month and wells.has(id))
      == if other.month == month.month { stands_for(other, wells) } else { 0 }
  }
}

proof fn every_well_is_all(checks: [Check], wells: Wells) {
  require wells is :every_well
  claim checks.sum(check => paid_for(check, wells)) == checks.sum(check => check.amount.units)
}
