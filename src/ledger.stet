// Sorts an owner's checks into production months.
import time
import ./accounts { Account }
import ./checks { Check, Entry, AccountId, is_on_check }
import ./names { WellNames, latest_name }

part ledger_proofs

// A month's total depends on which wells are kept, so it's in excerpts.stet.
pub type Month { pub readonly month: time.YearMonth, pub readonly accounts: List<Account> }
  claim every account in @accounts { account.id.month == @month }

  // The order is strict, so no well is listed twice.
  claim @accounts.strictly_sorted((a, b) => a.id < b.id)

pub type Ledger {
  pub readonly owner: Text,
  pub readonly checks: List<Check>,  // oldest first
  pub readonly months: List<Month>,  // oldest first
}
  claim every check in @checks { check.id.owner == @owner }
  claim @checks.all_distinct(check => check.id)
  claim is_oldest_first(@checks)

  // No month is listed twice.
  claim @months.strictly_sorted((a, b) => a.month < b.month)

  // Every line reaches an account, even where a month or a well comes to 0.00.
  claim every entry in all_entries(@checks) {
    any month in @months { has_account(month, entry.account_id) }
  }

  // An account has all of its own lines and no others, in the order of the checks. So the
  // rules of pairing, which Account claims of its lines, hold of all the owner's checks.
  claim every month in @months {
    not month.accounts.is_empty()
      and every account in month.accounts { has_own_lines(account, all_entries(@checks)) }
  }

  // A payor's well has one name, its latest, in every month and for every product and interest.
  claim every month in @months {
    every account in month.accounts {
      account.well_name == latest_name(all_entries(@checks), account.id)
    }
  }

spec fn is_oldest_first(checks: [Check]) -> Bool {
  every later in 0..checks.size {
    every earlier in 0..later { is_earlier(checks[earlier], checks[later]) }
  }
}

// By date, and on one day by payor and then by number, where a shorter number comes first.
spec fn is_earlier(a: Check, b: Check) -> Bool {
  if a.date != b.date { return a.date < b.date }
  if a.id.payor != b.id.payor { return a.id.payor < b.id.payor }
  if a.id.number.size != b.id.number.size { return a.id.number.size < b.id.number.size }
  a.id.number < b.id.number
}

spec fn all_entries(checks: [Check]) -> [Entry] { checks.flat_map(check => check.entries) }

spec fn has_account(month: Month, account_id: AccountId) -> Bool {
  any account in month.accounts { account.id == account_id }
}

spec fn has_own_lines(account: Account, entries: [Entry]) -> Bool {
  not account.lines.is_empty()
    and account.lines.map(line => line.entry)
      == entries.filter(entry => entry.account_id == account.id)
}

// Takes the owner's checks in any order.
pub fn Ledger.new(owner: Str, take checks: List<Check>) -> Ledger {
  proved require every check in checks { check.id.owner == owner }
  proved require checks.all_distinct(check => check.id)
  claim result.owner == owner and is_permutation(result.checks, old checks)

  // Comparing sizes first puts check 999 before check 1000.
  checks.sort_by(
    check => (check.date, check.id.payor[..], check.id.number.size, check.id.number[..])
  )
  months = months_of(entries_of(checks))
  Ledger { owner, checks, months }
}

fn months_of(entries: [Entry]) -> List<Month> {
  claim result.strictly_sorted((a, b) => a.month < b.month)
  claim every entry in entries {
    any month in result { has_account(month, entry.account_id) }
  }

  claim every month in result {
    not month.accounts.is_empty()
      and every account in month.accounts { has_own_lines(account, entries) }
  }

  claim every month in result {
    every account in month.accounts { account.well_name == latest_name(entries, account.id) }
  }

  names = WellNames.new(entries)
  groups = entries.group_by(entry => entry.account_id.month)
  var months = List<Month>()
  for produced, group in take groups {  // Taking them frees each group once it has been used.
    invariant every month in months {
      not month.accounts.is_empty()
        and every account in month.accounts { has_own_lines(account, entries) }
    }

    month = Month.new(produced, group, names)
    prove has_account(month, group[0].account_id)
    prove every account in month.accounts { has_own_lines(account, entries) } by {
      month_has_whole_account(entries, account.id)
    }

    months.push(month)
  }

  months.sort_by(month => month.month)
  months
}

proof fn month_has_whole_account(entries: [Entry], account_id: AccountId) {
  claim entries
      .filter(entry => entry.account_id.month == account_id.month)
      .filter(entry => entry.account_id == account_id)
    == entries.filter(entry => entry.account_id == account_id)
}

fn entries_of(checks: [Check]) -> List<Entry> {
  claim result == all_entries(checks)

  checks.flat_map(check => check.entries)
}

fn Month.new(month: time.YearMonth, entries: [Entry], names: WellNames) -> Month {
  proved require every entry in entries { entry.account_id.month == month }
  claim result.month == month
  claim every entry in entries { has_account(result, entry.account_id) }
  claim every account in result.accounts { account.well_name == names.of(account.id) }

  // A reversal never meets a booking for another well, product, interest or payor.
  claim every account in result.accounts { has_own_lines(account, entries) }

  groups = entries.group_by(entry => entry.account_id)

  // With a `map` in place of this loop, Account's own claims are no longer proved.
  var accounts = List<Account>()
  for account_id, group in groups {
    accounts.push(Account.new(account_id, group, names.of(account_id)))
  }

  accounts.sort_by(account => account.id)
  Month { month, accounts }
}
