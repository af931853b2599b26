// Gathers what each of an owner's checks has of the ledger.
import time
import ./accounts { Account }
import ./checks { Check, CheckId, Entry }
import ./figures { Usd }
import ./ledger { Ledger, accounts_have_each_line }
import ./portions { Portion, amount_on, net_on }
import ./splits { Split }
import ./summary { Total }
import ./unmatched_list { Listing, is_listed }
import ./wells { Wells }

// Only the kept wells' accounts are told. But the lists are of the whole check, so that it still
// adds up and hides no unmatched reversal. Both are in the report's order.
pub type Explanation {
  pub readonly check: read Check,
  pub readonly wells: read Wells,
  pub readonly unmatched: List<Listing>,
  pub readonly portions: List<Portion>,
}
  claim @portions.sum(portion => portion.amount()) == @check.amount
  claim every portion in @portions { is_on(portion.entry(), @check.id) }
  claim every listing in @unmatched { is_on(listing.entry(), @check.id) }

pub fn Explanation.summary(self) -> List<Total> {
  claim result.sum(total => total.amount) == @check.amount

  summary.of_split(Split.new(@portions, @wells))
}

// What a check has for one production month.
pub type MonthOnCheck {
  pub readonly month: time.YearMonth,
  pub readonly total: Usd,
  pub readonly split: Split,
}
  claim @total.units == @split.cents()

// Takes the month's portions, of which there's at least one.
fn MonthOnCheck.new(portions: [Portion], wells: Wells) -> MonthOnCheck {
  claim result.total == portions.sum(portion => portion.amount())

  MonthOnCheck {
    month: portions[0].account.id.month,
    total: portions.sum(portion => portion.amount()),
    split: Split.new(portions, wells),
  }
}

pub fn Explanation.months(self) -> List<MonthOnCheck> {
  claim result.sum(month => month.total) == @check.amount

  months = @portions.chunks_by(portion => portion.account.id.month)
  proof sum_by_pieces(@portions, months, portion => portion.amount().units)
  months.map(own => MonthOnCheck.new(own, @wells))
}

// Goes through the ledger once, however many checks are chosen, and returns them oldest first.
pub fn of_ledger(ledger: Ledger, wells: Wells, is_chosen: fn(Check) -> Bool) -> List<Explanation> {
  claim result.map(explanation => explanation.check.id)
    == ledger.checks.filter(is_chosen).map(check => check.id)

  // An unmatched reversal is always listed in its own check's explanation.
  claim every explanation in result {
    lists_own_unmatched(explanation.unmatched, ledger, explanation.check.id)
  }

  listings = unmatched_list.of_ledger(ledger)
  listed = listings.group_by(listing => check_of(listing.entry()))
  all = all_portions(ledger)
  paid = all.group_by(portion => check_of(portion.entry()))
  var explanations = List<Explanation>()
  for check in ledger.checks {
    invariant every explanation in explanations {
      lists_own_unmatched(explanation.unmatched, ledger, explanation.check.id)
    }

    if not is_chosen(check) { continue }
    key = (check.id.payor[..], check.id.number[..])
    unmatched = listed.get(key) else []
    own = paid.get(key) else []
    prove identical(unmatched, listings.filter(listing => is_on(listing.entry(), check.id)))
    prove lists_own_unmatched(unmatched, ledger, check.id)
    prove identical(own, all.filter(portion => is_on(portion.entry(), check.id)))
    proof filter_sum(
      all,
      portion => is_on(portion.entry(), check.id),
      portion => portion.amount().units,
    )
    proof accounts_have_check(ledger, check)
    explanations.push(Explanation { check, wells, unmatched, portions: own })
  }

  explanations
}

// Two payors may use the same number.
fn check_of(entry: Entry) -> (Str, Str) { (entry.account_id.payor, entry.check) }

fn all_portions(ledger: Ledger) -> List<Portion> {
  claim every id: CheckId {
    paid_on(result, id)
      == ledger.months.sum(month => month.accounts.sum(account => lines_on(account, id)))
  }

  var all = List<Portion>()
  for done, month in ledger.months {
    invariant every id: CheckId {
      paid_on(all, id)
        == ledger.months[..done].sum(each => each.accounts.sum(account => lines_on(account, id)))
    }

    spec before = all
    for at, account in month.accounts {
      invariant every id: CheckId {
        paid_on(all, id)
          == paid_on(before, id) + month.accounts[..at].sum(each => lines_on(each, id))
      }

      own = portions.of_account(account)
      prove every id: CheckId { paid_on(own, id) == lines_on(account, id) } by {
        has_one_payor(account, own, id)
      }

      all.append(own)
    }
  }

  all
}

spec fn is_on(entry: Entry, id: CheckId) -> Bool {
  entry.account_id.payor == id.payor and entry.check == id.number
}

spec fn lists_own_unmatched(listings: [Listing], ledger: Ledger, id: CheckId) -> Bool {
  every month in ledger.months {
    every account in month.accounts {
      every at, line in account.lines {
        if line.is_unmatched() and is_on(line.entry, id) { is_listed(listings, account, at) }
      }
    }
  }
}

// These three amounts are in cents.
spec fn paid_on(all: [Portion], id: CheckId) -> Int {
  all.sum(portion => if is_on(portion.entry(), id) { portion.amount().units } else { 0 })
}

spec fn lines_on(account: Account, id: CheckId) -> Int {
  account.lines.sum(line => entry_on(line.entry, id))
}

spec fn entry_on(entry: Entry, id: CheckId) -> Int {
  if is_on(entry, id) { entry.net().units } else { 0 }
}

proof fn has_one_payor(account: Account, own: [Portion], id: CheckId) {
  require every portion in own { identical(portion.account, account) }
  require own.sum(portion => amount_on(portion, id.number))
    == account.lines.sum(line => net_on(line, id.number))
  claim paid_on(own, id) == lines_on(account, id)

  prove paid_on(own, id) == lines_on(account, id) by { cases account.id.payor == id.payor }
}

proof fn accounts_have_check(ledger: Ledger, check: Check) {
  require ledger.checks.has(check)
  claim ledger.months.sum(month => month.accounts.sum(account => lines_on(account, check.id)))
    == check.amount.units

  accounts_have_each_line(ledger, entry => entry_on(entry, check.id))
  prove every other in ledger.checks {
    other.entries.sum(entry => entry_on(entry, check.id))
      == if other.id == check.id { other.amount.units } else { 0 }
  }
}
