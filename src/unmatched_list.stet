// Gathers the unmatched reversals of a whole ledger.
import ./accounts { Account }
import ./checks { Entry }
import ./ledger { Ledger }
import ./unmatched { Unmatched }

// An unmatched reversal, with the account that it's in.
pub type Listing { pub readonly account: read Account, pub readonly found: Unmatched }
  claim @found.at < @account.lines.size and @account.lines[@found.at].is_unmatched()

pub fn Listing.entry(self) -> read Entry { @account.lines[@found.at].entry }

// Returns them by month and account.
pub fn of_ledger(ledger: Ledger) -> List<Listing> {
  claim every month in ledger.months {
    every account in month.accounts { lists_unmatched(result, account) }
  }

  ledger.months.flat_map(month => month.accounts.flat_map(account => listings_of(account)))
}

pub spec fn lists_unmatched(listings: [Listing], account: Account) -> Bool {
  every at, line in account.lines {
    if line.is_unmatched() { is_listed(listings, account, at) }
  }
}

pub spec fn is_listed(listings: [Listing], account: Account, at: Size) -> Bool {
  any listing in listings {
    identical(listing.account, account) and listing.found.at == at
  }
}

fn listings_of(account: Account) -> List<Listing> {
  claim lists_unmatched(result, account)

  unmatched.find(account.lines).map(found => Listing { account, found })
}
