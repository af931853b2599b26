// Gathers the unmatched reversals of a whole ledger.
import ./checks { Entry }
import ./history { History }
import ./ledger { Ledger }
import ./unmatched { Unmatched }

// An unmatched reversal, with the history that it's in.
pub type Listing { pub readonly history: read History, pub readonly found: Unmatched }
  claim @found.at < @history.lines.size and @history.lines[@found.at].is_unmatched()

pub fn Listing.entry(self) -> read Entry { @history.lines[@found.at].entry }

// Returns them by month and history.
pub fn of_ledger(ledger: Ledger) -> List<Listing> {
  claim every month in ledger.months {
    every history in month.histories { lists_unmatched(result, history) }
  }

  ledger.months.flat_map(month => month.histories.flat_map(history => listings_of(history)))
}

pub spec fn lists_unmatched(listings: [Listing], history: History) -> Bool {
  every at, line in history.lines {
    if line.is_unmatched() { is_listed(listings, history, at) }
  }
}

pub spec fn is_listed(listings: [Listing], history: History, at: Size) -> Bool {
  any listing in listings {
    identical(listing.history, history) and listing.found.at == at
  }
}

fn listings_of(history: History) -> List<Listing> {
  claim lists_unmatched(result, history)

  unmatched.find(history.lines).map(found => Listing { history, found })
}
