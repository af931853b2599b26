// Checks, and the entries that make them up.
import time
import ./figures { Figures, Usd }

// What an entry pays for. Entries can only correct each other if all of this is the same.
pub data Subject {
  owner: Text,
  month: time.YearMonth,  // of production
  well: Text,
  product: Text,
  interest: Text,
  payor: Text,
}

Subject is Ordered

pub type Kind = booking | reversal

// A well's line with its taxes and deductions. A reversal's figures have their signs turned.
pub data Entry {
  subject: Subject,
  well_name: Text,
  date: time.Date,  // of the check
  check: Text,      // its number
  item: Int,        // the entry's place on the check, counting from 1
  kind: Kind,
  figures: Figures,
}

pub fn Entry.net(self) -> Usd { @figures.net() }
