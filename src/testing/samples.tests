// Short ways to write entries, and what's made of them, in tests.
import time
import ../accounts { Account }
import ../checks { Check, CheckId, Entry, AccountId }
import ../effects
import ../figures { Amount, Figures, Label, Price, Share, Volume }
import ../ledger { Ledger }

pub fn paid(volume: Volume, price: Price = 70, share: Share = 0.01) -> Figures {
  Figures { volume, price, share, value: effects.worth(volume, price, share) }
}

// Returns the figures with a deduction.
pub fn less(take figures: Figures, amount: Amount) -> Figures {
  figures.charges.add(Label { kind: :deduction, name: "GATHERING" }, amount)
  figures
}

// Check N is dated the Nth of March.
pub fn booking(check: Int, figures: Figures) -> Entry {
  Entry {
    account_id: AccountId {
      owner: "ANN",
      month: time.YearMonth { year: 2026, month: 1 },
      well: "W1",
      product: "OIL",
      interest: "RI",
      payor: "ACME",
    },
    well_name: "",
    date: time.Date.of(2026, 3, check) else panic("March has that day"),
    check: "{check}",
    item: 1,
    kind: :booking,
    figures,
  }
}

// Takes the figures of the booking that's reversed.
pub fn reversal(check: Int, figures: Figures) -> Entry {
  Entry { ..booking(check, figures.mirrored()), kind: :reversal }
}

pub fn for_well(number: Str, take entry: Entry) -> Entry {
  entry.account_id.well = number
  entry
}

pub fn in_february(take entry: Entry) -> Entry {
  entry.account_id.month.month = 2
  entry
}

// Makes a check of these entries, with the first one's number and date.
pub fn check_of(entries: [Entry]) -> Check {
  first = entries[0]
  id = CheckId { payor: first.account_id.payor, owner: first.account_id.owner, number: first.check }
  Check.new(id, first.date, entries.sum(entry => entry.net()), entries)
}

// Takes the entries of one account, oldest first. Its well has no name.
pub fn account_of(entries: [Entry]) -> Account { Account.new(entries[0].account_id, entries, "") }

// Makes each entry a check of its own.
pub fn ledger_of(entries: [Entry]) -> Ledger {
  Ledger.new("ANN", entries.map(entry => check_of([entry])))
}
