// Checks, and the entries that make them up.
import time
import ./figures { Figures, Usd }

// What an entry pays for. Entries can only correct each other if all of this is the same.
pub data AccountId {
  owner: Text,
  month: time.YearMonth,  // of production
  well: Text,
  product: Text,
  interest: Text,
  payor: Text,
}

AccountId is Ordered

pub type Kind = booking | reversal

// It has no padding, so one check can't pass for two. It may have letters.
pub type CheckNumber = Text where it == "0" or (it.size > 0 and it[0] != '0' and it[0] != ' ')

const padding = ascii_set("0 ")

// Drops the leading zeros, and any blanks among them.
pub fn unpadded(written: Str) -> CheckNumber {
  // Nothing else is dropped, so two different checks can't pass for one.
  claim if written.bytes.find_where(byte => byte != '0' and byte != ' ') is some(first) {
    result.bytes == written.bytes[first..]
  } else {
    result == "0"
  }

  number = written.trim_start_chars(padding)
  if number.is_empty() { "0" } else { number }
}

// A well's line with its taxes and deductions. A reversal's figures have their signs turned.
pub data Entry {
  account_id: AccountId,
  well_name: Text,
  date: time.Date,  // of the check
  check: CheckNumber,
  item: Int,  // the entry's place on the check, counting from 1
  kind: Kind,
  figures: Figures,
}

pub fn Entry.net(self) -> Usd { @figures.net() }

pub data CheckId { payor: Text, owner: Text, number: CheckNumber }

pub type Check {
  pub readonly id: CheckId,
  pub readonly date: time.Date,
  pub readonly amount: Usd,
  pub readonly entries: List<Entry>,
}
  claim @amount == @entries.sum(entry => entry.net())
  claim every entry in @entries { is_on_check(entry, @id, @date) }

pub spec fn is_on_check(entry: Entry, id: CheckId, date: time.Date) -> Bool {
  entry.account_id.owner == id.owner
    and entry.account_id.payor == id.payor
    and entry.check == id.number
    and entry.date == date
}

pub data Unbalanced { amount: Usd, total: Usd }

// Takes the amount that's written on the check, and fails unless the entries add up to it.
pub fn Check.new(id: CheckId, date: time.Date, amount: Usd, take entries: List<Entry>) -> Check {
  proved require every entry in entries { is_on_check(entry, id, date) }
  claim if succeeds { result.id == id and result.date == date }
  claim succeeds == (amount == (old entries).sum(entry => entry.net()))
  claim if succeeds { result.amount == amount and result.entries == old entries }

  total = entries.sum(entry => entry.net())
  if total != amount { fail Unbalanced { amount, total } }
  Check { id, date, amount, entries }
}
