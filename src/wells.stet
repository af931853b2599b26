// Which wells' accounts are told.
import ./checks { Check, AccountId }

pub type Wells = every_well | only(Text)

// The whole number is compared as written, whatever the product, interest and payor.
pub fn Wells.has(self, account_id: AccountId) -> Bool {
  match self {
    :every_well => true
    :only(number) => account_id.well == number
  }
}

// A check with no lines at all is only left out for a single well.
pub fn Wells.keeps(self, check: Check) -> Bool {
  self is :every_well or check.entries.any(entry => @has(entry.account_id))
}
