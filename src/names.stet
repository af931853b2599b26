// Finds the name that each of an owner's wells goes by, since wells get renamed.
import ./checks { Entry, Kind, AccountId }

// The latest name for each well, payor and kind of line.
pub type WellNames { latest: Map<(Str, Str, Kind), Str> }

// Takes all of the owner's entries, oldest first.
pub fn WellNames.new(entries: [Entry]) -> WellNames {
  claim every account_id: AccountId { result.of(account_id) == latest_name(entries, account_id) }

  var latest = Map<(Str, Str, Kind), Str>()
  for at, entry in entries {
    invariant every key: (Str, Str, Kind) {
      latest.get(key) == last_name(entries[..at], key.0, key.1, key.2)
    }

    if entry.well_name.is_empty() { continue }
    latest[(entry.account_id.well[..], entry.account_id.payor[..], entry.kind)] = entry.well_name
  }

  WellNames { latest }
}

// A reversal may repeat its booking's old name, so it only counts if no booking has one. The name
// is empty if no line has one.
pub fn WellNames.of(self, account_id: AccountId) -> Str {
  (well, payor) = (account_id.well[..], account_id.payor[..])
  @latest.get((well, payor, :booking)) else @latest.get((well, payor, :reversal)) else ""
}

// The same name, found by searching back through all of the owner's entries.
pub spec fn latest_name(entries: [Entry], account_id: AccountId) -> Str {
  last_name(entries, account_id.well, account_id.payor, :booking)
    else last_name(entries, account_id.well, account_id.payor, :reversal)
    else ""
}

spec fn last_name(entries: [Entry], well: Str, payor: Str, kind: Kind) -> Str? {
  entry = try entries.last()
  is_own = entry.account_id.well == well and entry.account_id.payor == payor and entry.kind == kind
  if is_own and entry.well_name != "" { return entry.well_name }
  last_name(entries[..entries.size - 1], well, payor, kind)
}
