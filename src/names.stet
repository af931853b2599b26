// Finds the name that each of an owner's wells goes by, since wells get renamed.
import ./checks { Entry, Kind, Subject }

// Takes all of the owner's entries, oldest first. A reversal may repeat its booking's old name, so
// it only counts if no booking has one. The name is empty if no line has one.
pub spec fn latest_name(entries: [Entry], subject: Subject) -> Str {
  last_name(entries, subject.well, subject.payor, :booking)
    else last_name(entries, subject.well, subject.payor, :reversal)
    else ""
}

spec fn last_name(entries: [Entry], well: Str, payor: Str, kind: Kind) -> Str? {
  entry = try entries.last()
  is_own = entry.subject.well == well and entry.subject.payor == payor and entry.kind == kind
  if is_own and entry.well_name != "" { return entry.well_name }
  last_name(entries[..entries.size - 1], well, payor, kind)
}
