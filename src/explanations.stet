// Gathers what each of an owner's checks has of the ledger.
import ./checks { Check, Entry }
import ./ledger { Ledger, Listing }
import ./portions { Portion }

// Both lists are in the report's order.
pub data Explanation { check: read Check, unmatched: List<Listing>, portions: List<Portion> }

// Goes through the ledger once, however many checks are chosen, and returns them oldest first.
pub fn of_ledger(ledger: Ledger, is_chosen: fn(Check) -> Bool) -> List<Explanation> {
  listed = ledger.unmatched().group_by(listing => check_of(listing.entry()))
  paid = all_portions(ledger).group_by(portion => check_of(portion.entry()))
  var explanations = List<Explanation>()
  for check in ledger.checks {
    if not is_chosen(check) { continue }
    key = (check.id.payor[..], check.id.number[..])
    explanations.push(Explanation {
      check,
      unmatched: listed.get(key) else [],
      portions: paid.get(key) else [],
    })
  }

  explanations
}

// Two payors may use the same number.
fn check_of(entry: Entry) -> (Str, Str) { (entry.subject.payor, entry.check) }

fn all_portions(ledger: Ledger) -> List<Portion> {
  ledger.months.flat_map(month => month.histories.flat_map(history => portions.of_history(history)))
}
