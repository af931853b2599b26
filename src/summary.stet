// Totals a check's portions by their kind of amount.
import ./causes { Cause }
import ./figures { Usd }
import ./portions { Portion }
import ./wells { Wells }

// In the order that they're shown.
pub table Kind   | title: Str {
  first_payments | "First payments"
  volume         | "Volume changes"
  price          | "Price changes"
  share          | "Share changes"
  charges        | "Tax and deduction changes"
  rounding       | "Rounding"
  arithmetic     | "The payor's arithmetic"
  withdrawn      | "Withdrawn bookings"
  added          | "Added bookings"
  unmatched      | "Unmatched reversals not rebooked"
  taken_back     | "Taken back until a later check"
  returned       | "Returned from an earlier check"
  other_wells    | "Other wells"
}

pub data Total { kind: Kind, amount: Usd }

// Has a total for each kind that occurs, even if it comes to 0.00.
pub fn of_portions(portions: [Portion], wells: Wells) -> List<Total> {
  claim result.sum(total => total.amount) == portions.sum(portion => portion.amount())

  var totals = List<Total>()
  for portion in portions {
    for part in parts_of(portion, wells) { add(edit totals, part) }
  }

  totals.sort_by(total => Int(total.kind))
  totals
}

fn add(edit totals: List<Total>, part: Total) {
  if totals.find_where(total => total.kind == part.kind) is some(at) {
    totals[at].amount += part.amount
  } else {
    totals.push(part)
  }
}

fn parts_of(portion: Portion, wells: Wells) -> List<Total> {
  claim result.sum(part => part.amount) == portion.amount()

  if not wells.has(portion.history.subject) {
    return [Total { kind: :other_wells, amount: portion.amount() }]
  }

  if portion.is_first_payment() {
    return [Total { kind: :first_payments, amount: portion.amount() }]
  }

  portion.reasons().map(reason => Total { kind: kind_of(reason.cause), amount: reason.amount })
}

fn kind_of(cause: Cause) -> Kind {
  match cause {
    :volume(_, _) => :volume
    :price(_, _) => :price
    :share(_, _) => :share
    :charges(_, _) => :charges
    :rounding => :rounding
    :arithmetic => :arithmetic
    :withdrawn => :withdrawn
    :added => :added
    :unmatched => :unmatched
    :taken_back => :taken_back
    :returned => :returned
  }
}
