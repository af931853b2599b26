// Totals a check's portions by their kind of amount.
import ./figures { Usd }
import ./portions { Portion }
import ./wording { Cause }

// In the order that they're shown.
pub table Kind   | title: Str {
  first_payments | "First payments"
  volume         | "Volume changes"
  price          | "Price changes"
  share          | "Share changes"
  charges        | "Tax and deduction changes"
  rounding       | "Rounding"
  arithmetic     | "The payor's arithmetic"
  withdrawn      | "Withdrawn bookings"
  added          | "Added bookings"
  unmatched      | "Unmatched reversals not rebooked"
  taken_back     | "Taken back until a later check"
  returned       | "Returned from an earlier check"
}

pub data Total { kind: Kind, amount: Usd }

// Has a total for each kind that occurs, even if it comes to 0.00.
pub fn of_portions(portions: [Portion]) -> List<Total> {
  parts = portions.flat_map(portion => parts_of(portion))
  Kind.all
    .filter(kind => parts.any(part => part.kind == kind))
    .map(kind => Total { kind, amount: total_of(parts, kind) })
}

fn total_of(parts: [Total], kind: Kind) -> Usd {
  parts.sum(part => if part.kind == kind { part.amount } else { 0 })
}

fn parts_of(portion: Portion) -> List<Total> {
  if portion.is_first_payment() {
    return [Total { kind: :first_payments, amount: portion.amount() }]
  }

  portion.reasons().map(reason => Total { kind: kind_of(reason.cause), amount: reason.amount })
}

fn kind_of(cause: Cause) -> Kind {
  match cause {
    :volume(_, _) => :volume
    :price(_, _) => :price
    :share(_, _) => :share
    :charges(_, _) => :charges
    :rounding => :rounding
    :arithmetic => :arithmetic
    :withdrawn => :withdrawn
    :added => :added
    :unmatched => :unmatched
    :taken_back => :taken_back
    :returned => :returned
  }
}
