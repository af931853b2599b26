// Totals a check's portions by their kind of amount.
import ./causes { Cause }
import ./figures { Usd }
import ./portions { Portion }
import ./splits { Split }

pub type Kind = first_payments | cause(Cause) | other_wells

// Whether it's a change in what was paid, and not a payment. A change is shown with its sign.
pub fn Kind.is_change(self) -> Bool { self is :cause(_) }

fn Kind.order(self) -> (Int, Int) {
  match self {
    :first_payments => (0, 0)
    :cause(cause) => (1, Int(cause))
    :other_wells => (2, 0)
  }
}

pub data Total { kind: Kind, amount: Usd }

// Has a total for each kind that occurs, even if it comes to 0.00.
pub fn of_split(split: Split) -> List<Total> {
  claim result.sum(total => total.amount.units) == split.cents()

  var totals = List<Total>()
  for portion in split.kept { add_portion(edit totals, portion) }
  if split.other_wells is some(amount) { totals.push(Total { kind: :other_wells, amount }) }
  totals.sort_by(total => total.kind.order())
  totals
}

fn add_portion(edit totals: List<Total>, portion: Portion) {
  claim totals.sum(total => total.amount)
    == (old totals).sum(total => total.amount) + portion.amount()

  if portion.is_first_payment() {
    add(edit totals, :first_payments, portion.amount())
  } else {
    for reason in portion.reasons() { add(edit totals, :cause(reason.cause), reason.amount) }
  }
}

fn add(edit totals: List<Total>, kind: Kind, amount: Usd) {
  if totals.find_where(total => total.kind == kind) is some(at) {
    totals[at].amount += amount
  } else {
    totals.push(Total { kind, amount })
  }
}
