// Puts causes, figures and warnings into plain words. What they say is decided elsewhere.
import ./causes { Cause }
import ./changes { Change }
import ./checks { Entry }
import ./figures { Figures, Usd }
import ./layout { number }
import ./summary { Kind }

// Takes the figures from before and after the adjustment.
pub fn of_cause(cause: Cause, before: Figures, after: Figures) -> Text {
  claim result.starts_with("Volume ") == (cause == :volume)
  claim result.starts_with("Price ") == (cause == :price)
  claim result.starts_with("Share ") == (cause == :share)
  claim result.starts_with("Taxes and deductions ") == (cause == :charges)

  // Each cause is told with its own figures, the old one first.
  claim if cause == :volume { result == moved("Volume", before.volume, after.volume) }
  claim if cause == :price { result == moved("Price", before.price, after.price) }
  claim if cause == :share { result == moved("Share", before.share, after.share) }
  claim if cause == :charges {
    result == moved("Taxes and deductions", before.charges.total, after.charges.total)
  }

  match cause {
    :volume => moved("Volume", before.volume, after.volume)
    :price => moved("Price", before.price, after.price)
    :share => moved("Share", before.share, after.share)
    :charges => moved("Taxes and deductions", before.charges.total, after.charges.total)
    :rounding => "Rounding."
    :arithmetic => "The payor's arithmetic: a stated value isn't volume x price x share."
    :withdrawn => "The booking was withdrawn."
    :added => "The booking was added."
    :unmatched => "The unmatched reversal itself."
    :taken_back => "Taken back until a later check."
    :returned => "Returned from an earlier check."
  }
}

// Returns the title of a line of a check's summary.
pub table of_kind(kind: Kind) -> Str {
  :first_payments     => "First payments"
  :cause(:volume)     => "Volume changes"
  :cause(:price)      => "Price changes"
  :cause(:share)      => "Share changes"
  :cause(:charges)    => "Tax and deduction changes"
  :cause(:rounding)   => "Rounding"
  :cause(:arithmetic) => "The payor's arithmetic"
  :cause(:withdrawn)  => "Withdrawn bookings"
  :cause(:added)      => "Added bookings"
  :cause(:unmatched)  => "Unmatched reversals not rebooked"
  :cause(:taken_back) => "Taken back until a later check"
  :cause(:returned)   => "Returned from an earlier check"
  :other_wells        => "Other wells"
}

pub fn of_change(change: Change) -> Text {
  moved("{change.label.name} {change.label.kind.name}", change.from, change.to)
}

fn moved<D: Decimal>(what: Str, from: D, to: D) -> Text {
  if from.units == to.units { return "{what} stayed at {number(to)}." }
  direction = if to.units > from.units { "rose" } else { "fell" }
  "{what} {direction} from {number(from)} to {number(to)}."
}

pub fn place(entry: Entry) -> Text { "check {entry.check} ({entry.date}) item {entry.item}" }

// Shows the figures as the statement gives them.
pub fn workings(figures: Figures) -> Text {
  "Volume {number(figures.volume)}, price {number(figures.price)}, share {figures.share}: "
    + "{number(figures.value)} less {number(figures.charges.total)} withheld."
}

pub fn warning(due: Usd, stated: Usd) -> Text {
  "WARNING: volume x price x share is {number(due)}, not {number(stated)}."
}
