// Puts causes, figures and warnings into plain words. What they say is decided elsewhere.
import ./causes { Cause }
import ./changes { Change }
import ./checks { Entry }
import ./figures { Figures, Usd }
import ./layout { number }

pub fn of_cause(cause: Cause) -> Text {
  claim result.starts_with("Volume ") == (cause is :volume(_, _))
  claim result.starts_with("Price ") == (cause is :price(_, _))
  claim result.starts_with("Share ") == (cause is :share(_, _))
  claim result.starts_with("Taxes and deductions ") == (cause is :charges(_, _))

  match cause {
    :volume(from, to) => moved("Volume", from, to)
    :price(from, to) => moved("Price", from, to)
    :share(from, to) => moved("Share", from, to)
    :charges(from, to) => moved("Taxes and deductions", from, to)
    :rounding => "Rounding."
    :arithmetic => "The payor's arithmetic: a stated value isn't volume x price x share."
    :withdrawn => "The booking was withdrawn."
    :added => "The booking was added."
    :unmatched => "The unmatched reversal itself."
    :taken_back => "Taken back until a later check."
    :returned => "Returned from an earlier check."
  }
}

pub fn of_change(change: Change) -> Text {
  moved("{change.label.name} {change.label.kind.name}", change.from, change.to)
}

fn moved<D: Decimal>(what: Str, from: D, to: D) -> Text {
  if from.units == to.units { return "{what} stayed at {number(to)}." }
  direction = if to.units > from.units { "rose" } else { "fell" }
  "{what} {direction} from {number(from)} to {number(to)}."
}

pub fn place(entry: Entry) -> Text { "check {entry.check} ({entry.date}) item {entry.item}" }

// Shows the figures as the statement gives them.
pub fn workings(figures: Figures) -> Text {
  "Volume {number(figures.volume)}, price {number(figures.price)}, share {figures.share}: "
    + "{number(figures.value)} less {number(figures.charges.total)} withheld."
}

pub fn warning(due: Usd, stated: Usd) -> Text {
  "WARNING: volume x price x share is {number(due)}, not {number(stated)}."
}
