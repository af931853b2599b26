// Puts an adjustment's causes into plain words.
import ./causes
import ./checks { Entry }
import ./figures { Charges, Figures, Usd }

pub data Reason { amount: Usd, text: Text, details: List<Text> = [] }

// Each of two values may be a cent off where a payor rounds the well's value before taking a share.
const max_rounding: Usd = 0.02

// Gives a reason for each figure that changed, even one whose change is worth less than a cent.
pub fn reasons(before: Figures, after: Figures) -> List<Reason> {
  claim result.sum(reason => reason.amount) == after.net() - before.net()

  effects = causes.explain(before, after)
  var reasons = List<Reason>()
  if before.volume != after.volume {
    reasons.push(Reason {
      amount: effects.volume,
      text: moved("Volume", before.volume, after.volume),
    })
  }

  if before.price != after.price {
    reasons.push(Reason { amount: effects.price, text: moved("Price", before.price, after.price) })
  }

  if before.share != after.share {
    reasons.push(Reason { amount: effects.share, text: moved("Share", before.share, after.share) })
  }

  if before.charges != after.charges {
    reasons.push(Reason {
      amount: effects.deductions,
      text: moved("Taxes and deductions", before.charges.total, after.charges.total),
      details: changed_charges(before.charges, after.charges),
    })
  }

  if effects.arithmetic != 0 {
    reasons.push(Reason { amount: effects.arithmetic, text: arithmetic_text(effects.arithmetic) })
  }

  reasons
}

fn arithmetic_text(amount: Usd) -> Str {
  if amount.abs() <= max_rounding {
    "Rounding."
  } else {
    "The payor's arithmetic: a stated value isn't volume x price x share."
  }
}

fn changed_charges(before: Charges, after: Charges) -> List<Text> {
  var labels = (before.items + after.items).map(charge => charge.label)
  labels.sort_by(label => label.order())
  labels.dedup()
  labels.retain(label => before.amount_of(label) != after.amount_of(label))
  labels.map(
    label => moved(
      "{label.name} {label.kind.name}",
      before.amount_of(label),
      after.amount_of(label),
    )
  )
}

fn moved<D: Decimal>(what: Str, from: D, to: D) -> Text {
  if from.units == to.units { return "{what} stayed at {number(to)}." }
  direction = if to.units > from.units { "rose" } else { "fell" }
  "{what} {direction} from {number(from)} to {number(to)}."
}

pub fn number<D: Decimal>(value: D) -> Text { value.text().with_commas() }

pub fn signed(amount: Usd) -> Text {
  if amount > 0 { "+{number(amount)}" } else { number(amount) }
}

pub fn place(entry: Entry) -> Text { "check {entry.check} ({entry.date}) item {entry.item}" }

// Shows the figures as the statement gives them.
pub fn workings(figures: Figures) -> Text {
  "Volume {number(figures.volume)}, price {number(figures.price)}, share {figures.share}: "
    + "{number(figures.value)} less {number(figures.charges.total)} withheld."
}
