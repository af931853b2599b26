// Chooses the causes that an adjustment is put down to, and what each of them comes to.
import ./accounts { Account }
import ./changes { Change }
import ./effects
import ./figures { Figures, Usd }
import ./pairing { Line }

// In the order that a check's summary lists them.
pub type Cause =
  | volume
  | price
  | share
  | charges
  | rounding
  | arithmetic
  | withdrawn
  | added
  | unmatched
  | taken_back  // These two are only in the explanation of a check.
  | returned

pub data Reason { cause: Cause, amount: Usd, details: List<Change> = [] }

// Each of two values may be a cent off where a payor rounds the well's value before taking a share.
fn is_rounding(difference: Usd) -> Bool { difference.abs() <= 0.02 }

// Gives the reasons for the adjustment that's made on this line.
pub fn reasons_at(account: Account, at: Size) -> List<Reason> {
  require at < account.steps.size and account.steps[at] is :adjustment(_)
  claim result.sum(reason => reason.amount) == account.steps[at].amount()

  // With no replacement to compare, nothing shows that the volume, price or share changed.
  claim if account.steps[at].replaced_by() is none {
    every reason in result { reason.cause is not :volume | :price | :share }
  }

  // A withdrawn or added booking has that one reason, for its whole net. A rebooking, or a line
  // with only taxes and deductions, has a reason for each figure that changed.
  spec entry = account.lines[at].entry
  claim if account.steps[at] is :adjustment(made) {
    if made.replacement is none and account.lines[at].is_unmatched() {
      result == [Reason { cause: :unmatched, amount: entry.net() }]
    } else if made.replacement is none and (entry.figures.volume != 0 or entry.figures.value != 0) {
      result.size == 1
        and result[0].amount == entry.net()
        and result[0].cause == if entry.kind == :reversal { :withdrawn } else { :added }
    } else {
      result == reasons(made.before, made.after)
    }
  }

  :adjustment(adjustment) = account.steps[at] else never
  if adjustment.replacement is none and sole_cause(account.lines[at]) is some(cause) {
    return [Reason { cause, amount: adjustment.amount() }]
  }

  reasons(adjustment.before, adjustment.after)
}

// Takes a line that isn't part of a replacement. Returns none if its taxes and deductions say it
// all.
fn sole_cause(line: Line) -> Cause? {
  // It may be a repeat or a mistake, so any other cause would be made up.
  if line.is_unmatched() { return :unmatched }

  // The net doesn't matter here, as it does in telling a first payment. Even at 0.00, such a line
  // has no production that could be added or withdrawn.
  if line.entry.figures.has_only_charges() { return none }
  match line.entry.kind {
    :reversal => :withdrawn
    :booking => :added
  }
}

// Gives a reason for each figure that changed, even one whose change is worth less than a cent.
fn reasons(before: Figures, after: Figures) -> List<Reason> {
  claim result.sum(reason => reason.amount) == after.net() - before.net()

  // Each reason has its own amount, and none is given for what didn't change.
  spec split = effects.between(before, after)
  claim every reason in result {
    match reason.cause {
      :volume => before.volume != after.volume and reason.amount == split.volume
      :price => before.price != after.price and reason.amount == split.price
      :share => before.share != after.share and reason.amount == split.share
      :charges => before.charges != after.charges
        and reason.amount == before.charges.total - after.charges.total
      :rounding => reason.amount == split.arithmetic and 1 <= reason.amount.units.abs() <= 2
      :arithmetic => reason.amount == split.arithmetic and reason.amount.units.abs() > 2
      :withdrawn | :added | :unmatched | :taken_back | :returned => false
    }
  }

  // Whatever changed is named once.
  claim before.volume == after.volume or result.count(reason => reason.cause is :volume) == 1
  claim before.price == after.price or result.count(reason => reason.cause is :price) == 1
  claim before.share == after.share or result.count(reason => reason.cause is :share) == 1
  claim before.charges == after.charges or result.count(reason => reason.cause is :charges) == 1

  // The taxes and deductions that are listed under a reason add up to it.
  claim every reason in result {
    if reason.cause is :charges {
      reason.details == changes.between(before.charges, after.charges)
        and reason.details.sum(change => change.from.units - change.to.units) == reason.amount.units
    } else {
      reason.details.is_empty()
    }
  }

  worth = effects.between(before, after)
  var reasons = List<Reason>()
  if before.volume != after.volume {
    reasons.push(Reason { cause: :volume, amount: worth.volume })
  }

  if before.price != after.price { reasons.push(Reason { cause: :price, amount: worth.price }) }

  if before.share != after.share { reasons.push(Reason { cause: :share, amount: worth.share }) }

  if before.charges != after.charges {
    reasons.push(Reason {
      cause: :charges,
      amount: worth.deductions,
      details: changes.between(before.charges, after.charges),
    })
  }

  if worth.arithmetic != 0 {
    cause: Cause = if is_rounding(worth.arithmetic) { :rounding } else { :arithmetic }
    reasons.push(Reason { cause, amount: worth.arithmetic })
  }

  reasons
}

// Returns what a booking's value should be, if rounding can't explain the one that it states.
pub fn corrected_value(figures: Figures) -> Usd? {
  spec due = effects.worth(figures.volume, figures.price, figures.share).units
  claim (result is none) == (due - 2 <= figures.value.units <= due + 2)

  worth = effects.worth(figures.volume, figures.price, figures.share)
  if is_rounding(worth - figures.value) { none } else { worth }
}
