// An account is an owner's lines for one production month, well, product, interest and payor. It
// tells what was first paid, how that was adjusted, and where it stands.
import ./checks { Entry, AccountId }
import ./figures { Figures, Usd }
import ./pairing { Line }
import ./replacements { Replacement, can_replace, times_replaced, times_replacing }

// A reversal with its replacement, a reversal alone, or a booking that was added.
pub data Adjustment { before: Figures, after: Figures, replacement: Size? = none }

pub fn Adjustment.amount(self) -> Usd { @after.net() - @before.net() }

// The part that a line plays. A replacement's money is in the adjustment of its reversal.
pub type Step = first_payment(Figures) | adjustment(Adjustment) | replacement

pub fn Step.amount(self) -> Usd {
  match self {
    :first_payment(figures) => figures.net()
    :adjustment(adjustment) => adjustment.amount()
    :replacement => 0
  }
}

pub type Account {
  pub readonly id: AccountId,
  pub readonly well_name: Text,  // empty if it has none
  pub readonly lines: List<Line>,
  pub readonly steps: List<Step>,  // one for each line
  pub readonly standing: Usd,
}
  claim every line in @lines { line.entry.account_id == @id }
  claim pairing.is_paired_rightly(@lines)
  claim pairing.cancels_in_turn(@lines)
  claim is_told_rightly(@lines, @steps)
  claim uses_replacements_once(@steps)
  claim misses_no_replacement(@lines, @steps)

  // The standing is what the uncanceled bookings and the unmatched reversals come to.
  claim @standing == @lines.sum(line => line.standing())

  // A canceled booking and its reversal come to nothing, so it's also the total of all the lines.
  claim @standing == @lines.sum(line => line.entry.net())

  // The first payment and the adjustments add up to it.
  claim @standing == @steps.sum(step => step.amount())

// Takes the account's entries, oldest first.
pub fn Account.new(id: AccountId, entries: [Entry], well_name: Str) -> Account {
  proved require every entry in entries { entry.account_id == id }
  claim result.id == id and result.well_name == well_name
  claim result.lines.map(line => line.entry) == entries
  claim result.standing == entries.sum(entry => entry.net())

  lines = pairing.pair(entries)
  steps = steps_of(lines)
  Account { id, well_name, standing: lines.sum(line => line.standing()), lines, steps }
}

fn steps_of(lines: [Line]) -> List<Step> {
  proved require pairing.is_paired_rightly(lines), pairing.cancels_in_turn(lines)
  claim is_told_rightly(lines, result)
  claim uses_replacements_once(result)
  claim misses_no_replacement(lines, result)
  claim result.sum(step => step.amount()) == lines.sum(line => line.entry.net())

  var steps = steps_alone(lines)
  found = replacements.find(lines)
  for done, pair in found {
    invariant is_told_rightly(lines, steps) and uses_replacements_once(steps)
    invariant every at, step in steps {
      (step.replaced_by() is none) == (times_replaced(found[..done], at) == 0)
        and (step is :replacement) == (times_replacing(found[..done], at) > 0)
    }

    proof is_new_pair(found, done)
    join(edit steps, lines, pair.reversal, pair.booking)
  }

  steps
}

proof fn is_new_pair(found: [Replacement], at: Size) {
  require at < found.size
  claim times_replaced(found[..at], found[at].reversal) < times_replaced(found, found[at].reversal)
  claim times_replacing(found[..at], found[at].booking) < times_replacing(found, found[at].booking)
}

fn steps_alone(lines: [Line]) -> List<Step> {
  claim is_told_rightly(lines, result)
  claim every step in result { step.replaced_by() is none and step is not :replacement }
  claim result.sum(step => step.amount()) == lines.sum(line => line.entry.net())

  lines.map(
    line => step_alone(line.entry, is_on_first_check: line.entry.check == lines[0].entry.check)
  )
}

// Makes one adjustment of a reversal and its replacement.
fn join(edit steps: List<Step>, lines: [Line], reversal: Size, booking: Size) {
  proved require is_told_rightly(lines, steps), uses_replacements_once(steps)
  proved require can_replace(lines, reversal, booking)
  proved require steps[reversal].replaced_by() is none, steps[booking] is not :replacement
  claim is_told_rightly(lines, steps)
  claim uses_replacements_once(steps)
  claim steps.sum(step => step.amount()) == (old steps).sum(step => step.amount())
  claim steps[reversal].replaced_by() == booking and steps[booking] is :replacement
  claim every at, step in steps { at == reversal or at == booking or step == (old steps)[at] }

  steps[reversal] = :adjustment(Adjustment {
    before: lines[reversal].entry.figures.mirrored(),
    after: lines[booking].entry.figures,
    replacement: booking,
  })

  steps[booking] = :replacement
}

// Returns the step for an entry that isn't part of a replacement.
fn step_alone(entry: Entry, is_on_first_check: Bool) -> Step {
  claim result.amount() == entry.net()

  figures = entry.figures

  // Taxes and deductions alone are no first payment. But a line that comes to 0.00 takes and
  // returns nothing, so on the first check it only says that the month paid nothing.
  is_charge = figures.has_only_charges() and figures.net() != 0
  match entry.kind {
    :reversal => :adjustment(Adjustment { before: figures.mirrored(), after: figures.emptied() })
    :booking if is_on_first_check and not is_charge => :first_payment(figures)
    :booking => :adjustment(Adjustment { before: figures.emptied(), after: figures })
  }
}

pub spec fn Step.replaced_by(self) -> Size? {
  if self is :adjustment(adjustment) { adjustment.replacement } else { none }
}

spec fn is_told_rightly(lines: [Line], steps: [Step]) -> Bool {
  steps.size == lines.size and every at, step in steps { tells_line(step, lines, at) }
}

// A step has the figures of its own line, and of that line's replacement.
spec fn tells_line(step: Step, lines: [Line], at: Size) -> Bool {
  entry = lines[at].entry

  // Money that's all taxes and deductions pays for no production, whichever check it's on.
  is_first = entry.check == lines[0].entry.check
    and (entry.figures.volume != 0 or entry.figures.value != 0 or entry.net() == 0)
  match step {
    :first_payment(figures) => entry.kind == :booking and is_first and figures == entry.figures
    :replacement => entry.kind == :booking
    :adjustment(added) if entry.kind == :booking => not is_first
      and added.replacement is none
      and added.before == entry.figures.emptied()
      and added.after == entry.figures
    :adjustment(reversed) => reversed.before == entry.figures.mirrored()
      and if reversed.replacement is some(booking) {
        can_replace(lines, at, booking) and reversed.after == lines[booking].entry.figures
      } else {
        reversed.after == entry.figures.emptied()
      }
  }
}

// A booking is told as a replacement just when an adjustment names it, and no two name the same
// one.
spec fn uses_replacements_once(steps: [Step]) -> Bool {
  every booking, step in steps {
    steps.count(each => each.replaced_by() == booking) == if step is :replacement { 1 } else { 0 }
  }
}

// No reversal is told as not rebooked while a booking after it replaces nothing.
spec fn misses_no_replacement(lines: [Line], steps: [Step]) -> Bool {
  steps.size == lines.size and every later in 0..lines.size {
    every at in 0..later {
      if lines[at].entry.kind == :reversal and lines[later].entry.kind == :booking {
        steps[at].replaced_by() is not none or steps[later] is :replacement
      }
    }
  }
}

// So an adjustment starts from the very figures of the booking that it says it reverses.
pub proof fn adjusts_what_was_booked(account: Account, at: Size) {
  require at < account.lines.size and account.lines[at].entry.kind == :reversal
  claim account.steps[at] is :adjustment(adjustment)
    and if account.lines[at].partner is some(booking) {
      adjustment.before == account.lines[booking].entry.figures
    }
}
