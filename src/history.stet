// The story of one subject: what was first paid, how that was adjusted, and where it stands.
import ./checks { Entry, Subject }
import ./figures { Figures, Usd }
import ./pairing { Line }
import ./replacements { Replacement }

// A reversal with its replacement, a reversal alone, or a booking that was added later.
pub data Adjustment { before: Figures, after: Figures, replacement: Size? = none }

pub fn Adjustment.amount(self) -> Usd { @after.net() - @before.net() }

// The part that a line plays. A replacement's money is in the adjustment of its reversal.
pub type Step = first_payment(Figures) | adjustment(Adjustment) | replacement

pub fn Step.amount(self) -> Usd {
  match self {
    :first_payment(figures) => figures.net()
    :adjustment(adjustment) => adjustment.amount()
    :replacement => 0
  }
}

pub type History {
  pub readonly subject: Subject,
  pub readonly lines: List<Line>,
  pub readonly steps: List<Step>,  // one for each line
  pub readonly standing: Usd,
}

// Takes the subject's entries, oldest first.
pub fn History.new(subject: Subject, entries: [Entry]) -> History {
  claim result.subject == subject and result.lines.map(line => line.entry) == entries
  claim pairing.is_paired_rightly(result.lines) and pairing.misses_no_pair(result.lines)
  claim result.standing == entries.sum(entry => entry.net())

  // The standing is what the uncanceled bookings and the unmatched reversals come to.
  claim result.standing == result.lines.sum(line => line.standing())

  // The first payment and the adjustments add up to it.
  claim result.standing == result.steps.sum(step => step.amount())

  lines = pairing.pair(entries)
  steps = steps_of(entries, replacements.find(lines))
  History { subject, standing: lines.sum(line => line.standing()), lines, steps }
}

fn steps_of(entries: [Entry], found: [Replacement]) -> List<Step> {
  claim result.size == entries.size
  claim result.sum(step => step.amount()) == entries.sum(entry => entry.net())

  var steps = List<Step>()
  for at, entry in entries {
    invariant steps.size == at and every i, step in steps { step.amount() == entries[i].net() }
    invariant steps.sum(step => step.amount()) == entries[..at].sum(each => each.net())

    steps.push(step_alone(entry, is_on_first_check: entry.check == entries[0].check))
  }

  for Replacement { reversal, booking } in found {
    invariant every i, step in steps {
      if step.is_alone() { step.amount() == entries[i].net() }
    }

    if reversal == booking or not steps[reversal].is_alone() or not steps[booking].is_alone() {
      panic("a line is in at most one replacement")
    }

    steps[reversal] = :adjustment(Adjustment {
      before: entries[reversal].figures.mirrored(),
      after: entries[booking].figures,
      replacement: booking,
    })

    steps[booking] = :replacement
  }

  steps
}

fn Step.is_alone(self) -> Bool {
  match self {
    :first_payment(_) => true
    :adjustment(adjustment) => adjustment.replacement is none
    :replacement => false
  }
}

// Returns the step for an entry that isn't part of a replacement.
fn step_alone(entry: Entry, is_on_first_check: Bool) -> Step {
  claim result.amount() == entry.net()

  figures = entry.figures
  match entry.kind {
    :reversal => :adjustment(Adjustment { before: figures.mirrored(), after: figures.emptied() })
    :booking if is_on_first_check => :first_payment(figures)
    :booking => :adjustment(Adjustment { before: figures.emptied(), after: figures })
  }
}
