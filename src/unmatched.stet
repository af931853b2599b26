// Says why a reversal cancels nothing.
import ./figures { Figures }
import ./pairing { Line }

pub type Why =
  | repeats(Size)  // the position of the reversal that already canceled such a booking
  | differs
  | no_booking

pub fn Why.is_repeat(self) -> Bool { self is :repeats(_) }

pub data Unmatched { at: Size, why: Why }

pub fn find(lines: [Line]) -> List<Unmatched> {
  proved require pairing.is_paired_rightly(lines), pairing.cancels_in_turn(lines)

  // Every unmatched reversal is listed once, and nothing else is.
  claim every at, line in lines {
    (line.entry.kind == :reversal and line.partner is none) == result.any(found => found.at == at)
  }

  claim result.strictly_sorted((a, b) => a.at < b.at)
  claim every found in result { is_true(found.why, lines, found.at) }

  // Money that's taken again is always known for a repeat, whatever became of the first reversal.
  claim every found in result { found.why.is_repeat() == comes_again(lines, found.at) }

  var found = List<Unmatched>(), matched = Map<Figures, Size>(), has_booking = false
  for at, line in lines {
    invariant every each in found { each.at < at and is_true(each.why, lines, each.at) }
    invariant has_booking == any i in 0..at { lines[i].entry.kind == :booking }
    invariant every figures, first in matched { first < at and has_canceled(lines[first], figures) }
    invariant every i in 0..at {
      if has_canceled(lines[i], lines[i].entry.figures) { matched.has(lines[i].entry.figures) }
    }

    if line.entry.kind == :booking {
      has_booking = true
    } else if not line.is_unmatched() {
      matched[line.entry.figures] = at
    } else if matched.get(line.entry.figures) is some(first) {
      found.push(Unmatched { at, why: :repeats(first) })
    } else {
      found.push(Unmatched { at, why: if has_booking { :differs } else { :no_booking } })
    }
  }

  found
}

// What the report says for each reason.
spec fn is_true(why: Why, lines: [Line], at: Size) -> Bool {
  at < lines.size and match why {
    :repeats(first) => first < at and has_canceled(lines[first], lines[at].entry.figures)
    :differs => (any i in 0..at { lines[i].entry.kind == :booking })
      and every i in 0..at { not pairing.undoes(lines[at].entry, lines[i].entry) }
    :no_booking => every i in 0..at { lines[i].entry.kind != :booking }
  }
}

spec fn comes_again(lines: [Line], at: Size) -> Bool {
  at < lines.size and any i in 0..at { is_reversal_of(lines[i], lines[at].entry.figures) }
}

spec fn is_reversal_of(line: Line, figures: Figures) -> Bool {
  line.entry.kind == :reversal and line.entry.figures == figures
}

spec fn has_canceled(line: Line, figures: Figures) -> Bool {
  is_reversal_of(line, figures) and line.partner is not none
}
