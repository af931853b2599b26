// Says why a reversal cancels nothing.
import ./figures { Figures }
import ./pairing { Line }

pub type Why =
  | repeats(Size)            // the position of the reversal that already canceled such a booking
  | repeats_unmatched(Size)  // or if none did, of the first with the same figures
  | differs
  | no_booking

pub fn Why.is_repeat(self) -> Bool { self is :repeats(_) | :repeats_unmatched(_) }

pub data Unmatched { at: Size, why: Why }

pub fn find(lines: [Line]) -> List<Unmatched> {
  proved require pairing.is_paired_rightly(lines), pairing.cancels_in_turn(lines)

  // Every unmatched reversal is listed once, and nothing else is.
  claim every at, line in lines {
    (line.entry.kind == :reversal and line.partner is none) == result.any(found => found.at == at)
  }

  claim result.strictly_sorted((a, b) => a.at < b.at)
  claim every found in result { is_true(found.why, lines, found.at) }

  // Money that's taken again is always known for a repeat, whatever became of the first reversal.
  claim every found in result { found.why.is_repeat() == comes_again(lines, found.at) }

  var found = List<Unmatched>(), has_booking = false
  var if_repeated = Map<Figures, Why>()  // the reason for one more reversal with these figures
  for at, line in lines {
    invariant every each in found { each.at < at and is_true(each.why, lines, each.at) }
    invariant has_booking == any i in 0..at { lines[i].entry.kind == :booking }
    invariant every figures, why in if_repeated { names_its_twin(why, lines, at, figures) }
    invariant every i in 0..at {
      if lines[i].entry.kind == :reversal { if_repeated.has(lines[i].entry.figures) }
    }

    if line.entry.kind == :booking {
      has_booking = true
    } else if not line.is_unmatched() {
      if_repeated[line.entry.figures] = :repeats(at)
    } else if if_repeated.get(line.entry.figures) is some(why) {
      found.push(Unmatched { at, why })
    } else {
      found.push(Unmatched { at, why: if has_booking { :differs } else { :no_booking } })
      if_repeated[line.entry.figures] = :repeats_unmatched(at)
    }
  }

  found
}

// What the report says for each reason.
spec fn is_true(why: Why, lines: [Line], at: Size) -> Bool {
  at < lines.size and match why {
    :repeats(_) | :repeats_unmatched(_) => names_its_twin(why, lines, at, lines[at].entry.figures)
    :differs => (any i in 0..at { lines[i].entry.kind == :booking })
      and every i in 0..at { not pairing.undoes(lines[at].entry, lines[i].entry) }
    :no_booking => every i in 0..at { lines[i].entry.kind != :booking }
  }
}

// Of the reversals before `end` with these figures, a repeat names the latest that canceled a
// booking, or else the first.
spec fn names_its_twin(why: Why, lines: [Line], end: Size, figures: Figures) -> Bool {
  end <= lines.size and match why {
    :repeats(latest) => latest < end
      and has_canceled(lines[latest], figures)
      and every i in latest + 1..end { not has_canceled(lines[i], figures) }
    :repeats_unmatched(first) => first < end
      and is_reversal_of(lines[first], figures)
      and (every i in 0..first { not is_reversal_of(lines[i], figures) })
      and every i in 0..end { not has_canceled(lines[i], figures) }
    :differs | :no_booking => false
  }
}

spec fn comes_again(lines: [Line], at: Size) -> Bool {
  at < lines.size and any i in 0..at { is_reversal_of(lines[i], lines[at].entry.figures) }
}

spec fn is_reversal_of(line: Line, figures: Figures) -> Bool {
  line.entry.kind == :reversal and line.entry.figures == figures
}

spec fn has_canceled(line: Line, figures: Figures) -> Bool {
  is_reversal_of(line, figures) and line.partner is not none
}
