// Says why a reversal cancels nothing.
import ./figures { Figures }
import ./pairing { Line }

pub type Why =
  | repeats(Size)  // the position of the reversal that already canceled such a booking
  | differs
  | no_booking

pub data Unmatched { at: Size, why: Why }

pub fn find(lines: [Line]) -> List<Unmatched> {
  // Every unmatched reversal is listed, and nothing else is.
  claim every at, line in lines { line.is_unmatched() == result.any(found => found.at == at) }

  var found = List<Unmatched>(), matched = Map<Figures, Size>(), has_booking = false
  for at, line in lines {
    invariant every each in found { each.at < at }

    if line.entry.kind == :booking {
      has_booking = true
    } else if not line.is_unmatched() {
      matched[line.entry.figures] = at
    } else if matched.get(line.entry.figures) is some(first) {
      found.push(Unmatched { at, why: :repeats(first) })
    } else {
      found.push(Unmatched { at, why: if has_booking { :differs } else { :no_booking } })
    }
  }

  found
}
