// Pairs each reversal with the booking that it cancels.
import ./checks { Entry }
import ./figures { Figures, Usd }

// A reversal's partner is the position of the booking that it cancels, and the other way round.
pub data Line { entry: Entry, partner: Size? = none }

// Returns what a line adds to the current standing, which is nothing once it's paired.
pub fn Line.standing(self) -> Usd {
  if @partner is none { @entry.net() } else { 0 }
}

pub fn Line.is_unmatched(self) -> Bool { @entry.kind == :reversal and @partner is none }

// Takes one account's entries, oldest first. Of equal bookings, the oldest is canceled first.
pub fn pair(entries: [Entry]) -> List<Line> {
  claim result.map(line => line.entry) == entries
  claim is_paired_rightly(result)
  claim cancels_in_turn(result)
  claim result.sum(line => line.standing()) == entries.sum(entry => entry.net())

  var lines = List<Line>(), open = Open()
  for at, entry in entries {
    invariant lines.size == at and every i, line in lines { line.entry == entries[i] }

    // `open` has exactly the standing bookings, which is why none is canceled twice or missed.
    invariant holds_only_standing(open, lines) and holds_all_standing(open, lines)

    match entry.kind {
      :booking => add_booking(edit lines, edit open, entry)
      :reversal => add_reversal(edit lines, edit open, entry)
    }
  }

  lines
}

// The positions of the uncanceled bookings, oldest first, by the figures that would undo them.
type Open = Map<Figures, Deque<Size>>

fn add_booking(edit lines: List<Line>, edit open: Open, entry: Entry) {
  proved require entry.kind == :booking
  proved require holds_only_standing(open, lines), holds_all_standing(open, lines)
  claim lines == old lines + [Line { entry }]
  claim holds_only_standing(open, lines)
  claim holds_all_standing(open, lines)

  open.get_or_insert(entry.figures.mirrored(), Deque<Size>()).push_back(lines.size)
  lines.push(Line { entry })
}

fn add_reversal(edit lines: List<Line>, edit open: Open, entry: Entry) {
  proved require entry.kind == :reversal
  proved require holds_only_standing(open, lines), holds_all_standing(open, lines)
  proved require is_paired_rightly(lines), cancels_in_turn(lines)
  claim lines.size == old lines.size + 1 and lines[old lines.size].entry == entry
  claim every at, line in old lines { lines[at].entry == line.entry }
  claim holds_only_standing(open, lines)
  claim holds_all_standing(open, lines)
  claim is_paired_rightly(lines)
  claim cancels_in_turn(lines)
  claim lines.sum(line => line.standing()) == (old lines).sum(line => line.standing()) + entry.net()

  partner = take_oldest(edit open, entry.figures)
  if partner is some(booking) {
    prove booking < lines.size and is_standing(lines[booking])
    prove undoes(entry, lines[booking].entry)
    lines[booking].partner = lines.size
  }

  lines.push(Line { entry, partner })
}

// The claims spell out how the queue shifts, which the callers' proofs need in both directions.
fn take_oldest(edit open: Open, figures: Figures) -> Size? {
  claim every key: Figures { open.has(key) == (old open).has(key) }
  claim every key, queue in open { key == figures or identical(queue, (old open)[key]) }
  claim if open.has(figures) and (old open)[figures].size > 0 {
    result == (old open)[figures][0] and open[figures].size == (old open)[figures].size - 1
  } else {
    result is none and if open.has(figures) { open[figures].size == 0 }
  }

  claim if open.has(figures) {
    every i in 0..open[figures].size { open[figures][i] == (old open)[figures][i + 1] }
  }

  claim if open.has(figures) {
    every i in 1..(old open)[figures].size { open[figures][i - 1] == (old open)[figures][i] }
  }

  edit queue = open.get(figures) else return none
  queue.pop_front()
}

spec fn is_standing(line: Line) -> Bool { line.entry.kind == :booking and line.partner is none }

spec fn holds_only_standing(open: Open, lines: [Line]) -> Bool {
  every key, queue in open {
    every i in 0..queue.size {
      queue[i] < lines.size
        and is_standing(lines[queue[i]])
        and key == lines[queue[i]].entry.figures.mirrored()
        and every j in 0..i { queue[j] < queue[i] }
    }
  }
}

spec fn holds_all_standing(open: Open, lines: [Line]) -> Bool {
  every at, line in lines {
    if is_standing(line) {
      open.get(line.entry.figures.mirrored()) is some(queue)
        and any i in 0..queue.size { queue[i] == at }
    }
  }
}

pub spec fn undoes(reversal: Entry, booking: Entry) -> Bool {
  reversal.kind == :reversal
    and booking.kind == :booking
    and reversal.figures == booking.figures.mirrored()
}

// Partners name each other, so no booking has two reversals. The later one undoes the earlier.
pub spec fn is_paired_rightly(lines: [Line]) -> Bool {
  every at, line in lines {
    if line.partner is some(other) {
      other < lines.size
        and other != at
        and lines[other].partner == at
        and if other < at { undoes(line.entry, lines[other].entry) }
    }
  }
}

// A reversal passes over a booking that it would undo only if that one is canceled already, or it
// cancels an older one. So it never leaves its booking for a later reversal to take.
pub spec fn cancels_in_turn(lines: [Line]) -> Bool {
  every later in 0..lines.size {
    every earlier in 0..later {
      if undoes(lines[later].entry, lines[earlier].entry) {
        (lines[earlier].partner is some(canceler) and canceler <= later)
          or (lines[later].partner is some(canceled) and canceled < earlier)
      }
    }
  }
}

// So no reversal is left unmatched while an earlier booking that it would undo still stands.
pub proof fn misses_no_pair(lines: [Line], earlier: Size, later: Size) {
  require cancels_in_turn(lines), earlier < later < lines.size
  claim if lines[later].partner is none and lines[earlier].partner is none {
    not undoes(lines[later].entry, lines[earlier].entry)
  }
}
