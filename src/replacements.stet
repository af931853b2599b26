// Finds the booking that takes the place of a reversed one. A statement doesn't say which that is,
// so this goes by when a booking was made and how much it's like the reversed figures.
import ./figures { Price, Share, Volume }
import ./pairing { Line }

// Positions in a subject's lines.
pub data Replacement { reversal: Size, booking: Size }

// Which figures a booking shares with a reversal, best first. The share counts for most, since it's
// what tells apart an owner's two tracts under one well.
table Likeness | volume: Bool | price: Bool | share: Bool {
  same_all     | true         | true        | true
  other_price  | true         | false       | true
  other_volume | false        | true        | true
  other_share  | true         | true        | false
  same_share   | false        | false       | true
  same_volume  | true         | false       | false
  same_price   | false        | true        | false
  same_nothing | false        | false       | false
}

// The figures of a line that a Likeness compares.
data Traits { volume: Volume?, price: Price?, share: Share? }

fn traits(line: Line, likeness: Likeness) -> Traits {
  figures = line.entry.figures
  volume = if line.entry.kind == :reversal { -figures.volume } else { figures.volume }
  Traits {
    volume: if likeness.volume { volume } else { none },
    price: if likeness.price { figures.price } else { none },
    share: if likeness.share { figures.share } else { none },
  }
}

// Reversals that wait for a replacement. Each is in one queue for each Likeness, and is skipped in
// the others once it has been taken from one.
type Waiting { queues: Map<Traits, Deque<Size>> = Map(), reversals: Set<Size> = Set() }

fn Waiting.add(edit self, lines: [Line], reversal: Size) {
  @reversals.add(reversal)
  for likeness in Likeness.all {
    @queues.get_or_insert(traits(lines[reversal], likeness), Deque<Size>()).push_back(reversal)
  }
}

fn Waiting.take_first(edit self, wanted: Traits) -> Size? {
  edit queue = @queues.get(wanted) else return none
  loop {
    reversal = try queue.pop_front()
    if @reversals.has(reversal) {
      _ = @reversals.swap_remove(reversal)
      return reversal
    }
  }
}

// Gives bookings to the waiting reversals, closest likeness first, and returns the spare ones.
fn Waiting.offer(
  edit self,
  lines: [Line],
  take bookings: List<Size>,
  edit found: List<Replacement>,
) -> List<Size> {
  for likeness in Likeness.all {
    if @reversals.is_empty() { break }
    var spare = List<Size>()
    for booking in bookings {
      if @take_first(traits(lines[booking], likeness)) is some(reversal) {
        found.push(Replacement { reversal, booking })
      } else {
        spare.push(booking)
      }
    }

    bookings = spare
  }

  bookings
}

// A round is a check's lines, except that a new one starts at a reversal of one of the round's own
// bookings. So within a round any booking may replace any reversal, whichever is listed first.
fn rounds(lines: [Line]) -> List<List<Size>> {
  var rounds = List<List<Size>>(), start = 0
  for at, line in lines {
    cancels_own = line.partner is some(partner) and start <= partner < at
    if at == 0 or cancels_own or line.entry.check != lines[start].entry.check {
      start = at
      rounds.push([])
    }

    rounds[rounds.size - 1].push(at)
  }

  rounds
}

// A round's bookings go to its own reversals first, and then to those of earlier rounds.
pub fn find(lines: [Line]) -> List<Replacement> {
  var found = List<Replacement>(), earlier = Waiting {}
  for round in rounds(lines) {
    bookings = round.filter(at => lines[at].entry.kind == :booking)
    var reversals = round.filter(at => lines[at].entry.kind == :reversal)

    // A repeated reversal mustn't take the replacement from one that canceled something.
    reversals.sort_by(at => lines[at].is_unmatched())

    var own = Waiting {}
    for reversal in reversals { own.add(lines, reversal) }
    spare = own.offer(lines, bookings, edit found)
    _ = earlier.offer(lines, spare, edit found)
    for reversal in reversals {
      if own.reversals.has(reversal) { earlier.add(lines, reversal) }
    }
  }

  found
}
