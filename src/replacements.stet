// Finds the booking that takes the place of a reversed one. A statement doesn't say which that is,
// so this goes by when a booking was made and how much it's like the reversed figures.
import ./checks { Kind }
import ./figures { Amount, Price, Share, Volume }
import ./pairing { Line }
import ./unmatched

// Positions in an account's lines.
pub data Replacement { reversal: Size, booking: Size }

// Which reversals a booking may go to, best first. The share counts for most, since it's what tells
// apart an owner's two tracts under one well.
type Reach = own_share | any_share

// Which other figures a booking has in common with a reversal, best first.
table Likeness   | volume: Bool | price: Bool | withheld: Bool {
  same_all       | true         | true        | true
  other_withheld | true         | true        | false
  other_price    | true         | false       | true
  same_volume    | true         | false       | false
  other_volume   | false        | true        | true
  same_price     | false        | true        | false
  same_withheld  | false        | false       | true
  same_nothing   | false        | false       | false
}

// The figures of a line that a Reach and a Likeness compare.
data Traits { share: Share?, volume: Volume?, price: Price?, withheld: Amount? }

fn traits(line: Line, reach: Reach, likeness: Likeness) -> Traits {
  figures = line.entry.figures
  (volume, withheld) = match line.entry.kind {
    :booking => (figures.volume, figures.charges.total)
    :reversal => (-figures.volume, -figures.charges.total)
  }

  Traits {
    share: if reach == :own_share { figures.share } else { none },
    volume: if likeness.volume { volume } else { none },
    price: if likeness.price { figures.price } else { none },
    withheld: if likeness.withheld { withheld } else { none },
  }
}

// Reversals that wait for a replacement. Each is in one queue for each Reach and Likeness, and is
// skipped in the others once it has been taken from one.
type Waiting { queues: Map<Traits, Deque<Size>> = Map(), reversals: Set<Size> = Set() }
  claim every reversal in @reversals { is_queued(@queues, any_traits, reversal) }

// What every line has in common, so its queue is the last resort.
const any_traits = Traits { share: none, volume: none, price: none, withheld: none }

spec fn is_queued(queues: Map<Traits, Deque<Size>>, traits: Traits, reversal: Size) -> Bool {
  queues.get(traits) is some(queue) and queue.items().has(reversal)
}

fn Waiting.add(edit self, lines: [Line], reversal: Size) {
  claim every at: Size {
    @reversals.has(at) == (at == reversal or (old @reversals).has(at))
  }

  @reversals.add(reversal)
  for done, likeness in Likeness.all {
    invariant every each in old @reversals { is_queued(@queues, any_traits, each) }
    invariant done < Likeness.all.size or is_queued(@queues, any_traits, reversal)

    for reach in Reach.all {
      @queues.get_or_insert(traits(lines[reversal], reach, likeness), Deque<Size>())
        .push_back(reversal)
    }
  }
}

fn Waiting.take_first(edit self, wanted: Traits) -> Size? {
  claim if result is some(taken) { (old @reversals).has(taken) }
  claim every at: Size {
    @reversals.has(at) == (result != at and (old @reversals).has(at))
  }

  claim if result is none and wanted == any_traits { @reversals.is_empty() }

  edit queue = @queues.get(wanted) else return none
  loop {
    invariant if wanted == any_traits {
      every each in @reversals { queue.items().has(each) }
    }

    reversal = try queue.pop_front()
    if @reversals.has(reversal) {
      _ = @reversals.swap_remove(reversal)
      return reversal
    }
  }
}

// Gives bookings to the waiting reversals, closest likeness first, and returns the spare ones.
fn Waiting.offer(
  edit self,
  lines: [Line],
  reach: Reach,
  take bookings: List<Size>,
  edit found: List<Replacement>,
) -> List<Size> {
  claim is_offered(old @reversals, old bookings, old found, @reversals, result, found)
  claim if reach == :any_share { result.is_empty() or @reversals.is_empty() }

  for likeness in Likeness.all {
    if @reversals.is_empty() { break }
    bookings = @offer_alike(lines, reach, likeness, bookings, edit found)
  }

  bookings
}

fn Waiting.offer_alike(
  edit self,
  lines: [Line],
  reach: Reach,
  likeness: Likeness,
  bookings: [Size],
  edit found: List<Replacement>,
) -> List<Size> {
  claim is_offered(old @reversals, bookings, old found, @reversals, result, found)
  claim if reach == :any_share and likeness == :same_nothing {
    result.is_empty() or @reversals.is_empty()
  }

  var spare = List<Size>()
  for at, booking in bookings {
    invariant is_offered(old @reversals, bookings[..at], old found, @reversals, spare, found)

    if @take_first(traits(lines[booking], reach, likeness)) is some(reversal) {
      found.push(Replacement { reversal, booking })
    } else {
      spare.push(booking)
    }
  }

  spare
}

// An offer only moves waiting reversals and offered bookings into new replacements.
spec fn is_offered(
  waited: Set<Size>,
  offered: [Size],
  had: [Replacement],
  waiting: Set<Size>,
  spare: [Size],
  found: [Replacement],
) -> Bool {
  (every pair in found {
    had.has(pair) or (waited.has(pair.reversal) and offered.has(pair.booking))
  })
    and (every at in spare { offered.has(at) })
    and (every at: Size { waited.has(at) or not waiting.has(at) })
    and (every at: Size {
      times_replaced(found, at) + one_if(waiting.has(at))
        == times_replaced(had, at) + one_if(waited.has(at))
    })
    and (every at: Size {
      times_replacing(found, at) + spare.count_of(at)
        == times_replacing(had, at) + offered.count_of(at)
    })
}

spec fn one_if(fact: Bool) -> Int {
  if fact { 1 } else { 0 }
}

pub spec fn times_replaced(found: [Replacement], at: Int) -> Int {
  found.count(pair => pair.reversal == at)
}

pub spec fn times_replacing(found: [Replacement], at: Int) -> Int {
  found.count(pair => pair.booking == at)
}

// A round is a check's lines, except that a new one starts at a reversal of one of the round's own
// bookings. So within a round any booking may replace any reversal, whichever is listed first.
fn end_of_round(lines: [Line], start: Size) -> Size {
  require start < lines.size
  claim start < result <= lines.size and is_round(lines, start, result)

  for at in start + 1..lines.size {
    cancels_own = lines[at].partner is some(partner) and start <= partner < at
    if cancels_own or lines[at].entry.check != lines[start].entry.check { return at }
  }

  lines.size
}

spec fn is_round(lines: [Line], start: Size, end: Size) -> Bool {
  start < end <= lines.size and every at in start..end {
    lines[at].entry.check == lines[start].entry.check
      and if lines[at].partner is some(partner) { not (start <= partner < at) }
  }
}

fn positions(lines: [Line], start: Size, end: Size, kind: Kind) -> List<Size> {
  require start <= end <= lines.size
  claim every at in result { start <= at < end and lines[at].entry.kind == kind }
  claim every at: Size {
    result.count_of(at) == one_if(start <= at < end and lines[at].entry.kind == kind)
  }

  var positions = List<Size>()
  for at in start..end {
    if lines[at].entry.kind == kind { positions.push(at) }
  }

  positions
}

pub fn find(lines: [Line]) -> List<Replacement> {
  proved require pairing.is_paired_rightly(lines), pairing.cancels_in_turn(lines)
  claim every pair in result { can_replace(lines, pair.reversal, pair.booking) }

  // No line is in two replacements.
  claim every at: Size {
    times_replaced(result, at) <= 1 and times_replacing(result, at) <= 1
  }

  // No reversal goes without while a booking after it is spare.
  claim every later in 0..lines.size {
    every at in 0..later {
      if lines[at].entry.kind == :reversal and lines[later].entry.kind == :booking {
        times_replaced(result, at) == 1 or times_replacing(result, later) == 1
      }
    }
  }

  all_repeats =
    Set.of(unmatched.find(lines).filter(each => each.why.is_repeat()).map(each => each.at))
  var found = List<Replacement>()
  var earlier = Waiting {}
  var waiting_repeats = Waiting {}
  var start: Size = 0
  while start < lines.size {
    // The claims above follow from this, once `start` has reached the end.
    invariant is_settled(lines, start, earlier.reversals, waiting_repeats.reversals, found)

    end = end_of_round(lines, start)
    settle_round(lines, all_repeats, start, end, edit earlier, edit waiting_repeats, edit found)
    start = end
  }

  found
}

// A round's bookings go to its own reversals first, and then to those of earlier rounds. Repeats
// come last, since one that took another's replacement would hide that the money was taken twice.
// But no booking goes to another share while a reversal with its own is waiting.
fn settle_round(
  lines: [Line],
  all_repeats: Set<Size>,
  start: Size,
  end: Size,
  edit earlier: Waiting,
  edit waiting_repeats: Waiting,
  edit found: List<Replacement>,
) {
  proved require pairing.is_paired_rightly(lines), is_round(lines, start, end)
  proved require is_settled(lines, start, earlier.reversals, waiting_repeats.reversals, found)
  claim is_settled(lines, end, earlier.reversals, waiting_repeats.reversals, found)

  var unused = positions(lines, start, end, :booking)
  var reversals = positions(lines, start, end, :reversal)

  // In a tie, a reversal that canceled something comes first.
  reversals.sort_by(at => lines[at].is_unmatched())

  var own = Waiting {}
  own.add_all(lines, reversals.filter(at => not all_repeats.has(at)))
  waiting_repeats.add_all(lines, reversals.filter(at => all_repeats.has(at)))
  for done, reach in Reach.all {
    invariant every pair in found { can_replace(lines, pair.reversal, pair.booking) }

    // Each reversal has a replacement or waits in one place, and each booking is used or unused.
    invariant every at: Size {
      times_replaced(found, at)
          + one_if(own.reversals.has(at))
          + one_if(earlier.reversals.has(at))
          + one_if(waiting_repeats.reversals.has(at))
        == one_if(at < end and lines[at].entry.kind == :reversal)
    }

    invariant every at: Size {
      times_replacing(found, at) + unused.count_of(at)
        == times_replacing(old found, at)
          + one_if(start <= at < end and lines[at].entry.kind == :booking)
    }

    invariant every at in unused { start <= at < end and lines[at].entry.kind == :booking }
    invariant every at in own.reversals { start <= at and reversals.has(at) }
    invariant every at in earlier.reversals { (old earlier.reversals).has(at) }
    invariant every at in waiting_repeats.reversals {
      start <= at or (old waiting_repeats.reversals).has(at)
    }

    // If any reversal still waits at the end, the round has no booking left.
    invariant done < Reach.all.size
      or unused.is_empty()
      or (own.reversals.is_empty()
        and earlier.reversals.is_empty()
        and waiting_repeats.reversals.is_empty())

    unused = own.offer(lines, reach, unused, edit found)
    unused = earlier.offer(lines, reach, unused, edit found)
    unused = waiting_repeats.offer(lines, reach, unused, edit found)
  }

  prove every at in start..end {
    if unused.is_empty() and lines[at].entry.kind == :booking { times_replacing(found, at) == 1 }
  }

  prove every at in 0..start { times_replacing(found, at) == times_replacing(old found, at) }

  earlier.add_all(lines, reversals.filter(at => own.reversals.has(at)))
}

fn Waiting.add_all(edit self, lines: [Line], reversals: [Size]) {
  claim every at: Size {
    @reversals.has(at) == (reversals.has(at) or (old @reversals).has(at))
  }

  for reversal in reversals { @add(lines, reversal) }
}

// Of the lines before `end`, each reversal either waits or has one replacement.
spec fn is_settled(
  lines: [Line],
  end: Size,
  earlier: Set<Size>,
  waiting_repeats: Set<Size>,
  found: [Replacement],
) -> Bool {
  end <= lines.size
    and (every pair in found { can_replace(lines, pair.reversal, pair.booking) })
    and (every at: Size {
      times_replaced(found, at) + one_if(earlier.has(at)) + one_if(waiting_repeats.has(at))
        == one_if(at < end and lines[at].entry.kind == :reversal)
    })
    and (every at: Size { times_replacing(found, at) <= one_if(at < end) })
    and (every later in 0..end {
      every at in 0..=later {
        if (earlier.has(at) or waiting_repeats.has(at)) and lines[later].entry.kind == :booking {
          times_replacing(found, later) == 1
        }
      }
    })
}

// A replacement is a booking on its reversal's check or a later one. It's newer than the booking
// that it replaces, and wasn't itself canceled before that was.
pub spec fn can_replace(lines: [Line], reversal: Size, booking: Size) -> Bool {
  reversal < lines.size
    and booking < lines.size
    and lines[reversal].entry.kind == :reversal
    and lines[booking].entry.kind == :booking
    and (reversal < booking or lines[booking].entry.check == lines[reversal].entry.check)
    and (if lines[reversal].partner is some(replaced) { replaced < booking })
    and (if lines[booking].partner is some(canceler) { reversal < canceler })
}
