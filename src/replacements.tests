import ./checks { Entry }
import ./pairing
import ./testing/samples { booking, less, paid, reversal }
import ./testing/stories

// Returns the positions of each reversal and its replacement.
fn pairs(entries: [Entry]) -> List<(Int, Int)> {
  find(pairing.pair(entries)).map(found => (Int(found.reversal), Int(found.booking))).sorted()
}

test "the replacement may follow its reversal, lead it or come on a later check" {
  first = booking(1, paid(10))
  expect pairs([first, reversal(2, paid(10)), booking(2, paid(11))]) == [(1, 2)]
  expect pairs([first, booking(2, paid(11)), reversal(2, paid(10))]) == [(2, 1)]
  expect pairs([first, reversal(2, paid(10)), booking(5, paid(11))]) == [(1, 2)]
}

test "a booking on an earlier check is no replacement" {
  expect pairs([booking(1, paid(10)), booking(2, paid(11)), reversal(3, paid(10))]).is_empty()
}

test "two tracts keep their own replacements, in any order" {
  small = paid(10, share: 0.01)
  large = paid(10, share: 0.02)
  check = each(2, 3)
  expect pairs([
    booking(1, small),
    booking(1, large),
    reversal(2, small),
    reversal(2, large),
    booking(check, paid(12, 71, 0.02)),
    booking(check, paid(12, 71, 0.01)),
  ]) == [(2, 5), (3, 4)]
}

test "a tract's late rebooking doesn't go to another tract that's reversed on the same check" {
  expect pairs([
    booking(1, paid(10, share: 0.01)),
    booking(1, paid(10, share: 0.02)),
    reversal(2, paid(10, share: 0.01)),
    reversal(3, paid(10, share: 0.02)),
    booking(3, paid(10, 68, 0.01)),
    booking(4, paid(10, 68, 0.02)),
  ]) == [(2, 4), (3, 5)]
}

test "tracts with the same share are told apart by their deductions" {
  (free, charged) = (paid(1000), less(paid(1000), 12))
  reversed = [booking(1, free), booking(1, charged), reversal(2, free), reversal(2, charged)]
  expect pairs(reversed + [booking(2, charged)]) == [(3, 4)]
  expect pairs(reversed + [booking(2, less(paid(1000, 68), 12)), booking(2, paid(1000, 68))])
    == [(2, 5), (3, 4)]
}

test "two corrections on one check form a chain" {
  expect pairs([
    booking(1, paid(10)),
    reversal(2, paid(10)),
    booking(2, paid(11)),
    reversal(2, paid(11)),
    booking(2, paid(10)),
  ]) == [(1, 2), (3, 4)]
}

test "a withdrawn duplicate doesn't take a later correction's replacement" {
  expect pairs([
    booking(1, paid(10)),
    booking(2, paid(10)),
    reversal(3, paid(10)),
    reversal(4, paid(10)),
    booking(4, paid(11)),
  ]) == [(3, 4)]
}

test "an unmatched reversal can have a replacement, but loses a tie" {
  expect pairs([reversal(1, paid(10)), booking(1, paid(11))]) == [(0, 1)]
  expect pairs([
    booking(1, paid(10)),
    reversal(2, paid(9)),
    reversal(2, paid(10)),
    booking(2, paid(11)),
  ]) == [(2, 3)]
}

test "a repeated reversal doesn't take the replacement of the one that it repeats" {
  expect pairs([
    booking(1, paid(10)),
    reversal(2, paid(10)),
    reversal(3, paid(10)),
    booking(3, paid(10, 68)),
  ]) == [(1, 3)]
}

test "a repeated reversal doesn't take a later correction's replacement, though it's more alike" {
  (reversed_on, rebooked_on) = each((3, 3), (4, 5))
  expect pairs([
    booking(1, paid(10)),
    reversal(2, paid(10)),
    booking(2, paid(11)),
    reversal(3, paid(10)),
    reversal(reversed_on, paid(11)),
    booking(rebooked_on, paid(10, 69)),
  ]) == [(1, 2), (4, 5)]
}

test "a repeated reversal gets a booking that's spare, or that has no other reversal's share" {
  twice = [booking(1, paid(10)), reversal(2, paid(10)), booking(2, paid(11)), reversal(3, paid(10))]
  expect pairs(twice + [booking(4, paid(10, share: 0.02))]) == [(1, 2), (3, 4)]
  expect pairs(twice + [reversal(3, paid(10, share: 0.02)), booking(3, paid(11))])
    == [(1, 2), (3, 5)]
}

test "each reversal gets the booking that really replaced it" (seed: u64) {
  story = stories.make_up(seed)
  expect pairs(story.entries) == story.pairs.sorted()
}

test "it gets the same one if the first payments aren't in the files" (seed: u64) {
  story = stories.make_up(seed).without_first_payments()
  expect pairs(story.entries) == story.pairs.sorted()
}

test "a new price is all that's blamed, however the tracts are listed" (seed: u64) {
  story = stories.make_up_repricing(seed)
  expect pairs(story.entries) == story.pairs.sorted()
}

type Few = Int where 1 <= it <= 2

test "replacements are possible, and none is overlooked" (drafts: List<(Bool, Bool, Few, Few)>) {
  var entries = List<Entry>(), checks = List<Int>(), check = 1
  for (starts_check, is_reversal, volume, price) in drafts {
    if starts_check { check += 1 }
    figures = paid(if volume == 1 { 10 } else { 11 }, if price == 1 { 70 } else { 71 })
    entry = if is_reversal { reversal(1, figures) } else { booking(1, figures) }
    entries.push(Entry { ..entry, check: "{check}" })
    checks.push(check)
  }

  lines = pairing.pair(entries)
  found = find(lines)
  used = Set.of(found.flat_map(pair => [Int(pair.reversal), Int(pair.booking)]))
  expect used.size == 2 * found.size
  for pair in found {
    expect entries[pair.reversal].kind == :reversal and entries[pair.booking].kind == :booking
    expect checks[pair.booking] >= checks[pair.reversal]

    // It's newer than what it replaces, and wasn't itself canceled before that was.
    if lines[pair.reversal].partner is some(canceled) { expect canceled < pair.booking }
    if lines[pair.booking].partner is some(canceler) { expect canceler > pair.reversal }
  }

  // No reversal goes without while a booking after it is spare.
  for at, entry in entries {
    if entry.kind == :reversal and not used.has(at) {
      for later in at..entries.size { expect entries[later].kind == :reversal or used.has(later) }
    }
  }
}
