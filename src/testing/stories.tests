// Makes up what really happened to an owner's tracts under one well in one month, so that the true
// replacements are known without any rule for guessing them.
import random { Rng }
import ../checks { Entry }
import ../figures { Amount, Figures, Price, Share, Volume }
import ./samples { booking, less, paid, reversal }

// The entries are oldest first. Each pair has the positions of a reversal and its true replacement.
pub data Story { entries: List<Entry> = [], pairs: List<(Int, Int)> = [] }

// Returns the story as it's seen by an owner whose files begin after check 1. The same bookings
// replace the same reversals.
pub fn Story.without_first_payments(self) -> Story {
  lost = @entries.count(entry => entry.check == "1")
  Story {
    entries: @entries[lost..],
    pairs: @pairs.map(((reversed, rebooked)) => (reversed - lost, rebooked - lost)),
  }
}

// `reversed_at` is the position of a reversal that isn't rebooked yet.
data Tract { figures: Figures, reversed_at: Int? = none }

type Payor { rng: Rng, story: Story = Story {}, booked: List<Figures> = [] }

fn Payor.post(edit self, entry: Entry) -> Int {
  if entry.kind == :booking { @booked.push(entry.figures) }
  @story.entries.push(entry)
  @story.entries.size - 1
}

// The well's volume and price come from a few, so that one tract's often meet another's.
fn Payor.figures(edit self, share: Share) -> Figures {
  volumes: List<Volume> = [1000, 1100]
  prices: List<Price> = [70, 68]
  paid(volumes[@rng.below(2)], prices[@rng.below(2)], share)
}

// A tract may be reversed, and is rebooked on the same check, on a later one or never.
fn Payor.correct(edit self, edit tract: Tract, check: Int, share: Share) {
  if tract.reversed_at is none and @rng.below(2) == 0 {
    tract.reversed_at = @post(reversal(check, tract.figures))
  }

  if tract.reversed_at is some(reversed) and @rng.below(2) == 0 {
    figures = @figures(share)
    rebooked = @post(booking(check, figures))
    @story.pairs.push((reversed, rebooked))
    tract = Tract { figures }
  }
}

// By mistake, the payor may take back a booking that has been reversed already. Nothing replaces
// it.
fn Payor.repeat_one(edit self, tracts: [Tract], check: Int) {
  figures = @booked[@rng.below(@booked.size)]
  if not tracts.any(tract => tract.reversed_at is none and tract.figures == figures) {
    _ = @post(reversal(check, figures))
  }
}

// Each tract has its own share. A lone tract's may change, since it can't be taken for another's.
pub fn make_up(seed: u64) -> Story {
  var payor = Payor { rng: random.new(seed) }, tracts = List<Tract>()
  shares: List<Share> = [0.01, 0.02, 0.03]
  for share in shares[..1 + payor.rng.below(3)] {
    figures = payor.figures(share)
    _ = payor.post(booking(1, figures))
    tracts.push(Tract { figures })
  }

  for check in 2..=2 + payor.rng.below(7) {
    payor.rng.shuffle(edit tracts)
    has_new_share = tracts.size == 1 and payor.rng.below(2) == 0
    payor.repeat_one(tracts, check)
    for edit tract in tracts {
      share = if has_new_share { Share.units(check) } else { tract.figures.share }
      payor.correct(edit tract, check, share)
    }
  }

  payor.story
}

// Check 2 reverses every tract, and rebooks most of them in another order, perhaps at a new price.
// Two tracts may differ in nothing but their volume, their share or their deduction.
pub fn make_up_repricing(seed: u64) -> Story {
  var payor = Payor { rng: random.new(seed) }, tracts = List<(Volume, Share, Amount)>()
  volumes: List<Volume> = [1000, 1100]
  shares: List<Share> = [0.01, 0.02]
  deductions: List<Amount> = [0, 12, 15]
  for _ in 0..=payor.rng.below(8) {
    tracts.push_unique(
      (volumes[payor.rng.below(2)], shares[payor.rng.below(2)], deductions[payor.rng.below(3)])
    )
  }

  first_paid = tracts.map(((volume, share, deduction)) => less(paid(volume, 70, share), deduction))
  for figures in first_paid { _ = payor.post(booking(1, figures)) }

  var reversed = List<(Int, (Volume, Share, Amount))>()
  for at, figures in first_paid {
    reversed.push((payor.post(reversal(2, figures)), tracts[at]))
  }

  payor.rng.shuffle(edit reversed)

  price: Price = if payor.rng.below(2) == 0 { 70 } else { 68 }
  for (at, (volume, share, deduction)) in reversed {
    if payor.rng.below(4) == 0 { continue }
    rebooked = payor.post(booking(2, less(paid(volume, price, share), deduction)))
    payor.story.pairs.push((at, rebooked))
  }

  payor.story
}
