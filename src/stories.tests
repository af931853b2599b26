// Makes up what really happened to an owner's tracts under one well in one month, so that the true
// replacements are known without any rule for guessing them.
import random { Rng }
import ./checks { Entry }
import ./figures { Figures, Price, Share, Volume }
import ./samples { booking, paid, reversal }

// The entries are oldest first. Each pair has the positions of a reversal and its true replacement.
pub data Story { entries: List<Entry> = [], pairs: List<(Int, Int)> = [] }

// `reversed_at` is the position of a reversal that isn't rebooked yet.
data Tract { figures: Figures, reversed_at: Int? = none }

type Payor { rng: Rng, story: Story = Story {}, booked: List<Figures> = [] }

fn Payor.post(edit self, entry: Entry) -> Int {
  if entry.kind == :booking { @booked.push(entry.figures) }
  @story.entries.push(entry)
  @story.entries.size - 1
}

// The well's volume and price come from a few, so that one tract's often meet another's.
fn Payor.figures(edit self, share: Share) -> Figures {
  volumes: List<Volume> = [1000, 1100]
  prices: List<Price> = [70, 68]
  paid(volumes[@rng.below(2)], prices[@rng.below(2)], share)
}

// A tract may be reversed, and is rebooked on the same check, on a later one or never.
fn Payor.correct(edit self, edit tract: Tract, check: Int, share: Share) {
  if tract.reversed_at is none and @rng.below(2) == 0 {
    tract.reversed_at = @post(reversal(check, tract.figures))
  }

  if tract.reversed_at is some(reversed) and @rng.below(2) == 0 {
    figures = @figures(share)
    rebooked = @post(booking(check, figures))
    @story.pairs.push((reversed, rebooked))
    tract = Tract { figures }
  }
}

// By mistake, the payor may take back a booking that has been reversed already. Nothing replaces
// it.
fn Payor.repeat_one(edit self, tracts: [Tract], check: Int) {
  figures = @booked[@rng.below(@booked.size)]
  if not tracts.any(tract => tract.reversed_at is none and tract.figures == figures) {
    _ = @post(reversal(check, figures))
  }
}

// Each tract has its own share. A lone tract's may change, since it can't be taken for another's.
pub fn make_up(seed: u64) -> Story {
  var payor = Payor { rng: random.new(seed) }, tracts = List<Tract>()
  shares: List<Share> = [0.01, 0.02, 0.03]
  for share in shares[..1 + payor.rng.below(3)] {
    figures = payor.figures(share)
    _ = payor.post(booking(1, figures))
    tracts.push(Tract { figures })
  }

  for check in 2..=2 + payor.rng.below(7) {
    payor.rng.shuffle(edit tracts)
    has_new_share = tracts.size == 1 and payor.rng.below(2) == 0
    payor.repeat_one(tracts, check)
    for edit tract in tracts {
      share = if has_new_share { Share.units(check) } else { tract.figures.share }
      payor.correct(edit tract, check, share)
    }
  }

  payor.story
}
