// Works out how much of the difference between two sets of figures each change is worth.
import ./figures { Figures, Price, Share, Usd, Volume }

// What each change added to the owner's pay.
pub data Effects {
  volume: Usd = 0,
  price: Usd = 0,
  share: Usd = 0,
  deductions: Usd = 0,  // taxes too
  arithmetic: Usd = 0,  // from stated values that aren't volume × price × share
}

// A volume, a price and a share have 14 decimal places between them, and money has 2.
const product_units_per_cent = 1_000_000_000_000

// Returns volume × price × share, to the nearest cent.
pub fn worth(volume: Volume, price: Price, share: Share) -> Usd {
  spec exact = volume.units * price.units * share.units
  spec rounded = result.units * 1_000_000_000_000
  claim 2 * (rounded - exact).abs() <= 1_000_000_000_000

  // Half a cent rounds away from zero.
  claim if 2 * (rounded - exact).abs() == 1_000_000_000_000 { rounded.abs() > exact.abs() }

  product = i128(volume.units) * price.units * share.units
  cents = product.div_round(product_units_per_cent, :half_up) else never
  Usd.units(Int(cents))
}

// Changes the volume, then the price and then the share, and gives each the difference it makes.
pub fn between(before: Figures, after: Figures) -> Effects {
  // The causes add up to the adjustment.
  claim result.volume + result.price + result.share + result.deductions + result.arithmetic
    == after.net() - before.net()

  // Each cause gets exactly the difference that it makes in its turn.
  claim result.volume
    == worth(after.volume, before.price, before.share)
      - worth(before.volume, before.price, before.share)
  claim result.price
    == worth(after.volume, after.price, before.share)
      - worth(after.volume, before.price, before.share)
  claim result.share
    == worth(after.volume, after.price, after.share)
      - worth(after.volume, after.price, before.share)
  claim result.deductions == before.charges.total - after.charges.total

  // An owner who multiplies out a change by hand, with no rounding, is never over a cent away.
  claim is_within_a_cent(
    result.volume,
    (after.volume.units - before.volume.units) * before.price.units * before.share.units,
  )
  claim is_within_a_cent(
    result.price,
    after.volume.units * (after.price.units - before.price.units) * before.share.units,
  )
  claim is_within_a_cent(
    result.share,
    after.volume.units * after.price.units * (after.share.units - before.share.units),
  )

  // Nothing is blamed that didn't change.
  claim if before.volume == after.volume { result.volume == 0 }
  claim if before.price == after.price { result.price == 0 }
  claim if before.share == after.share { result.share == 0 }
  claim if before.charges.total == after.charges.total { result.deductions == 0 }

  // Good news is never shown as a loss.
  claim if after.volume >= before.volume and before.price >= 0 { result.volume >= 0 }
  claim if after.price >= before.price and after.volume >= 0 { result.price >= 0 }
  claim if after.share >= before.share and after.volume >= 0 and after.price >= 0 {
    result.share >= 0
  }

  // The payor's arithmetic is no dumping ground for what the other causes miss.
  claim if multiplies_out(before) and multiplies_out(after) { result.arithmetic == 0 }

  at_start = worth(before.volume, before.price, before.share)
  with_volume = worth(after.volume, before.price, before.share)
  with_price = worth(after.volume, after.price, before.share)
  with_share = worth(after.volume, after.price, after.share)
  Effects {
    volume: with_volume - at_start,
    price: with_price - with_volume,
    share: with_share - with_price,
    deductions: before.charges.total - after.charges.total,
    arithmetic: (after.value - with_share) - (before.value - at_start),
  }
}

// Takes a product with 14 decimal places.
spec fn is_within_a_cent(amount: Usd, exact: Int) -> Bool {
  (amount.units * 1_000_000_000_000 - exact).abs() <= 1_000_000_000_000
}

spec fn multiplies_out(stated: Figures) -> Bool {
  stated.value == worth(stated.volume, stated.price, stated.share)
}
