import ./figures { Amount, Charges, Label }

fn severance(amount: Amount) -> Charges {
  var charges = Charges.new()
  charges.add(Label { kind: :tax, name: "SEVERANCE" }, amount)
  charges
}

fn first() -> Figures {
  Figures { volume: 1000, price: 70, share: 0.0125, value: 875, charges: severance(40.25) }
}

test "a single change gets the whole difference" {
  expect between(first(), first()) == Effects {}
  expect between(first(), Figures { ..first(), volume: 1100, value: 962.50 })
    == Effects { volume: 87.50 }
  expect between(first(), Figures { ..first(), price: 68, value: 850 }) == Effects { price: -25 }
  expect between(first(), Figures { ..first(), share: 0.025, value: 1750 })
    == Effects { share: 875 }
  expect between(first(), Figures { ..first(), charges: severance(50) })
    == Effects { deductions: -9.75 }
}

test "volume is valued at the old price and share, and price at the new volume" {
  after = Figures { volume: 1100, price: 72, share: 0.01, value: 792, charges: severance(36.43) }
  expect between(first(), after)
    == Effects { volume: 87.50, price: 27.50, share: -198, deductions: 3.82 }
}

test "a value that changed for no stated reason is the payor's arithmetic" {
  expect between(first(), Figures { ..first(), value: 857 }) == Effects { arithmetic: -18 }
}

test "more volume at a price below zero is a loss" {
  before = Figures { volume: 100, price: -2, share: 0.5, value: -100 }
  expect between(before, Figures { ..before, volume: 150, value: -150 }) == Effects { volume: -50 }
}

test "half a cent rounds away from zero" {
  expect worth(1, 0.01, 0.5) == 0.01 and worth(-1, 0.01, 0.5) == -0.01
  expect worth(1, 0.01, 0.49999999) == 0
}

test "the largest figures don't overflow" {
  high = Figures { volume: 99_999_999.99, price: 9_999.9999, share: 1, value: 0 }
  expect between(high, high.mirrored())
    == Effects { volume: -1_999_999_979_800, arithmetic: 1_999_999_979_800 }
}

test "mirroring twice gives the same figures" (stated: Figures) {
  expect stated.mirrored().mirrored() == stated
}
