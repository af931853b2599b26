// The numbers that a statement gives for one well in one production month.

pub type Usd = Decimal(2)
pub type Hundredths = Decimal(2)
pub type TenThousandths = Decimal(4)
pub type Fraction = Decimal(8)

// These ranges are what the columns of a detail file can hold. A price can be below zero, as gas
// in West Texas often is.
pub type Amount = Usd where -999_999_999.99 <= it <= 999_999_999.99
pub type Volume = Hundredths where -99_999_999.99 <= it <= 99_999_999.99
pub type Price = TenThousandths where -9_999.9999 <= it <= 9_999.9999
pub type Share = Fraction where 0 <= it <= 1

pub type ChargeKind = tax | deduction
pub data Label { kind: ChargeKind, name: Text }
pub data Charge { label: Label, amount: Amount }

pub fn Label.order(self) -> (Int, Str) { (Int(@kind), @name) }

// The money that was withheld from the owner. Each set of amounts has only one form, so `==`
// doesn't depend on how a statement happened to list them.
pub type Charges { pub readonly items: List<Charge> = [], pub readonly total: Amount = 0 }
  claim @total == @items.sum(charge => charge.amount)
  claim is_in_order(@items)
  claim every charge in @items { charge.amount != 0 }

// The order is strict, so no label comes twice.
spec fn is_in_order(items: [Charge]) -> Bool {
  every later in 0..items.size {
    every earlier in 0..later { items[earlier].label.order() < items[later].label.order() }
  }
}

// What was withheld under this label, in cents.
pub spec fn withheld(items: [Charge], label: Label) -> Int {
  items.sum(charge => if charge.label == label { charge.amount.units } else { 0 })
}

// So a reversal that withholds the same under every label as its booking is never told apart from
// it.
pub proof fn same_amounts_are_equal(a: Charges, b: Charges) {
  require every label: Label { withheld(a.items, label) == withheld(b.items, label) }
  claim a == b

  prove every charge in a.items { b.items.has(charge) } by {
    withheld_is_its_item(a.items, charge.label)
  }

  prove every charge in b.items { a.items.has(charge) } by {
    withheld_is_its_item(a.items, charge.label)
  }

  same_members_sorted(a.items, b.items, (x, y) => x.label.order() < y.label.order())
}

proof fn withheld_is_its_item(items: [Charge], label: Label) {
  require is_in_order(items)
  claim every charge in items {
    if charge.label == label { withheld(items, label) == charge.amount.units }
  }

  claim withheld(items, label) == 0 or any charge in items { charge.label == label }
}

pub type ChargesTooLarge {}

pub fn Charges.new() -> Charges {
  claim result.items.is_empty()

  Charges {}
}

fn Charges.place_of(self, label: Label) -> Size {
  @items.partition_point(charge => charge.label.order() < label.order())
}

pub fn Charges.amount_of(self, label: Label) -> Amount {
  claim result.units == withheld(@items, label)

  if @items.get(@place_of(label)) is some(charge) and charge.label == label {
    charge.amount
  } else {
    0
  }
}

pub fn Charges.add(edit self, label: Label, amount: Amount) {
  claim if succeeds { @total == old @total + amount }
  claim if succeeds {
    withheld(@items, label) == withheld(old @items, label) + amount.units
  }

  claim every other: Label {
    other == label or withheld(@items, other) == withheld(old @items, other)
  }

  // It's only refused if the total, or the label's own amount, would come to a billion.
  spec billion = 100_000_000_000  // in cents
  claim fails
    == ((old @total.units + amount.units).abs() >= billion
      or (withheld(old @items, label) + amount.units).abs() >= billion)

  total = Amount.of(@total + amount) else fail ChargesTooLarge {}
  at = @place_of(label)
  if at < @items.size and @items[at].label == label {
    merged = Amount.of(@items[at].amount + amount) else fail ChargesTooLarge {}
    if merged == 0 { _ = @items.remove(at) } else { @items[at].amount = merged }
  } else if amount != 0 {
    @items.insert(at, Charge { label, amount })
  }

  @total = total
}

fn Charges.mirrored(self) -> Charges {
  Charges {
    items: @items.map(charge => Charge { label: charge.label, amount: -charge.amount }),
    total: -@total,
  }
}

pub data Figures {
  volume: Volume,  // of the whole well
  price: Price,
  share: Share,
  value: Amount,  // the owner's part before charges, as the payor states it
  charges: Charges = Charges.new(),
}

pub fn Figures.net(self) -> Usd {
  claim result.units + @charges.items.sum(charge => charge.amount.units) == @value.units

  @value - @charges.total
}

// Whether the line has no money but taxes and deductions, like a late deduction or a fee.
pub fn Figures.has_only_charges(self) -> Bool { @volume == 0 and @value == 0 }

// Returns the figures that undo these ones.
pub fn Figures.mirrored(self) -> Figures {
  claim result.price == @price and result.share == @share
  claim result.volume == -@volume and result.value == -@value
  claim result.net() == -@net()
  claim result.charges.items.size == @charges.items.size
  claim every at, charge in @charges.items {
    result.charges.items[at].label == charge.label
      and result.charges.items[at].amount == -charge.amount
  }

  Figures {
    volume: -@volume,
    price: @price,
    share: @share,
    value: -@value,
    charges: @charges.mirrored(),
  }
}

// Returns the figures for being paid nothing, at the same price and share.
pub fn Figures.emptied(self) -> Figures {
  claim result.net() == 0 and result.volume == 0 and result.charges.items.is_empty()
  claim result.price == @price and result.share == @share

  Figures { volume: 0, price: @price, share: @share, value: 0 }
}
