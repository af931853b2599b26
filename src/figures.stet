// The numbers that a statement gives for one well in one production month.

pub type Usd = Decimal(2)
pub type Hundredths = Decimal(2)
pub type TenThousandths = Decimal(4)
pub type Fraction = Decimal(8)

// These ranges are what the columns of a detail file can hold. A price can be below zero, as gas
// in West Texas often is.
pub type Amount = Usd where -999_999_999.99 <= it <= 999_999_999.99
pub type Volume = Hundredths where -99_999_999.99 <= it <= 99_999_999.99
pub type Price = TenThousandths where -9_999.9999 <= it <= 9_999.9999
pub type Share = Fraction where 0 <= it <= 1

pub type ChargeKind = tax | deduction
pub data Label { kind: ChargeKind, name: Text }

// Money that was withheld from the owner.
pub data Charge { label: Label, amount: Amount }

pub data Figures {
  volume: Volume,  // of the whole well
  price: Price,
  share: Share,
  value: Amount,  // the owner's part before charges, as the payor states it
  charges: List<Charge> = [],
}

pub fn Figures.withheld(self) -> Usd { @charges.sum(charge => charge.amount) }

pub fn Figures.net(self) -> Usd { @value - @withheld() }

// Returns the figures that undo these ones.
pub fn Figures.mirrored(self) -> Figures {
  claim result.price == @price and result.share == @share
  claim result.volume == -@volume and result.value == -@value
  claim result.net() == -@net()

  Figures {
    volume: -@volume,
    price: @price,
    share: @share,
    value: -@value,
    charges: @charges.map(charge => Charge { label: charge.label, amount: -charge.amount }),
  }
}

// Returns the figures for being paid nothing, at the same price and share.
pub fn Figures.emptied(self) -> Figures {
  claim result.net() == 0

  Figures { volume: 0, price: @price, share: @share, value: 0 }
}
