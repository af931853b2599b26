// Turns generated lines into checks. Unlike a seed, a list of these shrinks to a small example
// when a test fails.
import ./statements { Item, Money, Share, Statement, UnitPrice, Withheld }

pub type Two = Int where 1 <= it <= 2
pub type Version = Int where 0 <= it <= 4

// There are few values, so that reversals often meet their bookings.
pub data Draft { starts_check: Bool, is_reversal: Bool, month: Two, well: Two, version: Version }

data Terms { volume: Money, price: UnitPrice, share: Share, value: Money, tax: Money }

const versions: List<Terms> = [
  Terms { volume: 333.33, price: 70.0100, share: 0.01250000, value: 291.71, tax: 13.42 },
  Terms { volume: 3000, price: 70.0100, share: 0.01250000, value: 2625.38, tax: 13.42 },
  Terms { volume: 333.33, price: -1.5000, share: 0.01250000, value: -6.25, tax: 0 },
  Terms { volume: 301.07, price: 69.9900, share: 0.03333333, value: 702.39, tax: 32.31 },
  Terms { volume: 333.33, price: 70.0100, share: 0.01250000, value: 219.71, tax: 13.42 },
]

fn Draft.item(self) -> Item {
  Terms { volume, price, share, value, tax } = versions[@version]
  booking = Item {
    is_reversal: false,
    month: "2026-0{@month}",
    well: "WELL{@well}",
    product: "OIL",
    interest: "RI",
    well_name: "",
    volume,
    price,
    share,
    value,
    withheld: [Withheld { is_tax: true, name: "SEVERANCE", amount: tax }],
  }

  if @is_reversal { booking.turned() } else { booking }
}

pub fn Draft.net(self) -> Money { @item().net() }

// Returns the newest check first.
pub fn checks_of(drafts: [Draft]) -> List<Statement> {
  var groups: List<List<Item>> = [[]]
  for draft in drafts {
    if draft.starts_check { groups.push([]) }
    groups[groups.size - 1].push(draft.item())
  }

  var checks = List<Statement>()
  for at, items in reverse groups {
    (number, date) = ("{at}", "{2027 + at / 2}-01-25")
    padding = "0".repeat(10 - number.size)
    checks.push(Statement { payor: "ACME", owner: "ANN", number, padding, date, items })
  }

  checks
}
