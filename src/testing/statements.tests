// Makes up checks and writes them as detail files, going by README.md and with none of the
// program's code.
import random { Rng }

pub type Money = Decimal(2)
pub type UnitPrice = Decimal(4)
pub type Share = Decimal(8)

pub data Withheld { is_tax: Bool, name: Text, amount: Money }

// A well line with its tax and deduction lines, as they're written.
pub data Item {
  is_reversal: Bool,
  month: Text,
  well: Text,
  product: Text,
  interest: Text,
  well_name: Text,
  volume: Money,
  price: UnitPrice,
  share: Share,
  value: Money,
  withheld: List<Withheld>,
}

pub data Statement {
  payor: Text,
  owner: Text,
  number: Text,
  padding: Text = "",  // what the file has in front of the number
  date: Text,
  items: List<Item>,
}

pub fn Item.total_withheld(self) -> Money { @withheld.sum(line => line.amount) }

pub fn Item.net(self) -> Money { @value - @total_withheld() }

pub fn Item.withheld_as(self, is_tax: Bool, name: Str) -> Money {
  @withheld.filter(line => line.is_tax == is_tax and line.name == name).sum(line => line.amount)
}

// Turns the signs, which makes a reversal of a booking, or a booking of a reversal.
pub fn Item.turned(self) -> Item {
  Item {
    ..self,
    is_reversal: not @is_reversal,
    volume: -@volume,
    value: -@value,
    withheld: @withheld.map(line => Withheld { ..line, amount: -line.amount }),
  }
}

pub fn Statement.amount(self) -> Money { @items.sum(item => item.net()) }

pub fn wells_in(checks: [Statement]) -> List<Text> {
  Set.of(checks.flat_map(check => check.items.map(item => item.well))).keys()
}

// Returns the same check, with any zeros and blanks that fit in front of its number.
pub fn Statement.padded(self, edit rng: Rng) -> Statement {
  var padding = ""
  for _ in 0..rng.below(11 - @number.size) {
    padding.add(if rng.below(4) == 0 { " " } else { "0" })
  }

  Statement { ..self, padding }
}

pub fn multiply(volume: Money, price: UnitPrice, share: Share) -> Money {
  exact = i128(volume.units) * price.units * share.units
  cents = Int((exact.abs() + 500_000_000_000) / 1_000_000_000_000)
  Money.units(if exact < 0 { -cents } else { cents })
}

// In alphabetical order. Any of them may be a tax or a deduction.
pub const charge_names: List<Text> = ["FUEL", "GATHERING AND SALES.", "SEVERANCE"]

const dates: List<Text> = ["2025-12-31", "2026-01-25", "2026-02-03", "2026-11-02", "9999-12-31"]

// Each run has its own mix. With a low variety most lines are for one well and month, so that its
// account is long, and with a high one there are several owners, payors and products.
type Maker { rng: Rng, variety: Int, booked: List<Item> = [] }

fn Maker.any_of<T: Copy>(edit self, choices: [T]) -> T { choices[@rng.below(choices.size)] }

fn Maker.mostly_first(edit self, choices: [Str]) -> Text {
  if @rng.below(16) < @variety { @any_of(choices) } else { choices[0] }
}

fn Maker.withheld(edit self) -> Withheld {
  amounts: List<Money> = [0, 0.01, 13.42, -13.42, 1200.50]
  Withheld { is_tax: @rng.below(2) == 0, name: @any_of(charge_names), amount: @any_of(amounts) }
}

fn Maker.booking(edit self) -> Item {
  volumes: List<Money> = [333.33, 1000, 1000, 0, Money.units(@rng.below(10_000_000) - 100_000)]
  prices: List<UnitPrice> = [70.01, 70.01, 68.5, -1.5, UnitPrice.units(@rng.below(2_000_000))]
  shares: List<Share> = [0.0125, 0.0125, 0.03333333, 1, Share.units(@rng.below(100_000_000))]
  errors: List<Money> = [0, 0, 0, 0, 0, 0, 0.01, 0.02, -0.02, 0.03, -0.03, 72]
  (volume, price, share) = (@any_of(volumes), @any_of(prices), @any_of(shares))
  var withheld = List<Withheld>()
  for _ in 0..@rng.below(4) { withheld.push(@withheld()) }
  Item {
    is_reversal: false,
    month: @mostly_first(["2025-10", "2025-09", "2019-12"]),
    well: @mostly_first(["42-301-00001", "42-301-0000100"]),
    product: @mostly_first(["OIL", "COND"]),
    interest: @mostly_first(["RI", "ORRI"]),
    well_name: @mostly_first(["", "Smith 1H", "Peña 2"]),
    volume,
    price,
    share,
    value: multiply(volume, price, share) + @any_of(errors),
    withheld,
  }
}

// Lists the same taxes and deductions in another order, with one of them split in two.
fn Maker.relisted(edit self, take item: Item) -> Item {
  part = @withheld()
  item.withheld.append([part, Withheld { ..part, amount: -part.amount }])
  @rng.shuffle(edit item.withheld)
  item
}

// Changes one thing, so that a reversal just misses its booking, or a rebooking has one cause.
fn Maker.altered(edit self, take item: Item) -> Item {
  other = @booking()
  match @rng.below(7) {
    0 => item.volume = other.volume
    1 => item.price = other.price
    2 => item.share = other.share
    3 => item.withheld = other.withheld
    4 => for edit line in item.withheld { line.is_tax = not line.is_tax }
    5 => (item.month, item.well) = (other.month, other.well)
    else => (item.product, item.interest) = (other.product, other.interest)
  }

  Item { ..item, value: multiply(item.volume, item.price, item.share) }
}

fn Maker.item(edit self) -> Item {
  recent = copy @booked.last_items(5)
  earlier = if recent.is_empty() { @booking() } else { @any_of(recent) }
  item = match @rng.below(10) {
    0 | 1 => @booking()
    2 | 3 => @altered(earlier)
    4 => earlier
    5 => @altered(earlier).turned()
    6 | 7 => @relisted(earlier).turned()
    else => earlier.turned()
  }

  if not item.is_reversal { @booked.push(item) }
  item
}

// Returns from 1 to 10 checks, in no order. Some share a date, or a number with another payor's or
// owner's.
pub fn make_up(seed: u64) -> List<Statement> {
  var rng = random.new(seed), statements = List<Statement>()
  var maker = Maker { rng: random.new(seed +% 1), variety: 2 * rng.below(5) }
  for at in 0..=rng.below(10) {
    payor = maker.mostly_first(["ACME", "ZENITH OIL", "A"])
    owner = maker.mostly_first(["ANN", "0000070412", "BO"])
    number = maker.any_of(["0", "7", "8", "42", "999", "1000", "1001", "A12", "A012", "4200000000"])
    if statements.any(known => (known.payor, known.owner, known.number) == (payor, owner, number)) {
      continue
    }

    var items = List<Item>()
    for _ in 0..rng.below(8) { items.push(maker.item()) }
    statements.push(Statement { payor, owner, number, date: dates[at / 2], items }.padded(edit rng))
  }

  rng.shuffle(edit statements)
  statements
}

fn right<D: Decimal>(number: D, width: Size) -> Text { number.text().pad_start(width) }

fn Item.text(self) -> Text {
  kind = if @is_reversal { "R" } else { "B" }
  var text = "W {kind} {@well.pad_end(14)} {@month} {@product.pad_end(4)} {@interest.pad_end(4)} "
    + "{right(@volume, 12)} {right(@price, 10)} {right(@share, 10)} {right(@value, 13)} "
    + "{right(@net(), 13)} {@well_name}\n"
  for line in @withheld {
    letter = if line.is_tax { "T" } else { "D" }
    text.add("{letter} {line.name.pad_end(20)} {right(line.amount, 13)}\n")
  }

  text
}

pub fn Statement.text(self) -> Text {
  number = @padding + @number
  "C {@payor.pad_end(10)} {@owner.pad_end(10)} {number.pad_end(10)} {@date} {right(@amount(), 13)}\n"
    + @items.map(item => item.text()).join("")
    + "E {@items.size.zero_pad(7)}\n"
}

pub fn detail_file(checks: [Statement]) -> Text { checks.map(check => check.text()).join("") }
