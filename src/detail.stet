// Reads a detail file, whose layout is in README.md.
import time
import ./checks { Check, CheckId, Entry, Kind, AccountId, is_on_check }
import ./columns { BadField, Columns }
import ./figures { Amount, ChargeKind, Figures, Fraction, Hundredths, Label, Price, Share }
import ./figures { TenThousandths, Usd, Volume }

pub data Damage { line: Int, message: Text }

// An H line, which counts the checks from there to the next one or the file's end.
data Header { line: Int, count: Int, checks_above: Size }

// A check whose end line hasn't come yet.
data OpenCheck {
  line: Int,
  id: CheckId,
  date: time.Date,
  amount: Amount,
  entries: List<Entry> = [],
}

// A well line whose taxes and deductions may still be coming.
data OpenEntry { line: Int, entry: Entry, stated_net: Amount }

pub type Reader {
  line: Int = 0,
  checks: List<Check> = [],
  header: Header? = none,  // the latest one
  check: OpenCheck? = none,
  entry: OpenEntry? = none,
}
  claim if @check is some(check) {
    every entry in check.entries { is_on_check(entry, check.id, check.date) }
  }

  claim if @entry is some(open) {
    @check is some(check) and is_on_check(open.entry, check.id, check.date)
  }

spec fn Reader.has_right_count(self) -> Bool {
  if @header is some(header) { @checks.size == header.checks_above + header.count }
}

pub fn Reader.new() -> Reader { Reader {} }

pub fn Reader.add_line(edit self, line: [u8]) {
  // A count stays in force until the next H line, which is only accepted if that count was right.
  claim if line.starts_with("H") {
    if succeeds {
      (old self).has_right_count()
        and @check is none
        and @header is some(header)
        and header.checks_above == @checks.size
    }
  } else {
    @header == old @header
  }

  // Every check is counted, even a copy.
  claim if succeeds {
    @checks.size == old @checks.size + if line.starts_with("E") { 1 } else { 0 }
  }

  @line += 1
  if line.trim().is_empty() { return }
  var columns = Columns.new(line)
  {
    match line[0] {
      'H' => @start_count(edit columns)
      'C' => @start_check(edit columns)
      'W' => @start_entry(edit columns)
      'T' => @add_charge(:tax, edit columns)
      'D' => @add_charge(:deduction, edit columns)
      'E' => @end_check(edit columns)
      else => fail columns.bad("H, C, W, T, D or E")
    }
  } catch BadField(bad) {
    fail @damage(bad.message)
  }
}

pub fn Reader.finish(take self) -> List<Check> {
  claim if succeeds { (old self).has_right_count() and result == old @checks }

  @refuse_open_check()
  @refuse_wrong_count()
  if @checks.is_empty() { fail Damage { line: 1, message: "the file has no checks" } }
  @checks
}

fn Reader.damage(self, message: Str) -> Damage { Damage { line: @line, message } }

fn Reader.refuse_open_check(self) {
  if @check is some(check) {
    fail Damage { line: check.line, message: "check {check.id.number} has no E line to end it" }
  }
}

fn Reader.refuse_wrong_count(self) {
  Header { line, count, checks_above } = @header else return
  found = @checks.size - checks_above
  if found != count {
    noun = if count == 1 { "check" } else { "checks" }
    fail Damage { line, message: "the H line counts {count} {noun}, but has {found} under it" }
  }
}

fn Reader.start_count(edit self, edit columns: Columns) {
  if @check is some(check) {
    fail @damage("an H line can't be inside check {check.id.number}")
  }

  @refuse_wrong_count()
  count = Int(columns.count(7, "the count of checks"))
  columns.finish()
  @header = Header { line: @line, count, checks_above: @checks.size }
}

fn Reader.start_check(edit self, edit columns: Columns) {
  @refuse_open_check()
  payor = columns.code(10, "the payor")
  owner = columns.code(10, "the owner")
  number = checks.unpadded(columns.code(10, "the check number"))
  date = columns.date("the check's date")
  amount = read_amount(edit columns, "the check's amount")
  columns.finish()
  @check = OpenCheck { line: @line, id: CheckId { payor, owner, number }, date, amount }
}

fn Reader.start_entry(edit self, edit columns: Columns) {
  @end_entry()
  check = @check else fail @damage("a W line has to be inside a check")
  kind: Kind = match columns.code(1, "B or R") {
    "B" => :booking
    "R" => :reversal
    else => fail columns.bad("B or R")
  }

  well = columns.code(14, "the well")
  month = columns.month("the production month")
  product = columns.code(4, "the product")
  interest = columns.code(4, "the type of interest")
  figures = read_figures(edit columns)
  stated_net = read_amount(edit columns, "the net")
  entry = Entry {
    account_id: AccountId {
      owner: check.id.owner,
      month,
      well,
      product,
      interest,
      payor: check.id.payor,
    },
    well_name: columns.rest(),
    date: check.date,
    check: check.id.number,
    item: check.entries.size + 1,
    kind,
    figures,
  }

  @entry = OpenEntry { line: @line, entry, stated_net }
}

fn Reader.add_charge(edit self, kind: ChargeKind, edit columns: Columns) {
  line = @line
  edit open = @entry else fail Damage { line, message: "a {kind.name} has to follow a W line" }
  name = columns.code(20, "the {kind.name}'s name")
  amount = read_amount(edit columns, "the amount")
  columns.finish()
  open.entry.figures.charges.add(Label { kind, name }, amount) catch _ {
    fail Damage { line, message: "the well's taxes and deductions come to a billion or more" }
  }
}

fn Reader.end_entry(edit self) {
  OpenEntry { line, entry, stated_net } = @entry.take() else return
  if entry.net() != stated_net {
    fail Damage {
      line,
      message: "the net is {stated_net}, but the value less taxes and deductions is {entry.net()}",
    }
  }

  edit check = @check else panic("an entry is only started inside a check")
  check.entries.push(entry)
}

fn Reader.end_check(edit self, edit columns: Columns) {
  @end_entry()
  OpenCheck { line, id, date, amount, entries } =
    @check.take() else fail @damage("an E line has no check to end")

  // The amount alone wouldn't miss a lost reversal and rebooking that cancel out.
  if i128(columns.count(7, "the count of W lines")) != entries.size {
    fail columns.bad("{entries.size}, the count of W lines")
  }

  columns.finish()
  check = Check.new(id, date, amount, entries) catch e {
    fail Damage {
      line,
      message: "check {id.number} is for {e.amount}, but its lines add up to {e.total}",
    }
  }

  @checks.push(check)
}

fn read_figures(edit columns: Columns) -> Figures {
  volume = Volume.of(columns.decimal<Hundredths>(12, "the volume"))
    else fail columns.bad("a volume under 100 million")
  price = Price.of(columns.decimal<TenThousandths>(10, "the price"))
    else fail columns.bad("a price under 10,000")
  share = Share.of(columns.decimal<Fraction>(10, "the share"))
    else fail columns.bad("a share from 0 to 1")
  Figures { volume, price, share, value: read_amount(edit columns, "the value") }
}

fn read_amount(edit columns: Columns, what: Str) -> Amount {
  Amount.of(columns.decimal<Usd>(13, what)) else fail columns.bad("an amount under a billion")
}
