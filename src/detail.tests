import ./testing/statements { Item }

const sample = """
  C ACME       ANN        1001       2026-03-25        824.75
  W B 42-301-00001   2026-01 OIL  RI        1000.00    70.0000 0.01250000        875.00        824.75 Smith 1H
  T SEVERANCE                    40.25
  D TRANSPORTATION               10.00
  E       1

  C ACME       ANN        1002       2026-04-25       -875.00
  W R 42-301-00001   2025-12 GAS  ORRI     -1000.00    70.0000 0.01250000       -875.00       -875.00
  E       1
  """

fn read(text: Str) -> List<Check> {
  var reader = Reader.new()
  for line in text.lines() { reader.add_line(line) }
  reader.finish()
}

// Returns the complaint about the sample after one replacement.
fn complaint(from: Str, to: Str) -> Text {
  _ = read(sample.replace(from, to)) catch damage { return "{damage.line}: {damage.message}" }
  "accepted"
}

test "every field is read" {
  [first, second] = read(sample) else panic("the sample has two checks")
  expect first.id == CheckId { payor: "ACME", owner: "ANN", number: "1001" }
  expect "{first.date}" == "2026-03-25" and first.amount == 824.75

  entry = first.entries[0]
  expect entry.account_id == AccountId {
    owner: "ANN",
    month: time.YearMonth { year: 2026, month: 1 },
    well: "42-301-00001",
    product: "OIL",
    interest: "RI",
    payor: "ACME",
  }

  expect (entry.well_name, entry.check, entry.item, entry.kind) == ("Smith 1H", "1001", 1, :booking)
  expect entry.figures == Figures {
    volume: 1000,
    price: 70,
    share: 0.0125,
    value: 875,
    charges: entry.figures.charges,
  }

  expect entry.figures.charges.amount_of(Label { kind: :tax, name: "SEVERANCE" }) == 40.25
  expect entry.figures.charges.amount_of(Label { kind: :deduction, name: "TRANSPORTATION" }) == 10
  expect second.entries[0].kind == :reversal and second.entries[0].well_name == ""
}

test "only a check number loses its leading zeros" {
  (written, number) = each(("0100", "100"), ("000 ", "0"), ("0A01", "A01"), ("0 07", "7"))
  text = sample.replace("ACME       ANN        1001", "0ACME      007        {written}")
  check = read(text.replace("42-301", "00-301"))[0]
  expect check.id == CheckId { payor: "0ACME", owner: "007", number }
  expect check.entries[0].check == number and check.entries[0].account_id.well == "00-301-00001"
}

test "amounts that don't add up are refused" {
  expect complaint("40.25", "40.26")
    == "2: the net is 824.75, but the value less taxes and deductions is 824.74"
  expect complaint("25        824.75", "25        824.76")
    == "1: check 1001 is for 824.76, but its lines add up to 824.75"
  expect complaint("E       1", "E       3")
    == `5: columns 3-9: expected 1, the count of W lines, but found "3"`
}

test "lines that are out of place are refused" {
  expect complaint("E       1", "") == "1: check 1001 has no E line to end it"
  expect complaint("\n\n", "\nE       0\n") == "6: an E line has no check to end"
  expect complaint("\n\n", "\nT X                             1.00\n")
    == "6: a tax has to follow a W line"
  expect complaint("\n\n", "\nW B\n") == "6: a W line has to be inside a check"
  expect complaint("D TR", "X TR") == `4: column 1: expected H, C, W, T, D or E, but found "X"`
  expect complaint(sample, "\n") == "1: the file has no checks"
}

test "fields that are out of range are refused" {
  expect complaint("W B", "W A") == `2: column 3: expected B or R, but found "A"`
  expect complaint("03-25", "02-30")
    == `1: columns 36-45: expected the check's date as YYYY-MM-DD, but found "2026-02-30"`
  expect complaint("2026-01", "2026-13")
    == `2: columns 20-26: expected the production month as YYYY-MM, but found "2026-13"`
  expect complaint("     1000.00", "100000000.00")
    == `2: columns 38-49: expected a volume under 100 million, but found "100000000.00"`
  expect complaint("   70.0000", "10000.0000")
    == `2: columns 51-60: expected a price under 10,000, but found "10000.0000"`
  expect complaint("0.0125", "1.0125")
    == `2: columns 62-71: expected a share from 0 to 1, but found "1.01250000"`
  expect complaint("       875.00", "1000000000.00")
    == `2: columns 73-85: expected an amount under a billion, but found "1000000000.00"`
  expect complaint("       40.25", "999999999.99")
    == "4: the well's taxes and deductions come to a billion or more"
}

test "a file that has lost its line breaks isn't repeated in the complaint" {
  expect complaint("\n", " ")
    == `1: columns 60-423: expected the end of the line, but found "W B 42-301-00001   2026-01 OIL"...`
}

test "a complaint is short, wherever a long run of junk lands" {
  at = each(0..=sample.size)
  _ = read(sample[..at] + "é".repeat(500) + sample[at..]) catch damage {
    expect damage.message.size < 200
  }
}

test "a file that's cut off inside a check is refused" {
  size = each(0..sample.size)
  checks = read(sample[..size]) catch _ { return }
  expect sample[..size].trim_end().ends_with("E       1") and checks == read(sample)[..1]
}

test "losing any line is noticed" {
  var lines = sample.lines()
  lost = lines.remove(each(0, 1, 2, 3, 4, 6, 7, 8))
  expect not lost.is_empty()
  expect read(lines.join("\n")) fails Damage { .. }
}

fn expect_as_written(entry: Entry, item: Item) {
  (account_id, stated) = (entry.account_id, entry.figures)
  expect (entry.kind == :reversal) == item.is_reversal and entry.well_name == item.well_name
  expect "{account_id.month}" == item.month and account_id.well == item.well
  expect account_id.product == item.product and account_id.interest == item.interest
  expect stated.volume.units == item.volume.units and stated.price.units == item.price.units
  expect stated.share.units == item.share.units and stated.value.units == item.value.units
  for kind in ChargeKind.all {
    for name in statements.charge_names {
      expect stated.charges.amount_of(Label { kind, name }).units
        == item.withheld_as(kind == :tax, name).units
    }
  }
}

test "made-up checks read back as they were written" (seed: u64) {
  written = statements.make_up(seed)
  found = read(statements.detail_file(written))
  expect found.size == written.size
  for at, check in found {
    statement = written[at]
    expect check.id
      == CheckId { payor: statement.payor, owner: statement.owner, number: statement.number }
    expect "{check.date}" == statement.date and check.entries.size == statement.items.size
    for place, entry in check.entries {
      expect entry.item == place + 1
      expect_as_written(entry, statement.items[place])
    }
  }
}

// A piece of a file: a whole check, or an H line with its count.
type Piece = whole_check | header(Int)

fn any_piece() -> Piece? {
  each(none, Piece.whole_check, :header(0), :header(1), :header(2))
}

test "a file is refused at the first H line whose count is wrong, and otherwise read whole" {
  var pieces = List<Piece>()
  while pieces.size < 5 and any_piece() is some(piece) { pieces.push(piece) }

  var text = "", complaints = List<Text>()
  for at, piece in pieces {
    :header(stated) = piece else {
      text.add(sample.cut_text("\n\n").0 + "\n")
      continue
    }

    text.add("H       {stated}\n")
    below = pieces[at + 1..]
    found = below.find_where(next => next != :whole_check) else below.size
    counted = stated.with_noun("check", "checks")
    if found != stated {
      complaints.push("{text.lines().size}: the H line counts {counted}, but has {found} under it")
    }
  }

  if not pieces.has(:whole_check) { complaints.push("1: the file has no checks") }
  expect complaint(sample, text) == (complaints.first() else "accepted")
  if complaints.is_empty() {
    expect read(text).size == pieces.count(piece => piece == :whole_check)
  }
}

test "a counted file that's cut off anywhere is refused" {
  whole = "H       2\n{sample}"
  expect read(whole) == read(sample)
  expect read(whole[..each(0..whole.size)]) fails Damage { .. }
}

test "an H line's count is written like an E line's" {
  expect read(each("H       2", "H 0000002", "H 2", "H    2      ") + "\n" + sample) == read(sample)
}

test "an H line that's damaged is refused" {
  (line, message) = each(
    ("H", "columns 3-9: expected the count of checks, but found nothing"),
    ("H      -2", `columns 3-9: expected the count of checks, but found "-2"`),
    ("H2", `column 2: expected a blank between fields, but found "2"`),
    ("H       22", `column 10: expected the end of the line, but found "2"`),
    ("H 9999999", "the H line counts 9999999 checks, but has 2 under it"),
  )
  expect complaint(sample, "{line}\n{sample}") == "1: {message}"
}

test "an H line inside a check is refused" {
  var lines = sample.lines()
  at = each(1..=4)
  lines.insert(at, each("H       1", "H       2"))
  expect complaint(sample, lines.join("\n")) == "{at + 1}: an H line can't be inside check 1001"
}
