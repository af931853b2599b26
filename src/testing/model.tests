// Writes detail files from generated lines, and audits a report as a clerk would: from its text
// alone, and with none of the program's code.
pub type Two = Int where 1 <= it <= 2
pub type Version = Int where 0 <= it <= 4

// There are few values, so that reversals often meet their bookings.
pub data Draft { starts_check: Bool, is_reversal: Bool, month: Two, well: Two, version: Version }

type Money = Decimal(2)

data Terms { volume: Money, price: Text, share: Text, value: Money, tax: Money }

const versions: List<Terms> = [
  Terms { volume: 333.33, price: "70.0100", share: "0.01250000", value: 291.71, tax: 13.42 },
  Terms { volume: 3000, price: "70.0100", share: "0.01250000", value: 2625.38, tax: 13.42 },
  Terms { volume: 333.33, price: "-1.5000", share: "0.01250000", value: -6.25, tax: 0 },
  Terms { volume: 301.07, price: "69.9900", share: "0.03333333", value: 702.39, tax: 32.31 },
  Terms { volume: 333.33, price: "70.0100", share: "0.01250000", value: 219.71, tax: 13.42 },
]

fn Draft.sign(self) -> Int {
  if @is_reversal { -1 } else { 1 }
}

fn Draft.net(self) -> Money {
  (versions[@version].value - versions[@version].tax) * @sign()
}

fn field(amount: Money, width: Size) -> Text { amount.text().pad_start(width) }

fn Draft.lines(self) -> Text {
  terms = versions[@version]
  kind = if @is_reversal { "R" } else { "B" }
  "W {kind} WELL{@well}          2026-0{@month} OIL  RI   {field(terms.volume * @sign(), 12)}    "
    + "{terms.price} {terms.share} {field(terms.value * @sign(), 13)} {field(@net(), 13)}\n"
    + "T SEVERANCE            {field(terms.tax * @sign(), 13)}\n"
}

// Writes the newest check first.
pub fn detail_file(drafts: [Draft]) -> Text {
  var checks: List<List<Draft>> = [[]]
  for draft in drafts {
    if draft.starts_check { checks.push([]) }
    checks[checks.size - 1].push(draft)
  }

  var file = ""
  for number, check in reverse checks {
    amount = field(check.sum(draft => draft.net()), 13)
    file.add("C ACME       ANN        {number.zero_pad(10)} {2027 + number / 2}-01-25 {amount}\n")
    for draft in check { file.add(draft.lines()) }
    file.add("E {check.size.zero_pad(7)}\n")
  }

  file
}

fn count_unmatched(drafts: [Draft]) -> Int {
  var standing = List<(Int, Int, Int)>(), unmatched = 0
  for draft in drafts {
    key = (Int(draft.month), Int(draft.well), Int(draft.version))
    if not draft.is_reversal {
      standing.push(key)
    } else if standing.find(key) is some(at) {
      _ = standing.remove(at)
    } else {
      unmatched += 1
    }
  }

  unmatched
}

fn money(text: Str) -> Money? { Money.read(text.trim().replace(",", "")) }

// Returns a history's standing, having checked that its amounts add up.
pub fn audit_history(lines: [Str]) -> Money {
  var rows = List<(Money, List<Money>)>()
  for line in lines {
    word = line.words().first() else continue
    amount = money(word) else continue

    // An amount of ten million or more may be wider than the left column.
    if line.starts_with(word.pad_start(13)) {
      rows.push((amount, []))
    } else {
      expect line.starts_with(word.pad_start(25))
      rows[rows.size - 1].1.push(amount)
    }
  }

  for (amount, parts) in rows { expect parts.is_empty() or parts.sum() == amount }
  (standing, _) = rows.pop() else panic("a history ends with its standing")
  expect rows.sum(row => row.0) == standing
  standing
}

pub fn audit(report: Str, drafts: [Draft]) {
  unmatched = count_unmatched(drafts)
  expect report.count("  Production month ") == unmatched
  expect report.count("UNMATCHED: reverses") == unmatched
  expect report.count("UNMATCHED reversal on") == unmatched

  // Every line of every check is told exactly once.
  reversals = drafts.count(draft => draft.is_reversal)
  expect report.count("Reverses the") == reversals - unmatched
  expect report.count("First paid") + report.count("Rebooked as") + report.count("An added booking")
    == drafts.size - reversals

  var by_month = [Money(0); 3], month = 0
  for paragraph in report.split_text("\n\n") {
    lines = paragraph.lines()
    if lines[0].strip_prefix("Production month 2026-0") is some(rest) { month = rest[0] - '0' }
    title = lines.first_where(line => line.starts_with("Well WELL")) else continue
    well = title[9] - '0'
    standing = audit_history(lines)
    expect standing == drafts
      .filter(draft => draft.month == month and draft.well == well)
      .sum(draft => draft.net())
    by_month[month] += standing
  }

  totals = report.lines().filter(line => line.starts_with("Total "))
  expect totals.size == 2
  for line in totals { expect money(line[5..]) == drafts.sum(draft => draft.net()) }
  for each in 1..=2 {
    row = report.lines().first_where(line => line.starts_with("2026-0{each} "))
    expect (row is not none) == drafts.any(draft => draft.month == each)
    if row is some(line) { expect money(line[7..]) == by_month[each] }
  }
}
