// Checks what the program prints, with none of its code. An audit adds up the text itself, so it
// doesn't share the clerk's reading of the rules either.
import ../main { output_of }
import ./clerk
import ./drafts { Draft }
import ./printout { amounts_before, money, without_spacing }
import ./statements { Money, Statement, detail_file }

// Compares them a line at a time, so that a failure shows the first difference.
pub fn expect_lines(printed: Str, wanted: [Text]) {
  lines = without_spacing(printed)
  for at in 0..max(lines.size, wanted.size) { expect lines.get(at) == wanted.get(at) }
}

pub fn expect_report(printed: Str, checks: [Statement]) {
  expect_lines(printed, clerk.report(checks))

  // The clerk follows the same rules as the program, so also add up what was printed.
  for paragraph in printed.split_text("\n\n") {
    if paragraph.contains("Current standing") { _ = audit_account(paragraph.lines()) }
  }
}

// Returns an account's standing, having checked that its amounts add up.
fn audit_account(lines: [Str]) -> Money {
  var rows = List<(Money, List<Money>)>()
  for line in lines {
    word = line.words().first() else continue
    amount = money(word) else continue

    // An amount of ten million or more may be wider than the left column.
    if line.starts_with(word.pad_start(13)) {
      rows.push((amount, []))
    } else {
      expect line.starts_with(word.pad_start(25))
      rows[rows.size - 1].1.push(amount)
    }
  }

  for (amount, parts) in rows { expect parts.is_empty() or parts.sum() == amount }
  (standing, _) = rows.pop() else panic("an account ends with its standing")
  expect rows.sum(row => row.0) == standing
  standing
}

fn count_unmatched(drafts: [Draft]) -> Int {
  var standing = List<(Int, Int, Int)>(), unmatched = 0
  for draft in drafts {
    key = (Int(draft.month), Int(draft.well), Int(draft.version))
    if not draft.is_reversal {
      standing.push(key)
    } else if standing.find(key) is some(at) {
      _ = standing.remove(at)
    } else {
      unmatched += 1
    }
  }

  unmatched
}

pub fn audit_report(report: Str, drafts: [Draft]) {
  unmatched = count_unmatched(drafts)
  expect report.count("  Production month ") == unmatched
  expect report.count("UNMATCHED: reverses") == unmatched
  expect report.count("UNMATCHED reversal on") == unmatched

  // Every line of every check is told exactly once.
  reversals = drafts.count(draft => draft.is_reversal)
  expect report.count("Reverses the") == reversals - unmatched
  expect report.count("First paid") + report.count("Rebooked as") + report.count("An added booking")
    == drafts.size - reversals

  var by_month = [Money(0); 3], month = 0
  for paragraph in report.split_text("\n\n") {
    lines = paragraph.lines()
    if lines[0].strip_prefix("Production month 2026-0") is some(rest) { month = rest[0] - '0' }
    title = lines.first_where(line => line.starts_with("Well WELL")) else continue
    well = title[9] - '0'
    standing = audit_account(lines)
    expect standing == drafts
      .filter(draft => draft.month == month and draft.well == well)
      .sum(draft => draft.net())
    by_month[month] += standing
  }

  totals = report.lines().filter(line => line.starts_with("Total "))
  expect totals.size == 2
  for line in totals { expect money(line[5..]) == drafts.sum(draft => draft.net()) }
  for each in 1..=2 {
    row = report.lines().first_where(line => line.starts_with("2026-0{each} "))
    expect (row is not none) == drafts.any(draft => draft.month == each)
    if row is some(line) { expect money(line[7..]) == by_month[each] }
  }
}

// Adds up one printed explanation, and returns the lines of its summary.
fn audit_explanation(printed: Str, amount: Money) -> List<Text> {
  summary = without_spacing(printed.cut_text("\n\n").0)
  var totals = amounts_before("", summary)
  expect totals.pop() == amount and totals.sum() == amount

  var months = List<Money>()
  for month in printed.split_text("\nProduction month ").list()[1..] {
    heading = month.lines()[0].words().list()
    stated = money(heading[2]) else panic("a month has a total")
    lines = without_spacing(month)
    told =
      ["First paid ", "Adjusted ", "Other wells."].flat_map(words => amounts_before(words, lines))
    expect told.sum() == stated
    months.push(stated)
  }

  expect months.sum() == amount
  summary
}

// Takes options that keep the first check's owner, or one of its wells.
pub fn audit_explanations(checks: [Statement], options: Str, is_kept: fn(Statement) -> Bool) {
  file = detail_file(checks)
  report = without_spacing(output_of("--owner {checks[0].owner}", file))
  kept_report = without_spacing(output_of(options, file))
  var summaries = List<Text>()
  for check in checks.filter(check => check.owner == checks[0].owner and is_kept(check)) {
    name = "{check.number} ({check.date})"
    printed = output_of("{options} --check {check.number}", file)
    own = printed.split_text("\n\n\n")
        .first_where(each => each.starts_with("Check {name} from {check.payor} to"))
      else panic("the check is explained")
    summaries.append(audit_explanation(own, check.amount()))

    // An unmatched reversal takes three lines, and the second ends with its payor.
    var listed = List<Text>()
    for at, line in report {
      if line.contains(", on check {name} item") and report[at + 1].ends_with(" {check.payor}.") {
        listed.extend(report[at..at + 3])
      }
    }

    expect without_spacing(own).join("\n").contains(listed.join("\n"))
  }

  var in_transit: Money = 0
  for (title, words) in clerk.summary_lines {
    total = amounts_before(title, summaries).sum()
    if title.ends_with(" check") {
      in_transit += total
    } else if title != "Other wells" {
      expect total == amounts_before(words, kept_report).sum()
    }
  }

  expect in_transit == 0
}
