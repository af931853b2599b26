// Writes an excerpt of an owner's ledger, or the explanation of a check, for people to read.
import unicode
import ./account_text
import ./excerpts { CheckPart, Excerpt, MonthPart }
import ./explanations { Explanation, MonthOnCheck }
import ./layout { heading, number, row, section, signed }
import ./splits { Split }
import ./unmatched_list { Listing }
import ./wording { place }

const none_unmatched = "\nThere are no unmatched reversals.\n"

pub fn of_excerpt(excerpt: Excerpt) -> Text {
  var out = match excerpt.wells {
    :every_well => heading("Royalties of owner {excerpt.owner}", "=")
      + unmatched_reversals(excerpt.unmatched, none_unmatched)
    :only(well) => heading("Royalties of owner {excerpt.owner} from well {well} only", "=")
      + unmatched_reversals(
        excerpt.unmatched,
        "\nThere are no unmatched reversals for this well.\n",
      )
  }

  for month in excerpt.months { out.add(of_month(month)) }
  out.add(totals_by_month(excerpt.months))
  out.add(totals_by_check(excerpt.checks))
  out
}

pub fn of_explanation(explanation: Explanation) -> Text {
  check = explanation.check
  title = "Check {check.id.number} ({check.date}) from {check.id.payor} to owner {check.id.owner}"
  var out = heading(title, "=")
  for total in explanation.summary() {
    amount = if total.kind.is_change() { signed(total.amount) } else { number(total.amount) }
    out.add(row(amount, wording.of_kind(total.kind)))
  }

  out.add(row(number(check.amount), "Amount of the check"))
  out.add(unmatched_reversals(explanation.unmatched, none_unmatched))
  for month in explanation.months() { out.add(of_month_on_check(month)) }

  out
}

// These come first, since they're what somebody has to take up with the payor.
fn unmatched_reversals(listings: [Listing], if_none: Str) -> Text {
  if listings.is_empty() { return if_none }
  section(listings.size.with_noun("unmatched reversal", "unmatched reversals"))
    + listings.map(listing => of_unmatched(listing)).join("")
}

fn of_unmatched(listing: Listing) -> Text {
  account = listing.account
  entry = listing.entry()
  why = match listing.found.why {
    :repeats(latest) => "Its booking was already reversed on {place(account.lines[latest].entry)}."
    :repeats_unmatched(first) =>
      "It has the same figures as the unmatched reversal on {place(account.lines[first].entry)}."
    :differs =>
      "No earlier booking for that month, well, product, interest and payor has the same figures."
    :no_booking =>
      "The files have no earlier booking for that month, well, product, interest and payor."
  }

  row(number(entry.net()), "Production month {entry.account_id.month}, on {place(entry)}.")
    + row("", "{account_text.title(account)}.")
    + row("", why)
}

fn of_month(month: MonthPart) -> Text {
  section("Production month {month.month} stands at {number(month.total)}")
    + month.accounts.map(account => account_text.of_account(account)).join("\n")
}

fn of_month_on_check(month: MonthOnCheck) -> Text {
  Split { kept, other_wells } = month.split
  var out = section("Production month {month.month} has {number(month.total)} on this check")
  for at, own in kept.chunks_by(portion => portion.account.id) {
    if at > 0 { out.add("\n") }
    out.add(account_text.of_portions(own))
  }

  if other_wells is some(amount) {
    if not kept.is_empty() { out.add("\n") }
    out.add(row(number(amount), "Other wells."))
  }

  out
}

fn totals_by_month(months: [MonthPart]) -> Text {
  var rows: List<List<Text>> = [["Month", "Standing"]]
  for month in months { rows.push(["{month.month}", number(month.total)]) }
  rows.push(["Total", number(months.sum(month => month.total))])
  section("Totals by production month") + unicode.format_table(rows, [:left, :right])
}

fn totals_by_check(parts: [CheckPart]) -> Text {
  // A check's amount is always its own, so a well's part of it needs another column.
  rows = if parts.any(part => part.has_other_wells) {
    rows_with_parts(parts)
  } else {
    rows_of_whole_checks(parts)
  }

  section("Totals by check") + unicode.format_table(rows, [:left, :left, :left, :right, :right])
}

fn rows_of_whole_checks(parts: [CheckPart]) -> List<List<Text>> {
  var rows: List<List<Text>> = [["Date", "Payor", "Check", "Amount"]]
  for CheckPart { check, .. } in parts {
    rows.push(["{check.date}", check.id.payor, check.id.number, number(check.amount)])
  }

  rows.push(["Total", "", "", number(parts.sum(part => part.amount))])
  rows
}

fn rows_with_parts(parts: [CheckPart]) -> List<List<Text>> {
  var rows: List<List<Text>> = [["Date", "Payor", "Check", "Amount", "This well"]]
  for CheckPart { check, amount, .. } in parts {
    rows.push([
      "{check.date}",
      check.id.payor,
      check.id.number,
      number(check.amount),
      number(amount),
    ])
  }

  rows.push(["Total", "", "", "", number(parts.sum(part => part.amount))])
  rows
}
