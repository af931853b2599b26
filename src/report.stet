// Writes an owner's ledger for people to read.
import unicode
import ./account
import ./ledger { Ledger, Month }
import ./wording { number }

pub fn of_ledger(ledger: Ledger) -> Text {
  var out = heading("Royalties of owner {ledger.owner}", "=")
  for month in ledger.months { out.add(of_month(month)) }
  out.add(totals_by_month(ledger))
  out.add(totals_by_check(ledger))
  out
}

fn of_month(month: Month) -> Text {
  section("Production month {month.month} stands at {number(month.total)}")
    + month.histories.map(history => account.of_history(history)).join("\n")
}

fn totals_by_month(ledger: Ledger) -> Text {
  var rows: List<List<Text>> = [["Month", "Standing"]]
  for month in ledger.months { rows.push(["{month.month}", number(month.total)]) }
  rows.push(["Total", number(ledger.months.sum(month => month.total))])
  section("Totals by production month") + unicode.format_table(rows, [:left, :right])
}

fn totals_by_check(ledger: Ledger) -> Text {
  var rows: List<List<Text>> = [["Date", "Payor", "Check", "Amount"]]
  for check in ledger.checks {
    rows.push(["{check.date}", check.id.payor, check.id.number, number(check.amount)])
  }

  rows.push(["Total", "", "", number(ledger.checks.sum(check => check.amount))])
  section("Totals by check") + unicode.format_table(rows, [:left, :left, :left, :right])
}

fn heading(title: Str, rule: Str) -> Text { "{title}\n{rule.repeat(title.size)}\n" }

fn section(title: Str) -> Text { "\n" + heading(title, "-") }
