// Writes an owner's ledger for people to read.
import unicode
import ./figures { Usd }
import ./ledger { Ledger }

pub fn of_ledger(ledger: Ledger) -> Text {
  var out = heading("Royalties of owner {ledger.owner}", "=")
  out.add(totals_by_month(ledger))
  out.add(totals_by_check(ledger))
  out
}

fn totals_by_month(ledger: Ledger) -> Text {
  var rows: List<List<Text>> = [["Month", "Standing"]]
  for month in ledger.months { rows.push(["{month.month}", money(month.total)]) }
  rows.push(["Total", money(ledger.months.sum(month => month.total))])
  section("Totals by production month") + unicode.format_table(rows, [:left, :right])
}

fn totals_by_check(ledger: Ledger) -> Text {
  var rows: List<List<Text>> = [["Date", "Payor", "Check", "Amount"]]
  for check in ledger.checks {
    rows.push(["{check.date}", check.id.payor, check.id.number, money(check.amount)])
  }

  rows.push(["Total", "", "", money(ledger.checks.sum(check => check.amount))])
  section("Totals by check") + unicode.format_table(rows, [:left, :left, :left, :right])
}

fn heading(title: Str, rule: Str) -> Text { "{title}\n{rule.repeat(title.size)}\n" }

fn section(title: Str) -> Text { "\n" + heading(title, "-") }

fn money(amount: Usd) -> Text { amount.text().with_commas() }
