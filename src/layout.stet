// How numbers, rows and headings look in print.
import ./figures { Usd }

pub fn number<D: Decimal>(value: D) -> Text { value.text().with_commas() }

pub fn signed(amount: Usd) -> Text {
  if amount > 0 { "+{number(amount)}" } else { number(amount) }
}

pub fn row(amount: Str, text: Str) -> Text { "{amount.pad_start(13)}  {text}\n" }

pub fn inner_row(amount: Str, text: Str) -> Text { "{amount.pad_start(25)}  {text}\n" }

pub fn heading(title: Str, rule: Str) -> Text { "{title}\n{rule.repeat(title.size)}\n" }

pub fn section(title: Str) -> Text { "\n" + heading(title, "-") }
