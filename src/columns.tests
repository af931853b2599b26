import ./figures { Usd }

fn amount_in(line: Str) -> Usd {
  var columns = Columns.new(line)
  amount = columns.decimal<Usd>(8, "the amount")
  columns.finish()
  amount
}

test "a number may be padded with blanks or zeros" {
  expect amount_in(each("X   -12.50", "X -0012.50", "X -12.50", "X -12.50       ")) == -12.50
}

test "a number needs its point and every place" {
  number = each("1250", "12.5", "12.500", "1.e2", "1,200.00", "12.50-", "- 12.50")
  expect amount_in("X {number}") fails BadField {
    message: "columns 3-10: expected the amount with 2 decimal places, but found \"{number}\"",
  }
}

test "a line that has slipped is refused" {
  expect amount_in("X-12345.50") fails BadField {
    message: `column 2: expected a blank between fields, but found "-"`,
  }

  expect amount_in("X    12.505") fails BadField {
    message: `column 11: expected the end of the line, but found "5"`,
  }
}

test "a code is printable ASCII, and can't be blank" {
  var columns = Columns.new(each("X", "X     ", "X a\tb", "X é"))
  expect columns.code(4, "a code") fails BadField { .. }
}

test "free text can't send commands to a terminal" {
  var columns = Columns.new("X  Peña \u{1b}[2J ")
  expect columns.rest() == "Peña \u{fffd}[2J"
}
