// Reads the fields of one fixed-width line, from left to right. A blank column comes before each
// field, so a line that has slipped sideways is refused and not misread.
import printf
import time

pub data BadField { message: Text }

pub type Columns {
  line: [u8],
  first: Size = 0,  // where the field that was read last begins
  end: Size = 1,    // and where it ends
}

// Starts after the first column, which has the line's type.
pub fn Columns.new(line: [u8]) -> Columns { Columns { line } }

// Says that the field that was read last isn't what it should be.
pub fn Columns.bad(self, expected: Str) -> BadField {
  place = if @first + 1 == @end { "column {@end}" } else { "columns {@first + 1}-{@end}" }
  BadField { message: "{place}: expected {expected}, but found {quoted(@field())}" }
}

// The rest of a line may be the whole file, if that has lost its line breaks.
const max_quoted_bytes = 30

fn quoted(field: [u8]) -> Text {
  if field.is_empty() { return "nothing" }
  if field.size <= max_quoted_bytes { return "\"{printable(field)}\"" }
  "\"{printable(field[..max_quoted_bytes].trim_partial_char())}\"..."
}

// A line may end early, since transfers often drop trailing blanks.
fn Columns.field(self) -> [u8] {
  @line[min(@first, @line.size)..min(@end, @line.size)].trim_chars(" ")
}

fn Columns.advance(edit self, width: Size) {
  @first = @end
  @end += width
}

fn Columns.next(edit self, width: Size) -> [u8] {
  @advance(1)
  if not @field().is_empty() { fail @bad("a blank between fields") }
  @advance(width)
  @field()
}

// Reads a field that's compared with others, so it has to be there, in printable ASCII.
pub fn Columns.code(edit self, width: Size, what: Str) -> Text {
  field = @next(width)
  if field.is_empty() or not field.all(byte => byte is ' '..='~') { fail @bad(what) }
  field.utf8_lossy()
}

// The point and all the places are required, since cents with an implied point would otherwise be
// read as dollars.
pub fn Columns.decimal<D: Decimal>(edit self, width: Size, what: Str) -> D {
  field = @next(width)
  if field.cut('.').1 is some(fraction)
      and fraction.size == D.places
      and fraction.all(byte => byte.is_digit())
      and D.read(field.utf8_lossy()) is some(number) {
    return number
  }

  fail @bad("{what} with {D.places} decimal places")
}

pub fn Columns.count(edit self, width: Size, what: Str) -> u64 {
  @next(width).to_u64() else fail @bad(what)
}

pub fn Columns.date(edit self, what: Str) -> time.Date {
  time.Date.parse(@next(10)) else fail @bad("{what} as YYYY-MM-DD")
}

pub fn Columns.month(edit self, what: Str) -> time.YearMonth {
  time.YearMonth.parse(@next(7)) else fail @bad("{what} as YYYY-MM")
}

// Reads the rest of the line as text that's only shown, so any bytes will do.
pub fn Columns.rest(edit self) -> Text { printable(@next(max(@line.size - @end - 1, 0))) }

pub fn Columns.finish(edit self) {
  @advance(max(@line.size - @end, 0))
  if not @field().is_empty() { fail @bad("the end of the line") }
}

fn printable(bytes: [u8]) -> Text { printf.replace_control_chars(bytes.utf8_lossy()) }
