// Reads printed text, with none of the program's code.
import ./statements { Money }

// Drops blank lines and underlining, and leaves one blank between words.
pub fn without_spacing(printed: Str) -> List<Text> {
  printed.lines()
    .filter(line => not line.bytes.all(byte => byte is '-' | '='))
    .map(line => line.words().list().join(" "))
}

pub fn money(text: Str) -> Money? { Money.read(text.trim().replace(",", "")) }

// Returns the amounts that begin a line and are followed by these words.
pub fn amounts_before(words: Str, lines: [Text]) -> List<Money> {
  lines.filter_map(line => {
    (first, rest) = line.cut(' ')
    if not (try rest).starts_with(words) { return none }
    money(first)
  })
}

// Returns the text of each account, from its title on.
pub fn accounts_in(printed: Str) -> List<Text> {
  printed.split_text("\n\n").filter_map(paragraph => {
    text = (paragraph.cut_text("--\n").1 else paragraph).trim_chars("\n")
    if text.starts_with("Well ") { "{text}" } else { none }
  })
}
