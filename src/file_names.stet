// Names the files that the maps are saved in.
import unicode

pub const reversal = "reversal.svg"

// The number keeps the seasons in order, and keeps apart two whose names differ only in characters
// that are left out. The name is cut short so that any file system will take it.
pub fn season(number: Size, name: Str) -> Text {
  lower = name.lower_ascii()
  words = unicode.split_where(lower, is_left_out).filter(word => not word.is_empty())
  label = if words.is_empty() { "season" } else { words.join("-") }
  "{number}-{label.first_bytes(60)}.svg"
}

// Other scripts are kept, but the file's name is printed, so it mustn't control the terminal.
fn is_left_out(c: Char) -> Bool {
  if Int(c) < 0x80 { c is not 'a'..='z' | '0'..='9' } else { c.is_unsafe_to_print() }
}
