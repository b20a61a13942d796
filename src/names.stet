// The rules for the names of boards and woods.
import unicode
import ./problems { Problem }

// Names that differ only in their kinds of space or forms of accent look alike, so they're all read
// with plain spaces and in NFC. White space that can't be printed is kept, to be refused.
pub fn read(words: [Str]) -> Text {
  written = words.join(" ")
  parts = unicode.split_where(written, c => c.is_space() and not is_unprintable(c))
  unicode.nfc(parts.filter(part => not part.is_empty()).join(" "))
}

// A name that begins with a number is likely another board's width, or the rest of this one's, as
// in `board 1 1/2`, and one that begins with x is likely its thickness.
pub fn check(name: Str) {
  if name.char_list().any(c => is_unprintable(c)) { fail Problem.unprintable_name }

  word = name.words().first() else return
  if is_number(word) { fail Problem.number_as_name }
  if word == "x" { fail Problem.x_as_name }
}

fn is_number(word: Str) -> Bool {
  word[0].is_digit() and word.bytes.all(byte => byte is '0'..='9' | '.' | ',' | '/')
}

// A name is shown on a terminal, and in XML, which also forbids the last two.
fn is_unprintable(c: Char) -> Bool { c.is_unsafe_to_print() or c is '\u{fffe}' | '\u{ffff}' }
