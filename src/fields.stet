// Splits the lines of the input files.
import unicode
import ./rules/file { is_printable }

pub const blank = ascii_set(" \t")

// Returns a line's first word and all that follows it, without the spaces and tabs around them.
pub fn cut(line: [u8]) -> ([u8], [u8]) {
  trimmed = line.trim_chars(blank)
  end = trimmed.find_in_or_end(blank)
  (trimmed[..end], trimmed[trimmed.skip(end, blank)..])
}

// Returns none for a word that wouldn't be safe to print in a report, or has a character that
// nobody could see there.
pub fn name_of(word: [u8]) -> Str? {
  claim (result is not none) == is_printable(word)

  name = try word.utf8()
  if name.chars.any(char => is_hidden(char)) { none } else { name }
}

fn is_hidden(char: Char) -> Bool {
  char.is_unsafe_to_print() or char.is_space() or unicode.is_default_ignorable(char)
}

expect cut(" a \t b c ") == ("a".bytes, "b c".bytes)
expect cut("a") == ("a".bytes, "".bytes)
expect cut(" \t") == ("".bytes, "".bytes)
expect name_of("Solanum-ü#7") == "Solanum-ü#7"
expect name_of([0xff]) is none
expect name_of([0x1b]) is none
expect name_of(each("\u{feff}p1", "p1\u{a0}", "p\u{200b}1", "p\u{ad}1", "p\u{3000}1")) is none
expect name_of("番茄1×e\u{301}") == "番茄1×e\u{301}"
