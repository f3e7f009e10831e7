part of seedlings

proof fn usual_line_is_right(text: [u8], seedling: Seedling, tested: Int) {
  require text.size <= Size.max_items()
  require seedling.is_in(text, tested), seedling.row_start == seedling.name_end + 1
  require seedling.row_start + tested < text.size, text[seedling.name_end] is ' ' | '\t'
  require every i in seedling.name_start..seedling.name_end { '!' <= text[i] <= '~' }

  spec at = seedling.name_start
  spec end = seedling.row_start + tested
  claim if seedling.has_letters(text, tested)
      and (text[end] == '\n' or (text[end] == '\r' and text.get(end + 1) == '\n')) {
    plant_on(line_at(text, at)) == seedling.plant(text, tested)
      and seedling.plant(text, tested).fits(tested)
      and next_line(text, at) == end + if text[end] == '\n' { 1 } else { 2 }
  }

  if not seedling.has_letters(text, tested) { return }
  if not (text[end] == '\n' or (text[end] == '\r' and text.get(end + 1) == '\n')) { return }
  prove every i in seedling.row_start..end { text[i] is 'A' | 'B' | 'H' | '-' }
  prove at + text[at..].find_or_end('\n') == end + Int(text[end] == '\r')
  line = text[at..end]
  prove line_at(text, at) == line
  prove line.skip(0, fields.blank) == 0
  prove line.skip_out(0, fields.blank) == seedling.name_end - at
  prove line.skip(seedling.name_end - at, fields.blank) == seedling.row_start - at
  ascii_is_printable(text[at..seedling.name_end])
}

// The row can only have ended sooner, or have a byte that isn't a letter.
proof fn wrong_guess_is_bad(text: [u8], seedling: Seedling, tested: Int) {
  require text.size <= Size.max_items()
  require seedling.is_in(text, tested), seedling.row_start == seedling.name_end + 1
  require seedling.row_start + tested < text.size, text[seedling.name_end] is ' ' | '\t'
  require every i in seedling.name_start..seedling.name_end { '!' <= text[i] <= '~' }

  spec at = seedling.name_start
  spec end = seedling.row_start + tested
  spec is_ended = text[end] == '\n' or (text[end] == '\r' and text.get(end + 1) == '\n')
  claim if is_ended and not seedling.has_letters(text, tested) {
    is_bad(plant_on(line_at(text, at)), tested)
  }

  if not is_ended { return }
  prove seedling.row_start <= at + text[at..].find_or_end('\n') <= end + Int(text[end] == '\r')
  line = line_at(text, at)
  prove seedling.row_start <= at + line.size <= end and line == text[at..at + line.size]
  prove line.skip(0, fields.blank) == 0
  prove line.skip_out(0, fields.blank) == seedling.name_end - at
  prove line.skip(seedling.name_end - at, fields.blank) >= seedling.row_start - at
  if plant_on(line).letters.size == tested {
    prove plant_on(line).letters == text[seedling.row_start..end]
  }
}

proof fn ascii_is_printable(name: [u8]) {
  require name.size <= Size.max_items(), every byte in name { '!' <= byte <= '~' }
  decreases name.size
  claim is_printable(name)

  utf8_ascii(name)
  if name.size > 0 { ascii_is_printable(name[1..]) }
}

proof fn printable_has_no_zero(name: [u8]) {
  require is_printable(name)
  claim not name.has(0)

  if name.find(0) is some(at) {
    utf8_chars_cut(name, at)
    prove utf8_chars(name[at..])[0] == 0
    prove utf8_chars(name)[utf8_chars(name[..at]).size] == 0
  }
}
