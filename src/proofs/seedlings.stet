// Why a guess at a line is what a plain reader finds there, and why a record can end a name with 0.
part of seedlings

proof fn usual_line_is_right(text: [u8], seedling: Seedling, tested: Int) {
  require text.size <= Size.max_items()
  require seedling.is_in(text, tested), seedling.row_start == seedling.name_end + 1
  require seedling.row_start + tested < text.size, text[seedling.name_end] is ' ' | '\t'
  require every i in seedling.name_start..seedling.name_end { '!' <= text[i] <= '~' }

  spec at = seedling.name_start
  spec end = seedling.row_start + tested
  claim if seedling.has_letters(text, tested)
      and (text[end] == '\n' or (text[end] == '\r' and text.get(end + 1) == '\n')) {
    plant_on(line_at(text, at)) == seedling.plant(text, tested)
      and seedling.plant(text, tested).fits(tested)
      and next_line(text, at) == end + if text[end] == '\n' { 1 } else { 2 }
  }
}

proof fn printable_has_no_zero(name: [u8]) {
  require is_printable(name)
  claim not name.has(0)

  if name.find(0) is some(at) {
    utf8_chars_cut(name, at)
    prove utf8_chars(name[at..])[0] == 0
    prove utf8_chars(name)[utf8_chars(name[..at]).size] == 0
  }
}
