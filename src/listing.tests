import ./model
import ./samples { Repeat }
import ./seedlings { Roster }

// Returns the listing for a seedling named s, with spaces for tabs.
fn listed(map: Str, row: Str) -> Text {
  genome = samples.genome_of(map)
  var roster = Roster(), out = ""
  line = "s {row}"
  write(edit out, genome, roster.read(genome, line) else panic("the line isn't blank"))
  out.replace("\t", " ")
}

test "a listing has segments, changes, lone letters and unknown ends" {
  map = List.filled_by(13, index => "c {index + 1}\n").join("") + "d 7\nd 9"
  expect listed(map, "-AAB-AA-HAHH---") == """
    s c unknown 1 1 0 1 0
    s c cultivated 2 7 4 1 1
    s c lone-wild 4 4 - - -
    s c change 7 11 0 1 2
    s c lone-both 9 9 - - -
    s c lone-cultivated 10 10 - - -
    s c both 11 12 2 0 0
    s c unknown 13 13 0 1 0
    s d unknown 7 9 0 2 0

    """
}

test "each line says what a plain count of its letters does" (repeats: List<Repeat>) {
  row = samples.row_of(repeats)
  if row.is_empty() { return }  // A chromosome has at least one position.
  expect listed(samples.map_of("c", row.size), row)
    == model.listing(row, "s c", samples.positions(row.size))
}

test "so does each line for every short row" {
  for row in samples.all_rows(each(1..=5)) {
    expect listed(samples.map_of("c", row.size), row)
      == model.listing(row, "s c", samples.positions(row.size))
  }
}
