import ./model
import ./samples { Repeat }

// Returns the listing for a seedling named s, with spaces for tabs.
fn listed(map: Str, row: Str) -> Text {
  genome = samples.genome_of(map)
  var out = ""
  write(edit out, genome, segments.scan_seedling(genome, "s", row) else panic("the row is valid"))
  out.replace("\t", " ")
}

test "each chromosome is scanned by itself" {
  // Read straight through, the H would be a lone letter.
  expect listed("1 10\n1 20\n2 10\n2 20", "AHAA") == """
    s 1 cultivated 10 10 1 0 0
    s 1 change 10 20 0 0 0
    s 1 both 20 20 1 0 0
    s 2 cultivated 10 20 2 0 0

    """
}

test "a listing has segments, changes, lone letters and unknown ends" {
  map = List.filled_by(13, index => "c {index + 1}\n").join("") + "d 7\nd 9"
  expect listed(map, "-AAB-AA-HAHH---") == """
    s c unknown 1 1 0 1 0
    s c cultivated 2 7 4 1 1
    s c lone-wild 4 4 - - -
    s c change 7 11 0 1 2
    s c lone-both 9 9 - - -
    s c lone-cultivated 10 10 - - -
    s c both 11 12 2 0 0
    s c unknown 13 13 0 1 0
    s d unknown 7 9 0 2 0

    """
}

test "each line says what a plain count of its letters does" (repeats: List<Repeat>) {
  row = samples.row_of(repeats)
  if row.is_empty() { return }  // A chromosome has at least one position.
  expect listed(samples.map_of("c", row.size), row)
    == model.listing(row, "s c", samples.positions(row.size))
}

test "so does each line for every short row" {
  for row in samples.all_rows(each(1..=5)) {
    expect listed(samples.map_of("c", row.size), row)
      == model.listing(row, "s c", samples.positions(row.size))
  }
}
