import sim
import ./crosses
import ./model
import ./plain
import ./samples { Repeat }

fn listing_of(genome: Genome, text: [u8]) -> Text {
  listing = Listing(genome)
  var roll = Roll(genome.tested)
  var batch = listing.new_batch()
  var lines = Lines { sheet: Sheet(0), ends: [0] }
  lines.sheet.write(room_size, _ => 0)
  listing.read(text, edit roll, edit batch, edit lines)
  lines.sheet.text().utf8_lossy()
}

// The quickest ways to write a line need some more text after the row.
const padding = "\n".repeat(64)

// Returns the listing for a seedling named s, with spaces for tabs.
fn listed(map: Str, row: Str) -> Text {
  listing_of(samples.genome_of(map), "s {row}\n{padding}").replace("\t", " ")
}

test "each chromosome is scanned by itself" {
  // Read straight through, the H would be a lone letter.
  expect listed("1 10\n1 20\n2 10\n2 20", "AHAA") == """
    s 1 cultivated 10 10 1 0 0
    s 1 change 10 20 0 0 0
    s 1 both 20 20 1 0 0
    s 2 cultivated 10 20 2 0 0

    """
}

test "a listing has segments, changes, lone letters and unknown ends" {
  map = List.filled_by(13, index => "c {index + 1}\n").join("") + "d 7\nd 9"
  expect listed(map, "-AAB-AA-HAHH---") == """
    s c unknown 1 1 0 1 0
    s c cultivated 2 7 4 1 1
    s c lone-wild 4 4 - - -
    s c change 7 11 0 1 2
    s c lone-both 9 9 - - -
    s c lone-cultivated 10 10 - - -
    s c both 11 12 2 0 0
    s c unknown 13 13 0 1 0
    s d unknown 7 9 0 2 0

    """
}

test "each line says what a plain count of its letters does" (repeats: List<Repeat>) {
  row = samples.row_of(repeats)
  if row.is_empty() { return }  // A chromosome has at least one position.
  expect listed(samples.map_of("c", row.size), row)
    == model.listing(row, "s c", samples.positions(row.size))
}

test "so does each line for every short row" {
  for row in samples.all_rows(each(1..=5)) {
    expect listed(samples.map_of("c", row.size), row)
      == model.listing(row, "s c", samples.positions(row.size))
  }
}

test "every letter of a word can start a segment" {
  genome = samples.genome_of(List.filled_by(150, number => "c{number} 1\n").join(""))
  line = "s {"ABH".repeat(50)}\n{padding}"
  lines = listing_of(genome, line)
  expect lines.lines().size == 150
  expect lines == plain.listing(genome, plain.read(genome, line).seedlings)
}

test "rows that share a batch, or fill several, don't affect each other" (size: u8) {
  genome = samples.genome_of(samples.map_of("c", 1 + size % 70))
  rows = List.filled_by(5, _ => crosses.any_letters(genome.tested))
  lines = List.filled_by(530, at => "s{at} {rows[Sim.below(rows.size)]}\n").join("")
  expect listing_of(genome, lines) == plain.listing(genome, plain.read(genome, lines).seedlings)
}

test "names and positions may just fit their cells, or just not" {
  position = 10.pow(each(8, 15)) - each(0, 1)
  chromosome = "c".repeat(each(10, 14, 15))
  genome = samples.genome_of("{chromosome} 1\n{chromosome} 2\n{chromosome} {position}")
  line = "{"s".repeat(each(32, 33))} {each("HAH", "AAH")}\n{each("", padding)}"
  expect listing_of(genome, line) == plain.listing(genome, plain.read(genome, line).seedlings)
}
