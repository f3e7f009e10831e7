import sim
import ./crosses
import ./plain_commands
import ./plain_scan
import ./region { Region }
import ./samples { Repeat }

fn listing_of(genome: Genome, text: [u8], region: Region? = none) -> Text {
  shown = region.map(only => Window.of_region(genome, only)) else Window.whole(genome)
  listing = Listing(genome, shown)
  var roll = Roll(genome.tested)
  var batch = Batch(listing.layout), marks = Marks {}
  var lines = Lines { sheet: Sheet(0), ends: [0] }
  lines.sheet.write(room_size, _ => 0)
  listing.read(text, edit roll, edit batch, edit marks, edit lines)
  lines.sheet.text().utf8_lossy()
}

// The quickest ways to write a line need some more text after the row.
const padding = "\n".repeat(64)

// Returns the listing for a seedling named s, with spaces for tabs.
fn listed(map: Str, row: Str) -> Text {
  listing_of(samples.genome_of(map), "s {row}\n{padding}").replace("\t", " ")
}

test "each chromosome is scanned by itself" {
  // Read straight through, the H would be a lone letter.
  expect listed("1 10\n1 20\n2 10\n2 20", "AHAA") == """
    s 1 cultivated 10 10 1 0 0
    s 1 change 10 20 0 0 0
    s 1 both 20 20 1 0 0
    s 2 cultivated 10 20 2 0 0

    """
}

test "a listing has segments, changes, lone letters and unknown ends" {
  map = samples.even_map("c", 13, 1) + "d 7\nd 9"
  expect listed(map, "-AAB-AA-HAHH---") == """
    s c unknown 1 1 0 1 0
    s c cultivated 2 7 4 1 1
    s c lone-wild 4 4 - - -
    s c change 7 11 0 1 2
    s c lone-both 9 9 - - -
    s c lone-cultivated 10 10 - - -
    s c both 11 12 2 0 0
    s c unknown 13 13 0 1 0
    s d unknown 7 9 0 2 0

    """
}

test "each line says what a plain count of its letters does" (repeats: List<Repeat>) {
  row = samples.row_of(repeats)
  if row.is_empty() { return }  // A chromosome has at least one position.
  expect listed(samples.map_of("c", row.size), row)
    == plain_scan.listing(row, "s c", samples.positions(row.size))
}

test "every short row is listed as the plain scan lists it" {
  for row in samples.all_rows(each(1..=5)) {
    expect listed(samples.map_of("c", row.size), row)
      == plain_scan.listing(row, "s c", samples.positions(row.size))
  }
}

test "every letter of a word can start a segment" {
  genome = samples.genome_of(List.filled_by(150, number => "c{number} 1\n").join(""))
  line = "s {"ABH".repeat(50)}\n{padding}"
  lines = listing_of(genome, line)
  expect lines.lines().size == 150
  expect lines == plain_commands.listing(genome, plain_commands.read(genome, line).seedlings)
}

test "rows that share a batch, or fill several, don't affect each other" (size: u8) {
  genome = samples.genome_of(samples.map_of("c", 1 + size % 70))
  rows = List.filled_by(5, _ => crosses.any_letters(genome.tested))
  lines = List.filled_by(530, at => "s{at} {rows[Sim.below(rows.size)]}\n").join("")
  expect listing_of(genome, lines)
    == plain_commands.listing(genome, plain_commands.read(genome, lines).seedlings)
}

test "names and positions may just fit their cells, or just not" {
  position = 10.pow(each(8, 15)) - each(0, 1)
  chromosome = "c".repeat(each(10, 14, 15))
  genome = samples.genome_of("{chromosome} 1\n{chromosome} 2\n{chromosome} {position}")
  line = "{"s".repeat(each(32, 33))} {each("HAH", "AAH")}\n{each("", padding)}"
  expect listing_of(genome, line)
    == plain_commands.listing(genome, plain_commands.read(genome, line).seedlings)
  for to in [position - 1, Int.max_value()] {
    expect_plain_listing(genome, line, region.parse(genome, "{chromosome}:3-{to}"))
  }
}

test "a region's ends may have more digits than any position" {
  genome = samples.genome_of("b 1\nc 1\nc 2\nd 1")
  huge = region.parse(genome, "c:{each(2, Int.max_value())}-{Int.max_value()}")
  expect_plain_listing(genome, "s AHHA\n{padding}", huge)
}

// The positions are 10, 20 and so on.
fn listed_in(row: Str, range: Str) -> Text {
  genome = samples.genome_of(samples.even_map("c", row.size, 10))
  listing_of(genome, "s {row}\n{padding}", region.parse(genome, "c:{range}")).replace("\t", " ")
}

test "a change keeps its known positions and its counts, however little of it is in the region" {
  expect listed_in("AA--HH", each("21", "30", "25-45")) == "s c change 20 50 0 2 0\n"
  expect listed_in("AA--HH", "0-20") == "s c cultivated 10 20 2 0 0\ns c change 20 50 0 2 0\n"
  expect listed_in("AA--HH", "50-55") == "s c change 20 50 0 2 0\ns c both 50 55 1 0 0\n"
  expect listed_in("AA--HH", "0-19") == "s c cultivated 10 19 1 0 0\n"
  expect listed_in("AA--HH", "51-99") == "s c both 51 60 1 0 0\n"
}

test "of a change's lone letters, those in the region are flagged" {
  expect listed_in("AAHAHH", "25-35") == "s c change 20 50 0 0 2\ns c lone-both 30 30 - - -\n"
  expect listed_in("AAHAHH", "40") == "s c change 20 50 0 0 2\ns c lone-cultivated 40 40 - - -\n"
}

fn expect_plain_listing(genome: Genome, lines: Str, region: Region) {
  expect listing_of(genome, lines, region)
    == plain_commands.listing(genome, plain_commands.read(genome, lines).seedlings, region)
}

test "every region of every short row has the plain scan's lines, cut to it" {
  size = each(1..=4)
  genome = samples.genome_of("b 20\n{samples.map_of("c", size)}d 20")
  rows = samples.all_rows(size).map(row => "s{row} H{row}B\n").join("") + padding

  // These are on each position, and between, before and after them.
  ends = [0] + List.filled_by(2 * size, half => samples.position(half / 2) + half % 2)
  from = each(0..ends.size)
  to = each(from..ends.size)
  expect_plain_listing(genome, rows, region.parse(genome, "c:{ends[from]}-{ends[to]}"))
}

test "any region of longer rows has the plain scan's lines, cut to it" (size: u8, count: u8) {
  genome = samples.genome_of(
    List.filled_by(1 + count % 3, number => samples.map_of("c{number}", 1 + Int(size))).join("")
  )
  rows = List.filled_by(6, at => "s{at} {crosses.any_letters(genome.tested)}\n").join("")
  expect_plain_listing(genome, rows, region.parse(genome, crosses.any_region(genome)))
}
