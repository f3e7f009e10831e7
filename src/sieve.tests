import ./genome { Genome }
import ./plain_commands
import ./plain_scan
import ./samples { Repeat }

fn expect_passes(row: Str, genome: Genome, place: Target) {
  if not plain_scan.is_spanned(row, place.chromosome.positions, place.from, place.to, "BH") {
    return
  }

  drag = plain_commands.burden(genome, row, place).drag_max
  for limit in [drag, drag + 10, Int.max_value()] { expect Sieve(place, limit).passes(row) }
}

test "no short row is held back at its own drag, or a larger limit" {
  size = each(2..=5)
  genome = samples.genome_of(samples.map_of("c", size))
  for place in samples.all_targets(size) {
    for row in samples.all_rows(size) { expect_passes(row, genome, place) }
  }
}

test "no long row is held back at its own drag, or a larger limit" (
  left: List<Repeat>,
  right: List<Repeat>,
) {
  before = samples.row_of(left)
  row = before + "HH" + samples.row_of(right)
  genome = samples.genome_of(samples.map_of("c", row.size))
  expect_passes(row, genome, target.parse(genome, "c:{samples.position(before.size) + 1}"))
}

test "a row that's cultivated at the target, or wild too far from it, is held back" {
  place = target.parse(samples.genome_of("b 1\nc 10\nc 20\nc 30\nc 40\nc 50\nc 60"), "c:35")
  expect Sieve(place, 28).passes("H" + "HAHHAH")
  expect not Sieve(place, 28).passes("H" + each("AHHHAA", "AAHHHA", "AAAHAA"))
}

test "a lone letter doesn't get a row through, but a chromosome's first reading does" {
  genome = samples.genome_of("b 1\nc 5\nc 10\nc 20\nc 30\nc 40\nc 50\nc 60")
  sieve = Sieve(target.parse(genome, "c:45"), 53)
  expect not sieve.passes("H" + "HHAHHHA")
  expect sieve.passes("H" + "AHHHHHA")
}
