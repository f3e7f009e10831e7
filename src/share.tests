import ./genome { Genome }
import ./plain_scan
import ./samples { Repeat }

fn measured(genome: Genome, row: Str) -> Share {
  gauge = Gauge(genome)
  var scan = Scan(gauge.layout)
  expect scan.add(row)
  measure(gauge, edit scan)[0]
}

// The map has 41 bases, and so 82 copies.
fn of_five(row: Str) -> Share {
  measured(samples.genome_of("c 10\nc 20\nc 30\nc 40\nc 50"), row)
}

test "a segment's copies are certain, whatever unknowns and lone letters it holds" {
  expect of_five(each("AAAAA", "A---A", "A-B-A")) == Share { least: 82, most: 82 }
  expect of_five(each("HHHHH", "HAH-H")) == Share { least: 41, most: 41 }
  expect of_five(each("BBBBB", "B-H-B")) == Share { least: 0, most: 0 }
}

test "a change lies between its two segments' numbers" {
  expect of_five("AA-HH") == Share { least: 22 + 19 + 11, most: 22 + 38 + 11 }
  expect of_five("AA-BB") == Share { least: 22, most: 22 + 38 }
  expect of_five(each("BB-HH", "BBAHH")) == Share { least: 11, most: 19 + 11 }
}

test "beyond the outermost segments, anything is possible" {
  expect of_five("-----") == Share { least: 0, most: 82 }
  expect of_five("--H--") == Share { least: 1, most: 81 }
  expect of_five("-BBB-") == Share { least: 0, most: 40 }
}

test "the least is rounded down and the most up, unless they're exact" {
  expect Share { least: 2, most: 2 }.percentages(3) == (3333, 3334)
  expect Share { least: 4, most: 4 }.percentages(3) == (6666, 6667)
  expect Share { least: 3, most: 3 }.percentages(3) == (5000, 5000)
  expect Share { least: 0, most: 6 }.percentages(3) == (0, 10_000)
}

test "one copy makes a difference on the widest map" {
  widest = Int.max_value()
  genome = samples.genome_of("c 1\nc {widest - 1}\nc {widest}")
  expect measured(genome, "AAA").percentages(widest) == (10_000, 10_000)
  expect measured(genome, "AAH").percentages(widest) == (9999, 10_000)
  expect measured(genome, "BBH").percentages(widest) == (0, 1)
  expect measured(genome, "HHA").percentages(widest) == (5000, 5001)
  expect measured(genome, "HHB").percentages(widest) == (4999, 5000)
}

fn check_row(genome: Genome, row: Str) {
  found = measured(genome, row)
  expect (i128(found.least), i128(found.most))
    == plain_scan.copies(row, samples.positions(row.size))
}

test "every short row gets the plain share" {
  size = each(1..=4)
  genome = samples.genome_of(samples.map_of("c", size))
  for row in samples.all_rows(size) { check_row(genome, row) }
}

test "long rows get the plain share" (repeats: List<Repeat>) {
  row = samples.row_of(repeats)
  if not row.is_empty() {
    check_row(samples.genome_of(samples.map_of("c", row.size)), row)
  }
}
