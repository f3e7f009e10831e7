import ./model
import ./samples { Repeat }

fn lone_indexes(row: Str) -> List<Int> { scan(row).lones.map(lone => Int(lone.index)) }

test "a lone letter is flagged, and doesn't split its segment" {
  expect scan("AA-H-AAHH") == Scan {
    segments: [
      Segment { parent: :cultivated, first: 0, last: 6, readings: 4 },
      Segment { parent: :both, first: 7, last: 8, readings: 2 },
    ],
    lones: [Lone { parent: :both, index: 3 }],
  }
}

test "two readings that agree aren't lone, however far apart" {
  expect lone_indexes("AH---HA").is_empty()
}

test "a reading between two different parents isn't lone" { expect scan("AHB").segments.size == 3 }

test "a chromosome's first and last known readings are never lone" {
  expect lone_indexes("-HAAAH-").is_empty()
}

test "lone letters side by side widen the change of parent" {
  expect lone_indexes("AAHAHH") == [2, 3]
  expect scan("AAHAHH").segments.map(segment => (segment.first, segment.last)) == [(0, 1), (4, 5)]
}

test "every short row matches the plain scan" {
  for row in samples.all_rows(each(0..=6)) { expect scan(row) == model.scan(row) }
}

test "long rows match the plain scan" (repeats: List<Repeat>) {
  row = samples.row_of(repeats)
  expect scan(row) == model.scan(row)
}

test "each known reading is counted once" (repeats: List<Repeat>) {
  row = samples.row_of(repeats)
  found = scan(row)
  expect found.segments.sum(segment => segment.readings) + found.lones.size
    == row.size - row.count("-")
}

test "a chromosome has the same lone letters from either end" (repeats: List<Repeat>) {
  row = samples.row_of(repeats)
  expect lone_indexes(samples.row_of(repeats.reversed()))
    == lone_indexes(row).reversed().map(index => row.size - 1 - index)
}
