import ./plain_scan { Found, Lone, Segment }
import ./samples { Repeat }

// Scans one chromosome, and returns what the masks say in the plain scan's terms.
fn scan(row: Str) -> Found {
  var found = Found { segments: [], lones: [] }
  if row.is_empty() { return found }  // A chromosome has at least one position.
  layout = Layout(samples.genome_of(samples.map_of("c", row.size)))
  var batch = Scan(layout)
  expect batch.add(row)
  batch.find_stretches()
  var firsts = List<Size>()
  batch.list_bits(batch.firsts, 2, edit firsts)
  origin = 64 * lanes
  for at in 0..(firsts.find(origin + row.size) else panic("a row's end is listed")) {
    (first, next) = (firsts[at] - origin, firsts[at + 1] - origin)
    last = blocks.bit_before(batch.members, origin + first, origin + next) - origin
    members = blocks.count_bits(batch.members, origin + first, origin + next)
    is_changing = blocks.count_bits(batch.changes, origin + next, origin + next + 1) == 1
    if row[first] == '-' { continue }
    found.segments.push(Segment {
      parent: plain_scan.parent(row[first]),
      first,
      last,
      readings: members,
    })

    // Each change of parent lies between two known readings, which really do differ.
    expect is_changing == (next < row.size and row[next] != '-')
    if is_changing {
      expect last < next and row[last] != '-' and row[last] != row[next]
    }
  }

  for index in 0..row.size {
    if batch.lones[lanes + index / 64] >> (index % 64) & 1 != 0 {
      found.lones.push(Lone { parent: plain_scan.parent(row[index]), index })
    }
  }

  found
}

fn lone_indexes(row: Str) -> List<Int> { scan(row).lones.map(lone => Int(lone.index)) }

test "a lone letter is flagged, and doesn't split its segment" {
  expect scan("AA-H-AAHH") == Found {
    segments: [
      Segment { parent: :cultivated, first: 0, last: 6, readings: 4 },
      Segment { parent: :both, first: 7, last: 8, readings: 2 },
    ],
    lones: [Lone { parent: :both, index: 3 }],
  }
}

test "two readings that agree aren't lone, however far apart" {
  expect lone_indexes("AH---HA").is_empty()
}

test "a wild reading between two different parents isn't lone" {
  expect scan(each("AHB", "BHA", "ABH", "HBA")).segments.size == 3
}

test "an A is lone between any two wild readings, however far away they are" {
  gap = "-".repeat(each(0, 1, 63, 64, 200))
  expect lone_indexes("{each("B", "H")}{gap}A{gap}{each("B", "H")}") == [gap.size + 1]
}

test "two As in a row aren't lone" { expect lone_indexes(each("BAAH", "HA--AB")).is_empty() }

test "a chromosome's first and last known readings are never lone" {
  expect lone_indexes("-HAAAH-").is_empty()
}

test "lone letters side by side widen the change of parent" {
  row = each("AAHAHH", "AAHABB")
  expect lone_indexes(row) == [2, 3]
  expect scan(row).segments.map(segment => (segment.first, segment.last)) == [(0, 1), (4, 5)]
}

test "every short row matches the plain scan" {
  for row in samples.all_rows(each(0..=6)) { expect scan(row) == plain_scan.scan(row) }
}

test "long rows match the plain scan" (repeats: List<Repeat>) {
  row = samples.row_of(repeats)
  expect scan(row) == plain_scan.scan(row)
}

test "each known reading is counted once" (repeats: List<Repeat>) {
  row = samples.row_of(repeats)
  found = scan(row)
  expect found.segments.sum(segment => segment.readings) + found.lones.size
    == row.size - row.count("-")
}

test "a chromosome has the same lone letters from either end" (repeats: List<Repeat>) {
  row = samples.row_of(repeats)
  expect lone_indexes(samples.row_of(repeats.reversed()))
    == lone_indexes(row).reversed().map(index => row.size - 1 - index)
}

test "a segment looks past unknowns, and ends at known readings" {
  expect scan("-AA-A--HB-B-").segments == [
    Segment { parent: :cultivated, first: 1, last: 4, readings: 3 },
    Segment { parent: :both, first: 7, last: 7, readings: 1 },
    Segment { parent: :wild, first: 8, last: 10, readings: 2 },
  ]
}

test "a row with no known reading has no segments" {
  expect scan("-".repeat(each(1, 63, 64, 65, 200))).segments.is_empty()
}

test "a segment goes on past whole words of unknowns, or of lone letters" {
  expect scan("H" + "-".repeat(200) + "H").segments
    == [Segment { parent: :both, first: 0, last: 201, readings: 2 }]
  expect scan("H" + "AH".repeat(100)).segments
    == [Segment { parent: :both, first: 0, last: 200, readings: 2 }]
}

test "a letter is lone however far away its neighbors are" {
  gap = "-".repeat(each(63, 64, 200))
  expect lone_indexes("A{gap}H{gap}A") == [gap.size + 1]
}

test "every short row matches the plain scan, wherever a word ends in it" {
  padding = "-".repeat(each(60..=64))
  for short in samples.all_rows(4) {
    row = padding + short
    expect scan(row) == plain_scan.scan(row)
  }
}

test "a word can be all segments of one reading and stray As" {
  row = "ABH".repeat(50)
  expect scan(row) == plain_scan.scan(row)
}

test "a row with a byte that isn't a letter isn't added" {
  layout = Layout(samples.genome_of(samples.map_of("c", 130)))
  var batch = Scan(layout), row = copy "A".repeat(130).bytes
  row[each(0, 63, 64, 129)] = '?'
  expect not batch.add(row) and batch.rows == 0
}
