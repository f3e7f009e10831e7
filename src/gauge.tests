import ./samples

// The row has seven letters for c, and then two for d.
fn covered(row: Str, picks: [Pick]) -> List<u64> {
  genome = samples.genome_of("c 1\nc 2\nc 4\nc 8\nc 16\nc 32\nc 64\nd 100\nd 199")
  gauge = Gauge(genome)
  var scan = Scan(gauge.layout)
  expect scan.add(row)
  scan.find_lones()
  picks.map(pick => gauge.measure_runs(edit scan, pick)[0])
}

test "a run takes in the changes between its segments" {
  expect covered("AAHHBB-" + "--", [:cultivated, :any_cultivated, :wild, :all_wild])
    == [2, 8, 29, 17]
}

test "a run looks past unknowns and lone letters" {
  expect covered("A-BAH-H" + "--", [:cultivated, :any_cultivated]) == [1, 64]
}

test "a run ends with its chromosome" {
  expect covered("-----BB" + "HH", [:wild, :all_wild, :cultivated]) == [33 + 100, 33, 0]
}
