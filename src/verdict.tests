import ./plain_scan
import ./samples

// Judges a row of five letters, at 10, 20, 30, 40 and 50.
fn verdict(row: Str, range: Str) -> Verdict {
  judge(row, target.parse(samples.genome_of("c 10\nc 20\nc 30\nc 40\nc 50"), "c:{range}"))
}

test "wild readings on both sides support the target, past any unknowns" {
  expect verdict(each("AHHHA", "AH-BA", "H---H", "AHHAA", "AABHA"), "30") == :recommended
  expect verdict("AAHHA", "35") == :recommended
}

test "one wild reading isn't enough, even at a chromosome's end" {
  expect verdict(each("AAHAA", "--H--", "--HAA"), "30") == :unclear
  expect verdict("HAAAA", "10") == :unclear
}

test "a lone cultivated letter at the target stops a recommendation" {
  expect verdict(each("HHAHH", "HA-HH"), "30") == :unclear
  expect verdict("HHAHH", "10-50") == :unclear
}

test "nothing is assumed across a change of parent, or past the last reading" {
  expect verdict(each("HH-AA", "HH---", "---HH", "-----"), "30") == :unclear
  expect verdict("HHHAA", each("31", "20-40")) == :unclear
}

test "cultivated readings on both sides rule the wild region out" {
  expect verdict(each("HA-AH", "HHAAH"), "30") == :cultivated
}

test "every short row and target gets the plain verdict" {
  size = each(1..=5)
  positions = samples.positions(size)
  targets = samples.all_targets(size)
  for row in samples.all_rows(size) {
    for place in targets {
      found = judge(row, place)
      expect (found == :recommended)
        == plain_scan.is_spanned(row, positions, place.from, place.to, "BH")
      expect (found == :cultivated)
        == plain_scan.is_spanned(row, positions, place.from, place.to, "A")
    }
  }
}
