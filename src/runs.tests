import ./samples { Repeat }

// The plain scan, which takes one letter at a time.
fn plain_runs(row: [u8]) -> List<Run> {
  var runs = List<Run>()
  for index, letter in row {
    parent: Parent = match letter {
      'A' => :cultivated
      'B' => :wild
      'H' => :both
      '-' => continue
      else => fail BadLetter { index }
    }

    if runs.last()?.parent == parent {
      edit run = runs[runs.size - 1]
      run.last = index
      run.readings += 1
    } else {
      runs.push(Run { parent, first: index, last: index, readings: 1 })
    }
  }

  runs
}

test "a run looks past unknowns, and ends at known readings" {
  expect find("-AA-A--HB-B-") == [
    Run { parent: :cultivated, first: 1, last: 4, readings: 3 },
    Run { parent: :both, first: 7, last: 7, readings: 1 },
    Run { parent: :wild, first: 8, last: 10, readings: 2 },
  ]
}

test "a row with no known reading has no runs" {
  expect find("-".repeat(each(0, 1, 63, 64, 65, 200))).is_empty()
}

test "a run goes on past whole blocks of unknowns" {
  expect find("H" + "-".repeat(200) + "H")
    == [Run { parent: :both, first: 0, last: 201, readings: 2 }]
}

test "every short row matches the plain scan, wherever a block ends in it" {
  padding = "-".repeat(each(60..=64))
  for short in samples.all_rows(4) {
    row = padding + short
    expect find(row) == plain_runs(row)
  }
}

test "long rows match the plain scan" (repeats: List<Repeat>) {
  row = samples.row_of(repeats)
  expect find(row) == plain_runs(row)
}

test "every letter of a block can start a run" {
  row = "ABH".repeat(50)
  expect find(row) == plain_runs(row)
}

test "the first byte that isn't a letter is refused" {
  index = each(0, 63, 64, 129)
  for byte in 0..=255 {
    if "ABH-".bytes.has(u8(byte)) { continue }
    var row = copy ("A".repeat(130) + "?").bytes
    row[index] = u8(byte)
    expect find(row) fails BadLetter { index }
  }
}
