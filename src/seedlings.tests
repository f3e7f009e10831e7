import ./samples

fn segment_counts(lines: Str) -> List<Int> {
  genome = samples.genome_of("1 10\n1 20\n2 10\n2 20")
  var roster = Roster(), counts = List<Int>()
  for line in lines.lines() {
    seedling = roster.read(genome, line) else continue
    for scan in seedling.scans { counts.push(scan.segments.size) }
  }

  counts
}

test "each chromosome is scanned by itself" {
  // Read straight through, the H would be a lone letter.
  expect segment_counts("a AHAA\n\n b\t--HH ") == [2, 1, 0, 1]
}

test "a row has to have a letter for each position" {
  expect segment_counts("a") fails :wrong_size(0, 4)
  expect segment_counts("a AAA") fails :wrong_size(3, 4)
  expect segment_counts("a AAAAA") fails :wrong_size(5, 4)
}

test "a bad letter is counted from the start of the row" {
  expect segment_counts(each("a AAaA", "a AA A", "a AANA")) fails :bad_letter(2)
}

test "a name is printable, and used once" {
  expect segment_counts("\u{1b} AAAA") fails Problem.bad_name
  expect segment_counts("a AAAA\nb AAAA\na HHHH") fails :repeated_name("a")
}
