import ./samples { genome_of }

test "a map gives each chromosome its part of a row" {
  genome = genome_of("chr2 10\nchr2\t25\n\n  chr1  0 \n")
  expect genome.chromosomes == [
    Chromosome { name: "chr2", positions: [10, 25], offset: 0 },
    Chromosome { name: "chr1", positions: [0], offset: 2 },
  ]
  expect genome.tested == 3
  expect genome.bases == 17
  expect genome.chromosomes[1].letters("ABH") == "H".bytes
}

test "a position is one whole number" {
  line = each("1", "1 x", "1 -5", "1 +5", "1 2.5", "1 2 3", "1 9223372036854775808")
  expect genome_of(line) fails :bad_line
}

test "positions have to rise" {
  expect genome_of(each("1 5\n1 5", "1 5\n1 4")) fails :not_rising
}

test "a chromosome can't come back" { expect genome_of("1 5\n2 5\n1 6") fails :scattered }

test "a name has to be printable" { expect genome_of("a\u{7}b 5") fails :bad_name }

test "the bases of a map have to fit in a count" {
  expect genome_of("1 1\n1 9223372036854775807").bases == Int.max_value()
  expect genome_of("1 0\n1 9223372036854775807") fails :too_long
  expect genome_of("1 1\n1 9223372036854775807\n2 1") fails :too_long
}
