part of scan

spec fn is_boundary(map: [Bool], i: Int) -> Bool { i == map.size or map.get(i) == true }

spec fn has_starts(starts: [u64], origin: Int, row_words: Int, map: [Bool]) -> Bool {
  every bit in origin..origin + 64 * row_words {
    is_set(starts, bit) == is_boundary(map, bit - origin)
  }
}

spec fn are_ends(ends: [u64], starts: [u64]) -> Bool {
  ends.size == starts.size
    and every bit in 0..64 * ends.size { is_set(ends, bit) == is_set(starts, bit + 1) }
}

pub proof fn rows_are_apart(row_words: Int, earlier: Int, later: Int) {
  require 0 <= earlier < later, row_words > 0
  claim 64 * lanes <= origin_of(row_words, earlier)
  claim origin_of(row_words, earlier) + 64 * row_words <= origin_of(row_words, later)
  claim origin_of(row_words, earlier) + 64 * row_words == origin_of(row_words, earlier + 1)
}

// Each bit that starts a chromosome counts toward `chromosomes`.
proof fn starts_are_counted(starts: [u64], row_words: Int, map: [Bool], at: Int, end: Int) {
  require has_starts(starts, 64 * lanes, row_words, map), 0 <= at < row_words, 0 <= end <= 64
  require lanes + at < starts.size
  decreases end
  claim boundaries_below(map, 64 * at + end)
    == boundaries_below(map, 64 * at) + ones_below(starts[lanes + at], end)

  if end > 0 { starts_are_counted(starts, row_words, map, at, end - 1) }
}

spec fn boundaries_below(map: [Bool], end: Int) -> Int {
  decreases end

  if end <= 0 {
    0
  } else {
    boundaries_below(map, end - 1) + Int(is_boundary(map, end - 1))
  }
}

proof fn shifted_ones(word: u64, k: Int) {
  require 0 <= k < 64
  claim (word <<% (63 - k)).count_ones() == ones_below(word, k + 1)

  ones_are_counted(word, k + 1)
  prove (word <<% (63 - k)).count_ones()
      == (if k == 63 { word } else { word & bits_below(k + 1) }).count_ones() by {
    cases k
  }
}

pub proof fn letter_is_in_chromosome(genome: Genome, letter: Int) {
  require 0 <= letter < genome.tested
  decreases letter

  spec number = chromosome_number(starts_of(genome), letter)
  claim 0 <= number < genome.chromosomes.size
    and genome.chromosomes[number].offset <= letter < genome.chromosomes[number].end()

  if letter > 0 { letter_is_in_chromosome(genome, letter - 1) }
}

pub spec fn chromosome_number(map: [Bool], letter: Int) -> Int {
  boundaries_below(map, letter + 1) - 1
}
