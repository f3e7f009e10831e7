part of scan

spec fn is_boundary(map: [Bool], i: Int) -> Bool { i == map.size or map.get(i) == true }

spec fn has_starts(starts: [u64], origin: Int, row_words: Int, map: [Bool]) -> Bool {
  every bit in origin..origin + 64 * row_words {
    is_set(starts, bit) == is_boundary(map, bit - origin)
  }
}

spec fn are_ends(ends: [u64], starts: [u64]) -> Bool {
  ends.size == starts.size
    and every bit in 0..64 * ends.size { is_set(ends, bit) == is_set(starts, bit + 1) }
}

pub proof fn rows_are_apart(row_words: Int, earlier: Int, later: Int) {
  require 0 <= earlier < later, row_words > 0
  claim 64 * lanes <= origin_of(row_words, earlier)
  claim origin_of(row_words, earlier) + 64 * row_words <= origin_of(row_words, later)
  claim origin_of(row_words, earlier) + 64 * row_words == origin_of(row_words, earlier + 1)
}
