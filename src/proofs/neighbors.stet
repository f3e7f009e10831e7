// Why a subtraction finds each letter's known neighbors.
part of scan

spec fn letter_of(is_pure: Bool, is_wild: Bool) -> u8 {
  if is_pure and is_wild { 'B' } else if is_pure { 'A' } else if is_wild { 'H' } else { '-' }
}

spec fn strand_in(pure: [u64], wild: [u64], starts: [u64], size: Int) -> Strand {
  opaque

  claim result.letters.size == max(size, 0) == result.starts.size
  claim every i in 0..size {
    result.letters[i] == letter_of(is_set(pure, i), is_set(wild, i))
  }

  claim every i in 0..size { result.starts[i] == is_set(starts, i) }

  Strand {
    letters: range_list(0, size).map(i => letter_of(is_set(pure, i), is_set(wild, i))),
    starts: range_list(0, size).map(i => is_set(starts, i)),
  }
}

spec fn words_in(strand: Strand) -> Int { strand.letters.size / 64 }

spec fn is_word(strand: Strand, at: Int, pure: u64, wild: u64, starts: u64, ends: u64) -> Bool {
  every k in 0..64 {
    strand.at(64 * at + k) == letter_of(has_bit(pure, k), has_bit(wild, k))
      and has_bit(starts, k) == strand.is_start(64 * at + k)
      and has_bit(ends, k) == strand.is_start(64 * at + k + 1)
  }
}

// The masks have the strand, apart from their spare words.
spec fn spells(strand: Strand, pure: [u64], wild: [u64], starts: [u64], ends: [u64]) -> Bool {
  strand.letters.size % 64 == 0
    and strand.is_of_letters()
    and lanes <= words_in(strand) < starts.size
    and pure.size == wild.size == starts.size == ends.size
    and strand.is_start(64 * lanes)
    and every at in lanes..words_in(strand) {
      is_word(strand, at, pure[at], wild[at], starts[at], ends[at])
    }
}

// The word before `at` has the reading that's handed up to it.
spec fn comes_before(strand: Strand, at: Int, pure: u64, wild: u64, starts: u64) -> Bool {
  stops = pure | wild | starts
  strand.is_start(64 * at)
    or strand.before(64 * at) == letter_of(highest(pure, stops) == 1, highest(wild, stops) == 1)
}

// The word after it has the one that's handed down.
spec fn comes_after(strand: Strand, at: Int, pure: u64, wild: u64, ends: u64) -> Bool {
  stops = pure | wild | ends
  strand.is_start(64 * at + 64)
    or strand.after(64 * at + 63) == letter_of(lowest(pure, stops) == 1, lowest(wild, stops) == 1)
}

spec fn Readings.lead_up_to(self, strand: Strand, starts: [u64], end: Int) -> Bool {
  end < starts.size and @pure.size == @wild.size == starts.size and every at in lanes..end {
    comes_before(strand, at, @pure[at - 1], @wild[at - 1], starts[at - 1])
  }
}

spec fn Readings.follow_from(self, strand: Strand, ends: [u64], start: Int) -> Bool {
  0 <= start
    and words_in(strand) < ends.size
    and @pure.size == @wild.size == ends.size
    and every at in start..words_in(strand) {
      comes_after(strand, at, @pure[at + 1], @wild[at + 1], ends[at + 1])
    }
}

proof fn picks_highest(pick: Pick, pure: u64, wild: u64, starts: u64) {
  spec stops = pure | wild | starts
  claim (highest(picked(pick, pure, wild), stops) == 1)
    == pick.has(letter_of(highest(pure, stops) == 1, highest(wild, stops) == 1))
}

proof fn picks_lowest(pick: Pick, pure: u64, wild: u64, ends: u64) {
  spec stops = pure | wild | ends
  claim (lowest(picked(pick, pure, wild), stops) == 1)
    == pick.has(letter_of(lowest(pure, stops) == 1, lowest(wild, stops) == 1))
}

// Each bit that's carried comes from the one before it, or from its mark if that's a stop.
proof fn steps_up(marks: u64, stops: u64, carry: u64, k: Int) {
  require marks & ~stops == 0, carry <= 1, 0 <= k < 64

  spec up = carried_up(marks, stops, carry)
  claim has_bit(up, k)
    == if k == 0 {
      carry == 1
    } else if has_bit(stops, k - 1) {
      has_bit(marks, k - 1)
    } else {
      has_bit(up, k - 1)
    } by bits
}

proof fn steps_down(marks: u64, stops: u64, carry: u64, k: Int) {
  require marks & ~stops == 0, carry <= 1, 0 <= k < 64

  spec down = carried_down(marks, stops, carry)
  claim has_bit(down, k)
    == if k == 63 {
      carry == 1
    } else if has_bit(stops, k + 1) {
      has_bit(marks, k + 1)
    } else {
      has_bit(down, k + 1)
    } by bits
}

proof fn carries_up(
  strand: Strand,
  at: Int,
  pure: u64,
  wild: u64,
  starts: u64,
  ends: u64,
  pick: Pick,
  carry: u64,
  k: Int,
) {
  require is_word(strand, at, pure, wild, starts, ends), carry <= 1, 0 <= k < 64
  require strand.is_start(64 * at) or (carry == 1) == pick.has(strand.before(64 * at))
  decreases k

  spec up = carried_up(picked(pick, pure, wild), pure | wild | starts, carry)
  claim (has_bit(up, k) and not has_bit(starts, k)) == pick.has(strand.before(64 * at + k))

  steps_up(picked(pick, pure, wild), pure | wild | starts, carry, k)
  if k > 0 {
    carries_up(strand, at, pure, wild, starts, ends, pick, carry, k - 1)
  }
}

proof fn carries_down(
  strand: Strand,
  at: Int,
  pure: u64,
  wild: u64,
  starts: u64,
  ends: u64,
  pick: Pick,
  carry: u64,
  k: Int,
) {
  require is_word(strand, at, pure, wild, starts, ends),
    carry <= 1,
    0 <= k < 64,
    at < words_in(strand)
  require strand.is_start(64 * at + 64) or (carry == 1) == pick.has(strand.after(64 * at + 63))
  decreases 64 - k

  spec down = carried_down(picked(pick, pure, wild), pure | wild | ends, carry)
  claim (has_bit(down, k) and not has_bit(ends, k)) == pick.has(strand.after(64 * at + k))

  steps_down(picked(pick, pure, wild), pure | wild | ends, carry, k)
  if k < 63 {
    picks_bit(pick, pure, wild, ends, k + 1)
    carries_down(strand, at, pure, wild, starts, ends, pick, carry, k + 1)
  }
}

proof fn picks_bit(pick: Pick, pure: u64, wild: u64, bounds: u64, k: Int) {
  require 0 <= k < 64
  claim has_bit(picked(pick, pure, wild), k)
    == pick.has(letter_of(has_bit(pure, k), has_bit(wild, k)))
  claim has_bit(pure | wild | bounds, k)
    == (has_bit(pure, k) or has_bit(wild, k) or has_bit(bounds, k))
}

// A word hands up its highest reading, or if it's empty, what it was handed.
proof fn word_before(strand: Strand, at: Int, pure: u64, wild: u64, starts: u64, ends: u64) {
  require is_word(strand, at, pure, wild, starts, ends)

  spec stops = pure | wild | starts
  claim if stops != 0 {
    comes_before(strand, at + 1, pure, wild, starts)
  } else {
    not strand.is_start(64 * at)
      and (strand.is_start(64 * at + 64) or strand.before(64 * at + 64) == strand.before(64 * at))
  }

  top = max(stops.bit_width() - 1, 0)
  prove stops == 0 or has_bit(stops, top) by bits
  prove every k in 0..64 { k <= top or not has_bit(stops, k) } by bits
  prove (highest(pure, stops) == 1) == has_bit(pure, top) by bits
  prove (highest(wild, stops) == 1) == has_bit(wild, top) by bits
  if not strand.is_start(64 * at + 64) {
    prove every i in 64 * at + top + 1..64 * at + 64 {
      strand.at(i) == '-' and not strand.is_start(i)
    }

    strand.looks_back_past(64 * at + top + 1, 64 * at + 64)
  }
}

proof fn word_after(strand: Strand, at: Int, pure: u64, wild: u64, starts: u64, ends: u64) {
  require is_word(strand, at, pure, wild, starts, ends), at < words_in(strand)

  spec stops = pure | wild | ends
  claim if stops != 0 {
    comes_after(strand, at - 1, pure, wild, ends)
  } else {
    not strand.is_start(64 * at + 64)
      and (strand.is_start(64 * at) or strand.after(64 * at - 1) == strand.after(64 * at + 63))
  }

  low = min(stops.trailing_zeros(), 63)
  prove stops == 0 or has_bit(stops, low) by bits
  prove (lowest(pure, stops) == 1) == has_bit(pure, low) by bits
  prove (lowest(wild, stops) == 1) == has_bit(wild, low) by bits
  if not strand.is_start(64 * at) {
    prove every i in 64 * at..64 * at + low { strand.at(i) == '-' and not strand.is_start(i + 1) }

    strand.looks_on_past(64 * at - 1, 64 * at + low - 1)
  }
}

proof fn full_words_suffice(
  strand: Strand,
  pure: List<u64>,
  wild: List<u64>,
  starts: [u64],
  ends: [u64],
) {
  require spells(strand, pure, wild, starts, ends)
  require every at in lanes..words_in(strand) { pure[at] | wild[at] | starts[at] != 0 }
  claim every at in lanes..words_in(strand) {
    comes_before(strand, at, pure[at - 1], wild[at - 1], starts[at - 1])
  } by {
    if at > lanes {
      word_before(strand, at - 1, pure[at - 1], wild[at - 1], starts[at - 1], ends[at - 1])
    }
  }

  claim every at in lanes..words_in(strand) {
    comes_after(strand, at, pure[at + 1], wild[at + 1], ends[at + 1])
  } by {
    if at + 1 < words_in(strand) {
      word_after(strand, at + 1, pure[at + 1], wild[at + 1], starts[at + 1], ends[at + 1])
      k = masks.first_set_bit(starts[at + 1])
      prove k == 64 or k == 0 or has_bit(ends[at + 1], k - 1)
    }
  }
}

proof fn neighbors_are_letters(strand: Strand, at: Int) {
  require strand.is_of_letters()
  claim every k in 0..64 {
    is_letter(strand.before(64 * at + k)) and is_letter(strand.after(64 * at + k))
  }
}
