// What each pass leaves in a word, and why a row in a batch is scanned as if it were alone.
part of scan

spec fn has_bits_of(text: [u8], count: Int, at: Int, pure: u64, wild: u64) -> Bool {
  every k in 0..64 {
    if 64 * at + k < count and text.get(64 * at + k) is some(byte) {
      has_bit(pure, k) == (byte & 8 == 0) and has_bit(wild, k) == (byte & 1 == 0)
    }
  }
}

spec fn has_letters(pure: [u64], wild: [u64], origin: Int, row_words: Int, row: [u8]) -> Bool {
  every bit in origin..origin + 64 * row_words {
    letter_of(is_set(pure, bit), is_set(wild, bit)) == (row.get(bit - origin) else '-')
  }
}

spec fn is_members_word(strand: Strand, at: Int, members: u64) -> Bool {
  every k in 0..64 { has_bit(members, k) == strand.is_member(64 * at + k) }
}

spec fn is_lones_word(
  strand: Strand,
  at: Int,
  pure: u64,
  wild: u64,
  lones: u64,
  members: u64,
) -> Bool {
  is_members_word(strand, at, members) and every k in 0..64 {
    has_bit(lones, k) == strand.is_lone(64 * at + k)
      and letter_of(has_bit(pure, k), has_bit(wild, k)) == strand.trusted().at(64 * at + k)
  }
}

spec fn has_lones(
  strand: Strand,
  end: Int,
  pure: [u64],
  wild: [u64],
  lones: [u64],
  members: [u64],
) -> Bool {
  end <= pure.size
    and end <= wild.size
    and end <= lones.size
    and end <= members.size
    and every at in lanes..end {
      is_lones_word(strand, at, pure[at], wild[at], lones[at], members[at])
    }
}

spec fn is_firsts_word(strand: Strand, at: Int, firsts: u64, changes: u64) -> Bool {
  every k in 0..64 {
    has_bit(firsts, k) == strand.starts_stretch(64 * at + k)
      and has_bit(changes, k) == strand.follows_change(64 * at + k)
  }
}

spec fn is_runs_word(strand: Strand, pick: Pick, at: Int, firsts: u64, lasts: u64) -> Bool {
  every k in 0..64 {
    has_bit(firsts, k) == strand.starts_run(pick, 64 * at + k)
      and has_bit(lasts, k) == strand.ends_run(pick, 64 * at + k)
  }
}

// The whole batch, as one long row.
spec fn Scan.whole(self) -> Strand {
  strand_in(@letters.pure, @letters.wild, @layout.starts, @layout.origin(@rows))
}

proof fn whole_is_spelled(scan: Scan) {
  spec layout = scan.layout
  claim spells(scan.whole(), scan.letters.pure, scan.letters.wild, layout.starts, layout.ends)

  prove is_set(layout.starts, 64 * lanes) by {
    if layout.rows > 0 {
      prove has_starts(layout.starts, layout.origin(0), layout.row_words, layout.map)
    }
  }

  prove every bit in 64 * lanes..layout.origin(scan.rows) + 1 {
    is_set(layout.starts, bit) == scan.whole().is_start(bit)
  }
}

// The batch has the row at `origin`, and then its unknowns up to `size`.
spec fn has_part(whole: Strand, origin: Int, size: Int, row: Strand) -> Bool {
  0 <= origin
    and row.letters.size < size <= whole.letters.size - origin
    and whole.is_start(origin + size)
    and every i in 0..size {
      whole.at(origin + i) == row.at(i) and whole.is_start(origin + i) == row.is_start(i)
    }
}

proof fn same_before(whole: Strand, origin: Int, size: Int, row: Strand, i: Int) {
  require has_part(whole, origin, size, row), 0 <= i < size
  decreases i
  claim whole.before(origin + i) == row.before(i)

  if i > 0 { same_before(whole, origin, size, row, i - 1) }
}

proof fn same_after(whole: Strand, origin: Int, size: Int, row: Strand, i: Int) {
  require has_part(whole, origin, size, row), 0 <= i < size
  decreases size - i
  claim whole.after(origin + i) == row.after(i)

  if i + 1 < size { same_after(whole, origin, size, row, i + 1) }
}

proof fn same_trusted(whole: Strand, origin: Int, size: Int, row: Strand) {
  require has_part(whole, origin, size, row)
  claim has_part(whole.trusted(), origin, size, row.trusted())

  prove every i in 0..size { whole.trusted().at(origin + i) == row.trusted().at(i) } by {
    same_before(whole, origin, size, row, i)
    same_after(whole, origin, size, row, i)
  }
}

proof fn same_answers(whole: Strand, origin: Int, size: Int, row: Strand, i: Int) {
  require has_part(whole, origin, size, row), 0 <= i < size
  claim whole.trusted().at(origin + i) == row.trusted().at(i)
  claim whole.is_lone(origin + i) == row.is_lone(i)
  claim whole.is_member(origin + i) == row.is_member(i)
  claim whole.starts_stretch(origin + i) == row.starts_stretch(i)
  claim whole.follows_change(origin + i) == row.follows_change(i)
  claim every pick: Pick {
    whole.starts_run(pick, origin + i) == row.starts_run(pick, i)
      and whole.ends_run(pick, origin + i) == row.ends_run(pick, i)
  }

  same_trusted(whole, origin, size, row)
  same_before(whole, origin, size, row, i)
  same_after(whole, origin, size, row, i)
}

proof fn row_is_part(scan: Scan, row: Int) {
  require 0 <= row < scan.rows

  spec layout = scan.layout
  claim has_part(scan.whole(), layout.origin(row), 64 * layout.row_words, scan.strand(row))
  claim layout.origin(row) >= 64 * lanes and scan.whole().letters.size % 64 == 0

  rows_are_apart(layout.row_words, row, scan.rows)
}

proof fn row_has_stretches(scan: Scan, row: Int) {
  spec whole = scan.whole()

  require 0 <= row < scan.rows
  require has_lones(
    whole,
    words_in(whole),
    scan.trusted.pure,
    scan.trusted.wild,
    scan.lones,
    scan.members,
  )
  require words_in(whole) <= scan.firsts.size, words_in(whole) <= scan.changes.size
  require every at in lanes..words_in(whole) {
    is_firsts_word(whole, at, scan.firsts[at], scan.changes[at])
  }

  claim scan.has_stretches(row)

  row_is_part(scan, row)
  (strand, origin, size) = (scan.strand(row), scan.layout.origin(row), 64 * scan.layout.row_words)
  prove every bit in origin..origin + size {
    is_set(scan.lones, bit) == strand.is_lone(bit - origin)
      and is_set(scan.members, bit) == strand.is_member(bit - origin)
      and is_set(scan.firsts, bit) == strand.starts_stretch(bit - origin)
      and is_set(scan.changes, bit) == strand.follows_change(bit - origin)
  } by {
    same_answers(whole, origin, size, strand, bit - origin)
  }
}

proof fn row_has_runs(scan: Scan, row: Int, pick: Pick) {
  spec whole = scan.whole()

  require 0 <= row < scan.rows
  require has_lones(
    whole,
    words_in(whole),
    scan.trusted.pure,
    scan.trusted.wild,
    scan.lones,
    scan.members,
  )
  require words_in(whole) <= scan.firsts.size, words_in(whole) <= scan.lasts.size
  require every at in lanes..words_in(whole) {
    is_runs_word(whole, pick, at, scan.firsts[at], scan.lasts[at])
  }

  claim scan.has_runs(row, pick)

  row_is_part(scan, row)
  (strand, origin, size) = (scan.strand(row), scan.layout.origin(row), 64 * scan.layout.row_words)
  prove every bit in origin..origin + size {
    is_set(scan.firsts, bit) == strand.starts_run(pick, bit - origin)
      and is_set(scan.lasts, bit) == strand.ends_run(pick, bit - origin)
      and is_set(scan.trusted.wild, bit) == strand.is_wild(bit - origin)
  } by {
    same_answers(whole, origin, size, strand, bit - origin)
  }
}
