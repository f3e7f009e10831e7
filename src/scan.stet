// Finds the lone letters and the segments of a batch of rows, with a bit for each letter.
//
// Vector comparisons turn the letters into bit masks, which lie end to end in lists of words. One
// subtraction then carries every reading of a word past the unknowns that follow it, and the same
// on reversed bits carries it backward. That gives each letter its known neighbors, 512 at a time.
import masks
import cpu/simd512
import ./blocks { bits_below, block_size, is_set, ones_are_counted, ones_below }
import ./genome { Genome }
import ./letters { Pick, is_letter, starts_with_letters }
import ./rules/strand { Strand, starts_of }

part proofs/layout, proofs/neighbors, proofs/scan, proofs/bit_lists

// How many words a vector has. Each list has that many spare ones before the first row.
const lanes = 8

// Short rows are scanned together, up to this many words.
const batch_words = 512

// Where the rows and chromosomes are in a batch. A row's words have at least one bit to spare, and
// those count as one more chromosome, of unknowns.
pub type Layout {
  pub readonly tested: Size,
  pub readonly row_words: Size,
  pub readonly rows: Size,  // How many fit.
  starts: List<u64>,  // Each chromosome's first letter.
  ends: List<u64>,  // Its last.
  chromosomes: List<Size>,  // For each word of a row, how many chromosomes start before it.
  pub readonly map: ProofOnly<List<Bool>>,  // Whether each letter starts a chromosome.
}
  claim @row_words == @tested / block_size + 1 and @map.size == @tested
  claim every row in 0..@rows { has_starts(@starts, @origin(row), @row_words, @map) }
  claim is_set(@starts, @origin(@rows)) and is_boundary(@map, 0)
  claim are_ends(@ends, @starts) and @rows > 0
  claim every at in 0..@chromosomes.size { @chromosomes[at] == boundaries_below(@map, 64 * at) }

pub fn Layout.new(genome: Genome) -> Layout {
  claim result.tested == genome.tested and result.map == starts_of(genome)

  row_words = genome.tested / block_size + 1
  rows = max(1, batch_words / row_words)
  var starts = List.filled(lanes + (rows * row_words).round_up(64) + 1, u64(0))
  var ends = copy starts
  spec map = starts_of(genome)
  for row in 0..rows {
    invariant every earlier in 0..row {
      has_starts(starts, origin_of(row_words, earlier), row_words, map)
    }

    invariant every bit in origin_of(row_words, row)..64 * starts.size { not is_set(starts, bit) }

    mark_row(edit starts, edit ends, genome, block_size * (lanes + row * row_words))
  }

  mark_boundary(edit starts, edit ends, block_size * (lanes + rows * row_words))
  prove every row in 0..rows {
    has_starts(starts, origin_of(row_words, row), row_words, map)
  }

  prove has_starts(starts, origin_of(row_words, 0), row_words, map)
  var chromosomes: List<Size> = [0]
  for at in 0..row_words {
    invariant chromosomes.size == at + 1
    invariant every done in 0..at + 1 { chromosomes[done] == boundaries_below(map, 64 * done) }

    chromosomes.push(chromosomes[at] + starts[lanes + at].count_ones())
    proof {
      starts_are_counted(starts, row_words, map, at, 64)
      ones_are_counted(starts[lanes + at], 64)
    }
  }

  map_starts: ProofOnly<List<Bool>> = proof_only(map)
  Layout { tested: genome.tested, row_words, rows, starts, ends, chromosomes, map: map_starts }
}

fn mark_row(edit starts: [u64], edit ends: [u64], genome: Genome, origin: Size) {
  proved require are_ends(ends, starts)
  claim are_ends(ends, starts)
  claim every bit in 0..64 * starts.size {
    is_set(starts, bit) == (is_set(old starts, bit) or is_boundary(starts_of(genome), bit - origin))
  }

  claim origin + genome.tested < 64 * starts.size

  for number, chromosome in genome.chromosomes {
    invariant every bit in 0..64 * starts.size {
      is_set(starts, bit)
        == (is_set(old starts, bit)
          or any n in 0..number { genome.chromosomes[n].offset == bit - origin })
    }

    mark_boundary(edit starts, edit ends, origin + chromosome.offset)
  }

  mark_boundary(edit starts, edit ends, origin + genome.tested)
}

fn mark_boundary(edit starts: [u64], edit ends: [u64], bit: Size) {
  require bit > 0
  proved require are_ends(ends, starts)
  claim are_ends(ends, starts) and bit < 64 * starts.size
  claim every other in 0..64 * starts.size {
    is_set(starts, other) == (is_set(old starts, other) or other == bit)
  }

  set_bit(edit starts, bit)
  set_bit(edit ends, bit - 1)
}

fn set_bit(edit words: [u64], bit: Size) {
  claim bit < 64 * words.size
  claim every other in 0..64 * words.size {
    is_set(words, other) == (is_set(old words, other) or other == bit)
  }

  words[bit / 64] |= u64(1) << (bit % 64)
}

// The bit of a row's first letter.
pub spec fn Layout.origin(self, row: Int) -> Int { origin_of(@row_words, row) }

pub spec fn origin_of(row_words: Int, row: Int) -> Int { 64 * (lanes + row * row_words) }

pub spec fn Layout.strand(self, row: [u8]) -> Strand { Strand { letters: row, starts: @map } }

pub inline fn Layout.first_word(self, row: Size) -> Size { lanes + row * @row_words }

// Returns the index in the map of a letter's chromosome.
pub inline fn Layout.chromosome_of(self, letter: Size) -> Size {
  claim if letter < @tested { result == chromosome_number(@map, letter) }

  proof if letter < @tested {
    prove has_starts(@starts, @origin(0), @row_words, @map)
    starts_are_counted(@starts, @row_words, @map, letter / 64, letter % 64 + 1)
    shifted_ones(@starts[lanes + letter / 64], letter % 64)
  }

  @chromosomes[letter / 64] + (@starts[lanes + letter / 64] <<% (63 - letter % 64)).count_ones() - 1
}

// Two bits for each letter. A is only `pure`, H is only `wild`, B is both and an unknown is
// neither.
type Readings { pure: List<u64>, wild: List<u64> }

inline fn picked(pick: Pick, pure: u64, wild: u64) -> u64 {
  match pick {
    :cultivated => pure & ~wild
    :any_cultivated => pure ^ wild
    :wild => wild
    :all_wild => pure & wild
    :pure => pure
  }
}

// A *stretch* is a segment, or the unknowns at an end of a chromosome. A *run* is as many segments
// in a row as have letters that are picked, with the changes between them.
pub type Scan {
  pub readonly layout: read Layout,
  pub readonly rows: Size = 0,
  letters: Readings,
  trusted: Readings,  // The readings that aren't lone.
  pub readonly lones: List<u64>,
  pub readonly members: List<u64>,  // The trusted readings, and the unknowns at the ends.
  pub readonly firsts: List<u64>,  // The first member of each stretch or run that was looked for.
  pub readonly lasts: List<u64>,  // The last, after `find_runs`.
  pub readonly changes: List<u64>,  // The firsts that follow a change, after `find_stretches`.
  pub readonly added: ProofOnly<List<List<u8>>> = proof_only([]),  // Each row's letters.
}
  claim @rows == @added.size <= @layout.rows
  claim @letters.pure.size == @letters.wild.size == @layout.starts.size
  claim @layout.origin(@rows) < 64 * @layout.starts.size
  claim @firsts.size == @lones.size == @layout.starts.size
  claim @trusted.pure.size == @trusted.wild.size == @layout.starts.size
  claim every row in 0..@rows {
    @added[row].size == @layout.tested
      and @layout.strand(@added[row]).is_of_letters()
      and has_letters(
        @letters.pure,
        @letters.wild,
        @layout.origin(row),
        @layout.row_words,
        @added[row],
      )
  }

pub fn Scan.new(layout: Layout) -> Scan {
  claim result.layout == layout and result.rows == 0

  words = List.filled(layout.starts.size, u64(0))
  Scan {
    layout,
    letters: Readings { pure: words, wild: words },
    trusted: Readings { pure: words, wild: words },
    lones: words,
    members: words,
    firsts: words,
    lasts: words,
    changes: words,
  }
}

pub inline fn Scan.is_full(self) -> Bool { @rows == @layout.rows }

pub fn Scan.clear(edit self) {
  claim @rows == 0 and @layout == old @layout

  @rows = 0
  @added = proof_only([])
}

// Adds the row that the text starts with. Returns false if it has a byte that isn't a letter.
pub inline fn Scan.add(edit self, text: [u8]) -> Bool {
  require not @is_full()
  claim result == starts_with_letters(text, @layout.tested) and @layout == old @layout
  claim @added == if result { old @added + [text[..@layout.tested]] } else { old @added }

  start = @layout.first_word(@rows)
  end = start + @layout.tested / block_size + 1
  spec (pure, wild) = (@letters.pure, @letters.wild)
  is_valid =
    split(text, @layout.tested, edit @letters.pure[start..end], edit @letters.wild[start..end])
  prove every row in 0..@rows {
    has_letters(@letters.pure, @letters.wild, @layout.origin(row), @layout.row_words, @added[row])
  } by {
    rows_are_apart(@layout.row_words, row, @rows)
  }

  prove if is_valid {
    has_letters(
      @letters.pure,
      @letters.wild,
      @layout.origin(@rows),
      @layout.row_words,
      text[..@layout.tested],
    )
  }

  @added = proof_only(if is_valid { @added + [text[..@layout.tested]] } else { @added })
  @rows += Int(is_valid)
  is_valid
}

// Splits the first `count` letters into their two masks, or returns false if they aren't letters.
inline fn split(text: [u8], count: Size, edit pure: [u64], edit wild: [u64]) -> Bool {
  require pure.size == count / block_size + 1, wild.size == pure.size
  claim result == starts_with_letters(text, count)
  claim if result { has_letters(pure, wild, 0, pure.size, text[..count]) }

  is_valid = blocks.check_letters(text, count, (number, block) => {
    invariant every done in 0..number { has_bits_of(text, count, done, pure[done], wild[done]) }

    // Of the four letters, only A and B lack this bit, and only B and H the next.
    pure[number] = masks.bitmask_x64(k => block[k] & 8 == 0)
    wild[number] = masks.bitmask_x64(k => block[k] & 1 == 0)
  })

  last = count / block_size
  prove every done in 0..last + 1 { has_bits_of(text, count, done, pure[done], wild[done]) }
  pure[last] &= bits_below(count % block_size)
  wild[last] &= bits_below(count % block_size)
  is_valid
}

pub inline fn Scan.trusted_wild(self) -> [u64] { @trusted.wild }

pub spec fn Scan.strand(self, row: Int) -> Strand {
  require 0 <= row < @rows

  @layout.strand(@added[row])
}

// The masks say what the plain scan does of each bit of the row's words.
pub spec fn Scan.has_stretches(self, row: Int) -> Bool {
  require 0 <= row < @rows

  (strand, origin) = (@strand(row), @layout.origin(row))
  every bit in origin..origin + 64 * @layout.row_words {
    is_set(@lones, bit) == strand.is_lone(bit - origin)
      and is_set(@members, bit) == strand.is_member(bit - origin)
      and is_set(@firsts, bit) == strand.starts_stretch(bit - origin)
      and is_set(@changes, bit) == strand.follows_change(bit - origin)
  }
}

pub spec fn Scan.has_runs(self, row: Int, pick: Pick) -> Bool {
  require 0 <= row < @rows

  (strand, origin) = (@strand(row), @layout.origin(row))
  every bit in origin..origin + 64 * @layout.row_words {
    is_set(@firsts, bit) == strand.starts_run(pick, bit - origin)
      and is_set(@lasts, bit) == strand.ends_run(pick, bit - origin)
      and is_set(@trusted.wild, bit) == strand.is_wild(bit - origin)
  }
}

// Finds the lone letters and all the stretches of the rows that have been added.
pub fn Scan.find_stretches(edit self) {
  claim @added == old @added and @layout == old @layout
  claim every row in 0..@rows { @has_stretches(row) }

  @find_lones()
  whole: ProofOnly<Strand> = proof_only(@whole())
  with_neighbors(@trusted, @layout, @rows, proof_only(whole.trusted()), around => {
    mark_firsts(around, whole, @members, edit @firsts, edit @changes)
  })

  prove every row in 0..@rows { @has_stretches(row) } by { row_has_stretches(self, row) }
}

// Finds just their runs of one kind, after `find_lones`.
pub fn Scan.find_runs(edit self, pick: Pick) {
  proved require @has_trusted()
  claim @added == old @added and @layout == old @layout and @has_trusted()
  claim every row in 0..@rows { @has_runs(row, pick) }

  whole: ProofOnly<Strand> = proof_only(@whole())
  with_neighbors(@trusted, @layout, @rows, proof_only(whole.trusted()), around => {
    mark_runs(around, whole, pick, edit @firsts, edit @lasts)
  })

  prove every row in 0..@rows { @has_runs(row, pick) } by { row_has_runs(self, row, pick) }
}

// The masks say which letters are lone, and which are trusted.
pub spec fn Scan.has_trusted(self) -> Bool {
  spells(@whole().trusted(), @trusted.pure, @trusted.wild, @layout.starts, @layout.ends)
    and has_lones(@whole(), words_in(@whole()), @trusted.pure, @trusted.wild, @lones, @members)
}

pub fn Scan.find_lones(edit self) {
  claim @added == old @added and @layout == old @layout and @has_trusted()

  spec whole = @whole()
  proof whole_is_spelled(self)
  with_neighbors(@letters, @layout, @rows, proof_only(whole), around => {
    mark_lones(around, edit @trusted.pure, edit @trusted.wild, edit @lones, edit @members)
  })

  prove @whole() == whole
  prove every at in lanes..words_in(whole) {
    is_word(
      whole.trusted(),
      at,
      @trusted.pure[at],
      @trusted.wild[at],
      @layout.starts[at],
      @layout.ends[at],
    )
  }
}

// All that it takes to find each letter's known neighbors, up to the word `end`. `before` is the
// readings as they look from the next word, and `after` as they do from the one before.
type Around {
  end: Size,
  starts: [u64],
  ends: [u64],
  pure: [u64],
  wild: [u64],
  pure_before: [u64],
  wild_before: [u64],
  pure_after: [u64],
  wild_after: [u64],
  strand: ProofOnly<Strand>,  // The whole batch, as one long row.
}
  where end < starts.size,
    ends.size == starts.size,
    pure.size == starts.size,
    wild.size == starts.size,
    pure_before.size == starts.size,
    wild_before.size == starts.size,
    pure_after.size == starts.size,
    wild_after.size == starts.size
  claim words_in(@strand) <= @end and spells(@strand, @pure, @wild, @starts, @ends)
  claim every at in lanes..words_in(@strand) {
    comes_before(@strand, at, @pure_before[at - 1], @wild_before[at - 1], @starts[at - 1])
  }
  claim every at in lanes..words_in(@strand) {
    comes_after(@strand, at, @pure_after[at + 1], @wild_after[at + 1], @ends[at + 1])
  }

// A word only looks at the two beside it. That's enough unless one is all unknown, which is rare.
inline fn with_neighbors(
  readings: Readings,
  layout: Layout,
  rows: Size,
  strand: ProofOnly<Strand>,
  pass: fn(Around),
) {
  proved require spells(strand, readings.pure, readings.wild, layout.starts, layout.ends)
  proved require strand.letters.size == layout.origin(rows)

  end = layout.first_word(rows)
  if has_empty_word(readings.pure[..end], readings.wild[..end], layout.starts[..end]) {
    (before, after) = bridged(readings, layout, end, strand)
    pass(around(readings, before, after, layout, end, strand))
  } else {
    proof full_words_suffice(strand, readings.pure, readings.wild, layout.starts, layout.ends)
    pass(around(readings, readings, readings, layout, end, strand))
  }
}

inline fn around(
  own: Readings,
  before: Readings,
  after: Readings,
  layout: Layout,
  end: Size,
  strand: ProofOnly<Strand>,
) -> Around {
  proved require end == words_in(strand)
    and spells(strand, own.pure, own.wild, layout.starts, layout.ends)
  proved require before.lead_up_to(strand, layout.starts, end)
  proved require after.follow_from(strand, layout.ends, lanes)
  claim result.strand == strand

  Around {
    end: end.round_up(lanes),
    starts: layout.starts,
    ends: layout.ends,
    pure: own.pure,
    wild: own.wild,
    pure_before: before.pure,
    wild_before: before.wild,
    pure_after: after.pure,
    wild_after: after.wild,
    strand,
  }
}

// Nothing has to be handed on through a word in which a chromosome starts.
simd fn has_empty_word(pure: [u64], wild: [u64], starts: [u64]) -> Bool {
  require wild.size == pure.size, starts.size == pure.size
  claim result or every at in lanes..pure.size { pure[at] | wild[at] | starts[at] != 0 }

  simd512.enable()
  var empty: u64 = 0
  for at in lanes..pure.size {
    empty |= if pure[at] | wild[at] | starts[at] == 0 { 1 } else { 0 }
  }

  empty != 0
}

// Returns two copies in which each empty word has the nearest reading before it, or after it.
fn bridged(
  readings: Readings,
  layout: Layout,
  end: Size,
  strand: ProofOnly<Strand>,
) -> (Readings, Readings) {
  proved require end == words_in(strand)
  proved require spells(strand, readings.pure, readings.wild, layout.starts, layout.ends)
  claim result.0.lead_up_to(strand, layout.starts, end)
  claim result.1.follow_from(strand, layout.ends, lanes)

  var before = copy readings, after = copy readings
  for at in lanes..end {
    invariant before.lead_up_to(strand, layout.starts, min(at + 1, end))

    proof word_before(
      strand,
      at,
      readings.pure[at],
      readings.wild[at],
      layout.starts[at],
      layout.ends[at],
    )
    if readings.pure[at] | readings.wild[at] | layout.starts[at] != 0 { continue }
    stops = before.pure[at - 1] | before.wild[at - 1] | layout.starts[at - 1]
    before.pure[at] = highest(before.pure[at - 1], stops)
    before.wild[at] = highest(before.wild[at - 1], stops)
    prove comes_before(strand, at + 1, before.pure[at], before.wild[at], layout.starts[at])
  }

  for at in reverse lanes..end {
    invariant after.follow_from(strand, layout.ends, max(at - 1, lanes))

    proof word_after(
      strand,
      at,
      readings.pure[at],
      readings.wild[at],
      layout.starts[at],
      layout.ends[at],
    )
    if readings.pure[at] | readings.wild[at] | layout.ends[at] != 0 { continue }
    stops = after.pure[at + 1] | after.wild[at + 1] | layout.ends[at + 1]
    after.pure[at] = lowest(after.pure[at + 1], stops)
    after.wild[at] = lowest(after.wild[at + 1], stops)
    prove comes_after(strand, at - 1, after.pure[at], after.wild[at], layout.ends[at])
  }

  (before, after)
}

// In these four, `stops` has the known readings, and the first letter of each chromosome in the
// direction of travel. `marks` is some of those readings.
//
// Returns the letters whose nearest stop below them is marked. `carry` is 1 if the last one before
// the word is. Subtracting the bit above a mark borrows from the next stop, and flips all between.
inline fn carried_up(marks: u64, stops: u64, carry: u64) -> u64 {
  (stops -% (marks <<% 1) -% carry) ^ stops
}

// Returns the letters whose nearest stop above them is marked.
inline fn carried_down(marks: u64, stops: u64, carry: u64) -> u64 {
  carried_up(marks.reverse_bits(), stops.reverse_bits(), carry).reverse_bits()
}

// Each of these returns 1 if that stop is marked, and otherwise 0.
inline fn highest(marks: u64, stops: u64) -> u64 {
  if marks > marks ^ stops { 1 } else { 0 }
}

inline fn lowest(marks: u64, stops: u64) -> u64 {
  if marks & (0 -% stops) != 0 { 1 } else { 0 }
}

// Returns the letters of a word whose previous reading, on the same chromosome, is one of those.
inline fn Around.previous(self, at: Size, pick: Pick) -> u64 {
  require 0 < at < @end
  claim if lanes <= at < words_in(@strand) {
    every k in 0..64 { has_bit(result, k) == pick.has(@strand.before(64 * at + k)) }
  }

  (pure, wild) = (@pure_before[at - 1], @wild_before[at - 1])
  carry = highest(picked(pick, pure, wild), pure | wild | @starts[at - 1])
  stops = @pure[at] | @wild[at] | @starts[at]
  carried = carried_up(picked(pick, @pure[at], @wild[at]), stops, carry)
  proof if lanes <= at < words_in(@strand) {
    picks_highest(pick, pure, wild, @starts[at - 1])
    prove every k in 0..64 {
      (has_bit(carried, k) and not has_bit(@starts[at], k)) == pick.has(@strand.before(64 * at + k))
    } by {
      carries_up(@strand, at, @pure[at], @wild[at], @starts[at], @ends[at], pick, carry, k)
    }
  }

  carried & ~@starts[at]
}

// Returns those whose next reading is.
inline fn Around.next(self, at: Size, pick: Pick) -> u64 {
  require at < @end
  claim if lanes <= at < words_in(@strand) {
    every k in 0..64 { has_bit(result, k) == pick.has(@strand.after(64 * at + k)) }
  }

  (pure, wild) = (@pure_after[at + 1], @wild_after[at + 1])
  carry = lowest(picked(pick, pure, wild), pure | wild | @ends[at + 1])
  stops = @pure[at] | @wild[at] | @ends[at]
  carried = carried_down(picked(pick, @pure[at], @wild[at]), stops, carry)
  proof if lanes <= at < words_in(@strand) {
    picks_lowest(pick, pure, wild, @ends[at + 1])
    prove every k in 0..64 {
      (has_bit(carried, k) and not has_bit(@ends[at], k)) == pick.has(@strand.after(64 * at + k))
    } by {
      carries_down(@strand, at, @pure[at], @wild[at], @starts[at], @ends[at], pick, carry, k)
    }
  }

  carried & ~@ends[at]
}

// Neighbors count even if they're lone themselves, so the answer is the same from either end.
simd fn mark_lones(
  given: Around,
  edit trusted_pure: [u64],
  edit trusted_wild: [u64],
  edit lones: [u64],
  edit members: [u64],
) {
  require given.end <= trusted_pure.size, given.end <= trusted_wild.size
  require given.end <= lones.size, given.end <= members.size
  claim has_lones(given.strand, words_in(given.strand), trusted_pure, trusted_wild, lones, members)

  simd512.enable()
  for at in lanes..given.end {
    (pure, wild) = (given.pure[at], given.wild[at])
    (pure_before, wild_before) = (given.previous(at, :pure), given.previous(at, :wild))
    (pure_after, wild_after) = (given.next(at, :pure), given.next(at, :wild))
    inner = (pure_before | wild_before) & (pure_after | wild_after)
    agree = ~((pure_before ^ pure_after) | (wild_before ^ wild_after))
    outvoted = (pure | wild) & inner & agree & ((pure ^ pure_before) | (wild ^ wild_before))
    stray = pure & ~wild & wild_before & wild_after  // An A between any two of B and H.
    lone = outvoted | stray
    trusted_pure[at] = pure & ~lone
    trusted_wild[at] = wild & ~lone
    lones[at] = lone
    members[at] = ((pure | wild) & ~lone) | ~inner
    prove if at < words_in(given.strand) {
      is_lones_word(given.strand, at, trusted_pure[at], trusted_wild[at], lones[at], members[at])
    } by {
      neighbors_are_letters(given.strand, at)
      prove every k in 0..64 {
        given.strand.at(64 * at + k) == letter_of(has_bit(pure, k), has_bit(wild, k))
      }

      prove every k in 0..64 {
        given.strand.before(64 * at + k)
            == letter_of(has_bit(pure_before, k), has_bit(wild_before, k))
          and given.strand.after(64 * at + k)
            == letter_of(has_bit(pure_after, k), has_bit(wild_after, k))
      }

      prove every k in 0..64 { has_bit(lone, k) == given.strand.is_lone(64 * at + k) }
      prove every k in 0..64 {
        has_bit(inner, k)
          == (given.strand.before(64 * at + k) != '-' and given.strand.after(64 * at + k) != '-')
      }

      prove every k in 0..64 {
        has_bit((pure | wild) & ~lone, k) == (given.strand.trusted().at(64 * at + k) != '-')
      }

      prove every k in 0..64 {
        has_bit(members[at], k) == given.strand.is_member(64 * at + k)
      }
    }
  }
}

simd fn mark_firsts(
  trusted: Around,
  given: ProofOnly<Strand>,
  members: [u64],
  edit firsts: [u64],
  edit changes: [u64],
) {
  require trusted.end <= members.size, trusted.end <= firsts.size, trusted.end <= changes.size
  spec is_given = trusted.strand == given.trusted()
    and words_in(given) <= members.size
    and every at in lanes..words_in(given) { is_members_word(given, at, members[at]) }
  claim if is_given {
    every at in lanes..words_in(given) { is_firsts_word(given, at, firsts[at], changes[at]) }
  }

  simd512.enable()
  for at in lanes..trusted.end {
    (pure, wild) = (trusted.pure[at], trusted.wild[at])
    (pure_before, wild_before) = (trusted.previous(at, :pure), trusted.previous(at, :wild))
    segments = (pure | wild) & ((pure ^ pure_before) | (wild ^ wild_before))
    outer = members[at] & ~(pure | wild)
    outer_before = members[at - 1] & ~(trusted.pure[at - 1] | trusted.wild[at - 1])
    firsts[at] = segments | (outer & (trusted.starts[at] | ~((outer <<% 1) | (outer_before >> 63))))
    changes[at] = segments & (pure_before | wild_before)
    proof if is_given and at < words_in(given) {
      neighbors_are_letters(trusted.strand, at)
      prove every k in 0..64 { has_bit(segments, k) == given.starts_segment(64 * at + k) }
      prove every k in 0..64 { has_bit(outer, k) == given.is_outer(64 * at + k) }
      prove at == lanes or has_bit(outer_before, 63) == given.is_outer(64 * at - 1)
    }
  }
}

// The loop is only vectorized if its pick is a constant.
simd fn mark_runs(
  trusted: Around,
  given: ProofOnly<Strand>,
  pick: Pick,
  edit firsts: [u64],
  edit lasts: [u64],
) {
  require trusted.end <= firsts.size, trusted.end <= lasts.size
  spec is_given = trusted.strand == given.trusted()
  claim if is_given {
    every at in lanes..words_in(given) { is_runs_word(given, pick, at, firsts[at], lasts[at]) }
  }

  simd512.enable()
  match pick {
    :cultivated => mark_picked(trusted, given, :cultivated, edit firsts, edit lasts)
    :any_cultivated => mark_picked(trusted, given, :any_cultivated, edit firsts, edit lasts)
    :wild => mark_picked(trusted, given, :wild, edit firsts, edit lasts)
    :all_wild => mark_picked(trusted, given, :all_wild, edit firsts, edit lasts)
    :pure => mark_picked(trusted, given, :pure, edit firsts, edit lasts)
  }
}

inline fn mark_picked(
  trusted: Around,
  given: ProofOnly<Strand>,
  pick: Pick,
  edit firsts: [u64],
  edit lasts: [u64],
) {
  require trusted.end <= firsts.size, trusted.end <= lasts.size
  spec is_given = trusted.strand == given.trusted()
  claim if is_given {
    every at in lanes..words_in(given) { is_runs_word(given, pick, at, firsts[at], lasts[at]) }
  }

  for at in lanes..trusted.end {
    invariant if is_given {
      every done in lanes..min(at, words_in(given)) {
        is_runs_word(given, pick, done, firsts[done], lasts[done])
      }
    }

    inside = picked(pick, trusted.pure[at], trusted.wild[at])
    firsts[at] = inside & ~trusted.previous(at, pick)
    lasts[at] = inside & ~trusted.next(at, pick)
  }
}

// Finds the rows' words in which either of two masks has a bit, 64 words at a time.
pub type BusyWords {
  pub readonly one: [u64],
  pub readonly other: [u64],
  pub readonly end: Size,
  scanned: Size = lanes,  // Where the words that `busy` stands for end.
  busy: u64 = 0,
  pub readonly done: ProofOnly<Int> = proof_only(lanes),  // The word after the last that it gave.
}
  claim lanes <= @done <= @end and @scanned - 64 <= @done <= @scanned
  claim every k in 0..64 {
    has_bit(@busy, k) == (@done <= @scanned - 64 + k < @end and @is_busy(@scanned - 64 + k))
  }

pub spec fn BusyWords.is_busy(self, at: Int) -> Bool {
  (@one.get(at) else 0) != 0 or (@other.get(at) else 0) != 0
}

pub inline fn Scan.busy_words(self, one: [u64], other: [u64]) -> BusyWords {
  claim result.one == one and result.other == other
  claim 64 * result.done == @layout.origin(0) and 64 * result.end == @layout.origin(@rows)

  BusyWords { one, other, end: @layout.first_word(@rows) }
}

pub inline fn BusyWords.next(edit self) -> Size? {
  claim @one == old @one and @other == old @other and @end == old @end
  claim if result is some(at) { old @done <= at < @end and @done == at + 1 }
  claim every at in old @done..(result else @end) { not @is_busy(at) }

  while @busy == 0 {
    invariant every at in old @done..@done { not @is_busy(at) }
    invariant every k in 0..64 {
      has_bit(@busy, k) == (@done <= @scanned - 64 + k < @end and @is_busy(@scanned - 64 + k))
    }

    start = @scanned
    if start >= @end { return none }
    (ones, others) = (@one[start..start + 64], @other[start..start + 64])
    @busy = masks.bitmask_x64(k => ones[k] | others[k] != 0)
    if @end - start < 64 { @busy &= bits_below(@end - start) }
    @scanned = start + 64
    @done = proof_only(start)
  }

  at = @scanned - 64 + masks.first_set_bit(@busy)
  @busy = masks.clear_first_set_bit(@busy)
  @done = proof_only(at + 1)
  at
}

// Fills the start of the list with the mask's bits in the rows' words, and then one that's past
// them all. `usual` is how many it writes for a word whether or not they're there, to save a
// branch.
pub inline fn Scan.list_bits(self, mask: [u64], usual: Size, edit bits: List<Size>) {
  claim if mask.size == @firsts.size {
    lists_bits(bits, 0, mask, @layout.origin(0), @layout.origin(@rows))
  }

  var count: Size = 0, words = @busy_words(mask, mask)
  loop {
    invariant is_chain(bits, count, mask, 64 * words.done)

    at = words.next() else break
    word = mask[at]
    spec before = bits
    if bits.size <= count + 64 { bits.grow_by(512, 0) }
    list_word(edit bits[count..count + 64], 64 * at, word, usual)
    proof word_is_listed(before, bits, count, mask, at, word.count_ones())
    count += word.count_ones()
  }

  bits.grow_to(count + 1, 0)
  bits[count] = 64 * mask.size
  proof if 64 * words.end <= 64 * mask.size { chain_is_list(bits, count, mask, 64 * words.end, 0) }
}

inline fn list_word(edit room: [Size], first_bit: Size, word: u64, usual: Size) {
  require room.size == 64
  claim every k in 0..word.count_ones() { room[k] == first_bit + nth_bit(word, k) }

  var left = word
  for k in 0..usual {
    invariant left == without_lowest(word, k)
    invariant k <= 64 and every done in 0..k { room[done] == first_bit + nth_bit(word, done) }

    room[k] = first_bit + masks.first_set_bit(left)
    left = masks.clear_first_set_bit(left)
  }

  for k in usual..word.count_ones() {
    invariant left == without_lowest(word, k)
    invariant k <= 64 and every done in 0..k { room[done] == first_bit + nth_bit(word, done) }

    room[k] = first_bit + masks.first_set_bit(left)
    left = masks.clear_first_set_bit(left)
  }
}

// From `index` on, the list has just the mask's bits in from..end, and then one that's past them.
pub spec fn lists_bits(bits: [Size], index: Int, mask: [u64], from: Int, end: Int) -> Bool {
  decreases bits.size - index

  0 <= index < bits.size
    and from <= bits[index]
    and (every bit in from..min(bits[index], end) { not is_set(mask, bit) })
    and (bits[index] >= end
      or (is_set(mask, bits[index]) and lists_bits(bits, index + 1, mask, bits[index] + 1, end)))
}
