// Finds the lone letters and the segments of a batch of rows, with a bit for each letter.
//
// Vector comparisons turn the letters into bit masks, which lie end to end in lists of words. One
// subtraction then carries every reading of a word past the unknowns that follow it, and the same
// on reversed bits carries it backward. That gives each letter its known neighbors, 512 at a time.
import masks
import cpu/simd512
import ./blocks { bits_below, block_size, is_set }
import ./genome { Genome }
import ./letters { is_letter, starts_with_letters }
import ./rules/strand { Strand, starts_of }

part proofs/layout

// How many words a vector has. Each list has that many spare ones before the first row.
const lanes = 8

// Short rows are scanned together, up to this many words.
const batch_words = 512

// Where the rows and chromosomes are in a batch. A row's words have at least one bit to spare, and
// those count as one more chromosome, of unknowns.
pub type Layout {
  pub readonly tested: Size,
  pub readonly row_words: Size,
  pub readonly rows: Size,  // How many fit.
  starts: List<u64>,  // Each chromosome's first letter.
  ends: List<u64>,  // Its last.
  chromosomes: List<Size>,  // For each word of a row, how many chromosomes start before it.
  pub readonly map: ProofOnly<List<Bool>>,  // Whether each letter starts a chromosome.
}
  claim @row_words == @tested / block_size + 1 and @map.size == @tested
  claim every row in 0..@rows { has_starts(@starts, @origin(row), @row_words, @map) }
  claim is_set(@starts, @origin(@rows)) and is_boundary(@map, 0)
  claim are_ends(@ends, @starts)

pub fn Layout.new(genome: Genome) -> Layout {
  claim result.tested == genome.tested and result.map == starts_of(genome)

  row_words = genome.tested / block_size + 1
  rows = max(1, batch_words / row_words)
  var starts = List.filled(lanes + (rows * row_words).round_up(64) + 1, u64(0))
  var ends = copy starts
  spec map = starts_of(genome)
  for row in 0..rows {
    invariant are_ends(ends, starts)
    invariant every earlier in 0..row {
      has_starts(starts, origin_of(row_words, earlier), row_words, map)
    }

    invariant every bit in origin_of(row_words, row)..64 * starts.size { not is_set(starts, bit) }

    spec before = starts
    mark_row(edit starts, edit ends, genome, block_size * (lanes + row * row_words))
    prove every earlier in 0..row {
      has_starts(starts, origin_of(row_words, earlier), row_words, map)
    } by {
      rows_are_apart(row_words, earlier, row)
    }

    proof rows_are_apart(row_words, row, row + 1)
  }

  mark_boundary(edit starts, edit ends, block_size * (lanes + rows * row_words))
  prove every row in 0..rows {
    has_starts(starts, origin_of(row_words, row), row_words, map)
  } by {
    rows_are_apart(row_words, row, rows)
  }

  var chromosomes: List<Size> = [0]
  for at in 0..row_words {
    chromosomes.push(chromosomes[at] + starts[lanes + at].count_ones())
  }

  map_starts: ProofOnly<List<Bool>> = proof_only(map)
  Layout { tested: genome.tested, row_words, rows, starts, ends, chromosomes, map: map_starts }
}

fn mark_row(edit starts: [u64], edit ends: [u64], genome: Genome, origin: Size) {
  proved require are_ends(ends, starts)
  claim are_ends(ends, starts)
  claim every bit in 0..64 * starts.size {
    is_set(starts, bit) == (is_set(old starts, bit) or is_boundary(starts_of(genome), bit - origin))
  }

  claim origin + genome.tested < 64 * starts.size

  for number, chromosome in genome.chromosomes {
    invariant are_ends(ends, starts)
    invariant every bit in 0..64 * starts.size {
      is_set(starts, bit)
        == (is_set(old starts, bit)
          or any n in 0..number { genome.chromosomes[n].offset == bit - origin })
    }

    mark_boundary(edit starts, edit ends, origin + chromosome.offset)
  }

  mark_boundary(edit starts, edit ends, origin + genome.tested)
}

fn mark_boundary(edit starts: [u64], edit ends: [u64], bit: Size) {
  require bit > 0
  proved require are_ends(ends, starts)
  claim are_ends(ends, starts) and bit < 64 * starts.size
  claim every other in 0..64 * starts.size {
    is_set(starts, other) == (is_set(old starts, other) or other == bit)
  }

  set_bit(edit starts, bit)
  set_bit(edit ends, bit - 1)
}

fn set_bit(edit words: [u64], bit: Size) {
  claim bit < 64 * words.size
  claim every other in 0..64 * words.size {
    is_set(words, other) == (is_set(old words, other) or other == bit)
  }

  words[bit / 64] |= u64(1) << (bit % 64)
}

// The bit of a row's first letter.
pub spec fn Layout.origin(self, row: Int) -> Int { origin_of(@row_words, row) }

pub spec fn origin_of(row_words: Int, row: Int) -> Int { 64 * (lanes + row * row_words) }

pub spec fn Layout.strand(self, row: [u8]) -> Strand { Strand { letters: row, starts: @map } }

pub inline fn Layout.first_word(self, row: Size) -> Size { lanes + row * @row_words }

// Returns the index in the map of a letter's chromosome.
pub inline fn Layout.chromosome_of(self, letter: Size) -> Size {
  @chromosomes[letter / 64] + (@starts[lanes + letter / 64] <<% (63 - letter % 64)).count_ones() - 1
}

// Two bits for each letter. A is only `pure`, H is only `wild`, B is both and an unknown is
// neither.
type Readings { pure: List<u64>, wild: List<u64> }

// A *stretch* is a segment, or the unknowns at an end of a chromosome.
pub type Scan {
  pub readonly layout: read Layout,
  pub readonly rows: Size = 0,
  letters: Readings,
  trusted: Readings,  // The readings that aren't lone.
  pub readonly lones: List<u64>,
  pub readonly members: List<u64>,  // The trusted readings, and the unknowns at the ends.
  pub readonly firsts: List<u64>,   // The first member of each stretch that was looked for.
  pub readonly lasts: List<u64>,    // The last, after `find_cultivated`.
  pub readonly changes: List<u64>,  // The firsts that follow a change, after `find_stretches`.
}

pub fn Scan.new(layout: Layout) -> Scan {
  words = List.filled(layout.starts.size, u64(0))
  Scan {
    layout,
    letters: Readings { pure: words, wild: words },
    trusted: Readings { pure: words, wild: words },
    lones: words,
    members: words,
    firsts: words,
    lasts: words,
    changes: words,
  }
}

pub inline fn Scan.is_full(self) -> Bool { @rows == @layout.rows }

pub fn Scan.clear(edit self) { @rows = 0 }

// Adds the row that the text starts with. Returns false if it has a byte that isn't a letter.
pub inline fn Scan.add(edit self, text: [u8]) -> Bool {
  require not @is_full()
  claim result == starts_with_letters(text, @layout.tested)

  start = @layout.first_word(@rows)
  last = @layout.tested / block_size
  edit pure = @letters.pure[start..start + last + 1]
  edit wild = @letters.wild[start..start + last + 1]
  is_valid = blocks.check_letters(text, @layout.tested, (number, block) => {
    // Of the four letters, only A and B lack this bit, and only B and H the next.
    pure[number] = masks.bitmask_x64(k => block[k] & 8 == 0)
    wild[number] = masks.bitmask_x64(k => block[k] & 1 == 0)
  })

  pure[last] &= bits_below(@layout.tested % block_size)
  wild[last] &= bits_below(@layout.tested % block_size)
  @rows += Int(is_valid)
  is_valid
}

pub inline fn Scan.trusted_wild(self) -> [u64] { @trusted.wild }

// Finds the lone letters and all the stretches of the rows that have been added.
pub fn Scan.find_stretches(edit self) {
  @find_lones()
  with_neighbors(@trusted, @layout, @rows, around => {
    mark_firsts(around, @members, edit @firsts, edit @changes)
  })
}

// Finds just their cultivated segments.
pub fn Scan.find_cultivated(edit self) {
  @find_lones()
  with_neighbors(@trusted, @layout, @rows, around => {
    mark_cultivated(around, edit @firsts, edit @lasts)
  })
}

fn Scan.find_lones(edit self) {
  with_neighbors(@letters, @layout, @rows, around => {
    mark_lones(around, edit @trusted.pure, edit @trusted.wild, edit @lones, edit @members)
  })
}

// All that it takes to find each letter's known neighbors, up to the word `end`. `before` is the
// readings as they look from the next word, and `after` as they do from the one before.
type Around {
  end: Size,
  starts: [u64],
  ends: [u64],
  pure: [u64],
  wild: [u64],
  pure_before: [u64],
  wild_before: [u64],
  pure_after: [u64],
  wild_after: [u64],
}
  where end < starts.size,
    ends.size == starts.size,
    pure.size == starts.size,
    wild.size == starts.size,
    pure_before.size == starts.size,
    wild_before.size == starts.size,
    pure_after.size == starts.size,
    wild_after.size == starts.size

// A word only looks at the two beside it. That's enough unless one is all unknown, which is rare.
inline fn with_neighbors(readings: Readings, layout: Layout, rows: Size, pass: fn(Around)) {
  end = layout.first_word(rows)
  if has_empty_word(readings.pure[..end], readings.wild[..end], layout.starts[..end]) {
    (before, after) = bridged(readings, layout, end)
    pass(around(readings, before, after, layout, end))
  } else {
    pass(around(readings, readings, readings, layout, end))
  }
}

inline fn around(
  own: Readings,
  before: Readings,
  after: Readings,
  layout: Layout,
  end: Size,
) -> Around {
  Around {
    end: end.round_up(lanes),
    starts: layout.starts,
    ends: layout.ends,
    pure: own.pure,
    wild: own.wild,
    pure_before: before.pure,
    wild_before: before.wild,
    pure_after: after.pure,
    wild_after: after.wild,
  }
}

// Nothing has to be handed on through a word in which a chromosome starts.
simd fn has_empty_word(pure: [u64], wild: [u64], starts: [u64]) -> Bool {
  require wild.size == pure.size, starts.size == pure.size

  simd512.enable()
  var empty: u64 = 0
  for at in lanes..pure.size {
    empty |= if pure[at] | wild[at] | starts[at] == 0 { 1 } else { 0 }
  }

  empty != 0
}

// Returns two copies in which each empty word has the nearest reading before it, or after it.
fn bridged(readings: Readings, layout: Layout, end: Size) -> (Readings, Readings) {
  var before = copy readings, after = copy readings
  for at in lanes..end {
    if readings.pure[at] | readings.wild[at] | layout.starts[at] != 0 { continue }
    stops = before.pure[at - 1] | before.wild[at - 1] | layout.starts[at - 1]
    before.pure[at] = highest(before.pure[at - 1], stops)
    before.wild[at] = highest(before.wild[at - 1], stops)
  }

  for at in reverse lanes..end {
    if readings.pure[at] | readings.wild[at] | layout.ends[at] != 0 { continue }
    stops = after.pure[at + 1] | after.wild[at + 1] | layout.ends[at + 1]
    after.pure[at] = lowest(after.pure[at + 1], stops)
    after.wild[at] = lowest(after.wild[at + 1], stops)
  }

  (before, after)
}

// In these four, `stops` has the known readings, and the first letter of each chromosome in the
// direction of travel. `marks` is some of those readings.
//
// Returns the letters whose nearest stop below them is marked. `carry` is 1 if the last one before
// the word is. Subtracting the bit above a mark borrows from the next stop, and flips all between.
inline fn carried_up(marks: u64, stops: u64, carry: u64) -> u64 {
  (stops -% (marks <<% 1) -% carry) ^ stops
}

// Returns the letters whose nearest stop above them is marked.
inline fn carried_down(marks: u64, stops: u64, carry: u64) -> u64 {
  carried_up(marks.reverse_bits(), stops.reverse_bits(), carry).reverse_bits()
}

// Each of these returns 1 if that stop is marked, and otherwise 0.
inline fn highest(marks: u64, stops: u64) -> u64 {
  if marks > marks ^ stops { 1 } else { 0 }
}

inline fn lowest(marks: u64, stops: u64) -> u64 {
  if marks & (0 -% stops) != 0 { 1 } else { 0 }
}

// Returns the letters of a word whose previous reading, on the same chromosome, is one that `pick`
// picks from `pure` and `wild`.
inline fn Around.previous(self, at: Size, pick: fn(u64, u64) -> u64) -> u64 {
  require 0 < at < @end

  (pure, wild) = (@pure_before[at - 1], @wild_before[at - 1])
  carry = highest(pick(pure, wild), pure | wild | @starts[at - 1])
  stops = @pure[at] | @wild[at] | @starts[at]
  carried_up(pick(@pure[at], @wild[at]), stops, carry) & ~@starts[at]
}

// Returns those whose next reading is.
inline fn Around.next(self, at: Size, pick: fn(u64, u64) -> u64) -> u64 {
  require at < @end

  (pure, wild) = (@pure_after[at + 1], @wild_after[at + 1])
  carry = lowest(pick(pure, wild), pure | wild | @ends[at + 1])
  stops = @pure[at] | @wild[at] | @ends[at]
  carried_down(pick(@pure[at], @wild[at]), stops, carry) & ~@ends[at]
}

// Neighbors count even if they're lone themselves, so the answer is the same from either end.
simd fn mark_lones(
  given: Around,
  edit trusted_pure: [u64],
  edit trusted_wild: [u64],
  edit lones: [u64],
  edit members: [u64],
) {
  require given.end <= trusted_pure.size, given.end <= trusted_wild.size
  require given.end <= lones.size, given.end <= members.size

  simd512.enable()
  for at in lanes..given.end {
    (pure, wild) = (given.pure[at], given.wild[at])
    (pure_before, wild_before) =
      (given.previous(at, (bits, _) => bits), given.previous(at, (_, bits) => bits))
    (pure_after, wild_after) =
      (given.next(at, (bits, _) => bits), given.next(at, (_, bits) => bits))
    inner = (pure_before | wild_before) & (pure_after | wild_after)
    agree = ~((pure_before ^ pure_after) | (wild_before ^ wild_after))
    lone = (pure | wild) & inner & agree & ((pure ^ pure_before) | (wild ^ wild_before))
    trusted_pure[at] = pure & ~lone
    trusted_wild[at] = wild & ~lone
    lones[at] = lone
    members[at] = ((pure | wild) & ~lone) | ~inner
  }
}

simd fn mark_firsts(trusted: Around, members: [u64], edit firsts: [u64], edit changes: [u64]) {
  require trusted.end <= members.size, trusted.end <= firsts.size, trusted.end <= changes.size

  simd512.enable()
  for at in lanes..trusted.end {
    (pure, wild) = (trusted.pure[at], trusted.wild[at])
    (pure_before, wild_before) =
      (trusted.previous(at, (bits, _) => bits), trusted.previous(at, (_, bits) => bits))
    segments = (pure | wild) & ((pure ^ pure_before) | (wild ^ wild_before))
    outer = members[at] & ~(pure | wild)
    outer_before = members[at - 1] & ~(trusted.pure[at - 1] | trusted.wild[at - 1])
    firsts[at] = segments | (outer & (trusted.starts[at] | ~((outer <<% 1) | (outer_before >> 63))))
    changes[at] = segments & (pure_before | wild_before)
  }
}

simd fn mark_cultivated(trusted: Around, edit firsts: [u64], edit lasts: [u64]) {
  require trusted.end <= firsts.size, trusted.end <= lasts.size

  simd512.enable()
  for at in lanes..trusted.end {
    cultivated = trusted.pure[at] & ~trusted.wild[at]
    firsts[at] = cultivated & ~trusted.previous(at, (pure, wild) => pure & ~wild)
    lasts[at] = cultivated & ~trusted.next(at, (pure, wild) => pure & ~wild)
  }
}

// Calls `visit` with the index of each of the rows' words in which either mask has a bit, and with
// the two masks' words.
pub inline fn Scan.each_word(self, one: [u64], other: [u64], visit: fn(Size, u64, u64)) {
  end = @layout.first_word(@rows)
  for start in lanes..end by 64 {
    (ones, others) = (one[start..start + 64], other[start..start + 64])
    var busy = masks.bitmask_x64(k => ones[k] | others[k] != 0)
    if end - start < 64 { busy &= bits_below(end - start) }
    while busy != 0 {
      at = masks.first_set_bit(busy)
      visit(start + at, ones[at], others[at])
      busy = masks.clear_first_set_bit(busy)
    }
  }
}

// Fills the start of the list with the mask's bits in the rows' words, and then one that's past
// them all. `usual` is how many it writes for a word whether or not they're there, to save a
// branch.
pub inline fn Scan.list_bits(self, mask: [u64], usual: Size, edit bits: List<Size>) {
  var count: Size = 0
  @each_word(mask, mask, (at, word, _) => {
    if bits.size <= count + 64 { bits.grow_by(512, 0) }
    edit room = bits[count..count + 64]
    var left = word
    for k in 0..usual {
      room[k] = 64 * at + masks.first_set_bit(left)
      left = masks.clear_first_set_bit(left)
    }

    for k in usual..word.count_ones() {
      room[k] = 64 * at + masks.first_set_bit(left)
      left = masks.clear_first_set_bit(left)
    }

    count += word.count_ones()
  })

  bits.grow_to(count + 1, 0)
  bits[count] = 64 * mask.size
}
