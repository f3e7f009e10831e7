// Measures the unwanted wild material that a recommended seedling would bring to the next cross.
import masks
import cpu/simd512
import ./blocks { bit_before, bit_from, is_set, ones_are_counted, ones_below }
import ./genome { Genome, Position }
import ./rules/drag {
  Amounts, Reach, amounts_of, first_of, is_in_cultivated, last_of, reach_in, widest_drag,
}
import ./rules/strand { Strand, starts_of }
import ./scan { Layout, Scan, rows_are_apart }
import ./target { Target }
import ./verdict { is_recommended, wild_readings_span }

part proofs/burden, proofs/bases

// The parent changes somewhere between these two known positions.
pub data Change { after: Position, before: Position }

// The drag is the wild stretch around the target, without the target itself. Amounts are in bases.
pub data Burden {
  drag_max: Int,       // If it runs right up to the cultivated readings.
  drag_min: Int,       // If it stops at its outermost wild readings.
  elsewhere_max: Int,  // All that's outside the stretch, and isn't in a cultivated segment.
  left: Change?,       // Where the stretch starts, unless no cultivated reading comes before it.
  right: Change?,
}

pub spec fn Burden.amounts(self) -> Amounts {
  Amounts {
    drag_max: @drag_max,
    drag_min: @drag_min,
    elsewhere_max: @elsewhere_max,
    left: if @left is some(change) { (Int(change.after), Int(change.before)) } else { none },
    right: if @right is some(change) { (Int(change.after), Int(change.before)) } else { none },
  }
}

// A burden in fewer bits. The first four are indexes on the target's chromosome.
pub data Measure {
  start: Size,  // The letters in start..end lie between the cultivated segments on each side.
  end: Size,
  first_wild: Size,
  last_wild: Size,
  elsewhere_max: Int,
}

pub spec fn Measure.reach(self) -> Reach {
  Reach { start: @start, end: @end, first_wild: @first_wild, last_wild: @last_wild }
}

pub spec fn Measure.amounts(self, target: Target) -> Amounts {
  @reach().amounts(target, @elsewhere_max)
}

pub spec fn Measure.is_within(self, index: Int, bases: Int) -> Bool {
  @start <= index
    and @end <= index
    and @first_wild <= index
    and @last_wild <= index
    and @elsewhere_max <= bases
}

// Returns the drag if the letters in start..end may all be wild. Nothing is known beyond the tested
// positions, for any seedling, so the count stops there.
pub inline fn drag_between(target: Target, start: Size, end: Size) -> Int {
  claim result == widest_drag(target, start, end)
  claim result <= widest_drag(target, 0, target.chromosome.positions.size)

  positions = target.chromosome.positions
  from = positions[max(start - 1, 0)] + Int(start > 0)
  to = positions[min(end, positions.size - 1)] - Int(end < positions.size)
  (to - from) - (target.to - target.from)
}

pub inline fn Measure.burden(self, target: Target) -> Burden {
  claim result.amounts() == @amounts(target)

  positions = target.chromosome.positions
  (wild_from, wild_to) = (positions[@first_wild], positions[@last_wild])
  Burden {
    drag_max: drag_between(target, @start, @end),
    drag_min: (target.from - wild_from) + (wild_to - target.to),
    elsewhere_max: @elsewhere_max,
    left: if @start > 0 {
      Change { after: positions[@start - 1], before: wild_from }
    } else {
      none
    },
    right: if @end < positions.size {
      Change { after: wild_to, before: positions[@end] }
    } else {
      none
    },
  }
}

// The positions of a word's letters, and then a 0 for when it has no more bits.
type Weights = [u64; 65]

pub type Gauge {
  pub readonly layout: Layout,
  pub readonly target: read Target,
  pub readonly genome: read Genome,
  weights: List<Weights>,  // For each word of a row.
}
  claim @target.is_on(@genome)
  claim @layout.tested == @genome.tested and @layout.map == starts_of(@genome)
  claim @weights.size == @layout.row_words and has_positions(@weights, @genome, @genome.tested)

pub fn Gauge.new(genome: Genome, target: Target) -> Gauge {
  proved require target.is_on(genome)
  claim identical(result.genome, genome) and result.target == target

  layout = Layout(genome)
  var weights = List.filled(layout.row_words, [u64(0); 65])
  for number, chromosome in genome.chromosomes {
    invariant has_positions(
      weights,
      genome,
      if number == 0 { 0 } else { genome.chromosomes[number - 1].end() },
    )

    for index, position in chromosome.positions {
      invariant has_positions(weights, genome, chromosome.offset + index)

      letter = chromosome.offset + index
      weights[letter / 64][letter % 64] = u64(position)
    }
  }

  Gauge { layout, target, genome, weights }
}

// Measures each of the scan's rows. They have to be recommended, which puts the target inside a
// stretch of wild segments.
pub simd fn Gauge.measure(self, edit scan: Scan) -> List<Measure> {
  proved require scan.layout == @layout
  claim scan.added == old scan.added and scan.layout == @layout and result.size == scan.rows
  claim every measure in result {
    measure.is_within(@target.chromosome.positions.size, @genome.bases)
  }

  claim every row in 0..scan.rows {
    if is_recommended(scan.added[row], @target) {
      result[row].amounts(@target) == amounts_of(@genome, @target, scan.added[row])
    }
  }

  simd512.enable()
  scan.find_cultivated()
  cultivated = @cultivated_bases(scan)
  List.filled_by(scan.rows, row => @measure_row(scan, row, Int(cultivated[row])))
}

inline fn Gauge.measure_row(self, scan: Scan, row: Size, cultivated: Int) -> Measure {
  spec is_scanned = scan.layout == @layout and row < scan.rows and scan.has_cultivated(row)
  claim if is_scanned and is_recommended(scan.added[row], @target) {
    result.reach() == reach_in(scan.strand(row), @target)
  }

  claim if cultivated >= 0 {
    result.is_within(@target.chromosome.positions.size, @genome.bases)
  }

  claim result.elsewhere_max
    == @genome.bases
      - cultivated
      - widest_drag(@target, result.start, result.end)
      - (@target.to - @target.from + 1)

  target = @target
  size = target.chromosome.positions.size
  wild = scan.trusted_wild()
  origin = 64 * @layout.first_word(row) + target.chromosome.offset
  start = bit_before(scan.lasts, origin, origin + target.left) + 1 - origin
  end = bit_from(scan.firsts, origin + target.right + 1, origin + size) - origin
  first_wild = bit_from(wild, origin + start, origin + size) - origin
  last_wild = bit_before(wild, origin, origin + end) - origin
  proof if is_scanned and is_recommended(scan.added[row], @target) {
    strand = scan.strand(row)
    offset = target.chromosome.offset
    reach = reach_in(strand, target)
    reach_ends_at_segments(@genome, target, strand)
    prove every i in offset..offset + size {
      is_set(scan.lasts, origin + i - offset) == strand.ends_cultivated(i)
        and is_set(scan.firsts, origin + i - offset) == strand.starts_cultivated(i)
        and is_set(wild, origin + i - offset) == strand.is_wild(i)
    }

    prove start == reach.start
    prove end == reach.end
    prove first_wild == reach.first_wild
    prove last_wild == reach.last_wild
  }

  stretch = drag_between(target, start, end) + (target.to - target.from) + 1
  Measure { start, end, first_wild, last_wild, elsewhere_max: @genome.bases - cultivated - stretch }
}

// Returns each row's bases in cultivated segments. That's the sum of their last positions, less the
// sum of their first, plus their count. A sum may wrap around, but the difference is exact.
inline fn Gauge.cultivated_bases(self, scan: Scan) -> List<u64> {
  proved require scan.layout == @layout and every row in 0..scan.rows { scan.has_cultivated(row) }
  claim result.size == scan.rows
  claim every row in 0..scan.rows {
    result[row] == drag.cultivated_bases(@genome, scan.strand(row), @genome.tested)
  }

  var bases = List.filled(scan.rows, u64(0)), words = scan.busy_words(scan.firsts, scan.lasts)
  var row: Size = 0, row_start = @layout.first_word(0)
  loop {
    invariant 64 * words.end == @layout.origin(scan.rows)
    invariant 64 * row_start == @layout.origin(row) and row_start <= words.done

    // Each row has the sum for its words so far.
    invariant @has_sums(scan, bases, words.done)

    spec done = words.done
    next = words.next()
    proof idle_words_add_nothing(self, scan, bases, done, next else words.end)
    at = next else break
    while at >= row_start + @weights.size {
      invariant 64 * row_start == @layout.origin(row) and row_start <= at

      (row, row_start) = (row + 1, row_start + @weights.size)
    }

    (weights, firsts, lasts) = (@weights[at - row_start], scan.firsts[at], scan.lasts[at])
    spec before = bases
    bases[row] +%= sum_of(weights, lasts) -% sum_of(weights, firsts) +% u64(lasts.count_ones())
    proof word_is_added(self, scan, before, bases, row, at, at - row_start)
  }

  prove every each in 0..scan.rows {
    bases[each] == drag.cultivated_bases(@genome, scan.strand(each), @genome.tested)
  } by {
    rows_are_apart(@layout.row_words, each, scan.rows)
    edges_add_up(@genome, scan.strand(each), 64 * @layout.row_words)
  }

  bases
}

// A word's count of bits is hard to predict, so this takes several whether or not they're there.
inline fn sum_of(weights: Weights, word: u64) -> u64 {
  claim if weights[64] == 0 { result == wrapped(weighed(weights, word, 64)) }

  var sum: u64 = 0, left = word
  loop {
    invariant if weights[64] == 0 {
      wrapped(sum + weighed(weights, left, 64)) == wrapped(weighed(weights, word, 64))
    }

    for _ in 0..6 {
      proof lowest_bit_is_taken(weights, left, 64)
      sum +%= weights[masks.first_set_bit(left)]
      left = masks.clear_first_set_bit(left)
    }

    if left == 0 { return sum }
  }
}
