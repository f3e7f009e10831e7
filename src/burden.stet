// Measures the unwanted wild material that a recommended seedling would bring to the next cross.
import masks
import cpu/simd512
import ./blocks { bit_before, bit_from, is_set }
import ./genome { Genome, Position }
import ./rules/drag { Amounts, Reach, first_of, last_of, reach_in, widest_drag }
import ./rules/strand { Strand, starts_of }
import ./scan { Layout, Scan }
import ./target { Target }
import ./verdict { is_recommended, wild_readings_span }

part proofs/burden

// The parent changes somewhere between these two known positions.
pub data Change { after: Position, before: Position }

// The drag is the wild stretch around the target, without the target itself. Amounts are in bases.
pub data Burden {
  drag_max: Int,       // If it runs right up to the cultivated readings.
  drag_min: Int,       // If it stops at its outermost wild readings.
  elsewhere_max: Int,  // All that's outside the stretch, and isn't in a cultivated segment.
  left: Change?,       // Where the stretch starts, unless no cultivated reading comes before it.
  right: Change?,
}

pub spec fn Burden.amounts(self) -> Amounts {
  Amounts {
    drag_max: @drag_max,
    drag_min: @drag_min,
    elsewhere_max: @elsewhere_max,
    left: if @left is some(change) { (Int(change.after), Int(change.before)) } else { none },
    right: if @right is some(change) { (Int(change.after), Int(change.before)) } else { none },
  }
}

// A burden in fewer bits. The first four are indexes on the target's chromosome.
pub data Measure {
  start: Size,  // The letters in start..end lie between the cultivated segments on each side.
  end: Size,
  first_wild: Size,
  last_wild: Size,
  elsewhere_max: Int,
}

pub spec fn Measure.reach(self) -> Reach {
  Reach { start: @start, end: @end, first_wild: @first_wild, last_wild: @last_wild }
}

// Returns the drag if the letters in start..end may all be wild. Nothing is known beyond the tested
// positions, for any seedling, so the count stops there.
pub inline fn drag_between(target: Target, start: Size, end: Size) -> Int {
  claim result == widest_drag(target, start, end)

  positions = target.chromosome.positions
  from = positions[max(start - 1, 0)] + Int(start > 0)
  to = positions[min(end, positions.size - 1)] - Int(end < positions.size)
  (to - from) - (target.to - target.from)
}

pub inline fn Measure.burden(self, target: Target) -> Burden {
  claim result.amounts() == @reach().amounts(target, @elsewhere_max)

  positions = target.chromosome.positions
  (wild_from, wild_to) = (positions[@first_wild], positions[@last_wild])
  Burden {
    drag_max: drag_between(target, @start, @end),
    drag_min: (target.from - wild_from) + (wild_to - target.to),
    elsewhere_max: @elsewhere_max,
    left: if @start > 0 {
      Change { after: positions[@start - 1], before: wild_from }
    } else {
      none
    },
    right: if @end < positions.size {
      Change { after: wild_to, before: positions[@end] }
    } else {
      none
    },
  }
}

// The positions of a word's letters, and then a 0 for when it has no more bits.
type Weights = [u64; 65]

pub type Gauge {
  pub readonly layout: Layout,
  pub readonly target: read Target,
  pub readonly genome: read Genome,
  weights: List<Weights>,  // For each word of a row.
}
  claim @target.is_on(@genome)
  claim @layout.tested == @genome.tested and @layout.map == starts_of(@genome)

pub fn Gauge.new(genome: Genome, target: Target) -> Gauge {
  proved require target.is_on(genome)
  claim identical(result.genome, genome) and result.target == target

  layout = Layout(genome)
  var weights = List.filled(layout.row_words, [u64(0); 65])
  for chromosome in genome.chromosomes {
    for index, position in chromosome.positions {
      letter = chromosome.offset + index
      weights[letter / 64][letter % 64] = u64(position)
    }
  }

  Gauge { layout, target, genome, weights }
}

// Measures each of the scan's rows. They have to be recommended, which puts the target inside a
// stretch of wild segments.
pub simd fn Gauge.measure(self, edit scan: Scan) -> List<Measure> {
  proved require scan.layout == @layout
  claim scan.added == old scan.added and scan.layout == @layout and result.size == scan.rows
  claim every row in 0..scan.rows {
    if is_recommended(scan.added[row], @target) {
      result[row].reach() == reach_in(scan.strand(row), @target)
    }
  }

  simd512.enable()
  scan.find_cultivated()
  cultivated = @cultivated_bases(scan)
  List.filled_by(scan.rows, row => @measure_row(scan, row, Int(cultivated[row])))
}

inline fn Gauge.measure_row(self, scan: Scan, row: Size, cultivated: Int) -> Measure {
  spec is_scanned = scan.layout == @layout and row < scan.rows and scan.has_cultivated(row)
  claim if is_scanned and is_recommended(scan.added[row], @target) {
    result.reach() == reach_in(scan.strand(row), @target)
  }

  target = @target
  size = target.chromosome.positions.size
  wild = scan.trusted_wild()
  origin = 64 * @layout.first_word(row) + target.chromosome.offset
  start = bit_before(scan.lasts, origin, origin + target.left) + 1 - origin
  end = bit_from(scan.firsts, origin + target.right + 1, origin + size) - origin
  first_wild = bit_from(wild, origin + start, origin + size) - origin
  last_wild = bit_before(wild, origin, origin + end) - origin
  proof if is_scanned and is_recommended(scan.added[row], @target) {
    strand = scan.strand(row)
    offset = target.chromosome.offset
    reach = reach_in(strand, target)
    reach_ends_at_segments(@genome, target, strand)
    prove every i in offset..offset + size {
      is_set(scan.lasts, origin + i - offset) == strand.ends_cultivated(i)
        and is_set(scan.firsts, origin + i - offset) == strand.starts_cultivated(i)
        and is_set(wild, origin + i - offset) == strand.is_wild(i)
    }

    prove start == reach.start
    prove end == reach.end
    prove first_wild == reach.first_wild
    prove last_wild == reach.last_wild
  }

  stretch = drag_between(target, start, end) + (target.to - target.from) + 1
  Measure { start, end, first_wild, last_wild, elsewhere_max: @genome.bases - cultivated - stretch }
}

// Returns each row's bases in cultivated segments. That's the sum of their last positions, less the
// sum of their first, plus their count. A sum may wrap around, but the difference is exact.
inline fn Gauge.cultivated_bases(self, scan: Scan) -> List<u64> {
  var bases = List.filled(scan.rows, u64(0))
  var row: Size = 0, row_start = @layout.first_word(0)
  scan.each_word(scan.firsts, scan.lasts, (at, firsts, lasts) => {
    while at >= row_start + @weights.size {
      (row, row_start) = (row + 1, row_start + @weights.size)
    }

    weights = @weights[at - row_start]
    bases[row] +%= sum_of(weights, lasts) -% sum_of(weights, firsts) +% u64(lasts.count_ones())
  })

  bases
}

// A word's count of bits is hard to predict, so this takes several whether or not they're there.
inline fn sum_of(weights: Weights, word: u64) -> u64 {
  var sum: u64 = 0, left = word
  loop {
    for _ in 0..6 {
      sum +%= weights[masks.first_set_bit(left)]
      left = masks.clear_first_set_bit(left)
    }

    if left == 0 { return sum }
  }
}
