// Measures the unwanted wild material that a recommended seedling would bring to the next cross.
import masks
import cpu/simd512
import ./blocks { bit_before, bit_from }
import ./genome { Genome, Position }
import ./scan { Layout, Scan }
import ./target { Target }

// The parent changes somewhere between these two known positions.
pub data Change { after: Position, before: Position }

// The drag is the wild stretch around the target, without the target itself. Amounts are in bases.
pub data Burden {
  drag_max: Int,       // If it runs right up to the cultivated readings.
  drag_min: Int,       // If it stops at its outermost wild readings.
  elsewhere_max: Int,  // All that's outside the stretch, and isn't in a cultivated segment.
  left: Change?,       // Where the stretch starts, unless no cultivated reading comes before it.
  right: Change?,
}

// A burden in fewer bits. The first four are indexes on the target's chromosome.
pub data Measure {
  start: Size,  // The letters in start..end lie between the cultivated segments on each side.
  end: Size,
  first_wild: Size,
  last_wild: Size,
  elsewhere_max: Int,
}

// Returns the drag if the letters in start..end may all be wild. Nothing is known beyond the tested
// positions, for any seedling, so the count stops there.
pub inline fn drag_between(target: Target, start: Size, end: Size) -> Int {
  positions = target.chromosome.positions
  from = positions[max(start - 1, 0)] + Int(start > 0)
  to = positions[min(end, positions.size - 1)] - Int(end < positions.size)
  (to - from) - (target.to - target.from)
}

pub inline fn Measure.burden(self, target: Target) -> Burden {
  positions = target.chromosome.positions
  (wild_from, wild_to) = (positions[@first_wild], positions[@last_wild])
  Burden {
    drag_max: drag_between(target, @start, @end),
    drag_min: (target.from - wild_from) + (wild_to - target.to),
    elsewhere_max: @elsewhere_max,
    left: if @start > 0 {
      Change { after: positions[@start - 1], before: wild_from }
    } else {
      none
    },
    right: if @end < positions.size {
      Change { after: wild_to, before: positions[@end] }
    } else {
      none
    },
  }
}

// The positions of a word's letters, and then a 0 for when it has no more bits.
type Weights = [u64; 65]

pub type Gauge {
  pub readonly layout: Layout,
  pub readonly target: read Target,
  bases: Int,
  weights: List<Weights>,  // For each word of a row.
}

pub fn Gauge.new(genome: Genome, target: Target) -> Gauge {
  layout = Layout(genome)
  var weights = List.filled(layout.row_words, [u64(0); 65])
  for chromosome in genome.chromosomes {
    for index, position in chromosome.positions {
      letter = chromosome.offset + index
      weights[letter / 64][letter % 64] = u64(position)
    }
  }

  Gauge { layout, target, bases: genome.bases, weights }
}

// Measures each of the scan's rows. They have to be recommended, which puts the target inside a
// stretch of wild segments.
pub simd fn Gauge.measure(self, edit scan: Scan) -> List<Measure> {
  simd512.enable()
  scan.find_cultivated()
  cultivated = @cultivated_bases(scan)
  target = @target
  size = target.chromosome.positions.size
  (firsts, lasts, wild) = (scan.firsts[..], scan.lasts[..], scan.trusted_wild())
  List.filled_by(scan.rows, row => {
    origin = 64 * @layout.first_word(row) + target.chromosome.offset
    start = bit_before(lasts, origin, origin + target.left) + 1 - origin
    end = bit_from(firsts, origin + target.right + 1, origin + size) - origin
    stretch = drag_between(target, start, end) + (target.to - target.from) + 1
    Measure {
      start,
      end,
      first_wild: bit_from(wild, origin + start, origin + size) - origin,
      last_wild: bit_before(wild, origin, origin + end) - origin,
      elsewhere_max: @bases - Int(cultivated[row]) - stretch,
    }
  })
}

// Returns each row's bases in cultivated segments. That's the sum of their last positions, less the
// sum of their first, plus their count. A sum may wrap around, but the difference is exact.
inline fn Gauge.cultivated_bases(self, scan: Scan) -> List<u64> {
  var bases = List.filled(scan.rows, u64(0))
  var row: Size = 0, row_start = @layout.first_word(0)
  scan.each_word(scan.firsts, scan.lasts, (at, firsts, lasts) => {
    while at >= row_start + @weights.size {
      (row, row_start) = (row + 1, row_start + @weights.size)
    }

    weights = @weights[at - row_start]
    bases[row] +%= sum_of(weights, lasts) -% sum_of(weights, firsts) +% u64(lasts.count_ones())
  })

  bases
}

// A word's count of bits is hard to predict, so this takes several whether or not they're there.
inline fn sum_of(weights: Weights, word: u64) -> u64 {
  var sum: u64 = 0, left = word
  loop {
    for _ in 0..6 {
      sum +%= weights[masks.first_set_bit(left)]
      left = masks.clear_first_set_bit(left)
    }

    if left == 0 { return sum }
  }
}
