// Measures the unwanted wild material that a recommended seedling would bring to the next cross.
import cpu/simd512
import ./blocks { bit_before, bit_from, is_set }
import ./gauge { Gauge, bases_in_runs }
import ./genome { Genome, Position }
import ./rules/drag { Amounts, Reach, amounts_of, first_of, last_of, reach_in, widest_drag }
import ./rules/strand { Strand, starts_of }
import ./scan { Scan }
import ./target { Target }
import ./verdict { is_recommended, wild_readings_span }

part proofs/burden

// The parent changes somewhere between these two known positions.
pub data Change { after: Position, before: Position }

// The drag is the wild stretch around the target, without the target itself. Amounts are in bases.
pub data Burden {
  drag_max: Int,       // If it runs right up to the cultivated readings.
  drag_min: Int,       // If it stops at its outermost wild readings.
  elsewhere_max: Int,  // All that's outside the stretch, and isn't in a cultivated segment.
  left: Change?,       // Where the stretch starts, unless no cultivated reading comes before it.
  right: Change?,
}

pub spec fn Burden.amounts(self) -> Amounts {
  Amounts {
    drag_max: @drag_max,
    drag_min: @drag_min,
    elsewhere_max: @elsewhere_max,
    left: if @left is some(change) { (Int(change.after), Int(change.before)) } else { none },
    right: if @right is some(change) { (Int(change.after), Int(change.before)) } else { none },
  }
}

// A burden in fewer bits. The first four are indexes on the target's chromosome.
pub data Measure {
  start: Size,  // The letters in start..end lie between the cultivated segments on each side.
  end: Size,
  first_wild: Size,
  last_wild: Size,
  elsewhere_max: Int,
}

pub spec fn Measure.reach(self) -> Reach {
  Reach { start: @start, end: @end, first_wild: @first_wild, last_wild: @last_wild }
}

pub spec fn Measure.amounts(self, target: Target) -> Amounts {
  @reach().amounts(target, @elsewhere_max)
}

pub spec fn Measure.is_within(self, index: Int, bases: Int) -> Bool {
  @start <= index
    and @end <= index
    and @first_wild <= index
    and @last_wild <= index
    and @elsewhere_max <= bases
}

// Returns the drag if the letters in start..end may all be wild. Nothing is known beyond the tested
// positions, for any seedling, so the count stops there.
pub inline fn drag_between(target: Target, start: Size, end: Size) -> Int {
  claim result == widest_drag(target, start, end)
  claim result <= widest_drag(target, 0, target.chromosome.positions.size)

  positions = target.chromosome.positions
  from = positions[max(start - 1, 0)] + Int(start > 0)
  to = positions[min(end, positions.size - 1)] - Int(end < positions.size)
  (to - from) - (target.to - target.from)
}

pub inline fn Measure.burden(self, target: Target) -> Burden {
  claim result.amounts() == @amounts(target)

  positions = target.chromosome.positions
  (wild_from, wild_to) = (positions[@first_wild], positions[@last_wild])
  Burden {
    drag_max: drag_between(target, @start, @end),
    drag_min: (target.from - wild_from) + (wild_to - target.to),
    elsewhere_max: @elsewhere_max,
    left: if @start > 0 {
      Change { after: positions[@start - 1], before: wild_from }
    } else {
      none
    },
    right: if @end < positions.size {
      Change { after: wild_to, before: positions[@end] }
    } else {
      none
    },
  }
}

// Measures each of the scan's rows. They have to be recommended, which puts the target inside a
// stretch of wild segments.
pub simd fn measure(gauge: Gauge, target: Target, edit scan: Scan) -> List<Measure> {
  proved require scan.layout == gauge.layout and target.is_on(gauge.genome)
  claim scan.added == old scan.added and scan.layout == gauge.layout and result.size == scan.rows
  claim every each in result {
    each.is_within(target.chromosome.positions.size, gauge.genome.bases)
  }

  claim every row in 0..scan.rows {
    if is_recommended(scan.added[row], target) {
      result[row].amounts(target) == amounts_of(gauge.genome, target, scan.added[row])
    }
  }

  simd512.enable()
  scan.find_lones()
  cultivated = gauge.measure_runs(edit scan, :cultivated)
  prove every row in 0..scan.rows {
    cultivated[row] == drag.cultivated_bases(gauge.genome, scan.strand(row), gauge.genome.tested)
  } by {
    cultivated_runs_are_segments(gauge.genome, scan.strand(row), gauge.genome.tested)
  }

  List.filled_by(scan.rows, row => measure_row(gauge, target, scan, row, Int(cultivated[row])))
}

inline fn measure_row(
  gauge: Gauge,
  target: Target,
  scan: Scan,
  row: Size,
  cultivated: Int,
) -> Measure {
  proved require target.is_on(gauge.genome)
  spec is_scanned =
    scan.layout == gauge.layout and row < scan.rows and scan.has_runs(row, :cultivated)
  claim if is_scanned and is_recommended(scan.added[row], target) {
    result.reach() == reach_in(scan.strand(row), target)
  }

  claim if cultivated >= 0 {
    result.is_within(target.chromosome.positions.size, gauge.genome.bases)
  }

  claim result.elsewhere_max
    == gauge.genome.bases
      - cultivated
      - widest_drag(target, result.start, result.end)
      - (target.to - target.from + 1)

  size = target.chromosome.positions.size
  wild = scan.trusted_wild()
  origin = 64 * gauge.layout.first_word(row) + target.chromosome.offset
  (start, end) = between_cultivated(target, scan, row)
  first_wild = bit_from(wild, origin + start, origin + size) - origin
  last_wild = bit_before(wild, origin, origin + end) - origin
  proof if is_scanned and is_recommended(scan.added[row], target) {
    strand = scan.strand(row)
    offset = target.chromosome.offset
    reach = reach_in(strand, target)
    reach_ends_at_segments(gauge.genome, target, strand)
    prove every i in offset..offset + size {
      is_set(wild, origin + i - offset) == strand.is_wild(i)
    }

    prove first_wild == reach.first_wild
    prove last_wild == reach.last_wild
  }

  stretch = drag_between(target, start, end) + (target.to - target.from) + 1
  Measure {
    start,
    end,
    first_wild,
    last_wild,
    elsewhere_max: gauge.genome.bases - cultivated - stretch,
  }
}

// Returns the range of letters, on the target's chromosome, between the cultivated segments on each
// side of it.
pub inline fn between_cultivated(target: Target, scan: Scan, row: Size) -> (Int, Int) {
  spec is_scanned = row < scan.rows
    and scan.has_runs(row, :cultivated)
    and target.chromosome.end() <= scan.layout.tested
  claim 0 <= result.0 <= target.left and target.right < result.1 <= target.chromosome.positions.size
  claim if is_scanned
      and is_around_target(scan.strand(row), target, reach_in(scan.strand(row), target)) {
    reach = reach_in(scan.strand(row), target)
    result == (reach.start, reach.end)
  }

  origin = 64 * scan.layout.first_word(row) + target.chromosome.offset
  size = target.chromosome.positions.size
  start = bit_before(scan.lasts, origin, origin + target.left) + 1 - origin
  end = bit_from(scan.firsts, origin + target.right + 1, origin + size) - origin

  (start, end)
}
