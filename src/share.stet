// Bounds how much of a seedling's genome is cultivated.
import ./gauge { Gauge, bases_in_runs }
import ./genome { Genome }
import ./rules/choice
import ./rules/copies { copies_of, copies_up_to }
import ./rules/strand { Strand, starts_of }
import ./scan { Scan }

part proofs/share

// The fewest and the most cultivated copies that the segments allow. Each base has two copies, so
// on the widest maps these don't fit in an Int.
pub data Share { least: u64, most: u64 }

// Measures each of the scan's rows, and leaves the scan with their cultivated segments.
//
// A base has one cultivated copy for sure in a run of A and H, and a second in a run of A alone.
// In the same way, it lacks one for sure in a run of B and H, and both in a run of B alone.
pub fn measure(gauge: Gauge, edit scan: Scan) -> List<Share> {
  proved require scan.layout == gauge.layout
  claim scan.added == old scan.added and scan.layout == gauge.layout and result.size == scan.rows
  claim every row in 0..scan.rows { scan.has_runs(row, :cultivated) }
  claim every row in 0..scan.rows {
    copies = copies_of(gauge.genome, scan.added[row])
    result[row].least == copies.least and result[row].most == copies.most
  } by {
    runs_count_copies(gauge.genome, scan.strand(row), gauge.genome.tested)
  }

  scan.find_lones()
  lacks_one = gauge.measure_runs(edit scan, :wild)
  lacks_both = gauge.measure_runs(edit scan, :all_wild)
  has_one = gauge.measure_runs(edit scan, :any_cultivated)
  has_both = gauge.measure_runs(edit scan, :cultivated)
  all = 2 * u64(gauge.genome.bases)
  List.filled_by(scan.rows, row => Share {
    least: has_one[row] + has_both[row],
    most: all - lacks_one[row] - lacks_both[row],
  })
}

// The share in hundredths of a percent, rounded outward.
pub inline fn Share.percentages(self, bases: Int) -> (Int, Int) {
  require bases > 0

  // They enclose the exact share, and no closer ones do.
  claim result.0 * 2 * bases <= 10_000 * @least < (result.0 + 1) * 2 * bases
  claim (result.1 - 1) * 2 * bases < 10_000 * @most <= result.1 * 2 * bases
  claim result == choice.percentages(@least, @most, bases)

  all = 2 * i128(bases)
  (Int(10_000 * i128(@least) / all), Int((10_000 * i128(@most) + all - 1) / all))
}
