// Measures the unwanted wild material that a recommended seedling would bring to the next cross.
import ./genome { Genome, Position }
import ./segments { Seedling }
import ./target { Target }

// The parent changes somewhere between these two known positions.
pub data Change { after: Position, before: Position }

// The drag is the wild stretch around the target, without the target itself. Amounts are in bases.
pub data Burden {
  drag_max: Int,       // If it runs right up to the cultivated readings.
  drag_min: Int,       // If it stops at its outermost wild readings.
  elsewhere_max: Int,  // All that's outside the stretch, and isn't in a cultivated segment.
  left: Change?,       // Where the stretch starts, unless no cultivated reading comes before it.
  right: Change?,
}

// The seedling has to be recommended, which puts the target inside a stretch of wild segments.
pub fn measure(genome: Genome, seedling: Seedling, target: Target) -> Burden {
  positions = target.chromosome.positions
  segments = seedling.scans[target.number].segments

  // The stretch is segments[start..end].
  before = segments.find_last_where(each => each.parent == :cultivated and each.last < target.left)
  after = segments.find_where(each => each.parent == :cultivated and each.first > target.right)
  start = if before is some(at) { at + 1 } else { 0 }
  end = after else segments.size

  wild_from = positions[segments[start].first]
  wild_to = positions[segments[end - 1].last]
  left = before.map(at => Change { after: positions[segments[at].last], before: wild_from })
  right = after.map(at => Change { after: wild_to, before: positions[segments[at].first] })

  // Nothing is known beyond the tested positions, for any seedling, so the count stops there.
  widest_from = if left is some(change) { change.after + 1 } else { positions[0] }
  widest_to = if right is some(change) { change.before - 1 } else { positions[positions.size - 1] }

  Burden {
    drag_max: (target.from - widest_from) + (widest_to - target.to),
    drag_min: (target.from - wild_from) + (wild_to - target.to),
    elsewhere_max: genome.bases
      - cultivated_bases(genome, seedling)
      - (widest_to - widest_from + 1),
    left,
    right,
  }
}

fn cultivated_bases(genome: Genome, seedling: Seedling) -> Int {
  var bases = 0
  for at, chromosome in genome.chromosomes {
    for segment in seedling.scans[at].segments {
      if segment.parent != :cultivated { continue }
      bases += chromosome.positions[segment.last] - chromosome.positions[segment.first] + 1
    }
  }

  bases
}
