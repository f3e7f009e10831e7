// What must never happen to a breeder. These are about the plain definitions, which the program is
// proved to follow, so they'd catch a mistake in those.
import ../burden { chromosome_is_whole, reach_ends_at_segments }
import ../genome { Genome }
import ../target { Target }
import ../verdict { is_recommended }
import ./drag { amounts_of, position_at, reach_in }
import ./file { Plant }
import ./order { best, entries_of, entry_of, ranked }
import ./strand { Strand, starts_of }

// No line is made up, or has another plant's name or amounts.
pub proof fn only_recommended_are_ranked(
  genome: Genome,
  target: Target,
  plants: [Plant],
  top: Int?,
) {
  claim every entry in best(entries_of(genome, target, plants), top) {
    any plant in plants {
      is_recommended(plant.letters, target)
        and entry.name == plant.name
        and entry.amounts == amounts_of(genome, target, plant.letters)
    }
  }

  entries = entries_of(genome, target, plants)
  prove every entry in best(entries, top) { entries.has(entry) }
  prove every entry in entries {
    any plant in plants {
      is_recommended(plant.letters, target) and entry == entry_of(genome, target, plant)
    }
  }
}

// A recommended plant is only left out if the top is full, and none there has more drag.
pub proof fn no_better_plant_is_left_out(
  genome: Genome,
  target: Target,
  plants: [Plant],
  top: Int?,
  plant: Plant,
) {
  require plants.has(plant), is_recommended(plant.letters, target), top is none or (top else 0) > 0

  spec table = best(entries_of(genome, target, plants), top)
  spec own = entry_of(genome, target, plant)
  claim table.has(own)
    or (table.size == top
      and every entry in table { entry.amounts.drag_max <= own.amounts.drag_max })

  entries = entries_of(genome, target, plants)
  prove entries.has(own)
}

// The worst case is never understated: it runs up to a cultivated reading that isn't lone, or to
// the outermost tested position, and has no such reading inside. And each change in the table is
// between such a reading and a wild one, with no other between them.
pub proof fn drag_rests_on_readings(genome: Genome, target: Target, letters: [u8]) {
  spec strand = Strand { letters, starts: starts_of(genome) }

  require target.is_on(genome), letters.size == genome.tested, strand.is_of_letters()
  require is_recommended(letters, target)

  spec amounts = amounts_of(genome, target, letters)
  spec positions = target.chromosome.positions
  spec low = if amounts.left is some(change) { change.0 + 1 } else { Int(positions[0]) }
  spec high = if amounts.right is some(change) {
    change.1 - 1
  } else {
    Int(positions[positions.size - 1])
  }

  claim low <= target.from and target.to <= high
  claim 0 <= amounts.drag_min <= amounts.drag_max == (high - low) - (target.to - target.from)
  claim every i in 0..positions.size {
    if low <= positions[i] <= high { strand.trusted().at(target.chromosome.offset + i) != 'A' }
  }

  claim if amounts.left is some(change) { is_change(strand, target, change, "A", "BH") }
  claim if amounts.right is some(change) { is_change(strand, target, change, "BH", "A") }

  reach = reach_in(strand, target)
  chromosome_is_whole(genome, target, strand)
  reach_ends_at_segments(genome, target, strand)
  prove every j in 0..positions.size {
    every i in 0..j { positions[i] < positions[j] }
  }

  offset = target.chromosome.offset
  prove every i in offset + reach.start..offset + reach.end { strand.trusted().at(i) != 'A' }
  prove reach.start == 0 or are_next(strand, target, reach.start - 1, reach.first_wild, "A", "BH")
  prove reach.end == positions.size
    or are_next(strand, target, reach.last_wild, reach.end, "BH", "A")
}

spec fn is_change(
  strand: Strand,
  target: Target,
  change: (Int, Int),
  from: [u8],
  to: [u8],
) -> Bool {
  any i in 0..target.chromosome.positions.size {
    any j in i + 1..target.chromosome.positions.size {
      change == (position_at(target, i), position_at(target, j))
        and are_next(strand, target, i, j, from, to)
    }
  }
}

spec fn are_next(strand: Strand, target: Target, i: Int, j: Int, from: [u8], to: [u8]) -> Bool {
  (trusted, offset) = (strand.trusted(), target.chromosome.offset)
  from.has(trusted.at(offset + i))
    and to.has(trusted.at(offset + j))
    and every k in offset + i + 1..offset + j { trusted.at(k) == '-' }
}
