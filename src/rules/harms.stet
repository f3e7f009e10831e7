// What must never happen to a breeder. These are about the plain definitions, which the program is
// proved to follow, so they'd catch a mistake in those.
import ../burden { chromosome_is_whole, reach_ends_at_segments }
import ../genome { Genome }
import ../target { Target }
import ../verdict { is_recommended }
import ./drag { amounts_of, position_at, reach_in }
import ./file { Plant }
import ./order { best, entries_of, entry_of, ranked }
import ./strand { Strand, starts_of }

// No line is made up, or has another plant's name or amounts.
pub proof fn only_recommended_are_ranked(
  genome: Genome,
  target: Target,
  plants: [Plant],
  top: Int?,
) {
  claim every entry in best(entries_of(genome, target, plants), top) {
    any plant in plants {
      is_recommended(plant.letters, target)
        and entry.name == plant.name
        and entry.amounts == amounts_of(genome, target, plant.letters)
    }
  }

  entries = entries_of(genome, target, plants)
  prove every entry in best(entries, top) { entries.has(entry) }
}

// A recommended plant is only left out if the top is full, and none there has more drag.
pub proof fn no_better_plant_is_left_out(
  genome: Genome,
  target: Target,
  plants: [Plant],
  top: Int?,
  plant: Plant,
) {
  require plants.has(plant), is_recommended(plant.letters, target), top is none or (top else 0) > 0

  spec table = best(entries_of(genome, target, plants), top)
  spec own = entry_of(genome, target, plant)
  claim table.has(own)
    or (table.size == top
      and every entry in table { entry.amounts.drag_max <= own.amounts.drag_max })

  entries = entries_of(genome, target, plants)
  prove entries.has(own)
}

// The worst case is never understated: it runs up to a cultivated reading that isn't lone, or to
// the outermost tested position, and has no such reading inside. And each change in the table is
// between such a reading and a wild one, with no other between them.
pub proof fn drag_rests_on_readings(genome: Genome, target: Target, letters: [u8]) {
  spec strand = Strand { letters, starts: starts_of(genome) }

  require target.is_on(genome), letters.size == genome.tested, strand.is_of_letters()
  require is_recommended(letters, target)

  spec amounts = amounts_of(genome, target, letters)
  spec positions = target.chromosome.positions
  spec low = if amounts.left is some(change) { change.0 + 1 } else { Int(positions[0]) }
  spec high = if amounts.right is some(change) {
    change.1 - 1
  } else {
    Int(positions[positions.size - 1])
  }

  claim low <= target.from and target.to <= high
  claim 0 <= amounts.drag_min <= amounts.drag_max == (high - low) - (target.to - target.from)
  claim every i in 0..positions.size {
    if low <= positions[i] <= high { strand.trusted().at(target.chromosome.offset + i) != 'A' }
  }

  claim if amounts.left is some(change) { is_change(strand, target, change, "A", "BH") }
  claim if amounts.right is some(change) { is_change(strand, target, change, "BH", "A") }

  reach = reach_in(strand, target)
  chromosome_is_whole(genome, target, strand)
  reach_ends_at_segments(genome, target, strand)
  prove every j in 0..positions.size {
    every i in 0..j { positions[i] < positions[j] }
  }

  offset = target.chromosome.offset
  prove every i in offset + reach.start..offset + reach.end { strand.trusted().at(i) != 'A' }
  prove reach.start == 0 or are_next(strand, target, reach.start - 1, reach.first_wild, "A", "BH")
  prove reach.end == positions.size
    or are_next(strand, target, reach.last_wild, reach.end, "BH", "A")
}

// The next two go by the letters as given, and not by what's called lone. In both, the indexes are
// on the target's chromosome.
spec fn are_neighbors(target: Target, letters: [u8], i: Int, j: Int) -> Bool {
  0 <= i < j < target.chromosome.positions.size
    and every k in i + 1..j { letter_at(target, letters, k) == '-' }
}

spec fn letter_at(target: Target, letters: [u8], i: Int) -> u8 {
  letters.get(target.chromosome.offset + i) else '-'
}

// Rule 7: a single A with wild readings on both sides never ends a plant's drag.
pub proof fn stray_never_ends_drag(
  genome: Genome,
  target: Target,
  letters: [u8],
  left: Int,
  stray: Int,
  right: Int,
) {
  spec strand = Strand { letters, starts: starts_of(genome) }

  require target.is_on(genome), letters.size == genome.tested, strand.is_of_letters()
  require are_neighbors(target, letters, left, stray), are_neighbors(target, letters, stray, right)
  require letter_at(target, letters, stray) == 'A'
  require letter_at(target, letters, left) is 'B' | 'H',
    letter_at(target, letters, right) is 'B' | 'H'

  spec amounts = amounts_of(genome, target, letters)
  claim if amounts.left is some(change) { change.0 != position_at(target, stray) }
  claim if amounts.right is some(change) { change.1 != position_at(target, stray) }

  offset = target.chromosome.offset
  stray_makes_no_segment(strand, offset + left, offset + stray, offset + right)
  positions = target.chromosome.positions
  prove every j in 0..positions.size {
    every i in 0..j { positions[i] < positions[j] }
  }
}

// Nor does it make a segment, or start or end one. `left` and `right` are its nearest readings.
pub proof fn stray_makes_no_segment(strand: Strand, left: Int, stray: Int, right: Int) {
  require 0 <= left < stray < right < strand.letters.size
  require every i in left + 1..right + 1 { not strand.is_start(i) }
  require every i in left + 1..right {
    strand.at(i) == if i == stray { 'A' } else { '-' }
  }

  require strand.at(left) is 'B' | 'H', strand.at(right) is 'B' | 'H'
  claim strand.is_lone(stray) and not strand.is_member(stray) and not strand.starts_stretch(stray)

  strand.looks_back_past(left + 1, stray)
  strand.looks_on_past(stray, right - 1)
}

// A real cultivated stretch isn't taken for errors: the drag never runs over two As in a row.
pub proof fn two_in_a_row_end_drag(genome: Genome, target: Target, letters: [u8], i: Int, j: Int) {
  spec strand = Strand { letters, starts: starts_of(genome) }

  require target.is_on(genome), letters.size == genome.tested, strand.is_of_letters()
  require is_recommended(letters, target), are_neighbors(target, letters, i, j)
  require letter_at(target, letters, i) == 'A', letter_at(target, letters, j) == 'A'

  spec amounts = amounts_of(genome, target, letters)
  claim (amounts.left is some(change) and position_at(target, j) <= change.0)
    or (amounts.right is some(change) and change.1 <= position_at(target, i))

  offset = target.chromosome.offset
  strand.looks_back_past(offset + i + 1, offset + j)
  strand.looks_on_past(offset + i, offset + j - 1)
  prove strand.trusted().at(offset + i) == 'A' and strand.trusted().at(offset + j) == 'A'
  reach = reach_in(strand, target)
  prove j < reach.start or reach.end <= i
  positions = target.chromosome.positions
  prove every b in 0..positions.size {
    every a in 0..b { positions[a] < positions[b] }
  }
}

spec fn is_change(
  strand: Strand,
  target: Target,
  change: (Int, Int),
  from: [u8],
  to: [u8],
) -> Bool {
  any i in 0..target.chromosome.positions.size {
    any j in i + 1..target.chromosome.positions.size {
      change == (position_at(target, i), position_at(target, j))
        and are_next(strand, target, i, j, from, to)
    }
  }
}

spec fn are_next(strand: Strand, target: Target, i: Int, j: Int, from: [u8], to: [u8]) -> Bool {
  (trusted, offset) = (strand.trusted(), target.chromosome.offset)
  from.has(trusted.at(offset + i))
    and to.has(trusted.at(offset + j))
    and every k in offset + i + 1..offset + j { trusted.at(k) == '-' }
}
