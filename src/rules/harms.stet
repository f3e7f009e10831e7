// What must never happen to a breeder. These are about the plain definitions, which the program is
// proved to follow, so they'd catch a mistake in those.
import ../burden { chromosome_is_whole, reach_ends_at_segments }
import ../criteria { Side }
import ../genome { Genome }
import ../target { Target }
import ../verdict { is_recommended }
import ./choice { Wishes, percentages, room_around }
import ./copies { copies_at, copies_before, copies_of, copies_up_to }
import ./drag { amounts_of, position_at, reach_in }
import ./file { Plant }
import ./rank_table { best, entries_of, entry_of, ranked }
import ./strand { Strand, starts_of }

// No line is made up, or has another plant's name or amounts.
pub proof fn only_recommended_are_ranked(
  genome: Genome,
  target: Target,
  plants: [Plant],
  top: Int?,
) {
  claim every entry in best(entries_of(genome, target, plants), top) {
    any plant in plants {
      is_recommended(plant.letters, target)
        and entry.name == plant.name
        and entry.amounts == amounts_of(genome, target, plant.letters)
    }
  }

  entries = entries_of(genome, target, plants)
  prove every entry in best(entries, top) { entries.has(entry) }
}

// A recommended plant is only left out if the top is full, and none there has more drag.
pub proof fn no_better_plant_is_left_out(
  genome: Genome,
  target: Target,
  plants: [Plant],
  top: Int?,
  plant: Plant,
) {
  require plants.has(plant), is_recommended(plant.letters, target), top is none or (top else 0) > 0

  spec table = best(entries_of(genome, target, plants), top)
  spec own = entry_of(genome, target, plant)
  claim table.has(own)
    or (table.size == top
      and every entry in table { entry.amounts.drag_max <= own.amounts.drag_max })

  entries = entries_of(genome, target, plants)
  prove entries.has(own)
}

// The worst case is never understated: it runs up to a cultivated reading that isn't lone, or to
// the outermost tested position, and has no such reading inside. And each change in the table is
// between such a reading and a wild one, with no other between them.
pub proof fn drag_rests_on_readings(genome: Genome, target: Target, letters: [u8]) {
  spec strand = Strand { letters, starts: starts_of(genome) }

  require target.is_on(genome), letters.size == genome.tested, strand.is_of_letters()
  require is_recommended(letters, target)

  spec amounts = amounts_of(genome, target, letters)
  spec positions = target.chromosome.positions
  spec low = if amounts.left is some(change) { change.0 + 1 } else { Int(positions[0]) }
  spec high = if amounts.right is some(change) {
    change.1 - 1
  } else {
    Int(positions[positions.size - 1])
  }

  claim low <= target.from and target.to <= high
  claim 0 <= amounts.drag_min <= amounts.drag_max == (high - low) - (target.to - target.from)
  claim every i in 0..positions.size {
    if low <= positions[i] <= high { strand.trusted().at(target.chromosome.offset + i) != 'A' }
  }

  claim if amounts.left is some(change) { is_change(strand, target, change, "A", "BH") }
  claim if amounts.right is some(change) { is_change(strand, target, change, "BH", "A") }

  reach = reach_in(strand, target)
  chromosome_is_whole(genome, target, strand)
  reach_ends_at_segments(genome, target, strand)
  prove every j in 0..positions.size {
    every i in 0..j { positions[i] < positions[j] }
  }

  offset = target.chromosome.offset
  prove every i in offset + reach.start..offset + reach.end { strand.trusted().at(i) != 'A' }
  prove reach.start == 0 or are_next(strand, target, reach.start - 1, reach.first_wild, "A", "BH")
  prove reach.end == positions.size
    or are_next(strand, target, reach.last_wild, reach.end, "BH", "A")
}

// The next two go by the letters as given, and not by what's called lone. In both, the indexes are
// on the target's chromosome.
spec fn are_neighbors(target: Target, letters: [u8], i: Int, j: Int) -> Bool {
  0 <= i < j < target.chromosome.positions.size
    and every k in i + 1..j { letter_at(target, letters, k) == '-' }
}

spec fn letter_at(target: Target, letters: [u8], i: Int) -> u8 {
  letters.get(target.chromosome.offset + i) else '-'
}

// Rule 4: a single A with wild readings on both sides never ends a plant's drag.
pub proof fn stray_never_ends_drag(
  genome: Genome,
  target: Target,
  letters: [u8],
  left: Int,
  stray: Int,
  right: Int,
) {
  spec strand = Strand { letters, starts: starts_of(genome) }

  require target.is_on(genome), letters.size == genome.tested, strand.is_of_letters()
  require are_neighbors(target, letters, left, stray), are_neighbors(target, letters, stray, right)
  require letter_at(target, letters, stray) == 'A'
  require letter_at(target, letters, left) is 'B' | 'H',
    letter_at(target, letters, right) is 'B' | 'H'

  spec amounts = amounts_of(genome, target, letters)
  claim if amounts.left is some(change) { change.0 != position_at(target, stray) }
  claim if amounts.right is some(change) { change.1 != position_at(target, stray) }

  offset = target.chromosome.offset
  stray_makes_no_segment(strand, offset + left, offset + stray, offset + right)
  positions = target.chromosome.positions
  prove every j in 0..positions.size {
    every i in 0..j { positions[i] < positions[j] }
  }
}

// Nor does it make a segment, or start or end one. `left` and `right` are its nearest readings.
pub proof fn stray_makes_no_segment(strand: Strand, left: Int, stray: Int, right: Int) {
  require 0 <= left < stray < right < strand.letters.size
  require every i in left + 1..right + 1 { not strand.is_start(i) }
  require every i in left + 1..right {
    strand.at(i) == if i == stray { 'A' } else { '-' }
  }

  require strand.at(left) is 'B' | 'H', strand.at(right) is 'B' | 'H'
  claim strand.is_lone(stray) and not strand.is_member(stray) and not strand.starts_stretch(stray)

  strand.looks_back_past(left + 1, stray)
  strand.looks_on_past(stray, right - 1)
}

// A real cultivated stretch isn't taken for errors: the drag never runs over two As in a row.
pub proof fn two_in_a_row_end_drag(genome: Genome, target: Target, letters: [u8], i: Int, j: Int) {
  spec strand = Strand { letters, starts: starts_of(genome) }

  require target.is_on(genome), letters.size == genome.tested, strand.is_of_letters()
  require is_recommended(letters, target), are_neighbors(target, letters, i, j)
  require letter_at(target, letters, i) == 'A', letter_at(target, letters, j) == 'A'

  spec amounts = amounts_of(genome, target, letters)
  claim (amounts.left is some(change) and position_at(target, j) <= change.0)
    or (amounts.right is some(change) and change.1 <= position_at(target, i))

  offset = target.chromosome.offset
  strand.looks_back_past(offset + i + 1, offset + j)
  strand.looks_on_past(offset + i, offset + j - 1)
  prove strand.trusted().at(offset + i) == 'A' and strand.trusted().at(offset + j) == 'A'
  reach = reach_in(strand, target)
  prove j < reach.start or reach.end <= i
  positions = target.chromosome.positions
  prove every b in 0..positions.size {
    every a in 0..b { positions[a] < positions[b] }
  }
}

spec fn is_change(
  strand: Strand,
  target: Target,
  change: (Int, Int),
  from: [u8],
  to: [u8],
) -> Bool {
  any i in 0..target.chromosome.positions.size {
    any j in i + 1..target.chromosome.positions.size {
      change == (position_at(target, i), position_at(target, j))
        and are_next(strand, target, i, j, from, to)
    }
  }
}

spec fn are_next(strand: Strand, target: Target, i: Int, j: Int, from: [u8], to: [u8]) -> Bool {
  (trusted, offset) = (strand.trusted(), target.chromosome.offset)
  from.has(trusted.at(offset + i))
    and to.has(trusted.at(offset + j))
    and every k in offset + i + 1..offset + j { trusted.at(k) == '-' }
}

// Nothing says that the wild stretch around a target ends before this base: it's within the tested
// positions, and neither another target nor a cultivated reading that isn't lone is in the way.
spec fn may_be_dragged(wishes: Wishes, letters: [u8], own: Target, base: Int) -> Bool {
  trusted = Strand { letters, starts: starts_of(wishes.genome) }.trusted()
  positions = own.chromosome.positions
  (low, high) = (min(base, own.from), max(base, own.to))
  positions[0] <= base <= positions[positions.size - 1]
    and (every i in 0..positions.size {
      if low <= positions[i] <= high { trusted.at(own.chromosome.offset + i) != 'A' }
    })
    and every other in wishes.targets { is_out_of_the_way(other, own, base) }
}

spec fn is_out_of_the_way(other: Target, own: Target, base: Int) -> Bool {
  other == own
    or other.number != own.number
    or other.to < min(base, own.from)
    or max(base, own.to) < other.from
}

// Rule 7: known readings support each of a selected plant's targets, and its drag meets the limits
// wherever it really ends.
pub proof fn selected_meets_the_limits(
  wishes: Wishes,
  letters: [u8],
  own: Target,
  low: Int,
  high: Int,
) {
  require wishes.status(letters) == :selected, wishes.targets.has(own)
  claim is_recommended(letters, own)

  spec (left, right) = (own.from - low, high - own.to)
  claim if may_be_dragged(wishes, letters, own, low)
      and may_be_dragged(wishes, letters, own, high) {
    (if wishes.limits.both_sides is some(limit) { left <= limit and right <= limit })
      and (if wishes.limits.either_side is some(limit) { left <= limit or right <= limit })
  }

  if may_be_dragged(wishes, letters, own, low) { drag_covers(wishes, letters, own, low) }
  if may_be_dragged(wishes, letters, own, high) { drag_covers(wishes, letters, own, high) }
}

// Neither side is understated.
proof fn drag_covers(wishes: Wishes, letters: [u8], own: Target, base: Int) {
  require may_be_dragged(wishes, letters, own, base)

  spec drag = wishes.drag(letters, own)
  claim own.from - drag.0 <= base <= own.to + drag.1

  room_covers(own, wishes.targets, base)
}

proof fn room_covers(own: Target, targets: [Target], base: Int) {
  require position_at(own, 0) <= base <= position_at(own, own.chromosome.positions.size - 1)
  require every other in targets { is_out_of_the_way(other, own, base) }
  decreases targets.size

  spec room = room_around(own, targets)
  claim own.from - room.0 <= base <= own.to + room.1

  if targets.size > 0 { room_covers(own, targets[..targets.size - 1], base) }
}

// Nothing is seen to end the wild stretch between a target and this base, which may lie beyond the
// tested positions: no cultivated reading that isn't lone, and no target that isn't recommended.
spec fn may_reach(wishes: Wishes, letters: [u8], own: Target, base: Int) -> Bool {
  trusted = Strand { letters, starts: starts_of(wishes.genome) }.trusted()
  positions = own.chromosome.positions
  (every i in 0..positions.size {
    if base <= positions[i] < own.from or own.to < positions[i] <= base {
      trusted.at(own.chromosome.offset + i) != 'A'
    }
  })
    and every other in wishes.targets {
      if other.number == own.number
          and (base <= other.to < own.from or own.to < other.from <= base) {
        is_recommended(letters, other)
      }
    }
}

// The base is among the tested positions, and is in a target or within the limit of one.
spec fn is_tolerated(wishes: Wishes, own: Target, base: Int, limit: Int) -> Bool {
  position_at(own, 0) <= base <= position_at(own, own.chromosome.positions.size - 1)
    and any other in wishes.targets {
      other.number == own.number and other.from - limit <= base <= other.to + limit
    }
}

// Rule 7: unless a plant is turned down, its wild stretch is seen to end in each direction that a
// limit calls for. It does so before the map ends, and before it gets too far from the targets.
pub proof fn drag_is_seen_to_end(wishes: Wishes, letters: [u8], own: Target, low: Int, high: Int) {
  require every each in wishes.targets { each.is_on(wishes.genome) }
  require wishes.status(letters) is :selected | :unclear
  require wishes.targets.has(own), is_recommended(letters, own)
  require low <= own.from, may_reach(wishes, letters, own, low)
  require own.to <= high, may_reach(wishes, letters, own, high)

  claim if wishes.limits.both_sides is some(limit) {
    is_tolerated(wishes, own, low, limit) and is_tolerated(wishes, own, high, limit)
  }

  claim if wishes.limits.either_side is some(limit) {
    is_tolerated(wishes, own, low, limit) or is_tolerated(wishes, own, high, limit)
  }

  if wishes.limits.both_sides is some(limit) {
    side_is_seen_to_end(wishes, letters, own, :left, limit, low)
    side_is_seen_to_end(wishes, letters, own, :right, limit, high)
  }

  if wishes.limits.either_side is some(limit) {
    side_is_seen_to_end(wishes, letters, own, :left, limit, low)
    side_is_seen_to_end(wishes, letters, own, :right, limit, high)
  }
}

proof fn side_is_seen_to_end(
  wishes: Wishes,
  letters: [u8],
  own: Target,
  side: Side,
  limit: Int,
  base: Int,
) {
  require every each in wishes.targets { each.is_on(wishes.genome) }
  require wishes.targets.has(own), may_reach(wishes, letters, own, base), limit >= 0
  require if side == :left { base <= own.to } else { own.from <= base }
  decreases if side == :left { own.from } else { Int.max_value() - own.to }
  claim if wishes.meets(letters, own, side, limit) { is_tolerated(wishes, own, base, limit) }

  if not wishes.meets(letters, own, side, limit) { return }
  stop = wishes.stop(letters, own, side)
  if (if side == :left { stop < base } else { base < stop }) { return }

  // The base lies past this side's drag, so that stops at a recommended target. Go on from there.
  prove not wishes.ends_at_cultivated(letters, own, side)
  at = choice.target_at(wishes.targets, own, side, stop) else return
  next = wishes.targets[at]
  side_is_seen_to_end(wishes, letters, next, side, limit, base)
}

// `truth` has the cultivated copies of each base, in a list for each letter. That starts just after
// the letter before, and ends at its own position.
spec fn is_allowed(genome: Genome, strand: Strand, truth: [[Int]]) -> Bool {
  truth.size <= genome.tested and every i in 0..truth.size {
    truth[i].size == genome.steps[i] and every k in 0..truth[i].size {
      allowed = if k + 1 == truth[i].size { copies_at(strand, i) } else { copies_before(strand, i) }
      allowed.least <= truth[i][k] <= allowed.most
    }
  }
}

// Rule 8: whatever each base really has, the true share lies between the two that are printed.
pub proof fn shares_enclose_the_truth(genome: Genome, letters: [u8], truth: [[Int]]) {
  spec strand = Strand { letters, starts: starts_of(genome) }

  require genome.bases > 0, truth.size == genome.tested, is_allowed(genome, strand, truth)

  spec copies = copies_of(genome, letters)
  spec printed = percentages(copies.least, copies.most, genome.bases)
  claim printed.0 * 2 * genome.bases
    <= 10_000 * truth.sum(bases => bases.sum())
    <= printed.1 * 2 * genome.bases

  totals_enclose_the_truth(genome, strand, truth, truth.size)
}

proof fn totals_enclose_the_truth(genome: Genome, strand: Strand, truth: [[Int]], count: Int) {
  require is_allowed(genome, strand, truth), 0 <= count <= truth.size
  decreases count

  spec copies = copies_up_to(genome, strand, count)
  claim copies.least <= truth[..count].sum(bases => bases.sum()) <= copies.most

  if count == 0 { return }
  totals_enclose_the_truth(genome, strand, truth, count - 1)
  (bases, each) = (truth[count - 1], copies_before(strand, count - 1))
  sum_is_between(bases[..bases.size - 1], each.least, each.most)
}

proof fn sum_is_between(numbers: [Int], low: Int, high: Int) {
  require every number in numbers { low <= number <= high }
  claim numbers.size * low <= numbers.sum() <= numbers.size * high
}
