// How much wild material a recommended seedling has, by the plain scan. Only claims use this.
import ../genome { Genome }
import ../target { Target }
import ./strand { Strand, starts_of }

// Indexes on the target's chromosome. The letters in start..end lie between the nearest cultivated
// readings on each side of the target, and the other two are the outermost wild readings there.
// Lone letters don't count as readings.
pub spec data Reach { start: Int, end: Int, first_wild: Int, last_wild: Int }

pub spec fn reach_in(strand: Strand, target: Target) -> Reach {
  offset = target.chromosome.offset
  trusted = strand.trusted()
  start = last_of(trusted, "A", offset, offset + target.left) + 1
  end = first_of(trusted, "A", offset + target.right + 1, target.chromosome.end())
  Reach {
    start: start - offset,
    end: end - offset,
    first_wild: first_of(trusted, "BH", start, end) - offset,
    last_wild: last_of(trusted, "BH", start, end) - offset,
  }
}

// The first of these letters in start..end, or `end` if there's none.
pub spec fn first_of(strand: Strand, letters: [u8], start: Int, end: Int) -> Int {
  decreases end - start
  claim min(start, end) <= result <= end and (result == end or letters.has(strand.at(result)))
  claim every i in start..result { not letters.has(strand.at(i)) }

  if start >= end { return end }
  if letters.has(strand.at(start)) { start } else { first_of(strand, letters, start + 1, end) }
}

// The last of them, or start - 1 if there's none.
pub spec fn last_of(strand: Strand, letters: [u8], start: Int, end: Int) -> Int {
  decreases end - start
  claim start - 1 <= result < max(start, end) and (result < start or letters.has(strand.at(result)))
  claim every i in result + 1..end { not letters.has(strand.at(i)) }

  if start >= end { return start - 1 }
  if letters.has(strand.at(end - 1)) { end - 1 } else { last_of(strand, letters, start, end - 1) }
}

pub spec fn position_at(target: Target, i: Int) -> Int { target.chromosome.positions.get(i) else 0 }

// The wild stretch may run from just after one cultivated reading to just before the other. With
// none on a side, it stops at the outermost tested position.
pub spec fn widest_drag(target: Target, start: Int, end: Int) -> Int {
  size = target.chromosome.positions.size
  from = if start > 0 { position_at(target, start - 1) + 1 } else { position_at(target, 0) }
  to = if end < size { position_at(target, end) - 1 } else { position_at(target, size - 1) }
  (target.from - from) + (to - target.to)
}

// What the table gives for a recommended seedling. A change is the two positions that it's between.
pub spec data Amounts {
  drag_max: Int,
  drag_min: Int,
  elsewhere_max: Int,
  left: (Int, Int)?,
  right: (Int, Int)?,
}

pub spec fn Reach.amounts(self, target: Target, elsewhere_max: Int) -> Amounts {
  (wild_from, wild_to) = (position_at(target, @first_wild), position_at(target, @last_wild))
  has_right = @end < target.chromosome.positions.size
  Amounts {
    drag_max: widest_drag(target, @start, @end),
    drag_min: (target.from - wild_from) + (wild_to - target.to),
    elsewhere_max,
    left: if @start > 0 { (position_at(target, @start - 1), wild_from) } else { none },
    right: if has_right { (wild_to, position_at(target, @end)) } else { none },
  }
}

// The bases between the letter before i and i are in a cultivated segment.
pub spec fn is_in_cultivated(strand: Strand, i: Int) -> Bool {
  trusted = strand.trusted()
  trusted.before(i) == 'A'
    and (trusted.at(i) == 'A' or (trusted.at(i) == '-' and trusted.after(i) == 'A'))
}

// How many bases are in cultivated segments, as far as the first `count` letters.
pub spec fn cultivated_bases(genome: Genome, strand: Strand, count: Int) -> Int {
  require count <= genome.tested
  decreases count

  if count <= 0 { return 0 }
  i = count - 1
  cultivated_bases(genome, strand, i)
    + if is_in_cultivated(strand, i) { genome.steps[i] } else { Int(strand.starts_cultivated(i)) }
}

// `letters` is a whole row.
pub spec fn amounts_of(genome: Genome, target: Target, letters: [u8]) -> Amounts {
  strand = Strand { letters, starts: starts_of(genome) }
  reach = reach_in(strand, target)
  around_target = widest_drag(target, reach.start, reach.end) + (target.to - target.from + 1)
  reach.amounts(
    target,
    genome.bases - cultivated_bases(genome, strand, genome.tested) - around_target,
  )
}
