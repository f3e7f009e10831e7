// Why the nearest cultivated readings to a recommended target are the ends of segments.
part of burden

// No chromosome starts inside another, and one starts at each end of it.
pub proof fn chromosome_is_whole(genome: Genome, target: Target, strand: Strand) {
  require target.is_on(genome)
  require strand.starts == starts_of(genome), strand.letters.size == genome.tested

  spec (start, end) = (target.chromosome.offset, target.chromosome.end())
  claim strand.is_start(start) and strand.is_start(end) and end <= genome.tested
  claim every i in start + 1..end { not strand.is_start(i) }
}

// The reading before i is the nearest that isn't unknown.
proof fn before_is(strand: Strand, start: Int, i: Int) {
  require start <= i, strand.is_start(start), strand.is_of_letters()
  require every k in start + 1..i + 1 { not strand.is_start(k) }
  decreases i - start

  spec known = last_of(strand, "ABH", start, i)
  claim strand.before(i) == if known < start { '-' } else { strand.at(known) }

  if start < i { before_is(strand, start, i - 1) }
}

proof fn after_is(strand: Strand, i: Int, end: Int) {
  require i < end <= strand.letters.size, strand.is_start(end), strand.is_of_letters()
  require every k in i + 1..end { not strand.is_start(k) }
  decreases end - i

  spec known = first_of(strand, "ABH", i + 1, end)
  claim strand.after(i) == if known == end { '-' } else { strand.at(known) }

  if i + 1 < end { after_is(strand, i + 1, end) }
}

spec fn is_chromosome(strand: Strand, start: Int, end: Int) -> Bool {
  0 <= start < end <= strand.letters.size
    and strand.is_of_letters()
    and strand.is_start(start)
    and strand.is_start(end)
    and every k in start + 1..end { not strand.is_start(k) }
}

// Of two or more wild readings with no A between them, the outermost aren't lone.
proof fn outermost_are_trusted(strand: Strand, start: Int, end: Int, i: Int, j: Int) {
  require is_chromosome(strand, start, end), start <= i < j < end
  require strand.at(i) is 'B' | 'H',
    strand.at(j) is 'B' | 'H',
    every k in i..j { strand.at(k) != 'A' }

  spec from = last_of(strand, "A", start, i) + 1
  spec to = first_of(strand, "A", j + 1, end)
  spec first = first_of(strand, "BH", from, end)
  spec last = last_of(strand, "BH", start, to)
  claim start <= first <= i and j <= last < end and strand.is_wild(first) and strand.is_wild(last)
  claim every k in first..last + 1 { strand.at(k) != 'A' }

  prove from <= first <= i and j <= last < to
  before_is(strand, start, first)
  prove strand.before(first) is 'A' | '-'
  prove first_of(strand, "ABH", first + 1, end) <= j
  before_is(strand, start, last)
  after_is(strand, last, end)
  prove strand.after(last) is 'A' | '-'
}

// Wild readings that aren't lone lie on both sides of the target, with no A between them.
spec fn is_flanked(strand: Strand, target: Target, first: Int, last: Int) -> Bool {
  offset = target.chromosome.offset
  offset <= first <= offset + target.left
    and offset + target.right <= last < target.chromosome.end()
    and strand.is_wild(first)
    and strand.is_wild(last)
    and every k in first..last + 1 { strand.at(k) != 'A' }
}

proof fn recommended_is_flanked(strand: Strand, target: Target) {
  spec (start, end) = (target.chromosome.offset, target.chromosome.end())

  require is_chromosome(strand, start, end), is_recommended(strand.letters, target)

  claim any first in start..end {
    any last in start..end { is_flanked(strand, target, first, last) }
  }

  row = strand.letters[start..end]
  prove every i in 0..row.size {
    every j in i + 1..row.size {
      if wild_readings_span(row, target, i, j) {
        any first in start..end {
          any last in start..end { is_flanked(strand, target, first, last) }
        }
      }
    }
  } by {
    outermost_are_trusted(strand, start, end, start + i, start + j)
  }
}

pub spec fn is_around_target(strand: Strand, target: Target, reach: Reach) -> Bool {
  offset = target.chromosome.offset
  0 <= reach.start <= reach.first_wild <= target.left
    and target.right <= reach.last_wild < reach.end <= target.chromosome.positions.size
    and (reach.start == 0 or strand.ends_cultivated(offset + reach.start - 1))
    and (offset + reach.end == target.chromosome.end()
      or strand.starts_cultivated(offset + reach.end))
    and every k in offset + target.left..offset + target.right + 1 { strand.at(k) != 'A' }
}

pub proof fn reach_ends_at_segments(genome: Genome, target: Target, strand: Strand) {
  require target.is_on(genome), is_recommended(strand.letters, target), strand.is_of_letters()
  require strand.starts == starts_of(genome), strand.letters.size == genome.tested

  spec reach = reach_in(strand, target)
  claim is_around_target(strand, target, reach)

  (start, end) = (target.chromosome.offset, target.chromosome.end())
  trusted = strand.trusted()
  chromosome_is_whole(genome, target, strand)
  recommended_is_flanked(strand, target)
  prove every first in start..end {
    every last in start..end {
      if is_flanked(strand, target, first, last) { is_around_target(strand, target, reach) }
    }
  } by {
    prove start + reach.start <= first and last < start + reach.end
    prove start + reach.first_wild <= first and last <= start + reach.last_wild
    if reach.start > 0 { after_is(trusted, start + reach.start - 1, end) }

    if start + reach.end < end { before_is(trusted, start, start + reach.end) }
  }
}

proof fn cultivated_runs_are_segments(genome: Genome, strand: Strand, count: Int) {
  require count <= genome.tested
  decreases count
  claim bases_in_runs(genome, strand, :cultivated, count)
    == drag.cultivated_bases(genome, strand, count)

  if count > 0 { cultivated_runs_are_segments(genome, strand, count - 1) }
}
