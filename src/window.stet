// The part of each row that's listed.
import ./genome { Genome, Position }
import ./region { Region }

// It has a row's letters in start..end, which may be none. Only a region's window has `from` and
// `to`, where a segment that goes on past those letters is cut off. They're no greater than the
// chromosome's last position, so they fit wherever a position does.
pub type Window {
  pub readonly start: Size,
  pub readonly end: Size,
  pub readonly from: Position? = none,
  pub readonly to: Position? = none,
}
  claim @start <= @end

pub inline fn Window.has(self, letter: Int) -> Bool { @start <= letter < @end }

pub inline fn Window.is_whole(self, tested: Size) -> Bool { @start == 0 and @end == tested }

// Returns where a segment that starts at this letter is cut off, or none if it keeps its start.
pub inline fn Window.cut_from(self, first: Int) -> Position? {
  if first < @start { @from } else { none }
}

// The same for the end of a segment that ends at this letter.
pub inline fn Window.cut_to(self, last: Int) -> Position? {
  if last >= @end { @to } else { none }
}

pub fn Window.whole(genome: Genome) -> Window {
  claim result.is_whole(genome.tested)

  Window { start: 0, end: genome.tested }
}

// The letters before the window are those of earlier chromosomes and those before the region, and
// likewise after it.
pub spec fn Window.is_of(self, genome: Genome, region: Region) -> Bool {
  genome.chromosomes.get(region.number) is some(chromosome)
    and @from == min(region.from, chromosome.positions[chromosome.positions.size - 1])
    and @to == min(region.to, chromosome.positions[chromosome.positions.size - 1])
    and chromosome.offset <= @start
    and @end <= chromosome.end()
    and every i, position in chromosome.positions {
      (chromosome.offset + i < @start) == (position < region.from)
        and (chromosome.offset + i >= @end) == (position > region.to)
    }
}

pub fn Window.of_region(genome: Genome, region: Region) -> Window {
  require region.number < genome.chromosomes.size
  claim result.is_of(genome, region) and result.end <= genome.tested

  chromosome = genome.chromosomes[region.number]
  positions = chromosome.positions
  last = positions[positions.size - 1]
  start = positions.find_where(position => position >= region.from) else positions.size
  end = positions.find_where(position => position > region.to) else positions.size
  Window {
    start: chromosome.offset + start,
    end: chromosome.offset + end,
    from: min(region.from, last),
    to: min(region.to, last),
  }
}
