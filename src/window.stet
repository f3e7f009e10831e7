// The part of each row that's listed.
import ./genome { Genome, Position }
import ./target { Region }

// It has a row's letters in start..end, which may be none. A segment that goes on past those is cut
// off at `from` or `to`. Those are no greater than the chromosome's last position, so they fit
// wherever a position does.
pub type Window {
  pub readonly start: Size,
  pub readonly end: Size,
  pub readonly from: Position,
  pub readonly to: Position,
}
  claim @start <= @end

pub inline fn Window.has(self, letter: Int) -> Bool { @start <= letter < @end }

pub inline fn Window.is_whole(self, tested: Size) -> Bool { @start == 0 and @end == tested }

// It cuts nothing off, so it has no use for `from` and `to`.
pub fn Window.whole(genome: Genome) -> Window {
  claim result.is_whole(genome.tested)

  Window { start: 0, end: genome.tested, from: 0, to: 0 }
}

// The letters before the window are those of earlier chromosomes and those before the region, and
// likewise after it.
pub spec fn Window.is_of(self, genome: Genome, region: Region) -> Bool {
  genome.chromosomes.get(region.number) is some(chromosome)
    and @from == min(region.from, chromosome.positions[chromosome.positions.size - 1])
    and @to == min(region.to, chromosome.positions[chromosome.positions.size - 1])
    and chromosome.offset <= @start
    and @end <= chromosome.end()
    and every i, position in chromosome.positions {
      (chromosome.offset + i < @start) == (position < region.from)
        and (chromosome.offset + i >= @end) == (position > region.to)
    }
}

pub fn Window.of_region(genome: Genome, region: Region) -> Window {
  require region.number < genome.chromosomes.size
  claim result.is_of(genome, region) and result.end <= genome.tested

  chromosome = genome.chromosomes[region.number]
  positions = chromosome.positions
  last = positions[positions.size - 1]
  start = positions.find_where(position => position >= region.from) else positions.size
  end = positions.find_where(position => position > region.to) else positions.size
  Window {
    start: chromosome.offset + start,
    end: chromosome.offset + end,
    from: min(region.from, last),
    to: min(region.to, last),
  }
}
