// The region that the breeder wants from the wild parent, and its place on the map.
import ./genome { Chromosome, Genome, Position }
import ./region { Region }

pub type Target {
  pub readonly chromosome: Chromosome,
  pub readonly number: Size,  // The chromosome's index in the map.
  pub readonly from: Position,
  pub readonly to: Position,
  pub readonly left: Size,   // The index of the last tested position at or before `from`.
  pub readonly right: Size,  // The index of the first one at or after `to`.
}
  claim @from <= @to and @left <= @right < @chromosome.positions.size
  claim every i in 0..@chromosome.positions.size {
    (i <= @left) == (@chromosome.positions[i] <= @from)
      and (i >= @right) == (@chromosome.positions[i] >= @to)
  }

pub table Problem | message: LogLine {
  untested        | "--target has to lie within its chromosome's tested positions"
  overlap         | "two targets overlap"
}

pub spec fn Target.is_on(self, genome: Genome) -> Bool {
  genome.chromosomes.get(@number) == @chromosome
}

pub fn parse(genome: Genome, text: Str) -> Target {
  claim if succeeds { result.is_on(genome) }

  Region { number, from, to } = region.parse(genome, text)
  locate(genome.chromosomes[number], number, from, to) else fail Problem.untested
}

pub spec fn Target.shares_base_with(self, other: Target) -> Bool {
  @number == other.number and max(@from, other.from) <= min(@to, other.to)
}

// Reads several targets, and keeps them in the order that they're given.
pub fn parse_all(genome: Genome, texts: [Text]) -> List<Target> {
  claim if succeeds {
    result.size == texts.size and every each in result { each.is_on(genome) }
  }

  claim if succeeds {
    every j in 0..result.size {
      every i in 0..j { not result[i].shares_base_with(result[j]) }
    }
  }

  var targets = List<Target>()
  for text in texts {
    next = parse(genome, text)
    if targets.any(
      each => each.number == next.number and each.from <= next.to and next.from <= each.to
    ) {
      fail Problem.overlap
    }

    targets.push(next)
  }

  targets
}

// Returns none unless there's a tested position on each side, since no reading could support it.
fn locate(chromosome: Chromosome, number: Size, from: Position, to: Position) -> Target? {
  require from <= to

  left = try chromosome.positions.find_last_where(position => position <= from)
  right = try chromosome.positions.find_where(position => position >= to)
  Target { chromosome, number, from, to, left, right }
}
