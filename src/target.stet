// The region that the breeder wants from the wild parent, and its place on the map.
import ./genome { Chromosome, Genome, Position, parse_position }

pub type Target {
  pub readonly chromosome: Chromosome,
  pub readonly number: Size,  // The chromosome's index in the map.
  pub readonly from: Position,
  pub readonly to: Position,
  pub readonly left: Size,   // The index of the last tested position at or before `from`.
  pub readonly right: Size,  // The index of the first one at or after `to`.
}
  claim @from <= @to and @left <= @right < @chromosome.positions.size
  claim every i in 0..@chromosome.positions.size {
    (i <= @left) == (@chromosome.positions[i] <= @from)
      and (i >= @right) == (@chromosome.positions[i] >= @to)
  }

pub type Problem = bad_form | backward | not_in_map | untested | overlap

pub fn Problem.message(self, option: LogLine) -> LogLine {
  match self {
    :bad_form => "{option} has to be CHROMOSOME:POSITION or CHROMOSOME:FROM-TO"
    :backward => "{option} ends before it starts"
    :not_in_map => "{option} names a chromosome that isn't in the map"
    :untested => "{option} has to lie within its chromosome's tested positions"
    :overlap => "two targets overlap"
  }
}

pub spec fn Target.is_on(self, genome: Genome) -> Bool {
  genome.chromosomes.get(@number) == @chromosome
}

// Some bases of the chromosome that has this index in the map. Both ends are part of it.
pub data Region { number: Size, from: Position, to: Position } where from <= to

// Reads a region such as "chr3:1500" or "chr3:1500-1900".
pub fn parse_region(genome: Genome, text: Str) -> Region {
  claim if succeeds { result.number < genome.chromosomes.size }

  (name, some(range)) = text.cut_last(':') else fail Problem.bad_form
  (start, end) = range.cut('-')
  from = parse_position(start) else fail Problem.bad_form
  to = parse_position(end else start) else fail Problem.bad_form
  if from > to { fail Problem.backward }

  number = genome.chromosomes.find_where(each => each.name == name) else fail Problem.not_in_map
  Region { number, from, to }
}

pub fn parse(genome: Genome, text: Str) -> Target {
  claim if succeeds { result.is_on(genome) }

  Region { number, from, to } = parse_region(genome, text)
  locate(genome.chromosomes[number], number, from, to) else fail Problem.untested
}

pub spec fn Target.shares_base_with(self, other: Target) -> Bool {
  @number == other.number and max(@from, other.from) <= min(@to, other.to)
}

// Reads several targets, and keeps them in the order that they're given.
pub fn parse_all(genome: Genome, texts: [Text]) -> List<Target> {
  claim if succeeds {
    result.size == texts.size and every each in result { each.is_on(genome) }
  }

  claim if succeeds {
    every j in 0..result.size {
      every i in 0..j { not result[i].shares_base_with(result[j]) }
    }
  }

  var targets = List<Target>()
  for text in texts {
    next = parse(genome, text)
    if targets.any(
      each => each.number == next.number and each.from <= next.to and next.from <= each.to
    ) {
      fail Problem.overlap
    }

    targets.push(next)
  }

  targets
}

// Returns none unless there's a tested position on each side, since no reading could support it.
fn locate(chromosome: Chromosome, number: Size, from: Position, to: Position) -> Target? {
  require from <= to

  left = try chromosome.positions.find_last_where(position => position <= from)
  right = try chromosome.positions.find_where(position => position >= to)
  Target { chromosome, number, from, to, left, right }
}
