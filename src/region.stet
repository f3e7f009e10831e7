// A part of one chromosome, as `--region` and `--target` give it.
import ./genome { Genome, Position, parse_position }

// Some bases of the chromosome that has this index in the map. Both ends are part of it.
pub data Region { number: Size, from: Position, to: Position } where from <= to

pub type Problem = bad_form | backward | not_in_map

pub fn Problem.message(self, option: LogLine) -> LogLine {
  match self {
    :bad_form => "{option} has to be CHROMOSOME:POSITION or CHROMOSOME:FROM-TO"
    :backward => "{option} ends before it starts"
    :not_in_map => "{option} names a chromosome that isn't in the map"
  }
}

// Reads a region such as "chr3:1500" or "chr3:1500-1900".
pub fn parse(genome: Genome, text: Str) -> Region {
  claim if succeeds { result.number < genome.chromosomes.size }

  (name, some(range)) = text.cut_last(':') else fail Problem.bad_form
  (start, end) = range.cut('-')
  from = parse_position(start) else fail Problem.bad_form
  to = parse_position(end else start) else fail Problem.bad_form
  if from > to { fail Problem.backward }

  number = genome.chromosomes.find_where(each => each.name == name) else fail Problem.not_in_map
  Region { number, from, to }
}
