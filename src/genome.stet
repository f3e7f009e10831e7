// The map of tested positions, which says what each letter of a row stands for.
import ./fields

// A place on a chromosome, in bases.
pub type Position = Int where it >= 0

pub type Chromosome {
  pub readonly name: Text,
  pub readonly positions: List<Position>,
  pub readonly offset: Size,  // How many letters of a row come before this chromosome's.
}
  claim @positions.size > 0
  claim every i in 1..@positions.size { @positions[i - 1] < @positions[i] }

pub spec fn Chromosome.end(self) -> Int { @offset + @positions.size }

// Returns this chromosome's part of a whole row.
pub fn Chromosome.letters(self, row: [u8]) -> [u8] {
  require @offset + @positions.size <= row.size

  row[@offset..@offset + @positions.size]
}

pub type Genome {
  pub readonly chromosomes: List<Chromosome> = [],
  pub readonly tested: Size = 0,  // How many letters a row has.
  pub readonly bases: Int = 0,    // From each chromosome's first position to its last, inclusive.
  names: Set<Text> = Set(),
  pub readonly positions: ProofOnly<List<Int>> = proof_only([]),  // For each letter of a row.
  pub readonly steps: ProofOnly<List<Int>> = proof_only([]),      // How many bases each one adds.
}
  claim @positions.size == @steps.size == @tested and @bases == @steps.sum()
  claim every chromosome in @chromosomes { chromosome.end() <= @tested }
  claim every chromosome in @chromosomes {
    every i in 0..chromosome.positions.size {
      @positions[chromosome.offset + i] == chromosome.positions[i]
    }
  }
  claim every i in 0..@tested {
    @steps[i] >= 1
      and @positions[i] >= 0
      and @steps[i]
        == if i == 0 or @chromosomes.any(each => each.offset == i) {
          1
        } else {
          @positions[i] - @positions[i - 1]
        }
  }
  // The chromosomes share out a row's letters, in order.
  claim every n in 0..@chromosomes.size {
    @chromosomes[n].offset == if n == 0 { 0 } else { @chromosomes[n - 1].end() }
  }
  claim @tested == if @chromosomes.last() is some(last) { last.end() } else { 0 }
  claim every n in 0..@chromosomes.size {
    every m in 0..n { @chromosomes[m].end() <= @chromosomes[n].offset }
  }

pub table Problem | message: Str {
  bad_line        | "expected a chromosome and a position, which is a whole number of bases"
  bad_name        | "the chromosome's name has an invisible character, or isn't UTF-8"
  not_rising      | "the position isn't above the one before it"
  scattered       | "a chromosome's positions have to be listed together"
  too_long        | "the map spans more bases than can be counted"
}

pub fn Genome.new() -> Genome { Genome {} }

pub fn parse_position(digits: [u8]) -> Position? { Position.of(try digits.parse_digits(10)) }

// Adds a line of the map, such as "chr1 1500". A blank line adds nothing.
pub fn Genome.add_line(edit self, line: [u8]) {
  (word, digits) = fields.cut(line)
  if word.is_empty() { return }
  position = parse_position(digits) else fail Problem.bad_line

  if @chromosomes.last() is some(last) and last.name.bytes == word {
    @extend_last(position)
  } else {
    @start_chromosome(fields.name_of(word) else fail Problem.bad_name, position)
  }
}

fn Genome.start_chromosome(edit self, name: Str, position: Position) {
  if @names.has(name) { fail Problem.scattered }
  @bases = @bases.checked_add(1) else fail Problem.too_long
  @names.add(name)
  @chromosomes.push(Chromosome { name, positions: [position], offset: @tested })
  (@positions, @steps) = (proof_only(@positions + [position]), proof_only(@steps + [1]))
  @tested += 1
}

fn Genome.extend_last(edit self, position: Position) {
  require @chromosomes.size > 0

  edit positions = @chromosomes[@chromosomes.size - 1].positions
  previous = positions[positions.size - 1]
  if position <= previous { fail Problem.not_rising }
  @bases = @bases.checked_add(position - previous) else fail Problem.too_long
  positions.push(position)
  @positions = proof_only(@positions + [position])
  @steps = proof_only(@steps + [position - previous])
  @tested += 1
}
