// Reads seedlings, one to a line, and scans each of their chromosomes.
import ./fields
import ./genome { Genome }
import ./segments { Scan }

// `scans` has one item for each chromosome of the map.
pub data Seedling { name: Str, row: [u8], scans: List<Scan> }

pub type Problem =
  | bad_name
  | repeated_name(Text)
  | wrong_size(found: Size, tested: Size)
  | bad_letter(index: Size)

pub fn Problem.message(self) -> Text {
  match self {
    :bad_name => "the seedling's name isn't printable UTF-8"
    :repeated_name(name) => "there's already a seedling named {name}"
    :wrong_size(found, tested) =>
      "the row has {found.with_noun("letter", "letters")}, but the map needs {tested}"
    :bad_letter(index) => "letter {index + 1} isn't A, B, H or -"
  }
}

// The names so far. If two plants shared one, the wrong one could be picked for the cross.
pub type Roster { names: Set<Text> = Set() }

pub fn Roster.new() -> Roster { Roster {} }

// Reads a line such as "plant7 AAH-HB". Returns none for a blank line.
pub fn Roster.read(edit self, genome: Genome, line: [u8]) -> Seedling? {
  // A row is only accepted if it has a letter for each tested position.
  claim if succeeds and result is some(seedling) { seedling.row.size == genome.tested }

  (word, row) = fields.cut(line)
  if word.is_empty() { return none }
  name = fields.name_of(word) else fail Problem.bad_name
  if @names.has(name) { fail Problem.repeated_name(name) }
  if row.size != genome.tested { fail Problem.wrong_size(row.size, genome.tested) }

  var scans = List<Scan>()
  for chromosome in genome.chromosomes {
    scans.push(segments.scan(chromosome.letters(row)) catch bad {
      fail Problem.bad_letter(chromosome.offset + bad.index)
    })
  }

  @names.add(name)
  Seedling { name, row, scans }
}
