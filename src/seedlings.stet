// Reads seedlings, one to a line.
//
// A file is read in *pieces* of whole lines, which don't depend on each other. Each piece fills a
// Roll. A Register then takes the rolls in order, to count the lines and refuse a repeated name.
import masks
import ./blocks
import ./fields
import ./letters { is_letter, starts_with_letters }
import ./names { Entrants, Names, Roster }
import ./rules/file { Contents, Plant, is_printable, line_at, next_line, plant_on }

part proofs/seedlings

// Where a seedling's name and letters are, in the text that's being read.
pub data Seedling { name_start: Size, name_end: Size, row_start: Size }

pub spec fn Seedling.is_in(self, text: [u8], tested: Int) -> Bool {
  @name_start < @name_end <= text.size and 0 <= tested <= text.size - @row_start
}

// A record ends a name with a 0, so the name can't have one.
pub spec fn Seedling.is_named(self, text: [u8]) -> Bool {
  @name_start < @name_end <= text.size and not text[@name_start..@name_end].has(0)
}

pub spec fn Seedling.has_letters(self, text: [u8], tested: Int) -> Bool {
  @is_in(text, tested) and starts_with_letters(text[@row_start..], tested)
}

pub spec fn Seedling.plant(self, text: [u8], tested: Int) -> Plant {
  require @is_in(text, tested)

  Plant { name: text[@name_start..@name_end], letters: text[@row_start..@row_start + tested] }
}

pub type Problem =
  | bad_name
  | repeated_name(Text)
  | wrong_size(found: Size, tested: Size)
  | bad_letter(index: Size)

pub fn Problem.message(self) -> Text {
  match self {
    :bad_name => "the seedling's name has an invisible character, or isn't UTF-8"
    :repeated_name(name) => "there's already a seedling named {name}"
    :wrong_size(found, tested) =>
      "the row has {found.with_noun("letter", "letters")}, but the map needs {tested}"
    :bad_letter(index) => "letter {index + 1} isn't A, B, H or -"
  }
}

// What one piece has apart from letters, up to its first bad line.
pub type Roll {
  pub readonly tested: Size,  // How many letters a row needs.
  names: Names = Names(),     // They include the bad line's, if it's printable.
  accepted: Size = 0,
  blanks: List<Size> = [],   // For each blank line, how many seedlings come before it.
  problem: Problem? = none,  // What's wrong with the line after the last seedling.
  pub readonly plants: ProofOnly<List<Plant>> = proof_only([]),
}
  claim @accepted == @plants.size
  // Every row that's accepted has a letter for each tested position.
  claim every plant in @plants { plant.fits(@tested) }

pub fn Roll.new(tested: Size) -> Roll {
  claim result.tested == tested
    and result.contents() == Contents { plants: [], has_bad_line: false }

  Roll { tested }
}

pub spec fn Roll.contents(self) -> Contents {
  Contents { plants: @plants, has_bad_line: @problem is not none }
}

// What the roll should have once it has read the text from `at` on.
pub spec fn Roll.outcome(self, text: [u8], at: Int) -> Contents {
  require 0 <= at

  @contents().read_on(text, at, @tested)
}

// Moves `at` to the next line that has a seedling, such as "plant7 AAH-HB". Returns none at the end
// of the text, or at a bad line.
//
// Checking the letters costs as much as scanning them, so the caller does both at once. It then
// calls `accept` if the row starts with `tested` letters, and otherwise `refuse`.
pub inline fn Roll.next(edit self, text: [u8], edit at: Size) -> Line? {
  claim @plants == old @plants and @tested == old @tested
  claim @outcome(text, at) == (old self).outcome(text, old at)
  claim if result is some(line) {
    not @contents().has_bad_line and line.is_at(text, at, @tested)
  } else {
    @contents() == @outcome(text, at)
  }

  while at < text.size and @problem is none {
    // Passing over a blank line changes nothing that's still to be read.
    invariant @outcome(text, at) == (old self).outcome(text, old at)

    line = usual_line(text, at, @tested) else @any_line(text, at) else return none
    if line.seedling.name_start < line.seedling.name_end { return line }
    at = line.end
  }

  none
}

// Adds the line's seedling, and moves `at` past it.
pub inline fn Roll.accept(edit self, text: [u8], edit at: Size, line: Line) {
  proved require not @contents().has_bad_line and line.is_at(text, at, @tested)
  proved require line.seedling.has_letters(text, @tested)
  claim line.seedling.is_named(text) by {
    printable_has_no_zero(line.seedling.plant(text, @tested).name)
  }

  claim @plants == old @plants + [line.seedling.plant(text, @tested)] and @tested == old @tested
  claim @outcome(text, at) == (old self).outcome(text, old at)

  @names.add(text[line.seedling.name_start..line.seedling.name_end])
  @accepted += 1
  @plants = proof_only(@plants + [line.seedling.plant(text, @tested)])
  at = line.end
}

// Notes what's wrong with the line, after which `next` finds no more.
pub fn Roll.refuse(edit self, text: [u8], at: Size) {
  require at < text.size
  proved require is_bad(plant_on(line_at(text, at)), @tested)
  claim @plants == old @plants and @tested == old @tested and @contents().has_bad_line
  claim @outcome(text, at) == (old self).outcome(text, at)

  _ = @any_line(text, at)
}

// The name is empty if the line is blank. `end` is where the next line starts.
pub type Line { pub readonly seedling: Seedling, end: Size }

// This is the line that starts at `at` if its row turns out to be letters, and otherwise that's
// bad.
pub spec fn Line.is_at(self, text: [u8], at: Int, tested: Int) -> Bool {
  0 <= at < text.size
    and @seedling.is_in(text, tested)
    and if @seedling.has_letters(text, tested) {
      plant_on(line_at(text, at)) == @seedling.plant(text, tested)
        and @seedling.plant(text, tested).fits(tested)
        and @end == next_line(text, at)
    } else {
      is_bad(plant_on(line_at(text, at)), tested)
    }
}

spec fn is_bad(plant: Plant, tested: Int) -> Bool {
  not plant.name.is_empty() and not plant.fits(tested)
}

// Guesses that a line has an ASCII name, one space or tab, and then the right number of letters.
// If those do turn out to be letters, the line can't have ended any sooner.
inline fn usual_line(text: [u8], at: Size, tested: Size) -> Line? {
  require at < text.size
  claim if result is some(line) { line.is_at(text, at, tested) }

  name_end = at + masks.first_set_bit(blocks.mask_at(text, at, byte => byte -% '!' > '~' - '!'))
  row_end = name_end + 1 + tested
  if name_end == at or row_end >= text.size or text[name_end] is not ' ' | '\t' { return none }

  seedling = Seedling { name_start: at, name_end, row_start: name_end + 1 }
  proof usual_line_is_right(text, seedling, tested)
  if text[row_end] == '\n' { return Line { seedling, end: row_end + 1 } }
  if text[row_end] != '\r' or text.get(row_end + 1) != '\n' { return none }
  Line { seedling, end: row_end + 2 }
}

// Reads a line of any shape, and checks all of it. Returns none if it's bad.
fn Roll.any_line(edit self, text: [u8], at: Size) -> Line? {
  require at < text.size
  spec plant = plant_on(line_at(text, at))
  claim @plants == old @plants and @tested == old @tested
  claim if result is some(line) {
    @problem == old @problem
      and if plant.name.is_empty() {
        line.seedling.name_start == line.seedling.name_end and line.end == next_line(text, at)
      } else {
        line.is_at(text, at, @tested) and line.seedling.has_letters(text, @tested)
      }
  } else {
    @problem is not none and is_bad(plant, @tested)
  }

  end = at + text[at..].find_or_end('\n')
  line = text[at..end - Int(at < end < text.size and text[end - 1] == '\r')]
  name_start = line.skip(0, fields.blank)
  name_end = name_start + line[name_start..].find_in_or_end(fields.blank)
  row_start = line.skip(name_end, fields.blank)
  (name, row) = (line[name_start..name_end], line[row_start..].trim_end_chars(fields.blank))
  if name.is_empty() {
    @blanks.push(@accepted)
  } else if problem_in(name, row, @tested) is some(problem) {
    if problem is not :bad_name { @names.add(name) }
    @problem = problem
    return none
  }

  Line {
    seedling: Seedling {
      name_start: at + name_start,
      name_end: at + name_end,
      row_start: at + row_start,
    },
    end: min(end + 1, text.size),
  }
}

const letter_set = ascii_set("ABH-")

fn problem_in(word: [u8], row: [u8], tested: Size) -> Problem? {
  // A row is only accepted if it has a letter for each tested position.
  claim if result is none { row.size == tested }
  claim (result is none) == Plant { name: word, letters: row }.fits(tested)

  // What a message says about a row is true of it.
  claim if result is some(:wrong_size(found, needed)) {
    found == row.size and starts_with_letters(row, found) and found != needed and needed == tested
  }

  claim if result is some(:bad_letter(at)) {
    at < row.size and starts_with_letters(row, at) and not is_letter(row[at])
  }

  if fields.name_of(word) is none { return :bad_name }
  index = row.skip(0, letter_set)
  if index < row.size { return :bad_letter(index) }
  if row.size != tested { :wrong_size(row.size, tested) } else { none }
}

// A roll that has all of its piece.
pub type ClosedRoll {
  entrants: Entrants,
  pub readonly accepted: Size,
  blanks: List<Size>,
  problem: Problem?,
}

// The seed has to be the register's.
pub fn Roll.close(take self, seed: u64) -> ClosedRoll {
  claim result.accepted == old @plants.size and result.problem == old @problem

  Roll { names, accepted, blanks, problem, .. } = take self
  ClosedRoll { entrants: Entrants(names, seed), accepted, blanks, problem }
}

// A file's first bad line. `accepted` counts the seedlings of its piece that come before it.
pub data BadLine { number: Int, problem: Problem, accepted: Size }

pub type Register { pub readonly roster: Roster, lines: Int = 0 }

pub fn Register.new(seed: u64, expected: Size) -> Register {
  Register { roster: Roster(seed, expected) }
}

// Adds the next piece's roll, or returns its first bad line.
pub fn Register.add(edit self, take roll: ClosedRoll) -> BadLine? {
  // A piece stops at a bad line, so to pass over one would lose the seedlings after it too.
  claim if (old roll).problem is not none { result is not none }

  ClosedRoll { entrants, accepted, blanks, problem } = take roll
  if @roster.add(entrants) is some((index, name)) {
    return @bad_line(blanks, index, :repeated_name(name.utf8_lossy()))
  }

  if problem is some(found) { return @bad_line(blanks, accepted, found) }
  @lines += accepted + blanks.size
  none
}

fn Register.bad_line(self, blanks: [Size], accepted: Size, take problem: Problem) -> BadLine {
  number = @lines + accepted + blanks.count(before => before <= accepted) + 1
  BadLine { number, problem, accepted }
}
