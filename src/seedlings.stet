// Reads seedlings, one to a line.
//
// A file is read in *pieces* of whole lines, which don't depend on each other. Each piece fills a
// Roll. A Register then takes the rolls in order, to count the lines and refuse a repeated name.
import masks
import ./blocks
import ./fields
import ./names { Entrants, Names, Roster }

// Where a seedling's name and letters are, in the text that's being read.
pub data Seedling { name_start: Size, name_end: Size, row_start: Size }

pub type Problem =
  | bad_name
  | repeated_name(Text)
  | wrong_size(found: Size, tested: Size)
  | bad_letter(index: Size)

pub fn Problem.message(self) -> Text {
  match self {
    :bad_name => "the seedling's name isn't printable UTF-8"
    :repeated_name(name) => "there's already a seedling named {name}"
    :wrong_size(found, tested) =>
      "the row has {found.with_noun("letter", "letters")}, but the map needs {tested}"
    :bad_letter(index) => "letter {index + 1} isn't A, B, H or -"
  }
}

// What one piece has apart from letters, up to its first bad line.
pub type Roll {
  names: Names = Names(),  // They include the bad line's, if it's printable.
  accepted: Size = 0,
  blanks: List<Size> = [],   // For each blank line, how many seedlings come before it.
  problem: Problem? = none,  // What's wrong with the line after the last seedling.
}

pub fn Roll.new() -> Roll { Roll {} }

// Reads more of the piece's lines, such as "plant7 AAH-HB", and passes each seedling to `accept`.
//
// Checking the letters costs as much as scanning them, so `accept` does both at once. If the first
// `tested` bytes of the row aren't all letters, it has to return false and keep nothing.
pub inline fn Roll.read(edit self, text: [u8], tested: Size, accept: fn(Seedling) -> Bool) {
  if @problem is not none { return }
  var at: Size = 0, is_usual = true
  while at < text.size {
    line = (if is_usual { usual_line(text, at, tested) } else { none })
      else @any_line(text, at, tested)
      else return

    seedling = line.seedling
    if seedling.name_start < seedling.name_end {
      if not accept(seedling) {
        if not is_usual { panic("the letters of an unusual line have been checked") }
        is_usual = false
        continue
      }

      @names.add(text[seedling.name_start..seedling.name_end])
      @accepted += 1
    }

    at = line.end
    is_usual = true
  }
}

// The name is empty if the line is blank. `end` is where the next line starts.
type Line { seedling: Seedling, end: Size }

// Guesses that a line has an ASCII name, one space or tab, and then the right number of letters.
// If those do turn out to be letters, the line can't have ended any sooner.
inline fn usual_line(text: [u8], at: Size, tested: Size) -> Line? {
  require at < text.size

  name_end = at + masks.first_set_bit(blocks.mask_at(text, at, byte => byte -% '!' > '~' - '!'))
  row_end = name_end + 1 + tested
  if name_end == at or row_end >= text.size or text[name_end] is not ' ' | '\t' { return none }

  seedling = Seedling { name_start: at, name_end, row_start: name_end + 1 }
  if text[row_end] == '\n' { return Line { seedling, end: row_end + 1 } }
  if text[row_end] != '\r' or text.get(row_end + 1) != '\n' { return none }
  Line { seedling, end: row_end + 2 }
}

// Reads a line of any shape, and checks all of it. Returns none if it's bad.
fn Roll.any_line(edit self, text: [u8], at: Size, tested: Size) -> Line? {
  require at < text.size

  (whole, rest) = text[at..].cut('\n')
  line = if rest is none { whole } else { whole.strip_suffix("\r") else whole }
  (word, row) = fields.cut(line)
  if word.is_empty() {
    @blanks.push(@accepted)
  } else if problem_in(word, row, tested) is some(problem) {
    if problem is not :bad_name { @names.add(word) }
    @problem = problem
    return none
  }

  name_start = at + line.skip(0, fields.blank)
  name_end = name_start + word.size
  row_start = at + line.skip(name_end - at, fields.blank)
  Line {
    seedling: Seedling { name_start, name_end, row_start },
    end: text.size - (rest?.size else 0),
  }
}

const letter_set = ascii_set("ABH-")

fn problem_in(word: [u8], row: [u8], tested: Size) -> Problem? {
  // A row is only accepted if it has a letter for each tested position.
  claim if result is none { row.size == tested }

  if fields.name_of(word) is none { return :bad_name }
  if row.size != tested { return :wrong_size(row.size, tested) }
  index = row.skip(0, letter_set)
  if index < row.size { :bad_letter(index) } else { none }
}

// A roll that has all of its piece.
pub type ClosedRoll {
  entrants: Entrants,
  pub readonly accepted: Size,
  blanks: List<Size>,
  problem: Problem?,
}

// The seed has to be the register's.
pub fn Roll.close(take self, seed: u64) -> ClosedRoll {
  Roll { names, accepted, blanks, problem } = take self
  ClosedRoll { entrants: Entrants(names, seed), accepted, blanks, problem }
}

// A file's first bad line. `accepted` counts the seedlings of its piece that come before it.
pub data BadLine { number: Int, problem: Problem, accepted: Size }

pub type Register { pub readonly roster: Roster, lines: Int = 0 }

pub fn Register.new(seed: u64, expected: Size) -> Register {
  Register { roster: Roster(seed, expected) }
}

// Adds the next piece's roll, or returns its first bad line.
pub fn Register.add(edit self, take roll: ClosedRoll) -> BadLine? {
  ClosedRoll { entrants, accepted, blanks, problem } = take roll
  if @roster.add(entrants) is some((index, name)) {
    return @bad_line(blanks, index, :repeated_name(name.utf8_lossy()))
  }

  if problem is some(found) { return @bad_line(blanks, accepted, found) }
  @lines += accepted + blanks.size
  none
}

fn Register.bad_line(self, blanks: [Size], accepted: Size, take problem: Problem) -> BadLine {
  number = @lines + accepted + blanks.count(before => before <= accepted) + 1
  BadLine { number, problem, accepted }
}
