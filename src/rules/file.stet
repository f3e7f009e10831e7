// What a file of seedlings says, read one line at a time. Only claims use this.
import unicode
import ../fields { blank }
import ../letters { is_letter }

pub spec data Plant { name: [u8], letters: [u8] }

// The plants before the first bad line, and whether there is one.
pub spec data Contents { plants: [Plant], has_bad_line: Bool }

// A row has a letter for each tested position, and nothing else.
pub spec fn Plant.fits(self, tested: Int) -> Bool {
  is_printable(@name) and @letters.size == tested and every letter in @letters { is_letter(letter) }
}

// Every character of a name can be seen, so none can tell apart two names that look the same.
pub spec fn is_printable(name: [u8]) -> Bool {
  name.size <= Size.max_items() and name.utf8() is some(text) and every char in text.chars {
    not char.is_unsafe_to_print() and not char.is_space() and not unicode.is_default_ignorable(char)
  }
}

// Reads on from the line that starts at `at`, after some lines that have been read.
pub spec fn Contents.read_on(self, text: [u8], at: Int, tested: Int) -> Contents {
  require 0 <= at
  decreases text.size - at
  claim @plants.is_prefix_of(result.plants)
  claim every i in @plants.size..result.plants.size { result.plants[i].fits(tested) }

  if @has_bad_line or at >= text.size { return self }
  plant = plant_on(line_at(text, at))
  if plant.name.is_empty() { return @read_on(text, next_line(text, at), tested) }
  if not plant.fits(tested) { return Contents { plants: @plants, has_bad_line: true } }
  @with_plant(plant).read_on(text, next_line(text, at), tested)
}

pub spec fn Contents.with_plant(self, plant: Plant) -> Contents {
  Contents { plants: @plants + [plant], has_bad_line: @has_bad_line }
}

// Leaves out the line's ending, which is LF or CR LF.
pub spec fn line_at(text: [u8], at: Int) -> [u8] {
  require 0 <= at <= text.size

  end = at + text[at..].find_or_end('\n')
  if at < end < text.size and text[end - 1] == '\r' { text[at..end - 1] } else { text[at..end] }
}

pub spec fn next_line(text: [u8], at: Int) -> Int {
  require 0 <= at < text.size
  claim at < result <= text.size

  min(at + text[at..].find_or_end('\n') + 1, text.size)
}

// The name is a line's first word, and the letters are all the rest.
pub spec fn plant_on(line: [u8]) -> Plant {
  start = line.skip(0, blank)
  end = line.skip_out(start, blank)
  Plant { name: line[start..end], letters: line[line.skip(end, blank)..].trim_end_chars(blank) }
}
