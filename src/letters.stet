// The four letters that a seedling's row is written in.

pub const cultivated: u8 = 'A'
pub const wild: u8 = 'B'
pub const both: u8 = 'H'
pub const unknown: u8 = '-'

// Where the two copies of a stretch of chromosome came from.
pub type Parent = cultivated | wild | both

// Returns none unless the letter is a known reading.
pub fn parent_of(letter: u8) -> Parent? {
  if letter == cultivated { return :cultivated }
  if letter == wild { return :wild }
  if letter == both { :both } else { none }
}

expect parent_of('A') == :cultivated
expect parent_of('B') == :wild
expect parent_of('H') == :both
expect parent_of('-') is none
