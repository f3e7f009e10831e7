// The four letters that a seedling's row is written in.

pub const cultivated: u8 = 'A'
pub const wild: u8 = 'B'
pub const both: u8 = 'H'
pub const unknown: u8 = '-'

pub spec fn is_letter(byte: u8) -> Bool { byte is 'A' | 'B' | 'H' | '-' }

// The text starts with `count` letters.
pub spec fn starts_with_letters(text: [u8], count: Int) -> Bool {
  count <= text.size and every i in 0..count { is_letter(text[i]) }
}

// Some of the readings.
pub type Pick =
  | cultivated      // A
  | any_cultivated  // A and H
  | wild            // B and H
  | all_wild        // B
  | pure            // A and B

pub spec fn Pick.has(self, letter: u8) -> Bool {
  match self {
    :cultivated => letter == 'A'
    :any_cultivated => letter is 'A' | 'H'
    :wild => letter is 'B' | 'H'
    :all_wild => letter == 'B'
    :pure => letter is 'A' | 'B'
  }
}
