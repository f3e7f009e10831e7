// Chooses the size of a file's next piece, so that the results that wait take little memory.

// These are in bytes, and only affect speed and memory.
pub data Sizes {
  piece: Size where it > 0,   // The most that a file's piece has.
  buffer: Size where it > 0,  // How much is read at a time. It should fit in a core's own cache.
  line: Size,                 // A guess at a line's length.

  // A piece is cut short once its result is this large. Up to four wait for each core.
  result: Size where it > 1 = 4 << 20,
}

// The cores share a guess at the best size for the next piece.
pub locked port Pace = Guess

pub port type Guess { piece: Size }

// It starts at a single read.
pub fn Guess.new(sizes: Sizes) -> Guess { Guess { piece: min(sizes.buffer, sizes.piece) } }

pub fn Guess.get(self) -> Size { @piece }

pub fn Guess.set(edit self, piece: Size) { @piece = piece }

// Returns the size to try after a piece of `bytes_read` has made a result of `result_size`.
//
// Only one core reads what's cut off a piece, so this aims at half of the largest result. It no
// more than doubles, since a few lines say little about the next.
pub fn Sizes.next_piece(self, bytes_read: Size, result_size: Size) -> Size {
  size = bytes_read * @result / max(2 * result_size, @result / 2)
  min(max(size, max(@line, 1)), @piece)
}
