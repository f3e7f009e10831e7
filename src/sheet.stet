// Writes the lines of a table, with a few wide stores for each.
//
// A store may run past the end of its text, into room that the next one overwrites.
part proofs/digits

pub type Sheet { bytes: List<u8> = [], pub readonly size: Size = 0 }
  claim @size <= @bytes.size

// The room is zeroed a little at a time, so that it's in the cache when it's written.
const growth = 8 << 10

pub fn Sheet.new(expected: Size) -> Sheet {
  claim result.size == 0

  var sheet = Sheet {}
  sheet.bytes.reserve(expected)
  sheet
}

pub fn Sheet.text(self) -> [u8] { @bytes[..@size] }

// Returns the text, and then whatever room the writes have left after it.
pub inline fn Sheet.with_room(self) -> [u8] { @bytes }

pub fn Sheet.clear(edit self) { @size = 0 }

// `fill` gets `room` bytes to write in, and returns how many to keep.
pub inline fn Sheet.write(edit self, room: Size, fill: fn(edit [u8]) -> Size) {
  if @size + room > @bytes.size { @grow(room) }
  @size += fill(edit @bytes[@size..@size + room])
}

// The same, with whatever room there is already.
pub inline fn Sheet.write_some(edit self, fill: fn(edit [u8]) -> Size) {
  @size += fill(edit @bytes[@size..])
}

fn Sheet.grow(edit self, room: Size) {
  claim @size == old @size, @size + room <= @bytes.size
  claim @text() == (old self).text()

  @bytes.grow_to(@size + room + growth, 0)
}

pub inline fn Sheet.add(edit self, text: [u8]) {
  claim @text() == (old self).text() + text

  @write(text.size, (edit room) => {
    room.copy_from(text)
    text.size
  })
}

pub fn Sheet.add_number(edit self, number: Int, then: u8) {
  claim number >= 0 and @text() == (old self).text() + decimal(number) + [then]

  @write(number_room, (edit room) => put_number(edit room, 0, number, then))
}

// A text of up to n bytes.
pub type Cell<n> { bytes: [u8; n], size: u8 }
  claim @size <= n

pub spec fn Cell.text(self) -> [u8] { @bytes[..@size] }

pub fn cell_of<n>(text: [u8]) -> Cell<n> {
  require text.size <= n
  claim result.text() == text

  var bytes = [u8(0); n]
  bytes[..text.size].copy_from(text)
  Cell { bytes, size: u8(text.size) }
}

// The number has to have at most 15 digits.
pub inline fn number_cell(number: Int, then: u8) -> Cell<16> {
  claim number >= 0 and result.text() == decimal(number) + [then]

  var room = [u8(0); number_room]
  size = put_number(edit room, 0, number, then)
  cell_of<16>(room[..size])
}

// The room had its first `at` bytes, and now has the text after them, up to `end`.
pub spec fn is_put(before: [u8], at: Int, text: [u8], after: [u8], end: Int) -> Bool {
  0 <= at <= end <= after.size == before.size and after[..end] == before[..at] + text
}

// Each of these returns where the text ends.
pub inline fn put<n>(edit room: [u8], at: Size, cell: Cell<n>) -> Size {
  claim is_put(old room, at, cell.text(), room, result)

  room[at..at + n].copy_from(cell.bytes)
  at + cell.size
}

// Writes the first `size` bytes of the text.
pub inline fn put_prefix(edit room: [u8], at: Size, text: [u8], size: Size) -> Size {
  claim size <= text.size and is_put(old room, at, text[..size], room, result)

  if size <= 32 <= text.size {
    room[at..at + 32].copy_from(text[..32])
  } else {
    room[at..at + size].copy_from(text[..size])
  }

  at + size
}

pub const number_room = 24

// Writes a number in decimal, and one more byte after it.
pub inline fn put_number(edit room: [u8], at: Size, number: Int, then: u8) -> Size {
  claim number >= 0 and is_put(old room, at, decimal(number) + [then], room, result)

  end = if number < eight_digits {
    put_digits(edit room, at, number)
  } else if number < eight_digits * eight_digits {
    proof ends_in_eight(number)
    put_eight(edit room, put_digits(edit room, at, number / eight_digits), number % eight_digits)
  } else {
    high = put_digits(edit room, at, number / eight_digits / eight_digits)
    middle = put_eight(edit room, high, number / eight_digits % eight_digits)
    put_eight(edit room, middle, number % eight_digits)
  }

  prove is_put(old room, at, decimal(number), room, end)
  room[end] = then
  end + 1
}

const eight_digits = 100_000_000
const zeros: u64 = 0x3030_3030_3030_3030

type Digits = Int where 0 <= it < eight_digits

inline fn put_eight(edit room: [u8], at: Size, number: Digits) -> Size {
  claim is_put(old room, at, last_digits(number, 8), room, result)

  digits = spread(number)
  room.store_le64(at, digits | zeros)
  proof digits_are_stored(number, digits, 0, room, at)
  at + 8
}

inline fn put_digits(edit room: [u8], at: Size, number: Digits) -> Size {
  claim is_put(old room, at, decimal(number), room, result)

  digits = spread(number)
  leading = (digits | 1 << 56).trailing_zeros() / 8
  room.store_le64(at, (digits | zeros) >> (8 * leading))
  proof {
    digits_are_stored(number, digits, leading, room, at)
    zeros_are_left_out(number, digits)
  }

  at + 8 - leading
}

// Returns a digit in each byte, with the first lowest. Each step halves every group of digits at
// once, and divides by multiplying. The groups can't overflow, so nothing really wraps.
inline fn spread(number: Digits) -> u64 {
  claim has_digits(result, number)

  fours = u64(number / 10_000) | u64(number % 10_000) << 32
  hundreds = (fours *% 10_486) >> 20 & 0x7f_0000_007f
  twos = hundreds | (fours -% hundreds *% 100) <<% 16
  tens = (twos *% 103) >> 10 & 0x000f_000f_000f_000f
  proof {
    fours_are_halved(u64(number / 10_000), u64(number % 10_000))
    twos_are_halved(twos)
  }

  tens | (twos -% tens *% 10) <<% 8
}
