// Why the bytes that `put_number` stores are a number's digits.
part of sheet

spec fn last_digits(number: Int, count: Int) -> [u8] {
  require number >= 0
  decreases count
  claim result.size == max(count, 0)

  if count <= 0 { [] } else { last_digits(number / 10, count - 1) + [u8(48 + number % 10)] }
}

// The number that a word's first `count` bytes make, as digits.
spec fn value_in(word: u64, count: Int) -> Int {
  require count <= 8
  decreases count
  claim result >= 0

  if count <= 0 { 0 } else { 10 * value_in(word, count - 1) + byte_of(word, count - 1) }
}

spec fn has_digits(word: u64, number: Int) -> Bool {
  (every k in 0..8 { byte_of(word, k) < 10 }) and value_in(word, 8) == number
}

spec fn pair_of(word: u64, k: Int) -> Int {
  require 0 <= k < 4

  Int((word >> (16 * k)) & 0xffff)
}

proof fn fours_are_halved(high: u64, low: u64) {
  require high < 10_000, low < 10_000

  spec fours = high | low << 32
  spec hundreds = (fours *% 10_486) >> 20 & 0x7f_0000_007f
  spec twos = hundreds | (fours -% hundreds *% 100) <<% 16
  claim pair_of(twos, 0) < 100 and pair_of(twos, 1) < 100 by bits
  claim pair_of(twos, 2) < 100 and pair_of(twos, 3) < 100 by bits
  claim 100 * pair_of(twos, 0) + pair_of(twos, 1) == high by bits
  claim 100 * pair_of(twos, 2) + pair_of(twos, 3) == low by bits
}

proof fn twos_are_halved(twos: u64) {
  require pair_of(twos, 0) < 100,
    pair_of(twos, 1) < 100,
    pair_of(twos, 2) < 100,
    pair_of(twos, 3) < 100

  spec tens = (twos *% 103) >> 10 & 0x000f_000f_000f_000f
  spec ones = tens | (twos -% tens *% 10) <<% 8
  claim has_digits(
    ones,
    1_000_000 * pair_of(twos, 0)
      + 10_000 * pair_of(twos, 1)
      + 100 * pair_of(twos, 2)
      + pair_of(twos, 3),
  )

  prove every k in 0..8 { byte_of(ones, k) < 10 } by bits
  prove 10 * Int(byte_of(ones, 0)) + byte_of(ones, 1) == pair_of(twos, 0) by bits
  prove 10 * Int(byte_of(ones, 2)) + byte_of(ones, 3) == pair_of(twos, 1) by bits
  prove 10 * Int(byte_of(ones, 4)) + byte_of(ones, 5) == pair_of(twos, 2) by bits
  prove 10 * Int(byte_of(ones, 6)) + byte_of(ones, 7) == pair_of(twos, 3) by bits
}

proof fn digits_are_last(word: u64, count: Int, skipped: Int) {
  require 0 <= skipped <= count <= 8, every k in 0..8 { byte_of(word, k) < 10 }
  decreases count
  claim every k in 0..count - skipped {
    last_digits(value_in(word, count), count - skipped)[k] == 48 + byte_of(word, skipped + k)
  }

  if count > skipped { digits_are_last(word, count - 1, skipped) }
}

proof fn digits_are_stored(number: Int, digits: u64, skipped: Int, room: [u8], at: Int) {
  require has_digits(digits, number), 0 <= skipped < 8, 0 <= at <= room.size - 8
  require room.load_le64(at) == (digits | zeros) >> (8 * skipped)
  claim room[at..at + 8 - skipped] == last_digits(number, 8 - skipped)

  digits_are_last(digits, 8, skipped)
  prove every k in 0..8 - skipped { room[at + k] == 48 + byte_of(digits, skipped + k) } by {
    byte_is_shifted(digits, skipped, k)
  }
}

proof fn byte_is_shifted(digits: u64, skipped: Int, k: Int) {
  require 0 <= skipped, 0 <= k, skipped + k < 8, byte_of(digits, skipped + k) < 10
  claim byte_of((digits | zeros) >> (8 * skipped), k) == 48 + byte_of(digits, skipped + k) by bits
}

proof fn digits_from_first(word: u64, first: Int, count: Int) {
  require 0 <= first < count <= 8, every k in 0..8 { byte_of(word, k) < 10 }
  require value_in(word, first) == 0, first == 7 or byte_of(word, first) != 0
  decreases count
  claim decimal(value_in(word, count)) == last_digits(value_in(word, count), count - first)
  claim first == 7 or value_in(word, count) > 0

  if count > first + 1 { digits_from_first(word, first, count - 1) }
}

proof fn zeros_are_left_out(number: Int, digits: u64) {
  require has_digits(digits, number)

  spec leading = (digits | 1 << 56).trailing_zeros() / 8
  claim leading < 8 and decimal(number) == last_digits(number, 8 - leading)

  prove leading < 8 by bits
  prove every k in 0..leading + 1 { value_in(digits, k) == 0 }
  digits_from_first(digits, leading, 8)
}

proof fn ends_in(high: Int, low: Int, count: Int) {
  require high > 0, count >= 0, 0 <= low < pow10(count)
  decreases count
  claim decimal(high * pow10(count) + low) == decimal(high) + last_digits(low, count)

  if count > 0 { ends_in(high, low / 10, count - 1) }
}

proof fn ends_in_eight(number: Int) {
  require number >= eight_digits
  claim decimal(number) == decimal(number / eight_digits) + last_digits(number % eight_digits, 8)

  ends_in(number / eight_digits, number % eight_digits, 8)
}
