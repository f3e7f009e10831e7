// Takes text 64 bytes at a time, as one vector.
import masks
import ./letters

pub const block_size = 64

// Returns what `use` makes of the 64 bytes from `at` on, with zeros for any past the text's end.
inline fn with_block<T: Owned>(text: [u8], at: Size, use: fn([u8]) -> T) -> T {
  require at <= text.size

  if at + block_size <= text.size { return use(text[at..at + block_size]) }
  use(padded(text[at..]))
}

// Returns a bit for each of those bytes that passes the test.
pub inline fn mask_at(text: [u8], at: Size, test: fn(u8) -> Bool) -> u64 {
  require at <= text.size

  with_block(text, at, block => masks.bitmask_x64(k => test(block[k])))
}

fn padded(rest: [u8]) -> [u8; block_size] {
  require rest.size < block_size
  claim every k in 0..block_size {
    result[k] == if k < rest.size { rest[k] } else { 0 }
  }

  var block = [u8(0); block_size]
  block[..rest.size].copy_from(rest)
  block
}

// Words that lie end to end make one long mask.
pub spec fn is_set(words: [u64], bit: Int) -> Bool {
  0 <= bit < 64 * words.size and has_bit(words[bit / 64], bit % 64)
}

// Returns a mask of the lowest `count` bits.
pub inline fn bits_below(count: Int) -> u64 {
  require 0 <= count < 64
  claim every k in 0..64 { has_bit(result, k) == (k < count) }

  (u64(1) << count) - 1
}

// Returns the highest set bit in start..end, or start - 1 if there's none. Where that range is in
// one word, no branch depends on the bits.
pub inline fn bit_before(words: [u64], start: Size, end: Size) -> Int {
  claim if start <= end {
    start - 1 <= result < end
      and (result < start or is_set(words, result))
      and every bit in result + 1..end { not is_set(words, bit) }
  }

  var at = end / 64, word = words[at] & bits_below(end % 64)
  while at > start / 64 and word == 0 {
    invariant every k in 0..64 {
      has_bit(word, k) == (64 * at + k < end and is_set(words, 64 * at + k))
    }

    invariant every bit in 64 * at + 64..end { not is_set(words, bit) }

    at -= 1
    word = words[at]
  }

  prove word == 0 or has_bit(word, word.bit_width() - 1) by bits
  prove every k in 0..64 { k < word.bit_width() or not has_bit(word, k) } by bits
  max(64 * at + word.bit_width(), start) - 1
}

// Returns the lowest set bit in start..end, or `end` if there's none.
pub inline fn bit_from(words: [u64], start: Size, end: Size) -> Int {
  claim if start <= end {
    start <= result <= end
      and (result == end or is_set(words, result))
      and every bit in start..result { not is_set(words, bit) }
  }

  var at = start / 64, word = words[at] & ~bits_below(start % 64)
  while at < end / 64 and word == 0 {
    invariant every k in 0..64 {
      has_bit(word, k) == (64 * at + k >= start and is_set(words, 64 * at + k))
    }

    invariant every bit in start..64 * at { not is_set(words, bit) }

    at += 1
    word = words[at]
  }

  min(64 * at + masks.first_set_bit(word), end)
}

pub spec fn ones_below(word: u64, end: Int) -> Int {
  decreases end

  if end <= 0 { 0 } else { ones_below(word, end - 1) + Int(has_bit(word, end - 1)) }
}

pub proof fn ones_are_counted(word: u64, end: Int) {
  require 0 <= end <= 64
  decreases end
  claim ones_below(word, end)
    == (if end == 64 { word } else { word & bits_below(end) }).count_ones()

  if end > 0 {
    ones_are_counted(word, end - 1)
    one_more_bit(word, end - 1)
  }
}

proof fn one_more_bit(word: u64, k: Int) {
  require 0 <= k < 64
  claim (if k == 63 { word } else { word & bits_below(k + 1) }).count_ones()
    == (word & bits_below(k)).count_ones() + Int(has_bit(word, k))
}

pub spec fn set_below(words: [u64], end: Int) -> Int {
  decreases end

  if end <= 0 { 0 } else { set_below(words, end - 1) + Int(is_set(words, end - 1)) }
}

proof fn word_is_counted(words: [u64], at: Int, end: Int) {
  require 0 <= at < words.size, 0 <= end <= 64
  decreases end
  claim set_below(words, 64 * at + end) == set_below(words, 64 * at) + ones_below(words[at], end)

  if end > 0 { word_is_counted(words, at, end - 1) }
}

// Returns how many bits are set in start..end.
pub inline fn count_bits(words: [u64], start: Size, end: Size) -> Int {
  claim result == set_below(words, end) - set_below(words, start)

  var count = (words[end / 64] & bits_below(end % 64)).count_ones()
  spec last = count
  for done, word in words[start / 64..end / 64] {
    invariant count
      == last + set_below(words, 64 * (start / 64 + done)) - set_below(words, 64 * (start / 64))

    count += word.count_ones()
    proof {
      word_is_counted(words, start / 64 + done, 64)
      ones_are_counted(word, 64)
    }
  }

  proof {
    word_is_counted(words, start / 64, start % 64)
    ones_are_counted(words[start / 64], start % 64)
    word_is_counted(words, end / 64, end % 64)
    ones_are_counted(words[end / 64], end % 64)
  }

  count - (words[start / 64] & bits_below(start % 64)).count_ones()
}

// Each letter has its own low four bits. No other entry has the low bits of its index.
const letter_by_low_bits: [u8; 16] = [
  1,
  letters.cultivated,
  letters.wild,
  0,
  0,
  0,
  0,
  0,
  letters.both,
  0,
  0,
  0,
  0,
  letters.unknown,
  0,
  0,
]

// This is 0 for a letter, and for no other byte.
inline fn flaw(byte: u8) -> u8 {
  claim (result == 0) == letters.is_letter(byte)

  byte ^ letter_by_low_bits[Int(byte & 15)]
}

// How many blocks ahead the text is fetched into the nearest cache.
const lookahead = 16

// Returns whether the text starts with `count` letters, and passes each block of them to `visit`
// with its number. The last block is never full, so it has up to 64 bytes that don't belong.
pub inline fn check_letters(text: [u8], count: Size, visit: fn(Int, [u8])) -> Bool {
  require count <= text.size
  claim result == letters.starts_with_letters(text, count)

  whole = count / block_size
  var flaws = [u8(0); block_size]
  for number in 0..whole {
    invariant (every k in 0..block_size { flaws[k] == 0 })
      == letters.starts_with_letters(text, number * block_size)

    block = text[number * block_size..(number + 1) * block_size]
    text.prefetch((number + lookahead) * block_size)
    for k in 0..block_size { flaws[k] |= flaw(block[k]) }
    visit(number, block)
  }

  last_flaws = with_block(text, whole * block_size, block => {
    visit(whole, block)
    masks.bitmask_x64(k => flaw(block[k]) != 0) & bits_below(count % block_size)
  })

  (masks.bitmask_x64(k => flaws[k] != 0) | last_flaws) == 0
}

pub inline fn are_letters(text: [u8], count: Size) -> Bool {
  require count <= text.size
  claim result == letters.starts_with_letters(text, count)

  check_letters(text, count, (_, _) => {})
}
