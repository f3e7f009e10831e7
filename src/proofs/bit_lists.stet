// Why taking each word's lowest bits in turn lists a mask's bits, and no others.
part of scan

spec fn without_lowest(word: u64, count: Int) -> u64 {
  decreases count

  if count <= 0 { word } else { masks.clear_first_set_bit(without_lowest(word, count - 1)) }
}

spec fn nth_bit(word: u64, n: Int) -> Int { masks.first_set_bit(without_lowest(word, n)) }

spec fn bit_after(bits: [Size], count: Int) -> Int {
  if count > 0 and bits.get(count - 1) is some(bit) { bit + 1 } else { 64 * lanes }
}

// The first `count` items are the mask's bits before `end`.
spec fn is_chain(bits: [Size], count: Int, mask: [u64], end: Int) -> Bool {
  0 <= count <= bits.size
    and bit_after(bits, count) <= end
    and has_none(mask, bit_after(bits, count), end)
    and every i in 0..count {
      bit_after(bits, i) <= bits[i] < end
        and is_set(mask, bits[i])
        and has_none(mask, bit_after(bits, i), bits[i])
    }
}

spec fn has_none(mask: [u64], start: Int, end: Int) -> Bool {
  every bit in start..end { not is_set(mask, bit) }
}

proof fn one_bit_fewer(word: u64, end: Int) {
  require 0 <= end <= 64
  decreases end
  claim ones_below(word, end)
    == ones_below(masks.clear_first_set_bit(word), end) + Int(masks.first_set_bit(word) < end)

  if end > 0 { one_bit_fewer(word, end - 1) }
}

proof fn bits_are_left(word: u64, count: Int) {
  require 0 <= count <= word.count_ones()
  decreases count

  spec left = without_lowest(word, count)
  claim left.count_ones() == word.count_ones() - count
    and (left == 0) == (count == word.count_ones())
  claim every k in 0..64 {
    has_bit(left, k) == (has_bit(word, k) and (count == 0 or k > nth_bit(word, count - 1)))
  }

  prove (left == 0) == (left.count_ones() == 0) by bits
  if count > 0 {
    bits_are_left(word, count - 1)
    one_bit_fewer(without_lowest(word, count - 1), 64)
    ones_are_counted(without_lowest(word, count - 1), 64)
    ones_are_counted(left, 64)
    earlier = without_lowest(word, count - 1)
    lowest = masks.first_set_bit(earlier)
    prove has_bit(earlier, lowest) and (count == 1 or lowest > nth_bit(word, count - 2))
    prove every k in 0..64 { has_bit(left, k) == (has_bit(earlier, k) and k > lowest) }
  }
}

proof fn word_is_listed(before: [Size], bits: [Size], count: Int, mask: [u64], at: Int, done: Int) {
  require is_chain(before, count, mask, 64 * at),
    0 <= at < mask.size,
    0 <= done <= mask[at].count_ones()
  require count + 64 <= bits.size, bits[..count] == before[..count]
  require every k in 0..mask[at].count_ones() { bits[count + k] == 64 * at + nth_bit(mask[at], k) }
  decreases done
  claim is_chain(bits, count + done, mask, 64 * at + nth_bit(mask[at], done))
  claim done < mask[at].count_ones() or nth_bit(mask[at], done) == 64

  word = mask[at]
  bits_are_left(word, done)
  start = 64 * at + if done == 0 { 0 } else { nth_bit(word, done - 1) + 1 }
  prove every bit in start..64 * at + nth_bit(word, done) { not is_set(mask, bit) } by {
    prove not has_bit(without_lowest(word, done), bit - 64 * at)
  }

  if done == 0 {} else {
    word_is_listed(before, bits, count, mask, at, done - 1)
    bits_are_left(word, done - 1)
  }
}

proof fn chain_is_list(bits: [Size], count: Int, mask: [u64], end: Int, index: Int) {
  require is_chain(bits, count, mask, end), 0 <= index <= count < bits.size, bits[count] >= end
  decreases count - index
  claim lists_bits(bits, index, mask, bit_after(bits, index), end)

  if index < count { chain_is_list(bits, count, mask, end, index + 1) }
}

// Where the list starts from doesn't matter, across bits that aren't set.
pub proof fn list_starts_at(bits: [Size], index: Int, mask: [u64], from: Int, to: Int, end: Int) {
  require lists_bits(bits, index, mask, from, end), to <= end
  require every bit in min(from, to)..max(from, to) { not is_set(mask, bit) }
  claim lists_bits(bits, index, mask, to, end)
}

// Passing over the items that are below `to` leaves the mask's bits from there on.
pub proof fn list_skips(
  bits: [Size],
  index: Int,
  after: Int,
  mask: [u64],
  from: Int,
  to: Int,
  end: Int,
) {
  require lists_bits(bits, index, mask, from, end), from <= to <= end
  require 0 <= index <= after < bits.size,
    bits[after] >= to,
    every i in index..after { bits[i] < to }
  decreases after - index
  claim lists_bits(bits, after, mask, to, end)
  claim if after == index {
    every bit in from..to { not is_set(mask, bit) }
  } else {
    from <= bits[after - 1]
      and is_set(mask, bits[after - 1])
      and lists_bits(bits, after - 1, mask, bits[after - 1], end)
      and every bit in bits[after - 1] + 1..to { not is_set(mask, bit) }
  }

  if index < after {
    list_skips(bits, index + 1, after, mask, bits[index] + 1, to, end)
  }
}
