test "any byte that isn't a letter is noticed, wherever it is" {
  index = each(0, 63, 64, 129)
  for byte in 0..=255 {
    var row = copy "A".repeat(130).bytes
    row[index] = u8(byte)
    expect are_letters(row, 130) == "ABH-".bytes.has(u8(byte))
  }
}

test "what follows the letters doesn't matter" {
  count = each(0, 1, 63, 64, 65, 128)
  expect are_letters("H".repeat(count) + "?".repeat(each(0, 1, 64)), count)
}

test "the nearest bits, and their count, are what a plain search finds" (
  bits: List<u8>,
  a: u8,
  b: u8,
) {
  var words = [u64(0); 4]
  for bit in bits { words[bit / 64] |= u64(1) << (bit % 64) }
  (start, end) = (Int(min(a, b)), Int(max(a, b)))
  inside = bits.map(bit => Int(bit)).filter(bit => start <= bit < end)
  expect bit_before(words, start, end) == (inside.max() else (start - 1))
  expect count_bits(words, start, end) == Set.of(inside).size
  expect bit_from(words, start, end) == (inside.min() else end)
}
