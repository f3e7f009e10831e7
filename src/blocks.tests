test "any byte that isn't a letter is noticed, wherever it is" {
  index = each(0, 63, 64, 129)
  for byte in 0..=255 {
    var row = copy "A".repeat(130).bytes
    row[index] = u8(byte)
    expect are_letters(row, 130) == "ABH-".bytes.has(u8(byte))
  }
}

test "what follows the letters doesn't matter" {
  count = each(0, 1, 63, 64, 65, 128)
  expect are_letters("H".repeat(count) + "?".repeat(each(0, 1, 64)), count)
}
