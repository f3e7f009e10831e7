fn written(number: Int) -> Text {
  var sheet = Sheet(0)
  sheet.add_number(number, ' ')
  sheet.text().utf8_lossy()
}

test "a number is written in decimal" (bits: u64, shift: u8) {
  number = Int(bits >> (1 + shift % 63))
  expect written(number) == "{number} "
}

test "each number next to a power of ten, and the largest, is written in decimal" {
  number = each(10.pow(each(0..=18)), Int.max_value()) - each(0, 1)
  expect written(number) == "{number} "
}

test "each group of four digits is right in either half" {
  for group in 0..10_000 {
    number = 10_000 * group + 9_999 - group
    expect spread(number) | zeros == number.zero_pad(8).bytes.load_le64(0)
  }
}
