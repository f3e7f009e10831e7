// What a record's bytes say, and why they say the same after they're moved.
part of candidates

spec fn Field.value(self, bytes: [u8], at: Int) -> Int {
  claim 0 <= result <= @mask

  if 0 <= at <= bytes.size - 8 { Int(bytes.load_le64(at) & @mask) } else { 0 }
}

spec fn Format.name_at(self, bytes: [u8], key: Int) -> [u8] {
  start = key + @name_start()
  if 0 <= start <= bytes.size { bytes[start..start + bytes[start..].find_or_end(0)] } else { [] }
}

spec fn Format.record_at(self, bytes: [u8], key: Int) -> Record {
  step = @index.bytes
  Record {
    name: @name_at(bytes, key),
    reach: Reach {
      start: @index.value(bytes, key),
      end: @index.value(bytes, key + step),
      first_wild: @index.value(bytes, key + 2 * step),
      last_wild: @index.value(bytes, key + 3 * step),
    },
    elsewhere_max: @elsewhere.value(bytes, key + 4 * step),
  }
}

// The record lies within the first `size` bytes, with the 0 that ends its name.
spec fn Format.has_record(self, bytes: [u8], size: Int, key: Int) -> Bool {
  0 <= key <= bytes.size - record_room
    and key + @name_start() + @name_at(bytes, key).size < size <= bytes.size
}

spec fn Format.is_kept(self, before: [u8], key: Int, after: [u8], size: Int, shift: Int) -> Bool {
  @has_record(after, size, key + shift)
    and @record_at(after, key + shift) == @record_at(before, key)
}

proof fn same_value(field: Field, a: [u8], i: Int, b: [u8], j: Int) {
  require 0 <= i <= a.size - 8, 0 <= j <= b.size - 8
  require every k in 0..field.bytes { a[i + k] == b[j + k] }
  claim field.value(a, i) == field.value(b, j)
}

proof fn record_is_moved(
  format: Format,
  a: [u8],
  a_size: Int,
  key: Int,
  b: [u8],
  b_size: Int,
  shift: Int,
) {
  require format.has_record(a, a_size, key), 0 <= shift, a_size + shift <= b_size <= b.size
  require key + shift + record_room <= b.size, every i in 0..a_size { b[i + shift] == a[i] }
  claim format.is_kept(a, key, b, b_size, shift)

  step = format.index.bytes
  same_value(format.index, a, key, b, key + shift)
  same_value(format.index, a, key + step, b, key + shift + step)
  same_value(format.index, a, key + 2 * step, b, key + shift + 2 * step)
  same_value(format.index, a, key + 3 * step, b, key + shift + 3 * step)
  same_value(format.elsewhere, a, key + 4 * step, b, key + shift + 4 * step)
}

proof fn record_starts_slice(format: Format, bytes: [u8], key: Int) {
  require 0 <= key <= bytes.size - record_room
  claim format.record_at(bytes[key..], 0) == format.record_at(bytes, key)
}
