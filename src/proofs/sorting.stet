// Why sorting keys by a few bits of their scores at a time sorts them by their whole scores.
part of candidates

spec fn Sorter.offset_in(self, key: u64) -> u64 { key & @offset.mask }

spec fn Sorter.offsets(self, keys: [u64]) -> [u64] { keys.map(key => @offset_in(key)) }

spec fn Sorter.entry(self, offset: u64) -> Entry {
  @format.record_at(@records, offset).entry(@target)
}

spec fn Sorter.entries(self, offsets: [u64]) -> [Entry] { offsets.map(offset => @entry(offset)) }

spec fn Sorter.score(self, offset: u64) -> Int {
  opaque

  amounts = @entry(offset).amounts
  (amounts.drag_max << @format.elsewhere.bits) + amounts.elsewhere_max
}

// A key's score without its lowest bits.
spec fn Sorter.top(self, key: u64, bits: Int) -> Int { @score(@offset_in(key)) >> max(bits, 0) }

spec fn Sorter.is_filled(self, key: u64, bits: Int) -> Bool {
  0 <= @entry(@offset_in(key)).amounts.drag_max <= @drag.mask
    and key >> @offset.bits == @top(key, @left_over(bits)) % (1 << (64 - @offset.bits))
}

spec fn Sorter.all_tie(self, keys: [u64], bits: Int) -> Bool {
  bits >= 0 and every key in keys { @top(key, bits) == @top(keys[0], bits) }
}

spec fn Sorter.is_before(self, a: u64, b: u64) -> Bool {
  (first, second) = (@offset_in(a), @offset_in(b))
  @score(first) < @score(second) or (@score(first) == @score(second) and first <= second)
}

spec fn Sorter.is_sorted(self, keys: [u64]) -> Bool {
  every j in 0..keys.size {
    every i in 0..j { @is_before(keys[i], keys[j]) }
  }
}

spec fn Sorter.is_sorting(self, after: [u64], before: [u64]) -> Bool {
  opaque

  is_permutation(@offsets(after), @offsets(before)) and @is_sorted(after)
}

spec fn Sorter.has_part(self, after: [u64], before: [u64], start: Int, end: Int) -> Bool {
  0 <= start <= end <= after.size == before.size
    and @is_sorting(after[start..end], before[start..end])
    and every i in start..end { after[i] <= @offset.mask }
}

// The two are in order but for their scores' lowest bits, and the keys show whether they tie.
spec fn Sorter.is_ready(self, a: u64, b: u64, rest: Int) -> Bool {
  a <= b
    and if b <= a | @offset.mask {
      @top(a, rest) == @top(b, rest) and @offset_in(a) <= @offset_in(b)
    } else {
      @top(a, rest) < @top(b, rest)
    }
}

spec fn Sorter.are_ready(self, keys: [u64], rest: Int) -> Bool {
  every j in 0..keys.size {
    every i in 0..j { @is_ready(keys[i], keys[j], rest) }
  }
}

// The keys on each side of `at` don't tie.
spec fn Sorter.is_cut(self, keys: [u64], at: Int, rest: Int) -> Bool {
  at == 0
    or at == keys.size
    or (0 < at < keys.size and @top(keys[at - 1], rest) < @top(keys[at], rest))
}

proof fn shifts_add_up(n: Int, a: Int, b: Int) {
  require n >= 0, a >= 0, b >= 0
  claim n >> (a + b) == (n >> a) >> b
}

proof fn low_bits_remain(n: Int, bits: Int) {
  require n >= 0, 0 < bits < 64
  claim n % (1 << 64) % (1 << bits) == n % (1 << bits) by { cases bits }
}

proof fn key_has_parts(digit: u64, offset: u64, bits: Int) {
  require 0 < bits < 64, offset <= (u64(1) << bits) - 1

  spec key = (digit <<% bits) | offset
  claim key & ((u64(1) << bits) - 1) == offset by bits
  claim key >> bits == digit % (1 << (64 - bits)) by bits
}

proof fn parts_are_joined(high: u64, low: u64, bits: Int) {
  require 0 < bits < 64, low < 1 << bits
  claim (high <<% bits) | low == ((Int(high) << bits) + low) % (1 << 64) by { cases bits }
}

proof fn score_is_shifted(drag: Int, elsewhere: Int, low_bits: Int, shift: Int) {
  require drag >= 0, 0 < low_bits < 64, 0 <= elsewhere < 1 << low_bits, shift >= 0

  spec score = (drag << low_bits) + elsewhere
  claim if shift >= low_bits {
    score >> shift == drag >> (shift - low_bits)
  } else {
    score >> shift == (drag << (low_bits - shift)) + (elsewhere >> shift)
      and elsewhere >> shift < 1 << (low_bits - shift)
  }

  if shift >= low_bits { shifts_add_up(score, low_bits, shift - low_bits) }
}

proof fn score_fits(sorter: Sorter, key: u64) {
  spec amounts = sorter.entry(sorter.offset_in(key)).amounts

  require 0 <= amounts.drag_max <= sorter.drag.mask

  claim sorter.score(sorter.offset_in(key)) >= 0
  claim sorter.top(key, sorter.drag.bits + sorter.format.elsewhere.bits) == 0

  low_bits = sorter.format.elsewhere.bits
  score_is_shifted(amounts.drag_max, amounts.elsewhere_max, low_bits, sorter.drag.bits + low_bits)
}

proof fn keys_compare(a: u64, b: u64, bits: Int) {
  require 0 < bits < 64, a <= b

  spec mask = (u64(1) << bits) - 1
  claim if b <= a | mask {
    a >> bits == b >> bits and a & mask <= b & mask
  } else {
    a >> bits < b >> bits
  } by bits
}

// Numbers that agree above a digit compare as their digits do.
proof fn digits_compare(a: Int, b: Int, bits: Int, rest: Int, width: Int) {
  require a >= 0,
    b >= 0,
    0 < width < 64,
    rest >= 0,
    0 <= bits <= rest + width,
    a >> bits == b >> bits
  claim (a >> rest) % (1 << width) - (b >> rest) % (1 << width) == (a >> rest) - (b >> rest)

  shifts_add_up(a, bits, rest + width - bits)
  shifts_add_up(b, bits, rest + width - bits)
  shifts_add_up(a, rest, width)
  shifts_add_up(b, rest, width)
}

proof fn filled_keys_are_ready(sorter: Sorter, before: [u64], keys: [u64], bits: Int) {
  require bits >= 0,
    is_permutation(keys, before),
    every i in 1..keys.size { keys[i - 1] <= keys[i] }
  require every key in before {
    sorter.is_filled(key, bits) and sorter.top(key, bits) == sorter.top(before[0], bits)
  }

  spec rest = sorter.left_over(bits)
  claim sorter.are_ready(keys, rest)
    and is_permutation(sorter.offsets(keys), sorter.offsets(before))

  prove every j in 0..keys.size {
    every i in 0..j { keys[i] <= keys[j] }
  }

  prove every j in 0..keys.size {
    every i in 0..j { sorter.is_ready(keys[i], keys[j], rest) }
  } by {
    pair_is_ready(sorter, keys[i], keys[j], bits)
  }
}

proof fn pair_is_ready(sorter: Sorter, a: u64, b: u64, bits: Int) {
  require bits >= 0, a <= b, sorter.is_filled(a, bits), sorter.is_filled(b, bits)
  require sorter.top(a, bits) == sorter.top(b, bits)
  claim sorter.is_ready(a, b, sorter.left_over(bits))

  score_fits(sorter, a)
  keys_compare(a, b, sorter.offset.bits)
  (first, second) = (sorter.score(sorter.offset_in(a)), sorter.score(sorter.offset_in(b)))
  digits_compare(first, second, bits, sorter.left_over(bits), 64 - sorter.offset.bits)
}

// The keys from `start` to `end` are all that tie with the one at `start`, of those after it.
proof fn ties_end_at(sorter: Sorter, keys: [u64], rest: Int, start: Int, end: Int) {
  require sorter.are_ready(keys, rest), 0 <= start < keys.size, 0 <= end <= keys.size

  spec highest = keys[start] | sorter.offset.mask

  require end == 0 or end == start + 1 or keys[end - 1] <= highest
  require end == keys.size or keys[end] > highest

  claim start < end and sorter.is_cut(keys, end, rest)
  claim every i in start..end { sorter.top(keys[i], rest) == sorter.top(keys[start], rest) }
}

proof fn ready_keys_are_sorted(sorter: Sorter, keys: [u64]) {
  require sorter.are_ready(keys, 0)
  claim sorter.is_sorted(keys)
}

proof fn offsets_are_sorted_too(sorter: Sorter, keys: [u64]) {
  require sorter.is_sorted(keys)
  claim sorter.is_sorted(sorter.offsets(keys))
    and sorter.offsets(sorter.offsets(keys)) == sorter.offsets(keys)
}

proof fn has_same_top(sorter: Sorter, after: [u64], before: [u64], i: Int, rest: Int) {
  require is_permutation(sorter.offsets(after), sorter.offsets(before)), 0 <= i < after.size
  claim any key in before { sorter.top(key, rest) == sorter.top(after[i], rest) }

  prove sorter.offsets(before).has(sorter.offsets(after)[i])
}

proof fn sortings_join(
  sorter: Sorter,
  after: [u64],
  before: [u64],
  rest: Int,
  start: Int,
  end: Int,
) {
  require 0 <= start <= end <= after.size == before.size
  require sorter.are_ready(before, rest), sorter.is_cut(before, start, rest)
  require sorter.is_sorting(after[..start], before[..start])
  require sorter.is_sorting(after[start..end], before[start..end])
  claim sorter.is_sorting(after[..end], before[..end])

  prove sorter.offsets(after[..end])
    == sorter.offsets(after[..start]) + sorter.offsets(after[start..end])
  prove sorter.offsets(before[..end])
    == sorter.offsets(before[..start]) + sorter.offsets(before[start..end])

  if 0 < start < end {
    prove every i in 0..start {
      sorter.top(after[i], rest) <= sorter.top(before[start - 1], rest)
    } by {
      has_same_top(sorter, after[..start], before[..start], i, rest)
    }

    prove every j in start..end {
      sorter.top(after[j], rest) >= sorter.top(before[start], rest)
    } by {
      has_same_top(sorter, after[start..end], before[start..end], j - start, rest)
    }
  }
}

proof fn parts_make_whole(
  sorter: Sorter,
  after: [u64],
  before: [u64],
  bounds: [Int],
  rest: Int,
  count: Int,
) {
  require 0 <= count < bounds.size,
    bounds[0] == 0,
    after.size == before.size,
    sorter.are_ready(before, rest)
  require every bound in bounds { sorter.is_cut(before, bound, rest) }
  require every done in 0..count {
    sorter.has_part(after, before, bounds[done], bounds[done + 1])
  }

  decreases count

  spec end = bounds[count]
  claim sorter.is_sorting(after[..end], before[..end])
  claim every i in 0..end { after[i] <= sorter.offset.mask }

  if count > 0 {
    parts_make_whole(sorter, after, before, bounds, rest, count - 1)
    sortings_join(sorter, after, before, rest, bounds[count - 1], end)
  }
}

spec fn Sorter.is_ranked_before(self, a: u64, b: u64) -> Bool {
  @entry(a).is_ahead_of(@entry(b)) or (not @entry(b).is_ahead_of(@entry(a)) and a <= b)
}

proof fn score_is_rank(sorter: Sorter, a: u64, b: u64) {
  require a <= sorter.offset.mask, b <= sorter.offset.mask, sorter.is_before(a, b)
  claim sorter.is_ranked_before(a, b)

  prove sorter.offset_in(a) == a and sorter.offset_in(b) == b

  (first, second) = (sorter.entry(a).amounts, sorter.entry(b).amounts)
  scores_compare(
    first.drag_max, first.elsewhere_max, second.drag_max, second.elsewhere_max,
    sorter.format.elsewhere.bits,
  )
}

proof fn scores_compare(a: Int, a_low: Int, b: Int, b_low: Int, bits: Int) {
  require 0 < bits < 64, 0 <= a_low < 1 << bits, 0 <= b_low < 1 << bits
  claim if a < b { (a << bits) + a_low < (b << bits) + b_low }
  claim if a > b { (a << bits) + a_low > (b << bits) + b_low }
}

spec fn rises(keys: [u64]) -> Bool {
  every j in 0..keys.size {
    every i in 0..j { keys[i] < keys[j] }
  }
}

proof fn sorted_keys_rank_entries(sorter: Sorter, before: [u64], after: [u64]) {
  require is_permutation(after, before), sorter.is_sorted(after)
  require every key in after { key <= sorter.offset.mask }
  claim is_permutation(sorter.entries(after), sorter.entries(before))
  claim rank_table.is_in_order(sorter.entries(after))
  claim if rises(before) { sorter.entries(after) == ranked(sorter.entries(before)) }

  prove every j in 0..after.size {
    every i in 0..j { sorter.is_ranked_before(after[i], after[j]) }
  } by {
    score_is_rank(sorter, after[i], after[j])
  }

  if rises(before) { sort_is_stable(sorter, before, after) }
}

// The last key is the largest, so it's after all that it ties with, just where the plain sort puts
// it.
proof fn sort_is_stable(sorter: Sorter, before: [u64], after: [u64]) {
  require is_permutation(after, before), rises(before)
  require every j in 0..after.size {
    every i in 0..j { sorter.is_ranked_before(after[i], after[j]) }
  }

  decreases before.size
  claim sorter.entries(after) == ranked(sorter.entries(before))

  permutation_size(after, before)
  if before.size == 0 { return }
  (earlier, last) = (before[..before.size - 1], before[before.size - 1])
  at = after.find(last) else 0
  prove after[at] == last
  others = after[..at] + after[at + 1..]
  sort_is_stable(sorter, earlier, others)
  table = sorter.entries(others)
  prove every i in at..table.size { sorter.entry(last).is_ahead_of(table[i]) } by {
    prove others[i] == after[i + 1] and sorter.is_ranked_before(after[at], after[i + 1])
  }

  entry_goes_at(table, sorter.entry(last), at)
  prove sorter.entries(before)[..before.size - 1] == sorter.entries(earlier)
}

proof fn offsets_are_themselves(sorter: Sorter, keys: [u64]) {
  require every key in keys { key <= sorter.offset.mask }
  claim sorter.offsets(keys) == keys

  prove every key in keys { sorter.offset_in(key) == key }
}

proof fn parts_are_kept(
  sorter: Sorter,
  before: [u64],
  after: [u64],
  filled: [u64],
  start: Int,
  end: Int,
) {
  require sorter.has_part(before, filled, start, end), after.size == before.size
  require every i in start..end { after[i] == before[i] }
  claim sorter.has_part(after, filled, start, end)
}
