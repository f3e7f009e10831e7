// Keeps the recommended seedlings in little memory, and sorts them.
//
// Each has a *record* of its measure and its name, whose numbers take only as many bytes as the map
// calls for. A *key* has a record's offset in its low bits. Sorting fills the high bits with what
// the records are ordered by, so that it only has to sort numbers.
import masks
import parallel
import sorted/numbers
import ./blocks { bits_below }
import ./burden { Measure }
import ./genome { Genome }
import ./rules/drag { Reach, widest_drag }
import ./rules/rank_table { Entry, entry_goes_at, ranked }
import ./sheet { Sheet }
import ./target { Target }

part proofs/records, proofs/sorting

// How a number from 0 to some limit is stored.
type Field { bits: Int where 1 <= it < 64, bytes: Int where 1 <= it <= 8, mask: u64 }
  where mask == (u64(1) << bits) - 1
  claim @bits <= 8 * @bytes

fn Field.new(limit: Int) -> Field {
  claim limit <= result.mask

  bits = u64(max(limit, 1)).bit_width()
  Field { bits, bytes: bits.ceil_div(8), mask: bits_below(bits) }
}

inline fn Field.read(self, record: [u8], at: Size) -> Int {
  claim result == @value(record, at)

  Int(record.load_le64(at) & @mask)
}

// This overwrites up to 7 bytes after the field.
inline fn Field.write(self, edit record: [u8], at: Size, number: Int) {
  proved require number <= @mask
  claim @value(record, at) == number and record[..at] == (old record)[..at]

  record.store_le64(at, u64(number))
}

pub type Format { index: Field, elsewhere: Field }

pub fn Format.new(genome: Genome, target: Target) -> Format {
  claim result.takes(genome, target)

  Format { index: Field(target.chromosome.positions.size), elsewhere: Field(genome.bases) }
}

// It has room for any measure on this map.
pub spec fn Format.takes(self, genome: Genome, target: Target) -> Bool {
  target.chromosome.positions.size <= @index.mask and genome.bases <= @elsewhere.mask
}

pub spec fn Format.fits(self, measure: Measure) -> Bool {
  measure.is_within(@index.mask, @elsewhere.mask)
}

inline fn Format.name_start(self) -> Size { 4 * @index.bytes + @elsewhere.bytes }

// There are at least this many bytes from the start of any record, for wide loads and stores.
const record_room = 128

// Writes a record, and returns its size.
inline fn Format.put(self, edit record: [u8], candidate: Candidate) -> Size {
  require record.size >= record_room
  proved require @fits(candidate.measure)
  claim @has_record(record, result, 0) and @record_at(record, 0) == candidate.record()

  (measure, step) = (candidate.measure, @index.bytes)
  @index.write(edit record, 0, measure.start)
  spec with_start = record
  @index.write(edit record, step, measure.end)
  spec with_end = record
  @index.write(edit record, 2 * step, measure.first_wild)
  spec with_first = record
  @index.write(edit record, 3 * step, measure.last_wild)
  spec with_last = record
  @elsewhere.write(edit record, 4 * step, measure.elsewhere_max)
  spec with_elsewhere = record
  end = sheet.put_prefix(edit record, @name_start(), candidate.text, candidate.name_size)
  record[end] = 0
  proof {
    same_value(@index, with_start, 0, record, 0)
    same_value(@index, with_end, step, record, step)
    same_value(@index, with_first, 2 * step, record, 2 * step)
    same_value(@index, with_last, 3 * step, record, 3 * step)
    same_value(@elsewhere, with_elsewhere, 4 * step, record, 4 * step)
  }

  end + 1
}

inline fn Format.measure(self, record: [u8]) -> Measure {
  require record.size >= record_room
  claim result.reach() == @record_at(record, 0).reach
  claim result.elsewhere_max == @record_at(record, 0).elsewhere_max and @fits(result)

  step = @index.bytes
  Measure {
    start: @index.read(record, 0),
    end: @index.read(record, step),
    first_wild: @index.read(record, 2 * step),
    last_wild: @index.read(record, 3 * step),
    elsewhere_max: @elsewhere.read(record, 4 * step),
  }
}

// The name is the first `name_size` bytes of the text, which runs on so that it can take wide
// loads.
pub type Candidate {
  pub readonly measure: Measure,
  pub readonly text: [u8],
  pub readonly name_size: Size,
}
  claim @name_size <= @text.size and not @text[..@name_size].has(0)

pub inline fn Candidate.new(measure: Measure, text: [u8], name_size: Size) -> Candidate {
  proved require name_size <= text.size and not text[..name_size].has(0)

  Candidate { measure, text, name_size }
}

// All that a record says.
pub spec data Record { name: [u8], reach: Reach, elsewhere_max: Int }

pub spec fn Candidate.record(self) -> Record {
  Record {
    name: @text[..@name_size],
    reach: @measure.reach(),
    elsewhere_max: @measure.elsewhere_max,
  }
}

pub spec fn Record.entry(self, target: Target) -> Entry {
  Entry { name: @name, amounts: @reach.amounts(target, @elsewhere_max) }
}

pub type Candidates { pub readonly format: Format, records: Sheet = Sheet(0), keys: List<u64> = [] }
  // Every candidate fits the format.
  claim every key in @keys { @format.has_record(@records.with_room(), @records.size, key) }

pub fn Candidates.new(format: Format) -> Candidates {
  claim result.format == format and result.size() == 0

  Candidates { format }
}

pub inline fn Candidates.size(self) -> Size { @keys.size }

// The records, in the order of their keys.
pub spec fn Candidates.stored(self) -> [Record] {
  @keys.map(key => @format.record_at(@records.with_room(), key))
}

pub spec fn Candidates.listed(self, target: Target) -> [Entry] {
  @stored().map(record => record.entry(target))
}

// The keys are still in the order that they were added.
pub spec fn Candidates.is_unsorted(self) -> Bool {
  every j in 0..@keys.size {
    every i in 0..j { @keys[i] < @keys[j] }
  }
}

pub inline fn Candidates.add(edit self, candidate: Candidate) {
  proved require @format.fits(candidate.measure)
  claim @stored() == (old self).stored() + [candidate.record()] and @format == old @format
  claim if (old self).is_unsorted() { @is_unsorted() }

  (format, offset) = (@format, @records.size)
  spec before = @records.with_room()
  spec var written = before
  @records.write(record_room + candidate.name_size, (edit record) => {
    size = format.put(edit record, candidate)
    spec written = record
    size
  })

  spec (bytes, size) = (@records.with_room(), @records.size)
  proof {
    record_is_moved(format, written, size - offset, 0, bytes, size, offset)
    prove every key in @keys { format.is_kept(before, key, bytes, size, 0) } by {
      record_is_moved(format, before, offset, key, bytes, size, 0)
    }
  }

  @keys.push(u64(offset))
}

// Adds those that come next in the input.
pub fn Candidates.append(edit self, later: Candidates) {
  require later.format == @format
  claim @stored() == (old self).stored() + later.stored() and @format == old @format
  claim if (old self).is_unsorted() and later.is_unsorted() { @is_unsorted() }

  (first, offset) = (@keys.size, @records.size)
  spec before = @records.with_room()
  size = later.records.size
  @records.write(size + record_room, (edit room) => {
    room[..size].copy_from(later.records.text())
    size
  })

  spec bytes = @records.with_room()
  prove every key in @keys { @format.is_kept(before, key, bytes, offset + size, 0) } by {
    record_is_moved(@format, before, offset, key, bytes, offset + size, 0)
  }

  prove every key in later.keys {
    @format.is_kept(later.records.with_room(), key, bytes, offset + size, offset)
  } by {
    record_is_moved(@format, later.records.with_room(), size, key, bytes, offset + size, offset)
  }

  @keys.extend(later.keys)
  for edit key in @keys[first..] { key += u64(offset) }
  prove every i in 0..@keys.size {
    @keys[i] == if i < first { Int((old @keys)[i]) } else { later.keys[i - first] + offset }
  }
}

// How many keys ahead a record is fetched from memory.
const lookahead = 16

// A short record, and the loads that run past its end, may lie in two of the cache's lines.
inline fn prefetch(records: [u8], offset: u64) {
  records.prefetch(Int.wrap(offset))
  records.prefetch(Int.wrap(offset +% 48))
}

// It's quickest to take the candidates in order.
pub inline fn Candidates.at(self, index: Size) -> Candidate {
  require index < @size()
  claim result.record() == @stored()[index] and @format.fits(result.measure)

  records = @records.with_room()
  if @keys.get(index + lookahead) is some(later) { prefetch(records, later) }
  record = records[Int(@keys[index])..]
  text = record[@format.name_start()..]
  short_size = masks.first_set_bit(masks.bitmask_x32(k => text[..32][k] == 0))
  name_size = if short_size < 32 { short_size } else { text.find_or_end(0) }
  Candidate { measure: @format.measure(record), text, name_size }
}

// Puts the least drag first. The worst case decides, so that a gap in the readings can't pass for a
// close change of parent. Ties go by the wild material elsewhere, and then stay in order.
pub fn Candidates.sort(edit self, target: Target) {
  // No candidate is lost or added, and none is above one with less drag.
  claim is_permutation(@listed(target), (old self).listed(target)) and @format == old @format
  claim every j in 0..@size() {
    every i in 0..j {
      @listed(target)[i].amounts.drag_max <= @listed(target)[j].amounts.drag_max
    }
  }

  // The order is exactly that of a plain sort.
  claim if (old self).is_unsorted() { @listed(target) == ranked((old self).listed(target)) }

  sorter = Sorter {
    format: @format,
    target,
    records: @records.with_room(),
    drag: Field(burden.drag_between(target, 0, target.chromosome.positions.size)),
    offset: Field(@records.size),
  }

  spec keys = @keys
  prove @listed(target) == sorter.entries(keys)
  sorter.sort(edit @keys)
  proof sorted_keys_rank_entries(sorter, keys, @keys)
  prove @listed(target) == sorter.entries(@keys)
}

// Leaves the best, in order.
pub simd fn Candidates.keep_best(edit self, target: Target, count: Size) {
  require count <= @size()
  claim @is_unsorted() and @format == old @format and @size() == count
  claim if (old self).is_unsorted() {
    @listed(target) == rank_table.best((old self).listed(target), count)
  }

  @sort(target)
  var best = Candidates(@format)
  for index in 0..count {
    invariant best.is_unsorted() and best.format == @format and best.stored() == @stored()[..index]

    best.add(@at(index))
  }

  self = best
}

pub fn Candidates.drag_at(self, target: Target, index: Size) -> Int {
  require index < @size()
  claim result == @listed(target)[index].amounts.drag_max

  measure = @at(index).measure
  burden.drag_between(target, measure.start, measure.end)
}

// How many keys a core takes at a time.
const keys_in_part = 16 << 10

// A candidate's *score* is the bits of its drag, and then those of its wild material elsewhere. It
// may not all fit in a key, so keys are sorted by its top bits, and those that tie by the next.
type Sorter { format: Format, target: read Target, records: [u8], drag: Field, offset: Field }
  claim widest_drag(@target, 0, @target.chromosome.positions.size) <= @drag.mask

// How many of a score's low bits are left over, if a key takes what it can of the lowest `bits`.
inline fn Sorter.left_over(self, bits: Int) -> Int { max(bits - (64 - @offset.bits), 0) }

// Sorts keys that are just offsets by their scores, and then by themselves.
fn Sorter.sort(self, edit keys: [u64]) {
  proved require every key in keys { key <= @offset.mask }
  claim is_permutation(keys, old keys) and @is_sorted(keys)

  bits = @drag.bits + @format.elsewhere.bits
  keys.parallel_chunks(keys_in_part, (first, edit part) => {
    invariant keys.size == (old keys).size
    invariant every i in 0..keys.size { @offset_in(keys[i]) == (old keys)[i] }
    invariant every i in 0..min(first, keys.size) { @is_filled(keys[i], bits) }

    @fill(edit part, bits)
  })

  prove @offsets(keys) == old keys
  prove every key in keys { @top(key, bits) == 0 } by { score_fits(self, key) }
  @sort_filled(edit keys, bits)
  spec (filled, rest) = (keys, @left_over(bits))

  // A part can't end among keys that tie.
  var bounds: List<Int> = [0]
  while bounds[bounds.size - 1] < keys.size {
    invariant bounds.size > 0 and bounds[0] == 0
    invariant every j in 0..bounds.size {
      every i in 0..j { bounds[i] <= bounds[j] }
    }

    invariant every bound in bounds { @is_cut(filled, bound, rest) }

    last = min(bounds[bounds.size - 1] + keys_in_part, keys.size) - 1
    highest = keys[last] | @offset.mask
    bound = keys.partition_point(key => key <= highest)
    proof ties_end_at(self, filled, rest, last, bound)
    bounds.push(bound)
  }

  parallel.parts(edit keys, bounds, (number, edit part) => {
    invariant keys.size == filled.size and 0 <= number < bounds.size
    invariant keys[bounds[number]..] == filled[bounds[number]..]
    invariant every done in 0..number { @has_part(keys, filled, bounds[done], bounds[done + 1]) }

    spec (before, start, end) = (keys, bounds[number], bounds[number + 1])
    prove part == filled[start..end]
    prove @are_ready(part, rest)
    @finish(edit part, bits)
    prove keys[start..end] == part
    prove every done in 0..number { @has_part(keys, filled, bounds[done], bounds[done + 1]) } by {
      parts_are_kept(self, before, keys, filled, bounds[done], bounds[done + 1])
    }
  })

  proof parts_make_whole(self, keys, filled, bounds, rest, bounds.size - 1)
  proof offsets_are_themselves(self, keys)
}

// Puts in each key what it can take of the lowest `bits` of its score.
fn Sorter.fill(self, edit keys: [u64], bits: Int) {
  claim every i in 0..keys.size {
    @offset_in(keys[i]) == @offset_in((old keys)[i]) and @is_filled(keys[i], bits)
  }

  (shift, low_bits) = (@left_over(bits), @format.elsewhere.bits)
  for index in 0..keys.size {
    invariant every i in 0..index { @is_filled(keys[i], bits) }

    if keys.get(index + lookahead) is some(later) { prefetch(@records, later & @offset.mask) }
    offset = keys[index] & @offset.mask
    measure = @format.measure(@records[Int(offset)..])
    drag = u64(burden.drag_between(@target, measure.start, measure.end))
    digit = digit_of(drag, u64(measure.elsewhere_max), low_bits, shift)

    // The bits that are shifted out are the same in all of these keys.
    keys[index] = (digit <<% @offset.bits) | offset
    proof {
      record_starts_slice(@format, @records, offset)
      prove @score(offset) == (Int(drag) << low_bits) + measure.elsewhere_max
      key_has_parts(digit, offset, @offset.bits)
      low_bits_remain(@score(offset) >> shift, 64 - @offset.bits)
    }
  }
}

// Returns 64 bits of a score, from `shift` up.
inline fn digit_of(drag: u64, elsewhere: u64, low_bits: Int, shift: Int) -> u64 {
  proved require 0 < low_bits < 64 and elsewhere < 1 << low_bits and shift >= 0
  claim result == (((Int(drag) << low_bits) + elsewhere) >> shift) % (1 << 64)

  proof score_is_shifted(drag, elsewhere, low_bits, shift)
  if shift >= low_bits { return drag >> (shift - low_bits) }
  proof parts_are_joined(drag, elsewhere >> shift, low_bits - shift)
  (drag <<% (low_bits - shift)) | (elsewhere >> shift)
}

// Sorts keys whose scores only differ in their lowest `bits`, by what `fill` has put in them.
inline fn Sorter.sort_filled(self, edit keys: [u64], bits: Int) {
  spec is_filled = @all_tie(old keys, bits) and every key in old keys { @is_filled(key, bits) }
  claim if is_filled {
    is_permutation(@offsets(keys), @offsets(old keys)) and @are_ready(keys, @left_over(bits))
  }

  numbers.sort_u64s(edit keys)
  proof if is_filled { filled_keys_are_ready(self, old keys, keys, bits) }
}

// Sorts the ties among keys that `fill` has filled and are in order, and leaves just the offsets.
fn Sorter.finish(self, edit keys: [u64], bits: Int) {
  spec filled = old keys
  spec is_ready = @are_ready(filled, @left_over(bits))
  claim if is_ready {
    @is_sorting(keys, filled) and every key in keys { key <= @offset.mask }
  }

  rest = @left_over(bits)
  var start: Size = 0
  while rest > 0 and start < keys.size {
    invariant start <= keys.size and keys[start..] == filled[start..] and (rest > 0 or start == 0)
    invariant if is_ready {
      @is_cut(filled, start, rest) and @is_sorting(keys[..start], filled[..start])
    }

    highest = keys[start] | @offset.mask
    var end = start + 1
    while end < keys.size and keys[end] <= highest {
      invariant start < end <= keys.size and (end == start + 1 or filled[end - 1] <= highest)

      end += 1
    }

    // `fill` only looks ahead within its own keys.
    for at in max(start + lookahead, end)..min(end + lookahead, keys.size) {
      prefetch(@records, keys[at] & @offset.mask)
    }

    proof if is_ready { ties_end_at(self, filled, rest, start, end) }
    prove keys[start..end] == filled[start..end]
    if end - start > 1 { @sort_ties(edit keys[start..end], rest) }
    proof if is_ready { sortings_join(self, keys, filled, rest, start, end) }

    start = end
  }

  proof if is_ready and rest == 0 { ready_keys_are_sorted(self, filled) }
  prove if is_ready { @is_sorting(keys, filled) }
  spec sorted = keys
  for edit key in keys { key &= @offset.mask }
  prove keys == @offsets(sorted)
  proof if is_ready { offsets_are_sorted_too(self, sorted) }
}

fn Sorter.sort_ties(self, edit keys: [u64], bits: Int) {
  claim if @all_tie(old keys, bits) { @is_sorting(keys, old keys) }

  @fill(edit keys, bits)
  prove @offsets(keys) == @offsets(old keys)
  @sort_filled(edit keys, bits)
  @finish(edit keys, bits)
}
