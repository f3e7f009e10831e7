// Keeps the recommended seedlings in little memory, and sorts them.
//
// Each has a *record* of its measure and its name, whose numbers take only as many bytes as the map
// calls for. A *key* has a record's offset in its low bits. Sorting fills the high bits with what
// the records are ordered by, so that it only has to sort numbers.
import masks
import parallel
import sorted/numbers
import ./blocks { bits_below }
import ./burden { Measure }
import ./genome { Genome }
import ./sheet { Sheet }
import ./target { Target }

// How a number from 0 to some limit is stored.
type Field { bits: Int where 1 <= it < 64, bytes: Int where 1 <= it <= 8, mask: u64 }
  where mask == (u64(1) << bits) - 1

fn Field.new(limit: Int) -> Field {
  bits = u64(max(limit, 1)).bit_width()
  Field { bits, bytes: bits.ceil_div(8), mask: bits_below(bits) }
}

inline fn Field.read(self, record: [u8], at: Size) -> Int { Int(record.load_le64(at) & @mask) }

pub type Format { target: read Target, index: Field, drag: Field, elsewhere: Field }

pub fn Format.new(genome: Genome, target: Target) -> Format {
  size = target.chromosome.positions.size
  Format {
    target,
    index: Field(size),
    drag: Field(burden.drag_between(target, 0, size)),
    elsewhere: Field(genome.bases),
  }
}

// There are at least this many bytes from the start of any record, for wide loads and stores.
const record_room = 128

// Records are in the order of the input, where they tie.
pub type Candidates { records: Sheet = Sheet(0), keys: List<u64> = [] }

pub fn Candidates.new() -> Candidates { Candidates {} }

pub inline fn Candidates.size(self) -> Size { @keys.size }

// The name is the first `name_size` bytes of the text.
pub inline fn Candidates.add(
  edit self,
  format: Format,
  measure: Measure,
  text: [u8],
  name_size: Size,
) {
  @keys.push(u64(@records.size))
  step = format.index.bytes
  @records.write(record_room + name_size, (edit record) => {
    record.store_le64(0, u64(measure.start))
    record.store_le64(step, u64(measure.end))
    record.store_le64(2 * step, u64(measure.first_wild))
    record.store_le64(3 * step, u64(measure.last_wild))
    record.store_le64(4 * step, u64(measure.elsewhere_max))
    end = sheet.put_start(edit record, 4 * step + format.elsewhere.bytes, text, name_size)
    record[end] = 0
    end + 1
  })
}

// Adds those that come next in the input.
pub fn Candidates.append(edit self, later: Candidates) {
  (first, offset) = (@keys.size, u64(@records.size))
  @keys.extend(later.keys)
  for edit key in @keys[first..] { key += offset }
  size = later.records.size
  @records.write(size + record_room, (edit room) => {
    room[..size].copy_from(later.records.text())
    size
  })
}

inline fn Format.measure(self, record: [u8]) -> Measure {
  require record.size >= record_room

  step = @index.bytes
  Measure {
    start: @index.read(record, 0),
    end: @index.read(record, step),
    first_wild: @index.read(record, 2 * step),
    last_wild: @index.read(record, 3 * step),
    elsewhere_max: @elsewhere.read(record, 4 * step),
  }
}

// How many keys ahead a record is fetched from memory.
const lookahead = 16

// A short record, and the loads that run past its end, may lie in two of the cache's lines.
inline fn prefetch(records: [u8], offset: u64) {
  records.prefetch(Int.wrap(offset))
  records.prefetch(Int.wrap(offset +% 48))
}

// Calls `visit` with the index and the measure of each candidate in start..end, and with its name
// as `add` takes it.
pub inline fn Candidates.each(
  self,
  format: Format,
  start: Size,
  end: Size,
  visit: fn(Size, Measure, [u8], Size),
) {
  (keys, records) = (@keys[..end], @records.with_room())
  for index in start..end {
    if keys.get(index + lookahead) is some(later) { prefetch(records, later) }
    record = records[Int(keys[index])..]
    name = record[4 * format.index.bytes + format.elsewhere.bytes..]
    short_size = masks.first_set_bit(masks.bitmask_x32(k => name[..32][k] == 0))
    visit(
      index,
      format.measure(record),
      name,
      if short_size < 32 { short_size } else { name.find_or_end(0) },
    )
  }
}

// Puts the least drag first. The worst case decides, so that a gap in the readings can't pass for a
// close change of parent. Ties go by the wild material elsewhere, and then stay in order.
pub fn Candidates.sort(edit self, format: Format) {
  // No candidate is lost or added, and none is above one with less drag.
  tested claim if old @fits(format) {
    is_permutation(@keys, old @keys) and @records == old @records
  }

  tested claim if old @fits(format) {
    every i in 1..@keys.size { @drag_at(format, i - 1) <= @drag_at(format, i) }
  }

  sorter = Sorter { format, records: @records.with_room(), offset: Field(@records.size) }
  bits = format.drag.bits + format.elsewhere.bits
  @keys.parallel_chunks(keys_in_part, (_, edit keys) => sorter.fill(edit keys, bits))
  numbers.sort_u64s(edit @keys)

  // A part can't end among keys that tie.
  var bounds: List<Int> = [0]
  while bounds[bounds.size - 1] < @keys.size {
    last = min(bounds[bounds.size - 1] + keys_in_part, @keys.size) - 1
    highest = @keys[last] | sorter.offset.mask
    bounds.push(@keys.partition_point(key => key <= highest))
  }

  parallel.parts(edit @keys, bounds, (_, edit keys) => sorter.finish(edit keys, bits))
}

// This holds of candidates that were added in this format.
spec fn Candidates.fits(self, format: Format) -> Bool {
  every i in 0..@keys.size {
    @keys[i] < @records.size and 0 <= @drag_at(format, i) <= format.drag.mask
  }
}

// Leaves the best, in order.
pub simd fn Candidates.keep_best(edit self, format: Format, count: Size) {
  require count <= @size()

  @sort(format)
  var best = Candidates()
  @each(format, 0, count, (_, measure, name, size) => best.add(format, measure, name, size))
  self = best
}

pub fn Candidates.drag_at(self, format: Format, index: Size) -> Int {
  measure = format.measure(@records.with_room()[Int(@keys[index])..])
  burden.drag_between(format.target, measure.start, measure.end)
}

// How many keys a core takes at a time.
const keys_in_part = 16 << 10

// A candidate's *score* is the bits of its drag, and then those of its wild material elsewhere. It
// may not all fit in a key, so keys are sorted by its top bits, and those that tie by the next.
type Sorter { format: Format, records: [u8], offset: Field }

// How many of a score's low bits are left over, if a key takes what it can of the lowest `bits`.
inline fn Sorter.left_over(self, bits: Int) -> Int { max(bits - (64 - @offset.bits), 0) }

// Puts in each key what it can take of the lowest `bits` of its score.
fn Sorter.fill(self, edit keys: [u64], bits: Int) {
  (shift, low_bits) = (@left_over(bits), @format.elsewhere.bits)
  for index in 0..keys.size {
    if keys.get(index + lookahead) is some(later) { prefetch(@records, later & @offset.mask) }
    offset = keys[index] & @offset.mask
    measure = @format.measure(@records[Int(offset)..])
    drag = u64(burden.drag_between(@format.target, measure.start, measure.end))
    digit = if shift >= low_bits {
      drag >> (shift - low_bits)
    } else {
      (drag <<% (low_bits - shift)) | (u64(measure.elsewhere_max) >> shift)
    }

    // The bits that are shifted out are the same in all of these keys.
    keys[index] = (digit <<% @offset.bits) | offset
  }
}

// Sorts the ties among keys that `fill` has filled and are in order, and leaves just the offsets.
fn Sorter.finish(self, edit keys: [u64], bits: Int) {
  rest = @left_over(bits)
  var start: Size = 0
  while rest > 0 and start < keys.size {
    highest = keys[start] | @offset.mask
    var end = start + 1
    while end < keys.size and keys[end] <= highest { end += 1 }

    // `fill` only looks ahead within its own keys.
    for at in max(start + lookahead, end)..min(end + lookahead, keys.size) {
      prefetch(@records, keys[at] & @offset.mask)
    }

    if end - start > 1 {
      @fill(edit keys[start..end], rest)
      numbers.sort_u64s(edit keys[start..end])
      @finish(edit keys[start..end], rest)
    }

    start = end
  }

  for edit key in keys { key &= @offset.mask }
}
