// Finds the runs of equal readings on one chromosome, 64 letters at a time.
//
// Vector comparisons turn each block into bit masks, and one addition carries each reading past the
// unknowns that follow it. So there's some work for each block and each run, and none for a letter.
import masks
import ./letters { Parent }

const block_size = 64

// Known readings that agree, with nothing but unknowns between them. `first` and `last` are the
// indexes of the outermost two.
pub data Run { parent: Parent, first: Size, last: Size, readings: Size }

// The byte at this index isn't one of the four letters.
pub data BadLetter { index: Size }

// A block's letters, with a bit for each. A reading of both parents is in both masks.
type Block { cultivated: u64, wild: u64, invalid: u64 }

inline fn compare(row: [u8], at: Size) -> Block {
  require at + block_size <= row.size

  cultivated = masks.bitmask_x64(k => row[at + k] == letters.cultivated)
  wild = masks.bitmask_x64(k => row[at + k] == letters.wild)
  both = masks.bitmask_x64(k => row[at + k] == letters.both)
  unknown = masks.bitmask_x64(k => row[at + k] == letters.unknown)
  Block {
    cultivated: cultivated | both,
    wild: wild | both,
    invalid: ~(cultivated | wild | both | unknown),
  }
}

// Compares the block that starts at `at`, as if the row went on with unknowns.
inline fn block_at(row: [u8], at: Size) -> Block {
  require at < row.size

  if at + block_size <= row.size { return compare(row, at) }
  var padded = [letters.unknown; block_size]
  padded[..row.size - at].copy_from(row[at..])
  compare(padded, 0)
}

// Moves each bit of `marked` up to the next known reading. `carry` stands for the last known
// reading before the block. A bit that's shifted onto an unknown ripples through the ones of
// `~known`, and stops at the first zero.
inline fn to_next_known(marked: u64, known: u64, carry: Bool) -> u64 {
  (((marked <<% 1) | u64(Int(carry))) +% ~known) & known
}

// Returns the known readings that differ from the known reading before them. `before` is the last
// one before the block, if there was one.
inline fn run_starts(block: Block, before: Parent?) -> u64 {
  known = block.cultivated | block.wild
  after_cultivated = to_next_known(block.cultivated, known, before is some(:cultivated | :both))
  after_wild = to_next_known(block.wild, known, before is some(:wild | :both))
  (block.cultivated ^ after_cultivated) | (block.wild ^ after_wild)
}

// Adds the readings in the mask to the last run. The block starts at `at`.
inline fn extend_last(edit runs: List<Run>, readings: u64, at: Size) {
  if readings == 0 { return }
  edit run = runs[runs.size - 1]
  run.last = at + readings.bit_width() - 1
  run.readings += readings.count_ones()
}

// Returns the runs in order, or fails at the first byte that isn't a letter.
pub simd fn find(row: [u8]) -> List<Run> {
  var runs = List<Run>()
  for at in 0..row.size by block_size {
    block = block_at(row, at)
    if block.invalid != 0 {
      fail BadLetter { index: at + masks.first_set_bit(block.invalid) }
    }

    var uncounted = block.cultivated | block.wild
    var starts = run_starts(block, runs.last()?.parent)
    while starts != 0 {
      before_start = ~starts & (starts - 1)
      extend_last(edit runs, uncounted & before_start, at)
      uncounted &= ~before_start

      first = at + masks.first_set_bit(starts)
      parent = letters.parent_of(row[first]) else panic("a run starts at a known reading")
      runs.push(Run { parent, first, last: first, readings: 0 })
      starts = masks.clear_first_set_bit(starts)
    }

    extend_last(edit runs, uncounted, at)
  }

  runs
}
