// Tells from a few letters that a seedling can't be among the best, so that it needn't be measured.
import ./blocks { bits_below, block_size }
import ./burden { drag_between }
import ./letters
import ./target { Target }

// A run of a row's letters.
type Span { start: Size, end: Size }

// To be recommended, a seedling can't read as cultivated `inside` the target. To have little drag,
// it needs a cultivated segment in a span on each side, unless the chromosome ends soon enough
// there.
pub type Sieve { inside: Span, before: Span?, after: Span? }

// The sieve passes every recommended seedling whose `drag_max` is at most `limit`, and some others.
pub fn Sieve.new(target: Target, limit: Int) -> Sieve {
  (left, right) = (target.left, target.right)
  size = target.chromosome.positions.size

  // These are the widest that the wild stretch can be, if it's as narrow as can be on the other
  // side.
  var start = left, end = right + 1
  while start > 0 and drag_between(target, start - 1, right + 1) <= limit { start -= 1 }
  while end < size and drag_between(target, left, end + 1) <= limit { end += 1 }

  offset = target.chromosome.offset
  Sieve {
    inside: Span { start: offset + left, end: offset + right + 1 },
    before: if start > 0 { Span { start: offset + start - 1, end: offset + left } } else { none },
    after: if end < size {
      Span { start: offset + right + 1, end: offset + end + 1 }
    } else {
      none
    },
  }
}

// Each test alone is hard to predict, so all three are made.
pub inline fn Sieve.passes(self, row: [u8]) -> Bool {
  before = if @before is some(span) { may_have_segment(row, span) } else { true }
  after = if @after is some(span) { may_have_segment(row, span) } else { true }
  before & after & (not has_any(row, @inside, (cultivated, _) => cultivated))
}

// An A right between two Hs is lone, so it isn't in a segment.
inline fn may_have_segment(row: [u8], span: Span) -> Bool {
  has_any(row, span, (cultivated, both) => cultivated & ~((both <<% 1) & (both >> 1)))
}

// Whether `pick` picks any bit, from the masks of the As and the Hs in each block of the span.
inline fn has_any(row: [u8], span: Span, pick: fn(u64, u64) -> u64) -> Bool {
  var found: u64 = 0, at = span.start
  loop {
    cultivated = blocks.mask_at(row, at, letter => letter == letters.cultivated)
    both = blocks.mask_at(row, at, letter => letter == letters.both)
    if span.end - at < block_size {
      inside = bits_below(span.end - at)
      return found | pick(cultivated & inside, both & inside) != 0
    }

    found |= pick(cultivated, both)
    at += block_size
  }
}
