// Tells from a few letters that a seedling can't be among the best, so that it needn't be measured.
import ./blocks { bits_below, block_size }
import ./burden { chromosome_is_whole, drag_between, reach_ends_at_segments }
import ./letters
import ./genome { Genome }
import ./rules/drag { amounts_of, reach_in, widest_drag }
import ./rules/strand { Strand, starts_of }
import ./target { Target }
import ./verdict { is_recommended }

part proofs/sieve

// A run of a row's letters.
type Span { start: Size, end: Size }

// To be recommended, a seedling can't read as cultivated `inside` the target. To have little drag,
// it needs a cultivated segment in a span on each side, unless the chromosome ends soon enough
// there.
pub type Sieve {
  inside: Span,
  before: Span?,
  after: Span?,
  pub readonly limit: Int,
  pub readonly target: ProofOnly<Target>,
}
  claim spans_suit(@target, @limit, @inside, @before, @after)

// The sieve passes every recommended seedling whose `drag_max` is at most `limit`, and some others.
pub fn Sieve.new(target: Target, limit: Int) -> Sieve {
  claim result.target == target and result.limit == limit

  (left, right) = (target.left, target.right)
  size = target.chromosome.positions.size

  // These are the widest that the wild stretch can be, if it's as narrow as can be on the other
  // side.
  var start = left, end = right + 1
  while start > 0 and drag_between(target, start - 1, right + 1) <= limit { start -= 1 }
  while end < size and drag_between(target, left, end + 1) <= limit { end += 1 }

  offset = target.chromosome.offset
  Sieve {
    inside: Span { start: offset + left, end: offset + right + 1 },
    before: if start > 0 { Span { start: offset + start - 1, end: offset + left } } else { none },
    after: if end < size {
      Span { start: offset + right + 1, end: offset + end + 1 }
    } else {
      none
    },
    limit,
    target: proof_only(target),
  }
}

// Each test alone is hard to predict, so all three are made.
pub inline fn Sieve.passes(self, row: [u8]) -> Bool {
  // It never holds back a recommended seedling whose drag is within the limit.
  claim every genome: Genome {
    if @target.is_on(genome) and letters.starts_with_letters(row, genome.tested) {
      whole = row[..genome.tested]
      if is_recommended(whole, @target) and amounts_of(genome, @target, whole).drag_max <= @limit {
        result
      }
    }
  } by {
    good_rows_have_signs(self, genome, row)
  }

  before = if @before is some(span) { may_have_segment(row, span) } else { true }
  after = if @after is some(span) { may_have_segment(row, span) } else { true }
  before & after & (not has_cultivated(row, @inside, skips_lone: false))
}

inline fn may_have_segment(row: [u8], span: Span) -> Bool {
  has_cultivated(row, span, skips_lone: true)
}

// Whether the span has an A. One right between two Hs is lone, so it isn't in a segment, and may be
// skipped.
inline fn has_cultivated(row: [u8], span: Span, skips_lone: Bool) -> Bool {
  claim if result {
    any i in span.start..span.end { row.get(i) == 'A' }
  }

  claim if any i in span.start..span.end { is_sign(row, span, i) } { result }
  claim if not skips_lone and any i in span.start..span.end { row.get(i) == 'A' } { result }

  var found: u64 = 0, at = span.start
  loop {
    invariant span.start <= at and (at <= span.end or at == span.start)
    invariant found == 0 or any i in span.start..span.end { row.get(i) == 'A' }
    invariant found != 0 or every i in span.start..at { is_passed_over(row, span, skips_lone, i) }

    cultivated = blocks.mask_at(row, at, letter => letter == letters.cultivated)
    both = blocks.mask_at(row, at, letter => letter == letters.both)
    prove every k in 0..64 {
      has_bit(cultivated, k) == (row.get(at + k) == 'A')
        and has_bit(both, k) == (row.get(at + k) == 'H')
    }

    if span.end - at < block_size {
      inside = bits_below(span.end - at)
      picked = without_lone(cultivated & inside, both & inside, skips_lone)
      proof block_is_searched(row, span, skips_lone, at, cultivated & inside, both & inside)
      return found | picked != 0
    }

    found |= without_lone(cultivated, both, skips_lone)
    at += block_size
  }
}

inline fn without_lone(cultivated: u64, both: u64, skips_lone: Bool) -> u64 {
  if skips_lone { cultivated & ~((both <<% 1) & (both >> 1)) } else { cultivated }
}
