// Why a row that the sieve holds back isn't recommended, or has too much drag.
part of sieve

// A stretch that ran right through a span would be over the limit.
spec fn spans_suit(target: Target, limit: Int, inside: Span, before: Span?, after: Span?) -> Bool {
  (offset, left, right) = (target.chromosome.offset, target.left, target.right)
  inside.start == offset + left
    and inside.end == offset + right + 1
    and (if before is some(span) {
      offset <= span.start < span.end == inside.start
        and widest_drag(target, span.start - offset, right + 1) > limit
    })
    and (if after is some(span) {
      inside.end == span.start < span.end <= target.chromosome.end()
        and widest_drag(target, left, span.end - offset) > limit
    })
}

// An A that isn't right between two of the span's Hs.
spec fn is_sign(row: [u8], span: Span, i: Int) -> Bool {
  row.get(i) == 'A'
    and not (span.start < i < span.end - 1 and row.get(i - 1) == 'H' and row.get(i + 1) == 'H')
}

spec fn is_passed_over(row: [u8], span: Span, skips_lone: Bool, i: Int) -> Bool {
  row.get(i) != 'A' or (skips_lone and not is_sign(row, span, i))
}

proof fn block_is_searched(
  row: [u8],
  span: Span,
  skips_lone: Bool,
  at: Int,
  cultivated: u64,
  both: u64,
) {
  require span.start <= at
  require every k in 0..64 {
    has_bit(cultivated, k) == (at + k < span.end and row.get(at + k) == 'A')
      and has_bit(both, k) == (at + k < span.end and row.get(at + k) == 'H')
  }

  spec picked = without_lone(cultivated, both, skips_lone)
  claim picked == 0 or any i in span.start..span.end { row.get(i) == 'A' }
  claim picked != 0
    or every i in at..min(at + 64, span.end) { is_passed_over(row, span, skips_lone, i) }
}

proof fn drag_grows(target: Target, start: Int, end: Int, wider_start: Int, wider_end: Int) {
  spec size = target.chromosome.positions.size

  require 0 <= wider_start <= start < size, 0 < end <= wider_end <= size

  claim widest_drag(target, start, end) <= widest_drag(target, wider_start, wider_end)
}

proof fn good_rows_have_signs(sieve: Sieve, genome: Genome, row: [u8]) {
  spec target = sieve.target
  claim if target.is_on(genome)
      and letters.starts_with_letters(row, genome.tested)
      and is_recommended(row[..genome.tested], target)
      and amounts_of(genome, target, row[..genome.tested]).drag_max <= sieve.limit {
    (every i in sieve.inside.start..sieve.inside.end { row.get(i) != 'A' })
      and (if sieve.before is some(span) {
        any i in span.start..span.end { is_sign(row, span, i) }
      })
      and (if sieve.after is some(span) {
        any i in span.start..span.end { is_sign(row, span, i) }
      })
  }

  if not (target.is_on(genome) and letters.starts_with_letters(row, genome.tested)) { return }
  strand = Strand { letters: row[..genome.tested], starts: starts_of(genome) }
  if not is_recommended(strand.letters, target) { return }
  (reach, offset) = (reach_in(strand, target), target.chromosome.offset)
  if widest_drag(target, reach.start, reach.end) > sieve.limit { return }
  chromosome_is_whole(genome, target, strand)
  reach_ends_at_segments(genome, target, strand)
  prove every i in sieve.inside.start..sieve.inside.end { row.get(i) != 'A' } by {
    prove strand.at(i) != 'A'
  }

  if sieve.before is some(span) {
    if reach.start <= span.start - offset {
      drag_grows(target, span.start - offset, target.right + 1, reach.start, reach.end)
    }

    prove span.start <= offset + reach.start - 1 < span.end
    prove is_sign(row, span, offset + reach.start - 1)
  }

  if sieve.after is some(span) {
    if reach.end >= span.end - offset {
      drag_grows(target, target.left, span.end - offset, reach.start, reach.end)
    }

    prove span.start <= offset + reach.end < span.end
    prove is_sign(row, span, offset + reach.end)
  }
}
