// Adds up how many bases a scan's runs of segments cover.
import masks
import cpu/simd512
import ./blocks { is_set, ones_are_counted, ones_below }
import ./genome { Genome }
import ./letters { Pick }
import ./rules/strand { Strand, starts_of }
import ./scan { Layout, Scan, rows_are_apart }

part proofs/bases

// The positions of a word's letters, and then a 0 for when it has no more bits.
type Weights = [u64; 65]

pub type Gauge {
  pub readonly layout: Layout,
  pub readonly genome: read Genome,
  weights: List<Weights>,  // For each word of a row.
}
  claim @layout.tested == @genome.tested and @layout.map == starts_of(@genome)
  claim @weights.size == @layout.row_words and has_positions(@weights, @genome, @genome.tested)

pub fn Gauge.new(genome: Genome) -> Gauge {
  claim identical(result.genome, genome)

  layout = Layout(genome)
  var weights = List.filled(layout.row_words, [u64(0); 65])
  for number, chromosome in genome.chromosomes {
    invariant has_positions(
      weights,
      genome,
      if number == 0 { 0 } else { genome.chromosomes[number - 1].end() },
    )

    for index, position in chromosome.positions {
      invariant has_positions(weights, genome, chromosome.offset + index)

      letter = chromosome.offset + index
      weights[letter / 64][letter % 64] = u64(position)
    }
  }

  Gauge { layout, genome, weights }
}

// Finds the scan's runs of one kind, and returns each row's bases in them. That's the sum of their
// last positions, less the sum of their first, plus their count. A sum may wrap around, but the
// difference is exact.
pub simd fn Gauge.measure_runs(self, edit scan: Scan, pick: Pick) -> List<u64> {
  proved require scan.layout == @layout and scan.has_trusted()
  claim scan.added == old scan.added and scan.layout == @layout and scan.has_trusted()
  claim result.size == scan.rows and every row in 0..scan.rows { scan.has_runs(row, pick) }
  claim every row in 0..scan.rows {
    result[row] == bases_in_runs(@genome, scan.strand(row), pick, @genome.tested)
  }

  simd512.enable()
  scan.find_runs(pick)
  var bases = List.filled(scan.rows, u64(0)), words = scan.busy_words(scan.firsts, scan.lasts)
  var row: Size = 0, row_start = @layout.first_word(0)
  loop {
    invariant 64 * words.end == @layout.origin(scan.rows)
    invariant 64 * row_start == @layout.origin(row) and row_start <= words.done

    // Each row has the sum for its words so far.
    invariant @has_sums(scan, pick, bases, words.done)

    spec done = words.done
    next = words.next()
    proof idle_words_add_nothing(self, scan, pick, bases, done, next else words.end)
    at = next else break
    while at >= row_start + @weights.size {
      invariant 64 * row_start == @layout.origin(row) and row_start <= at

      (row, row_start) = (row + 1, row_start + @weights.size)
    }

    (weights, firsts, lasts) = (@weights[at - row_start], scan.firsts[at], scan.lasts[at])
    spec before = bases
    bases[row] +%= sum_of(weights, lasts) -% sum_of(weights, firsts) +% u64(lasts.count_ones())
    proof word_is_added(self, scan, pick, before, bases, row, at, at - row_start)
  }

  prove every each in 0..scan.rows {
    bases[each] == bases_in_runs(@genome, scan.strand(each), pick, @genome.tested)
  } by {
    rows_are_apart(@layout.row_words, each, scan.rows)
    edges_add_up(@genome, scan.strand(each), pick, 64 * @layout.row_words)
  }

  bases
}

// A word's count of bits is hard to predict, so this takes several whether or not they're there.
inline fn sum_of(weights: Weights, word: u64) -> u64 {
  claim if weights[64] == 0 { result == wrapped(weighed(weights, word, 64)) }

  var sum: u64 = 0, left = word
  loop {
    invariant if weights[64] == 0 {
      wrapped(sum + weighed(weights, left, 64)) == wrapped(weighed(weights, word, 64))
    }

    for _ in 0..6 {
      proof lowest_bit_is_taken(weights, left, 64)
      sum +%= weights[masks.first_set_bit(left)]
      left = masks.clear_first_set_bit(left)
    }

    if left == 0 { return sum }
  }
}
