// Why adding up the ends of the runs gives their bases.
part of gauge

spec fn wrapped(number: Int) -> Int { number.floor_mod(1 << 64) }

spec fn has_positions(weights: [Weights], genome: Genome, count: Int) -> Bool {
  count <= genome.tested
    and count <= 64 * weights.size
    and (every word in weights { word[64] == 0 })
    and every i in 0..count { weights[i / 64][i % 64] == genome.positions[i] }
}

// The sum of the weights of a word's lowest `count` bits.
spec fn weighed(weights: Weights, word: u64, count: Int) -> Int {
  require count <= 64
  decreases count
  claim if word == 0 { result == 0 }

  if count <= 0 { return 0 }
  weighed(weights, word, count - 1)
    + if has_bit(word, count - 1) { Int(weights[count - 1]) } else { 0 }
}

proof fn lowest_bit_is_taken(weights: Weights, word: u64, count: Int) {
  require 0 <= count <= 64
  decreases count

  spec first = masks.first_set_bit(word)
  claim weighed(weights, word, count)
    == weighed(weights, masks.clear_first_set_bit(word), count)
      + if first < count { Int(weights[first]) } else { 0 }

  if count > 0 { lowest_bit_is_taken(weights, word, count - 1) }
}

// The bases between the letter before i and i are in a run.
pub spec fn is_in_run(strand: Strand, pick: Pick, i: Int) -> Bool {
  trusted = strand.trusted()
  pick.has(trusted.before(i))
    and (pick.has(trusted.at(i)) or (trusted.at(i) == '-' and pick.has(trusted.after(i))))
}

// How many bases are in runs, as far as the first `count` letters.
pub spec fn bases_in_runs(genome: Genome, strand: Strand, pick: Pick, count: Int) -> Int {
  require count <= genome.tested
  decreases count

  if count <= 0 { return 0 }
  i = count - 1
  bases_in_runs(genome, strand, pick, i)
    + if is_in_run(strand, pick, i) { genome.steps[i] } else { Int(strand.starts_run(pick, i)) }
}

// What the runs' ends add up to, among the first `count` letters.
spec fn edges(genome: Genome, strand: Strand, pick: Pick, count: Int) -> Int {
  decreases count

  if count <= 0 { return 0 }
  position = genome.positions.get(count - 1) else 0
  edges(genome, strand, pick, count - 1)
    + (if strand.ends_run(pick, count - 1) { position + 1 } else { 0 })
    - (if strand.starts_run(pick, count - 1) { position } else { 0 })
}

proof fn edges_so_far(genome: Genome, strand: Strand, pick: Pick, count: Int) {
  require strand.starts == starts_of(genome), strand.letters.size == genome.tested
  require 0 <= count <= genome.tested
  decreases count

  spec bases = bases_in_runs(genome, strand, pick, count)
  claim 0 <= bases <= genome.steps[..count].sum()
  claim bases
    == edges(genome, strand, pick, count)
      + if count > 0 and is_in_run(strand, pick, count) {
        genome.positions[count - 1] + 1
      } else {
        0
      }

  if count > 0 { edges_so_far(genome, strand, pick, count - 1) }
}

proof fn edges_add_up(genome: Genome, strand: Strand, pick: Pick, count: Int) {
  require strand.starts == starts_of(genome), strand.letters.size == genome.tested <= count
  decreases count
  claim edges(genome, strand, pick, count) == bases_in_runs(genome, strand, pick, genome.tested)
  claim 0 <= edges(genome, strand, pick, count) <= genome.bases

  if count > genome.tested {
    edges_add_up(genome, strand, pick, count - 1)
  } else {
    edges_so_far(genome, strand, pick, count)
  }
}

// What a row's words before `done` add up to.
spec fn Gauge.sum_so_far(self, scan: Scan, pick: Pick, row: Int, done: Int) -> Int {
  require 0 <= row < scan.rows

  edges(
    @genome,
    scan.strand(row),
    pick,
    min(64 * done - @layout.origin(row), 64 * @layout.row_words),
  )
}

spec fn Gauge.has_sums(self, scan: Scan, pick: Pick, sums: [u64], done: Int) -> Bool {
  sums.size == scan.rows
    and every row in 0..scan.rows { sums[row] == wrapped(@sum_so_far(scan, pick, row, done)) }
}

proof fn no_edges_between(genome: Genome, strand: Strand, pick: Pick, from: Int, to: Int) {
  require from <= to
  require every i in max(from, 0)..to {
    not strand.starts_run(pick, i) and not strand.ends_run(pick, i)
  }

  decreases to - from
  claim edges(genome, strand, pick, to) == edges(genome, strand, pick, from)

  if from < to { no_edges_between(genome, strand, pick, from, to - 1) }
}

proof fn idle_words_add_nothing(
  gauge: Gauge,
  scan: Scan,
  pick: Pick,
  sums: [u64],
  from: Int,
  to: Int,
) {
  require scan.layout == gauge.layout, every row in 0..scan.rows { scan.has_runs(row, pick) }
  require gauge.has_sums(scan, pick, sums, from), from <= to
  require every at in from..to {
    (scan.firsts.get(at) else 0) == 0 and (scan.lasts.get(at) else 0) == 0
  }

  claim gauge.has_sums(scan, pick, sums, to)

  prove every row in 0..scan.rows {
    gauge.sum_so_far(scan, pick, row, to) == gauge.sum_so_far(scan, pick, row, from)
  } by {
    (origin, size, strand) =
      (gauge.layout.origin(row), 64 * gauge.layout.row_words, scan.strand(row))
    (start, end) = (min(64 * from - origin, size), min(64 * to - origin, size))
    prove every i in max(start, 0)..end {
      not strand.starts_run(pick, i) and not strand.ends_run(pick, i)
    } by {
      prove not is_set(scan.firsts, origin + i) and not is_set(scan.lasts, origin + i)
    }

    no_edges_between(gauge.genome, strand, pick, start, end)
  }
}

proof fn edges_in_word(
  genome: Genome,
  strand: Strand,
  pick: Pick,
  weights: Weights,
  at: Int,
  firsts: u64,
  lasts: u64,
  count: Int,
) {
  require 0 <= count <= 64, 0 <= at, strand.letters.size == genome.tested
  require every k in 0..64 {
    has_bit(firsts, k) == strand.starts_run(pick, 64 * at + k)
      and has_bit(lasts, k) == strand.ends_run(pick, 64 * at + k)
      and (64 * at + k >= genome.tested or weights[k] == genome.positions[64 * at + k])
  }

  decreases count
  claim edges(genome, strand, pick, 64 * at + count)
    == edges(genome, strand, pick, 64 * at)
      + weighed(weights, lasts, count)
      - weighed(weights, firsts, count)
      + ones_below(lasts, count)

  if count > 0 {
    edges_in_word(genome, strand, pick, weights, at, firsts, lasts, count - 1)
  }
}

proof fn word_is_added(
  gauge: Gauge,
  scan: Scan,
  pick: Pick,
  before: [u64],
  after: [u64],
  row: Int,
  at: Int,
  word: Int,
) {
  require scan.layout == gauge.layout, 0 <= row < scan.rows, scan.has_runs(row, pick)
  require 0 <= word < gauge.layout.row_words, 64 * at == gauge.layout.origin(row) + 64 * word
  require 0 <= at < scan.firsts.size, at < scan.lasts.size, gauge.has_sums(scan, pick, before, at)

  spec (weights, firsts, lasts) = (gauge.weights[word], scan.firsts[at], scan.lasts[at])

  require after.size == before.size,
    every other in 0..before.size { other == row or after[other] == before[other] }
  require after[row] == wrapped(
    before[row]
      + wrapped(weighed(weights, lasts, 64))
      - wrapped(weighed(weights, firsts, 64))
      + lasts.count_ones()
  )

  claim gauge.has_sums(scan, pick, after, at + 1)

  edges_in_word(gauge.genome, scan.strand(row), pick, weights, word, firsts, lasts, 64)
  ones_are_counted(lasts, 64)
  prove every other in 0..scan.rows {
    other == row
      or gauge.sum_so_far(scan, pick, other, at + 1) == gauge.sum_so_far(scan, pick, other, at)
  } by {
    if other != row {
      rows_are_apart(gauge.layout.row_words, min(row, other), max(row, other))
    }
  }
}
