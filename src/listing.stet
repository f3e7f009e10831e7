// Writes seedlings' segments, changes of parent and lone letters as lines of a table.
//
// This file reads the seedlings in batches, and scans each batch for its *stretches*, which are the
// segments and the unknown ends. listing/row.stet then goes through each row's, and writes each in
// the first of these ways that suits it. They all give the same text.
// - listing/quick.stet takes a short stretch with no lone letter, if the map is small and the names
//   and positions fit the cells that listing/cells.stet prepares.
// - listing/general.stet takes any other. It uses the cells too if the names and positions fit, and
//   otherwise writes those slowly.
//
// Both find a stretch whole. If there's a region, listing/cutting.stet cuts it before it's written.
import masks
import cpu/simd512
import ./batch { Batch }
import ./blocks {
  bit_before, bits_below, count_bits, is_set, ones_are_counted, ones_below, set_below,
}
import ./genome { Chromosome, Genome, Position }
import ./letters
import ./pieces { Piece }
import ./proofs/stretches { chromosome_starts_stretch, stretch_is_plain }
import ./rules/file { Plant }
import ./rules/lines as rules {
  Page, chromosome_name, counts_in, counts_text, kind_name, label, last_member, next_stretch,
  page_of, position_field,
}
import ./rules/numbers { field }
import ./rules/strand { Strand, starts_of }
import ./scan {
  Layout, Scan, letter_is_in_chromosome, list_skips, list_starts_at, lists_bits, rows_are_apart,
}
import ./seedlings { Roll }
import ./sheet { Cell, Sheet, cell_of, is_put, put, put_number }
import ./window { Window }

part listing/cells, listing/row, listing/quick, listing/general, listing/cutting
part proofs/cells, proofs/listing

pub const header = "seedling\tchromosome\tkind\tfrom\tto\tagreeing\tunknown\tlone\n"

// A line's kind is an index in this list. A lone letter's is `change` more than its segment's.
const kinds: [Str; 8] = [
  "unknown", "cultivated", "both", "wild", "change", "lone-cultivated", "lone-both", "lone-wild",
]

const unknown = 0
const change = 4

type Kind = u8 where it < 8
type LetterKind = u8 where it < change

inline fn kind_of(letter: u8) -> LetterKind {
  claim word_for(result) == kind_name(letter)
    and (result == unknown) == (letter is not 'A' | 'B' | 'H')
  claim result == unknown or word_for(change + result) == "lone-".bytes + kind_name(letter)

  kinds_by_letter[letter]
}

const kinds_by_letter: List<LetterKind> = List.filled_by(256, byte => match u8(byte) {
  letters.cultivated => 1
  letters.both => 2
  letters.wild => 3
  else => unknown
})

// Each list is empty if any of its texts is too long for a cell.
pub type Listing {
  pub readonly genome: read Genome,
  pub readonly window: Window,
  layout: Layout,
  labels: List<Cell<32>> = [],     // Each chromosome's name, with each kind.
  positions: List<Cell<16>> = [],  // For each letter.
  places: List<Place> = [],        // For each letter, and then a few spare ones.
}
  claim @layout.tested == @genome.tested and @layout.map == starts_of(@genome)
  claim @window.end <= @genome.tested
  claim are_labels(@genome, @labels) and are_positions(@genome, @positions)
  claim @places.is_empty() or are_places(@genome, @window, @places, @genome.tested)

pub fn Listing.new(genome: Genome, window: Window) -> Listing {
  require window.end <= genome.tested
  claim identical(result.genome, genome) and result.window == window

  layout = Layout(genome)
  longest_name = genome.chromosomes.map(each => each.name.size).max() else 0
  digits =
    genome.chromosomes.map(each => "{each.positions[each.positions.size - 1]}".size).max() else 0
  if longest_name + "\t\tlone-cultivated\t".size > 32 or digits + 1 > 16 {
    return Listing { genome, window, layout }
  }

  has_places =
    genome.tested <= most_places and longest_name + digits + "\t\tcultivated\t\t".size <= 32
  Listing {
    genome,
    window,
    layout,
    labels: labels_of(genome),
    positions: positions_of(genome),
    places: if has_places { places_of(genome, window) } else { [] },
  }
}

// One piece's lines. `ends` has where they end after each number of seedlings, from 0.
pub data Lines { sheet: Sheet, ends: List<Size> }

// They're exactly what the plain scan gives for these plants.
pub spec fn Lines.are_of(self, genome: Genome, window: Window, plants: [Plant]) -> Bool {
  @sheet.text() == rules.listing_of(genome, window, plants)
    and @ends.size == plants.size + 1
    and every count in 0..@ends.size {
      @ends[count] == rules.listing_of(genome, window, plants[..count]).size
    }
}

// What a batch's scan has found, as lists of bits. They're used again for each batch.
type Marks {
  firsts: List<Size> = [],  // The bit of each stretch's first letter, and of each row's end.
  lones: List<Size> = [],
}

// The sheet has to be empty.
pub fn Listing.read_piece(self, edit piece: Piece, take sheet: Sheet, edit roll: Roll) -> Lines {
  require sheet.size == 0
  spec is_new = (old roll).plants.is_empty()
  claim if succeeds and is_new { result.are_of(@genome, @window, roll.plants) }

  var batch = Batch(@layout), marks = Marks {}, lines = Lines { sheet, ends: [0] }
  while piece.advance() {
    @read(piece.lines(), edit roll, edit batch, edit marks, edit lines)
    piece.report_result(lines.sheet.size)
  }

  lines
}

// Reads whole lines of seedlings, and lists them.
simd fn Listing.read(
  self,
  text: [u8],
  edit roll: Roll,
  edit batch: Batch,
  edit marks: Marks,
  edit lines: Lines,
) {
  require roll.tested == @layout.tested
  proved require batch.is_ready(@layout)
  spec was_right = (old lines).are_of(@genome, @window, (old roll).plants)
  claim batch.is_ready(@layout)

  // The roll gets just the seedlings that a plain reader would, and the same bad line.
  claim roll.contents() == (old roll).outcome(text, 0)

  // Their segments, changes, lone letters and counts are those from a plain scan.
  claim if was_right { lines.are_of(@genome, @window, roll.plants) }

  simd512.enable()
  var at: Size = 0
  spec var listed = roll.plants
  while roll.next(text, edit at) is some(line) {
    invariant roll.outcome(text, at) == (old roll).outcome(text, 0)
      and roll.tested == @layout.tested
    invariant batch.is_from(text, @layout) and roll.plants == listed + batch.plants(text)
    invariant if was_right { lines.are_of(@genome, @window, listed) }

    if not batch.add(text, line.seedling) {
      roll.refuse(text, at)
      continue
    }

    roll.accept(text, edit at, line)
    prove roll.plants == listed + batch.plants(text)
    if batch.is_full() {
      @write_batch(text, edit batch, edit marks, edit lines, proof_only(listed))
      spec listed = roll.plants
    }
  }

  if not batch.is_empty() {
    @write_batch(text, edit batch, edit marks, edit lines, proof_only(listed))
  }
}

simd fn Listing.write_batch(
  self,
  text: [u8],
  edit batch: Batch,
  edit marks: Marks,
  edit lines: Lines,
  listed: ProofOnly<List<Plant>>,
) {
  proved require batch.is_from(text, @layout)
  spec plants = (old batch).plants(text)
  spec was_right = (old lines).are_of(@genome, @window, listed)
  claim batch.is_ready(@layout)
  claim if was_right { lines.are_of(@genome, @window, listed + plants) }

  simd512.enable()
  batch.scan.find_stretches()
  batch.scan.list_bits(batch.scan.firsts, 8, edit marks.firsts)
  batch.scan.list_bits(batch.scan.lones, 2, edit marks.lones)

  var done = Progress {}
  for at, seedling in batch.seedlings {
    invariant marks.is_before(batch.scan, done, @layout.origin(at))
    invariant if was_right { lines.are_of(@genome, @window, listed + plants[..at]) }

    name_size = seedling.name_end - seedling.name_start
    proof row_has_masks(batch.scan, at)
    row = Row {
      listing: self,
      scan: batch.scan,
      marks,
      name: text[seedling.name_start..],
      name_size,
      has_cells: name_size <= name_room <= text.size - seedling.name_start
        and not @labels.is_empty(),
      letters: text[seedling.row_start..],
      first_bit: 64 * @layout.first_word(at),
      page: proof_only(page_of(@genome, @window, plants[at])),
    }

    spec before = lines
    done = row.write(edit lines.sheet, done)
    lines.ends.push(lines.sheet.size)
    proof {
      rows_are_apart(@layout.row_words, at, at + 1)
      if was_right {
        plant_is_listed(@genome, @window, before, lines, listed + plants[..at], plants[at])
      }

      prove listed + plants[..at + 1] == listed + plants[..at] + [plants[at]]
    }
  }

  batch.clear()
}
