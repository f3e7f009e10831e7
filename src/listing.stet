// Writes seedlings' segments, changes of parent and lone letters as lines of a table.
//
// Most of a line's text is made once for all the seedlings, in cells that take one store each.
import masks
import cpu/simd512
import ./blocks { bit_before, bits_below, count_bits }
import ./genome { Chromosome, Genome }
import ./letters
import ./rules/lines as rules { chromosome_name, counts_text, kind_name, label, position_field }
import ./rules/order { field }
import ./rules/strand { starts_of }
import ./scan { Layout, Scan }
import ./seedlings { Roll, Seedling }
import ./sheet { Cell, Sheet, cell_of, put, put_number }

part proofs/cells

pub const header = "seedling\tchromosome\tkind\tfrom\tto\tagreeing\tunknown\tlone\n"

// A line's kind is an index in this list. A lone letter's is `change` more than its segment's.
const kinds: [Str; 8] = [
  "unknown", "cultivated", "both", "wild", "change", "lone-cultivated", "lone-both", "lone-wild",
]

const unknown = 0
const change = 4

type Kind = u8 where it < 8
type LetterKind = u8 where it < change

inline fn kind_of(letter: u8) -> LetterKind {
  claim word_for(result) == kind_name(letter)
    and (result == unknown) == (letter is not 'A' | 'B' | 'H')
  claim result == unknown or word_for(change + result) == "lone-".bytes + kind_name(letter)

  kinds_by_letter[letter]
}

const kinds_by_letter: List<LetterKind> = List.filled_by(256, byte => match u8(byte) {
  letters.cultivated => 1
  letters.both => 2
  letters.wild => 3
  else => unknown
})

// A name that's no longer than this takes one store.
const name_room = 32

// A stretch is *short* if it and the change after it have fewer letters than this, and no lone one.
const few = 32

// The last three fields of a short stretch's line, by its letters after the first, and then by how
// many agree.
type ShortCounts { by_span: List<[Cell<16>; few + 1]> }
  claim every span in 0..@by_span.size {
    span < few and every agreeing in 0..span + 2 {
      @by_span[span][agreeing].text() == counts_text(agreeing, span + 1 - agreeing, 0)
    }
  }

const short_counts = ShortCounts()

fn ShortCounts.new() -> ShortCounts {
  ShortCounts { by_span: List.filled_by(few, span => counts_of_stretches(span)) }
}

fn counts_of_stretches(span: Size) -> [Cell<16>; few + 1] {
  require span < few
  claim every agreeing in 0..span + 2 {
    result[agreeing].text() == counts_text(agreeing, span + 1 - agreeing, 0)
  }

  var counts = [no_counts; few + 1]
  for agreeing in 0..span + 2 {
    invariant every done in 0..agreeing {
      counts[done].text() == counts_text(done, span + 1 - done, 0)
    }

    counts[agreeing] = counts_cell(agreeing, span + 1 - agreeing)
  }

  counts
}

// The same for a change, by its unknowns.
const change_counts = List.filled_by(few, unknowns => counts_cell(0, unknowns))

fn counts_cell(agreeing: Int, unknowns: Int) -> Cell<16> {
  claim result.text() == counts_text(agreeing, unknowns, 0)

  cell_of<16>("{agreeing}\t{unknowns}\t0\n")
}

inline fn stretch_counts(span: Int, agreeing: Int) -> Cell<16> {
  claim if agreeing <= span + 1 {
    result.text() == counts_text(agreeing, span + 1 - agreeing, 0)
  }

  short_counts.by_span[span][agreeing]
}

inline fn counts_of_change(unknowns: Int) -> Cell<16> {
  claim result.text() == counts_text(0, unknowns, 0)

  change_counts[unknowns]
}

const no_counts = cell_of<16>("-\t-\t-\n")

// All that a short stretch's lines take from one letter of the map. A head is the fields between
// the name and the second position, and there's one for each kind of line but a lone letter's.
type Place { heads: [Cell<32>; change + 1], position: Cell<16> }

// Short stretches are only common on a small map, whose places fit in the cache.
const most_places = 2048

// Each list is empty if any of its texts is too long for a cell.
pub type Listing {
  pub readonly genome: read Genome,
  layout: Layout,
  labels: List<Cell<32>> = [],     // Each chromosome's name, with each kind.
  positions: List<Cell<16>> = [],  // For each letter.
  places: List<Place> = [],        // For each letter, and then a few spare ones.
}
  claim @layout.tested == @genome.tested and @layout.map == starts_of(@genome)
  claim are_labels(@genome, @labels) and are_positions(@genome, @positions)
  claim @places.is_empty() or are_places(@genome, @places, @genome.tested)

pub fn Listing.new(genome: Genome) -> Listing {
  claim identical(result.genome, genome)

  layout = Layout(genome)
  longest_name = genome.chromosomes.map(each => each.name.size).max() else 0
  digits =
    genome.chromosomes.map(each => "{each.positions[each.positions.size - 1]}".size).max() else 0
  if longest_name + "\t\tlone-cultivated\t".size > 32 or digits + 1 > 16 {
    return Listing { genome, layout }
  }

  has_places =
    genome.tested <= most_places and longest_name + digits + "\t\tcultivated\t\t".size <= 32
  Listing {
    genome,
    layout,
    labels: labels_of(genome),
    positions: positions_of(genome),
    places: if has_places { places_of(genome) } else { [] },
  }
}

fn labels_of(genome: Genome) -> List<Cell<32>> {
  claim are_labels(genome, result)

  List.filled_by(
    8 * genome.chromosomes.size,
    at => label_cell(genome.chromosomes[at / 8], Kind(at % 8)),
  )
}

fn label_cell(chromosome: Chromosome, kind: Kind) -> Cell<32> {
  claim result.text() == label(chromosome.name.bytes, word_for(kind))

  cell_of<32>("\t{chromosome.name}\t{kinds[kind]}\t")
}

fn positions_of(genome: Genome) -> List<Cell<16>> {
  claim are_positions(genome, result)

  var cells = List<Cell<16>>()
  cells.reserve_exact(genome.tested)
  for number, chromosome in genome.chromosomes {
    invariant are_positions(genome, cells)
    invariant cells.size == if number == 0 { 0 } else { genome.chromosomes[number - 1].end() }

    for index, position in chromosome.positions {
      invariant are_positions(genome, cells) and cells.size == chromosome.offset + index

      cells.push(sheet.number_cell(position, '\t'))
    }
  }

  cells
}

fn places_of(genome: Genome) -> List<Place> {
  claim are_places(genome, result, genome.tested)

  spare = Place { heads: [cell_of<32>(""); change + 1], position: no_counts }
  var places = List.filled(genome.tested + few, spare)
  for number, chromosome in genome.chromosomes {
    invariant are_places(
      genome,
      places,
      if number == 0 { 0 } else { genome.chromosomes[number - 1].end() },
    )

    for index, position in chromosome.positions {
      invariant are_places(genome, places, chromosome.offset + index)

      proof chromosome_is_named(genome, number, chromosome.offset + index)
      places[chromosome.offset + index] = place_at(chromosome, position)
    }
  }

  places
}

fn place_at(chromosome: Chromosome, position: Int) -> Place {
  claim is_place(result, chromosome.name.bytes, field(position, '\t'))

  var heads = [cell_of<32>(""); change + 1]
  for kind in unknown..change + 1 {
    invariant every done in 0..kind {
      heads[done].text() == label(chromosome.name.bytes, word_for(done)) + field(position, '\t')
    }

    heads[kind] = cell_of<32>("\t{chromosome.name}\t{kinds[kind]}\t{position}\t")
  }

  Place { heads, position: sheet.number_cell(position, '\t') }
}

// One piece's lines. `ends` has where they end after each number of seedlings, from 0.
pub data Lines { sheet: Sheet, ends: List<Size> }

// The seedlings that are waiting to be listed together, and room for what's found in them.
pub type Batch {
  scan: Scan,
  seedlings: List<Seedling> = [],
  firsts: List<Size> = [],  // The bit of each stretch's first letter, and of each row's end.
  lones: List<Size> = [],
}

pub fn Listing.new_batch(self) -> Batch { Batch { scan: Scan(@layout) } }

// Reads whole lines of seedlings, and lists them.
pub simd fn Listing.read(self, text: [u8], edit roll: Roll, edit batch: Batch, edit lines: Lines) {
  require roll.tested == @layout.tested, batch.scan.layout.tested == @layout.tested

  // The roll gets just the seedlings that a plain reader would, and the same bad line.
  claim roll.contents() == (old roll).outcome(text, 0)

  simd512.enable()
  var at: Size = 0
  while roll.next(text, edit at) is some(line) {
    invariant roll.outcome(text, at) == (old roll).outcome(text, 0)
    invariant roll.tested == @layout.tested == batch.scan.layout.tested

    if not batch.scan.add(text[line.seedling.row_start..]) {
      roll.refuse(text, at)
      continue
    }

    roll.accept(text, edit at, line)
    batch.seedlings.push(line.seedling)
    if batch.scan.is_full() { @write_batch(text, edit batch, edit lines) }
  }

  if batch.scan.rows > 0 { @write_batch(text, edit batch, edit lines) }
}

// How many of a batch's `firsts` and `lones` have been dealt with.
type Progress { firsts: Size = 0, lones: Size = 0 }

simd fn Listing.write_batch(self, text: [u8], edit batch: Batch, edit lines: Lines) {
  simd512.enable()
  batch.scan.find_stretches()
  batch.scan.list_bits(batch.scan.firsts, 8, edit batch.firsts)
  batch.scan.list_bits(batch.scan.lones, 2, edit batch.lones)

  var done = Progress {}
  for at, seedling in batch.seedlings {
    name_size = seedling.name_end - seedling.name_start
    row = Row {
      listing: self,
      batch,
      name: text[seedling.name_start..],
      name_size,
      has_cells: name_size <= name_room <= text.size - seedling.name_start
        and not @labels.is_empty(),
      letters: text[seedling.row_start..],
      first_bit: 64 * @layout.first_word(at),
    }

    if @places.is_empty() {
      row.prefetch_positions(batch.firsts[done.firsts..])
      row.prefetch_positions(batch.lones[done.lones..])
    }

    loop {
      done.firsts = row.write_short_stretches(edit lines.sheet, done)
      if batch.firsts[done.firsts] == row.first_bit + @layout.tested { break }
      done = row.write_stretch(edit lines.sheet, done)
    }

    done.firsts += 1
    lines.ends.push(lines.sheet.size)
  }

  batch.seedlings.clear()
  batch.scan.clear()
}

// `name` and `letters` run on to the end of the text.
type Row {
  listing: read Listing,
  batch: read Batch,
  name: [u8],
  name_size: Size,
  has_cells: Bool,  // Whether its name, labels and positions each take one store.
  letters: [u8],
  first_bit: Size,
}

// Reading the file keeps pushing a large map out of the cache.
inline fn Row.prefetch_positions(self, bits: [Size]) {
  for bit in bits {
    if bit >= @first_bit + @listing.layout.tested { break }
    @listing.positions.prefetch(bit - @first_bit)
  }
}

// This is enough for two lines whatever their cells' sizes say, so the stores need no tests.
const room_size = 2048

// Writes the stretches that come next for as long as they're short, each with the change after it.
// Returns the new count of those that are done.
simd fn Row.write_short_stretches(self, edit out: Sheet, done: Progress) -> Size {
  simd512.enable()
  places = @listing.places[..]
  (firsts, changes) = (@batch.firsts[..], @batch.scan.changes[..])
  (row, first_bit, name_size) = (@letters, @first_bit, @name_size)
  limit = min(@listing.layout.tested, @batch.lones[done.lones] - first_bit)
  if not @has_cells or name_size > name_room or limit + few > min(row.size, places.size) {
    return done.firsts
  }

  var name = [u8(0); name_room], index = done.firsts
  name.copy_from(@name[..name_room])
  var first: Size = firsts[index] - first_bit
  out.write_some((edit all_room) => {
    var size: Size = 0
    while size + room_size <= all_room.size {
      next_bit = firsts[index + 1]
      next = next_bit - first_bit
      if next > limit or not (0 < next - first < few) { break }

      letter = row[first]
      kind = kind_of(letter)
      same = masks.bitmask_x32(k => row[first + k] == letter) & u32.wrap(bits_below(next - first))
      span = (same | 1).bit_width() - 1
      agreeing = if kind == unknown { 0 } else { same.count_ones() }
      last = places[first + span]

      edit room = all_room[size..size + room_size]
      room[..name_room].copy_from(name)
      var at = put(edit room, put(edit room, name_size, places[first].heads[kind]), last.position)
      end = put(edit room, at, stretch_counts(span, agreeing))

      // Whether there's a change is hard to predict, so it's always written, and then kept or not.
      room[end..end + name_room].copy_from(name)
      at = put(
        edit room,
        put(edit room, end + name_size, last.heads[change]),
        places[next].position,
      )
      at = put(edit room, at, counts_of_change(next - first - span - 1))
      size += if changes[next_bit / 64] >> (next_bit % 64) & 1 != 0 { at } else { end }
      (first, index) = (next, index + 1)
    }

    size
  })

  index
}

// Writes the next stretch, whatever it's like, and the change after it.
simd fn Row.write_stretch(self, edit out: Sheet, done: Progress) -> Progress {
  simd512.enable()
  scan = @batch.scan
  (first_bit, next_bit) = (@batch.firsts[done.firsts], @batch.firsts[done.firsts + 1])
  (first, next) = (first_bit - @first_bit, next_bit - @first_bit)
  last = bit_before(scan.members, first_bit, next_bit) - @first_bit
  chromosome = @listing.layout.chromosome_of(first)
  kind = kind_of(@letters[first])
  agreeing = count_bits(scan.members, first_bit, next_bit) * Int(kind != unknown)

  line = Line { chromosome, kind, first, last }
  var lones = @write_line(edit out, line, agreeing, last + 1 - first, done.lones)
  if scan.changes[next_bit / 64] >> (next_bit % 64) & 1 != 0 {
    // The readings at both ends of a change are counted in their segments.
    between = Line { chromosome, kind: change, first: last, last: next }
    lones = @write_line(edit out, between, 0, next - last - 1, lones)
  }

  Progress { firsts: done.firsts + 1, lones }
}

type Line { chromosome: Size, kind: Kind, first: Size, last: Size }

// Writes a line that counts `size` letters, and then a line for each lone letter among them. `done`
// counts the batch's lone letters that have been written, and the result is its new value.
inline fn Row.write_line(
  self,
  edit out: Sheet,
  line: Line,
  agreeing: Int,
  size: Int,
  done: Size,
) -> Size {
  var end = done
  while @batch.lones[end] <= @first_bit + line.last { end += 1 }

  lones = @batch.lones[done..end]
  @write_with(edit out, line, (edit room, start) => {
    var at = put_number(edit room, start, agreeing, '\t')
    at = put_number(edit room, at, size - agreeing - lones.size, '\t')
    put_number(edit room, at, lones.size, '\n')
  })

  for bit in lones {
    at = bit - @first_bit
    lone = Line { ..line, kind: change + kind_of(@letters[at]), first: at, last: at }
    @write_with(edit out, lone, (edit room, start) => put(edit room, start, no_counts))
  }

  end
}

inline fn Row.write_with(
  self,
  edit out: Sheet,
  line: Line,
  put_counts: fn(edit [u8], Size) -> Size,
) {
  if not @has_cells {
    @write_start_slowly(edit out, line)
    return out.write(room_size, (edit room) => put_counts(edit room, 0))
  }

  positions = @listing.positions
  out.write(room_size, (edit room) => {
    room[..name_room].copy_from(@name[..name_room])
    var at = put(edit room, u8(@name_size), @listing.labels[8 * line.chromosome + line.kind])
    at = put(edit room, put(edit room, at, positions[line.first]), positions[line.last])
    put_counts(edit room, at)
  })
}

fn Row.write_start_slowly(self, edit out: Sheet, line: Line) {
  chromosome = @listing.genome.chromosomes[line.chromosome]
  for field in [@name[..@name_size], chromosome.name.bytes, kinds[line.kind].bytes] {
    out.add(field)
    out.add("\t")
  }

  out.add_number(chromosome.positions[line.first - chromosome.offset], '\t')
  out.add_number(chromosome.positions[line.last - chromosome.offset], '\t')
}
