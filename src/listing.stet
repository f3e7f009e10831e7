// Writes seedlings' segments, changes of parent and lone letters as lines of a table.
//
// Most of a line's text is made once for all the seedlings, in cells that take one store each.
import masks
import cpu/simd512
import ./batch { Batch }
import ./blocks {
  bit_before, bits_below, count_bits, is_set, ones_are_counted, ones_below, set_below,
}
import ./genome { Chromosome, Genome }
import ./letters
import ./pieces { Piece }
import ./proofs/stretches { chromosome_starts_stretch, stretch_is_plain }
import ./rules/file { Plant }
import ./rules/lines as rules {
  Page, chromosome_name, counts_in, counts_text, kind_name, label, last_member, next_stretch,
  page_of, position_field,
}
import ./rules/order { field }
import ./rules/strand { Strand, starts_of }
import ./scan {
  Layout, Scan, letter_is_in_chromosome, list_skips, list_starts_at, lists_bits, rows_are_apart,
}
import ./seedlings { Roll }
import ./sheet { Cell, Sheet, cell_of, is_put, put, put_number }
import ./window { Window }

part proofs/cells, proofs/listing

pub const header = "seedling\tchromosome\tkind\tfrom\tto\tagreeing\tunknown\tlone\n"

// A line's kind is an index in this list. A lone letter's is `change` more than its segment's.
const kinds: [Str; 8] = [
  "unknown", "cultivated", "both", "wild", "change", "lone-cultivated", "lone-both", "lone-wild",
]

const unknown = 0
const change = 4

type Kind = u8 where it < 8
type LetterKind = u8 where it < change

inline fn kind_of(letter: u8) -> LetterKind {
  claim word_for(result) == kind_name(letter)
    and (result == unknown) == (letter is not 'A' | 'B' | 'H')
  claim result == unknown or word_for(change + result) == "lone-".bytes + kind_name(letter)

  kinds_by_letter[letter]
}

const kinds_by_letter: List<LetterKind> = List.filled_by(256, byte => match u8(byte) {
  letters.cultivated => 1
  letters.both => 2
  letters.wild => 3
  else => unknown
})

// A name that's no longer than this takes one store.
const name_room = 32

// A stretch is *short* if it and the change after it have fewer letters than this, and no lone one.
const few = 32

// The last three fields of a short stretch's line, by how many letters it counts, and then by how
// many agree.
type ShortCounts { by_size: List<[Cell<16>; few]> }
  claim every size in 0..@by_size.size {
    size < few and every agreeing in 0..size + 1 {
      @by_size[size][agreeing].text() == counts_text(agreeing, size - agreeing, 0)
    }
  }

const short_counts = ShortCounts()

fn ShortCounts.new() -> ShortCounts {
  ShortCounts { by_size: List.filled_by(few, size => counts_of_stretches(size)) }
}

fn counts_of_stretches(size: Size) -> [Cell<16>; few] {
  require size < few
  claim every agreeing in 0..size + 1 {
    result[agreeing].text() == counts_text(agreeing, size - agreeing, 0)
  }

  var counts = [no_counts; few]
  for agreeing in 0..size + 1 { counts[agreeing] = counts_cell(agreeing, size - agreeing) }

  counts
}

// The same for a change, by its unknowns.
const change_counts = List.filled_by(few, unknowns => counts_cell(0, unknowns))

fn counts_cell(agreeing: Int, unknowns: Int) -> Cell<16> {
  claim result.text() == counts_text(agreeing, unknowns, 0)

  cell_of<16>("{agreeing}\t{unknowns}\t0\n")
}

inline fn stretch_counts(size: Int, agreeing: Int) -> Cell<16> {
  claim if agreeing <= size { result.text() == counts_text(agreeing, size - agreeing, 0) }

  short_counts.by_size[size][agreeing]
}

inline fn counts_of_change(unknowns: Int) -> Cell<16> {
  claim result.text() == counts_text(0, unknowns, 0)

  change_counts[unknowns]
}

const no_counts = cell_of<16>("-\t-\t-\n")

// All that a short stretch's lines take from one letter of the map. A head is the fields between
// the name and the second position, and there's one for each kind of line but a lone letter's.
type Place {
  heads: [Cell<32>; change + 1],
  position: Cell<16>,  // The second position of a change that ends here.
  to: Cell<16>,        // That of a stretch, which the window may cut off.
  inside: u32,         // Which letters from here on are in the window.
}

// Short stretches are only common on a small map, whose places fit in the cache.
const most_places = 2048

// Each list is empty if any of its texts is too long for a cell.
pub type Listing {
  pub readonly genome: read Genome,
  pub readonly window: Window,
  layout: Layout,
  labels: List<Cell<32>> = [],     // Each chromosome's name, with each kind.
  positions: List<Cell<16>> = [],  // For each letter.
  places: List<Place> = [],        // For each letter, and then a few spare ones.
}
  claim @layout.tested == @genome.tested and @layout.map == starts_of(@genome)
  claim @window.end <= @genome.tested
  claim are_labels(@genome, @labels) and are_positions(@genome, @positions)
  claim @places.is_empty() or are_places(@genome, @window, @places, @genome.tested)

pub fn Listing.new(genome: Genome, window: Window) -> Listing {
  require window.end <= genome.tested
  claim identical(result.genome, genome) and result.window == window

  layout = Layout(genome)
  longest_name = genome.chromosomes.map(each => each.name.size).max() else 0
  digits =
    genome.chromosomes.map(each => "{each.positions[each.positions.size - 1]}".size).max() else 0
  if longest_name + "\t\tlone-cultivated\t".size > 32 or digits + 1 > 16 {
    return Listing { genome, window, layout }
  }

  has_places =
    genome.tested <= most_places and longest_name + digits + "\t\tcultivated\t\t".size <= 32
  Listing {
    genome,
    window,
    layout,
    labels: labels_of(genome),
    positions: positions_of(genome),
    places: if has_places { places_of(genome, window) } else { [] },
  }
}

fn labels_of(genome: Genome) -> List<Cell<32>> {
  claim are_labels(genome, result)

  List.filled_by(
    8 * genome.chromosomes.size,
    at => label_cell(genome.chromosomes[at / 8], Kind(at % 8)),
  )
}

fn label_cell(chromosome: Chromosome, kind: Kind) -> Cell<32> {
  claim result.text() == label(chromosome.name.bytes, word_for(kind))

  cell_of<32>("\t{chromosome.name}\t{kinds[kind]}\t")
}

fn positions_of(genome: Genome) -> List<Cell<16>> {
  claim are_positions(genome, result)

  var cells = List<Cell<16>>()
  cells.reserve_exact(genome.tested)
  for number, chromosome in genome.chromosomes {
    invariant cells.size == if number == 0 { 0 } else { genome.chromosomes[number - 1].end() }

    for index, position in chromosome.positions {
      invariant are_positions(genome, cells) and cells.size == chromosome.offset + index

      cells.push(sheet.number_cell(position, '\t'))
    }
  }

  cells
}

fn places_of(genome: Genome, window: Window) -> List<Place> {
  claim are_places(genome, window, result, genome.tested)

  spare = Place {
    heads: [cell_of<32>(""); change + 1],
    position: no_counts,
    to: no_counts,
    inside: 0,
  }

  var places = List.filled(genome.tested + few, spare)
  for number, chromosome in genome.chromosomes {
    invariant are_places(
      genome,
      window,
      places,
      if number == 0 { 0 } else { genome.chromosomes[number - 1].end() },
    )

    for index, position in chromosome.positions {
      invariant are_places(genome, window, places, chromosome.offset + index)

      proof chromosome_is_named(genome, number, chromosome.offset + index)
      places[chromosome.offset + index] =
        place_at(chromosome, position, chromosome.offset + index, window)
    }
  }

  places
}

fn place_at(chromosome: Chromosome, position: Int, letter: Size, window: Window) -> Place {
  claim is_place(result, chromosome.name.bytes, field(position, '\t'), letter, window)

  var heads = [cell_of<32>(""); change + 1]
  for kind in unknown..change + 1 {
    from = if kind != change and letter < window.start { window.from } else { position }
    heads[kind] = cell_of<32>("\t{chromosome.name}\t{kinds[kind]}\t{from}\t")
  }

  Place {
    heads,
    position: sheet.number_cell(position, '\t'),
    to: sheet.number_cell(if letter >= window.end { window.to } else { position }, '\t'),
    inside: masks.bitmask_x32(k => window.has(letter + k)),
  }
}

// One piece's lines. `ends` has where they end after each number of seedlings, from 0.
pub data Lines { sheet: Sheet, ends: List<Size> }

// They're exactly what the plain scan gives for these plants.
pub spec fn Lines.are_of(self, genome: Genome, window: Window, plants: [Plant]) -> Bool {
  @sheet.text() == rules.listing_of(genome, window, plants)
    and @ends.size == plants.size + 1
    and every count in 0..@ends.size {
      @ends[count] == rules.listing_of(genome, window, plants[..count]).size
    }
}

// What a batch's scan has found, as lists of bits. They're used again for each batch.
type Marks {
  firsts: List<Size> = [],  // The bit of each stretch's first letter, and of each row's end.
  lones: List<Size> = [],
}

// The sheet has to be empty.
pub fn Listing.read_piece(self, edit piece: Piece, take sheet: Sheet, edit roll: Roll) -> Lines {
  require sheet.size == 0
  spec is_new = (old roll).plants.is_empty()
  claim if succeeds and is_new { result.are_of(@genome, @window, roll.plants) }

  var batch = Batch(@layout), marks = Marks {}, lines = Lines { sheet, ends: [0] }
  while piece.advance() {
    @read(piece.lines(), edit roll, edit batch, edit marks, edit lines)
    piece.report_result(lines.sheet.size)
  }

  lines
}

// Reads whole lines of seedlings, and lists them.
simd fn Listing.read(
  self,
  text: [u8],
  edit roll: Roll,
  edit batch: Batch,
  edit marks: Marks,
  edit lines: Lines,
) {
  require roll.tested == @layout.tested
  proved require batch.is_ready(@layout)
  spec was_right = (old lines).are_of(@genome, @window, (old roll).plants)
  claim batch.is_ready(@layout)

  // The roll gets just the seedlings that a plain reader would, and the same bad line.
  claim roll.contents() == (old roll).outcome(text, 0)

  // Their segments, changes, lone letters and counts are those from a plain scan.
  claim if was_right { lines.are_of(@genome, @window, roll.plants) }

  simd512.enable()
  var at: Size = 0
  spec var listed = roll.plants
  while roll.next(text, edit at) is some(line) {
    invariant roll.outcome(text, at) == (old roll).outcome(text, 0)
      and roll.tested == @layout.tested
    invariant batch.is_from(text, @layout) and roll.plants == listed + batch.plants(text)
    invariant if was_right { lines.are_of(@genome, @window, listed) }

    if not batch.add(text, line.seedling) {
      roll.refuse(text, at)
      continue
    }

    roll.accept(text, edit at, line)
    prove roll.plants == listed + batch.plants(text)
    if batch.is_full() {
      @write_batch(text, edit batch, edit marks, edit lines, proof_only(listed))
      spec listed = roll.plants
    }
  }

  if not batch.is_empty() {
    @write_batch(text, edit batch, edit marks, edit lines, proof_only(listed))
  }
}

// How many of a batch's `firsts` and `lones` have been dealt with.
type Progress { firsts: Size = 0, lones: Size = 0 }

simd fn Listing.write_batch(
  self,
  text: [u8],
  edit batch: Batch,
  edit marks: Marks,
  edit lines: Lines,
  listed: ProofOnly<List<Plant>>,
) {
  proved require batch.is_from(text, @layout)
  spec plants = (old batch).plants(text)
  spec was_right = (old lines).are_of(@genome, @window, listed)
  claim batch.is_ready(@layout)
  claim if was_right { lines.are_of(@genome, @window, listed + plants) }

  simd512.enable()
  batch.scan.find_stretches()
  batch.scan.list_bits(batch.scan.firsts, 8, edit marks.firsts)
  batch.scan.list_bits(batch.scan.lones, 2, edit marks.lones)

  var done = Progress {}
  for at, seedling in batch.seedlings {
    invariant marks.is_before(batch.scan, done, @layout.origin(at))
    invariant if was_right { lines.are_of(@genome, @window, listed + plants[..at]) }

    name_size = seedling.name_end - seedling.name_start
    proof row_has_masks(batch.scan, at)
    row = Row {
      listing: self,
      scan: batch.scan,
      marks,
      name: text[seedling.name_start..],
      name_size,
      has_cells: name_size <= name_room <= text.size - seedling.name_start
        and not @labels.is_empty(),
      letters: text[seedling.row_start..],
      first_bit: 64 * @layout.first_word(at),
      page: proof_only(page_of(@genome, @window, plants[at])),
    }

    spec before = lines
    done = row.write(edit lines.sheet, done)
    lines.ends.push(lines.sheet.size)
    proof {
      rows_are_apart(@layout.row_words, at, at + 1)
      if was_right {
        plant_is_listed(@genome, @window, before, lines, listed + plants[..at], plants[at])
      }

      prove listed + plants[..at + 1] == listed + plants[..at] + [plants[at]]
    }
  }

  batch.clear()
}

// `name` and `letters` run on to the end of the text.
type Row {
  listing: read Listing,
  scan: read Scan,
  marks: read Marks,
  name: [u8],
  name_size: Size,
  has_cells: Bool,  // Whether its name, labels and positions each take one store.
  letters: [u8],
  first_bit: Size,
  page: ProofOnly<Page>,
}
  claim @name_size <= @name.size
    and @page.name == @name[..@name_size]
    and (@name_size <= name_room or not @has_cells)
  claim identical(@page.genome, @listing.genome) and @page.strand.starts == @listing.layout.map
  claim @page.window == @listing.window
  claim @listing.layout.tested <= @letters.size
    and @page.strand.letters == @letters[..@listing.layout.tested]
  claim @page.strand.is_of_letters() and has_masks(@scan, @first_bit, @page.strand)

inline fn Row.write(self, edit out: Sheet, start: Progress) -> Progress {
  proved require @marks.is_before(@scan, start, @first_bit)
  claim @marks.is_before(@scan, result, @first_bit + 64 * @scan.layout.row_words)
  claim out.text() == (old out).text() + @page.lines_from(0)

  var done = @skip_to_window(start)
  if @listing.places.is_empty() {
    @prefetch_positions(@marks.firsts[done.firsts..])
    @prefetch_positions(@marks.lones[done.lones..])
  }

  loop {
    // Both lists have got as far as the same stretch, and all the lines before it are written.
    invariant @is_at(done)
    invariant out.text() + @page.lines_from(@letter_at(done))
      == (old out).text() + @page.lines_from(0)

    done.firsts = @write_short_stretches(edit out, done)
    if @marks.firsts[done.firsts] >= @first_bit + @listing.window.end { break }
    done = @write_stretch(edit out, done)
  }

  proof nothing_after_window(@page, @letter_at(done))
  done
}

// Passes over what's left of the row before, and goes on to the stretch that has the last letter
// before the window, or else to the row's first. No earlier one has a line in the window.
inline fn Row.skip_to_window(self, start: Progress) -> Progress {
  proved require @marks.is_before(@scan, start, @first_bit)
  claim @is_at(result) and @page.lines_from(@letter_at(result)) == @page.lines_from(0)

  bit = @first_bit + max(@listing.window.start, 1)
  firsts = index_from(@marks.firsts, start.firsts, bit) - 1
  done = Progress { firsts, lones: index_from(@marks.lones, start.lones, @marks.firsts[firsts]) }
  proof {
    (scan, from) = (@scan, min(@first_bit, @marks.firsts[start.firsts]))
    chromosome_starts_stretch(@page.strand, 0)
    prove is_set(scan.firsts, @first_bit)
    list_skips(@marks.firsts, start.firsts, firsts + 1, scan.firsts, from, bit, end_of(scan))
    list_skips(
      @marks.lones,
      start.lones,
      done.lones,
      scan.lones,
      from,
      @marks.firsts[firsts],
      end_of(scan),
    )
    nothing_before_window(@page, 0, @letter_at(done))
  }

  done
}

// Returns the first index from `start` on that has this bit or a later one.
inline fn index_from(bits: [Size], start: Size, bit: Size) -> Size {
  claim start <= result < bits.size and bits[result] >= bit
  claim every i in start..result { bits[i] < bit }

  var index = start
  while bits[index] < bit { index += 1 }
  index
}

// Reading the file keeps pushing a large map out of the cache.
inline fn Row.prefetch_positions(self, bits: [Size]) {
  for bit in bits {
    if bit >= @first_bit + @listing.window.end { break }
    @listing.positions.prefetch(bit - @first_bit)
  }
}

// This is enough for two lines whatever their cells' sizes say, so the stores need no tests.
const room_size = 2048

// Writes the stretches that come next for as long as they're short, each with the change after it.
// Returns the new count of those that are done.
simd fn Row.write_short_stretches(self, edit out: Sheet, done: Progress) -> Size {
  proved require @is_at(done)
  claim @is_at(Progress { ..done, firsts: result })
  claim out.text() + @page.lines_from(@letter_at(Progress { ..done, firsts: result }))
    == (old out).text() + @page.lines_from(@letter_at(done))

  simd512.enable()

  // The loop is compiled twice, so that a whole listing doesn't pay for cutting.
  if @listing.window.is_whole(@listing.layout.tested) {
    @write_shorts(edit out, done, may_cut: false)
  } else {
    @write_shorts(edit out, done, may_cut: true)
  }
}

inline fn Row.write_shorts(self, edit out: Sheet, done: Progress, may_cut: Bool) -> Size {
  proved require may_cut or @listing.window.is_whole(@listing.layout.tested)
  proved require @is_at(done)
  claim @is_at(Progress { ..done, firsts: result })
  claim out.text() + @page.lines_from(@letter_at(Progress { ..done, firsts: result }))
    == (old out).text() + @page.lines_from(@letter_at(done))

  (places, window) = (@listing.places[..], @listing.window)
  (firsts, changes) = (@marks.firsts[..], @scan.changes[..])
  (row, first_bit, name_size) = (@letters, @first_bit, @name_size)
  limit = min(@listing.layout.tested, @marks.lones[done.lones] - first_bit)
  if not @has_cells or name_size > name_room or limit + few > min(row.size, places.size) {
    return done.firsts
  }

  var name = [u8(0); name_room], index = done.firsts
  name.copy_from(@name[..name_room])
  var first: Size = firsts[index] - first_bit
  spec all = @page.lines_from(first)
  out.write_some((edit all_room) => {
    var size: Size = 0
    while size + room_size <= all_room.size {
      invariant size <= all_room.size and all_room[..size] + @page.lines_from(first) == all
      invariant @is_at(Progress { ..done, firsts: index }) and first == firsts[index] - first_bit

      next_bit = firsts[index + 1]
      next = next_bit - first_bit
      if next > limit or not (0 < next - first < few) or (may_cut and first >= window.end) { break }

      proof short_is_next(self, Progress { ..done, firsts: index })
      is_changing = changes[next_bit / 64] >> (next_bit % 64) & 1 != 0
      short = measure_short(row, first, next, places, may_cut, @page)
      spec before = all_room[..size]
      size += put_short(
        edit all_room[size..size + room_size],
        name,
        name_size,
        places,
        short,
        not may_cut or first + short.span >= window.start,
        is_changing & (not may_cut or first + short.span < window.end),
        @page,
      )
      prove all_room[..size] + @page.lines_from(next) == before + @page.lines_from(first)
      (first, index) = (next, index + 1)
    }

    size
  })

  index
}

// `span` counts a stretch's letters after the first, and `next` is where the next stretch starts.
// `size` and `agreeing` only count those in the window.
type Short { kind: LetterKind, first: Size, span: Int, size: Int, agreeing: Int, next: Size }

inline fn measure_short(
  row: [u8],
  first: Size,
  next: Size,
  places: [Place],
  may_cut: Bool,
  page: ProofOnly<Page>,
) -> Short {
  spec strand = page.strand
  spec is_row = strand.letters.is_prefix_of(row)
    and is_short(strand, first, next)
    and are_places(page.genome, page.window, places, strand.letters.size)
    and (may_cut or (page.window.start <= first and next <= page.window.end))
  claim if is_row {
    result.first == first and result.next == next and result.is_in(page)
  }

  letter = row[first]
  kind = kind_of(letter)
  same = masks.bitmask_x32(k => row[first + k] == letter) & u32.wrap(bits_below(next - first))
  span = (same | 1).bit_width() - 1
  inside = if may_cut { places[first].inside } else { u32.max_value() }
  size = if may_cut { (inside & u32.wrap(bits_below(span + 1))).count_ones() } else { span + 1 }
  agreeing = if kind == unknown { 0 } else { (same & inside).count_ones() }
  proof if is_row { same_letters_are_members(page, first, next, same, inside) }

  Short { kind, first, span, size, agreeing, next }
}

inline fn put_short(
  edit room: [u8],
  name: [u8; name_room],
  name_size: Size,
  places: [Place],
  short: Short,
  has_stretch: Bool,
  has_change: Bool,
  page: ProofOnly<Page>,
) -> Size {
  spec is_right = name_size <= name_room
    and page.name == name[..name_size]
    and are_places(page.genome, page.window, places, page.strand.letters.size)
    and short.is_in(page)
    and has_stretch == page.shows(short.first, short.first + short.span)
    and has_change
      == (page.strand.follows_change(short.next)
        and page.shows(short.first + short.span, short.next))
  claim result <= room.size
  claim if is_right {
    room[..result] + page.lines_from(short.next) == page.lines_from(short.first)
  }

  Short { kind, first, span, size, agreeing, next } = short
  last = places[first + span]
  room[..name_room].copy_from(name)
  var at = put(edit room, put(edit room, name_size, places[first].heads[kind]), last.to)
  end = put(edit room, at, stretch_counts(size, agreeing)) * Int(has_stretch)
  spec stretch = room[..end]
  proof if is_right {
    short_has_lines(page, short)
    prove stretch == page.lines(word_for(kind), page.strand.at(first), first, first + span)
  }

  // Whether there's a change is hard to predict, so it's always written, and then kept or not.
  room[end..end + name_room].copy_from(name)
  at = put(edit room, put(edit room, end + name_size, last.heads[change]), places[next].position)
  at = put(edit room, at, counts_of_change(next - first - span - 1))
  prove room[..end] == stretch
  prove if is_right and has_change {
    room[..at] == stretch + page.lines("change", '-', first + span, next)
  }

  if has_change { at } else { end }
}

// Writes the next stretch, whatever it's like, and the change after it.
simd fn Row.write_stretch(self, edit out: Sheet, done: Progress) -> Progress {
  proved require @is_at(done) and @letter_at(done) < @listing.window.end
  claim @is_at(result)
  claim out.text() + @page.lines_from(@letter_at(result))
    == (old out).text() + @page.lines_from(@letter_at(done))

  simd512.enable()
  spec strand = @page.strand
  (first_bit, next_bit) = (@marks.firsts[done.firsts], @marks.firsts[done.firsts + 1])
  (first, next) = (first_bit - @first_bit, next_bit - @first_bit)
  proof {
    next_is_listed(self, done)
    stretch_is_plain(strand, first)
  }

  last = bit_before(@scan.members, first_bit, next_bit) - @first_bit
  proof last_is_found(self, first, last)
  chromosome = @listing.layout.chromosome_of(first)
  kind = kind_of(@letters[first])
  proof {
    letter_is_in_chromosome(@listing.genome, first)
    one_chromosome(self, chromosome, first, last)
  }

  window = @listing.window
  line = Line { chromosome, kind, first, last }
  var lones = if first >= window.start and last < window.end {
    @write_members(edit out, line, done.lones)
  } else {
    @write_cut(edit out, line, done.lones)
  }

  spec with_stretch = out.text()
  prove with_stretch
    == (old out).text() + @page.lines(kind_name(strand.at(first)), strand.at(first), first, last)
  prove is_set(@scan.changes, next_bit) == strand.follows_change(next)
  if @scan.changes[next_bit / 64] >> (next_bit % 64) & 1 != 0 {
    // The readings at both ends of a change are counted in their segments.
    between = Line { chromosome, kind: change, first: last, last: next }
    proof {
      change_is_counted(strand, first)
      one_chromosome(self, chromosome, first, next)
      lones_start_at(self, lones, last + 1, last)
      hidden_has_no_lines(@page, "change", '-', last, next)
    }

    lones = if last < window.end {
      @write_line(edit out, between, proof_only('-'), 0, next - last - 1, lones)
    } else {
      @skip_lones(lones, last, next + 1)
    }

    proof lones_start_at(self, lones, next + 1, next)
    prove out.text() == with_stretch + @page.lines("change", '-', last, next)
  }

  Progress { firsts: done.firsts + 1, lones }
}

// Only a stretch is ever cut, since a change has to lie between two known positions.
type Line { chromosome: Size, kind: Kind, first: Size, last: Size, is_cut: Bool = false }

inline fn Row.cuts_start(self, line: Line) -> Bool {
  line.is_cut and line.first < @listing.window.start
}

inline fn Row.cuts_end(self, line: Line) -> Bool {
  line.is_cut and line.last >= @listing.window.end
}

// Returns where the letters that a line counts start and end.
inline fn Row.counted(self, line: Line) -> (Size, Size) {
  (
    if @cuts_start(line) { @listing.window.start } else { line.first },
    if @cuts_end(line) { @listing.window.end } else { line.last + 1 },
  )
}

// In these four, `done` counts the batch's lone letters that have been dealt with, and the result
// is its new value.
inline fn Row.skip_lones(self, done: Size, start: Size, end: Size) -> Size {
  proved require @lists_lones(done, start) and start <= end <= @page.strand.letters.size
  claim @lists_lones(result, end)

  after = index_from(@marks.lones, done, @first_bit + end)
  proof list_skips(
    @marks.lones,
    done,
    after,
    @scan.lones,
    @first_bit + start,
    @first_bit + end,
    end_of(@scan),
  )
  after
}

// Writes what's in the window of a stretch that isn't all there.
inline fn Row.write_cut(self, edit out: Sheet, whole: Line, done: Size) -> Size {
  proved require @is_stretch(whole)
    and whole.first < @listing.window.end
    and @lists_lones(done, whole.first)
  claim @lists_lones(result, whole.last + 1)
  claim out.text() == (old out).text() + @stretch_lines(whole)

  proof hidden_has_no_lines(
    @page,
    word_for(whole.kind),
    @page.strand.at(whole.first),
    whole.first,
    whole.last,
  )
  if whole.last < @listing.window.start { return @skip_lones(done, whole.first, whole.last + 1) }
  line = Line { ..whole, is_cut: true }
  (start, end) = @counted(line)
  lones = @write_members(edit out, line, @skip_lones(done, line.first, start))
  @skip_lones(lones, end, line.last + 1)
}

// Writes a stretch's line, and flags its lone letters.
inline fn Row.write_members(self, edit out: Sheet, line: Line, done: Size) -> Size {
  proved require @is_stretch(line) and @has_line(line) and @lists_lones(done, @counted(line).0)
  claim @lists_lones(result, @counted(line).1)
  claim out.text() == (old out).text() + @stretch_lines(line)

  (start, end) = @counted(line)
  members = count_bits(@scan.members, @first_bit + start, @first_bit + end)
  agreeing = members * Int(line.kind != unknown)
  proof members_are_counted(self, line.first, start, end)
  @write_line(edit out, line, proof_only(@page.strand.at(line.first)), agreeing, end - start, done)
}

// Writes a line that counts `size` letters, and then a line for each lone letter among them that's
// in the window.
inline fn Row.write_line(
  self,
  edit out: Sheet,
  line: Line,
  parent: ProofOnly<u8>,
  agreeing: Int,
  size: Int,
  done: Size,
) -> Size {
  spec counts = counts_in(@page.strand, parent, @counted(line).0, @counted(line).1)
  proved require @has_line(line) and @lists_lones(done, @counted(line).0)
  proved require agreeing == counts.agreeing
    and size == agreeing + counts.unknown + counts.lones.size
  claim @lists_lones(result, @counted(line).1)
  claim out.text()
    == (old out).text() + @page.lines(word_for(line.kind), parent, line.first, line.last)

  (start, end) = @counted(line)
  after = index_from(@marks.lones, done, @first_bit + end)
  lones = @marks.lones[done..after]
  proof lones_are_listed(self, parent, start, end, done, after)
  @write_counted(edit out, line, agreeing, size - agreeing - lones.size, lones.size)
  spec with_counts = out.text()
  for number, bit in lones {
    invariant out.text() == with_counts + counts.lones[..number].flat_map(at => @page.lone_line(at))

    at = bit - @first_bit
    prove at == counts.lones[number] and line.first <= at <= line.last and @page.strand.is_lone(at)
    if not @listing.window.has(at) { continue }
    @write_lone(edit out, Line {
      chromosome: line.chromosome,
      kind: change + kind_of(@letters[at]),
      first: at,
      last: at,
    })
  }

  after
}

inline fn Row.write_counted(
  self,
  edit out: Sheet,
  line: Line,
  agreeing: Int,
  unknowns: Int,
  lones: Int,
) {
  proved require @has_line(line)
  claim out.text() == (old out).text() + @start_of(line) + counts_text(agreeing, unknowns, lones)

  @write_with(edit out, line, (edit room, start) => {
    var at = put_number(edit room, start, agreeing, '\t')
    at = put_number(edit room, at, unknowns, '\t')
    put_number(edit room, at, lones, '\n')
  })
}

inline fn Row.write_lone(self, edit out: Sheet, line: Line) {
  proved require @has_line(line)
  claim out.text() == (old out).text() + @start_of(line) + "-\t-\t-\n".bytes

  @write_with(edit out, line, (edit room, start) => put(edit room, start, no_counts))
}

inline fn Row.write_with(
  self,
  edit out: Sheet,
  line: Line,
  put_counts: fn(edit [u8], Size) -> Size,
) {
  if not @has_cells {
    @write_start_slowly(edit out, line)
    return out.write(room_size, (edit room) => put_counts(edit room, 0))
  }

  out.write(room_size, (edit room) => put_counts(edit room, @put_start(edit room, line)))
}

inline fn Row.put_start(self, edit room: [u8], line: Line) -> Size {
  claim result <= room.size
  claim if @has_cells and @has_line(line) { room[..result] == @start_of(line) }

  positions = @listing.positions
  proof if @has_line(line) {
    chromosome_is_named(@listing.genome, line.chromosome, line.first)
  }

  room[..name_room].copy_from(@name[..name_room])
  at = put(edit room, u8(@name_size), @listing.labels[8 * line.chromosome + line.kind])
  window = @listing.window
  after = if @cuts_start(line) {
    put_number(edit room, at, window.from, '\t')
  } else {
    put(edit room, at, positions[line.first])
  }

  if @cuts_end(line) {
    put_number(edit room, after, window.to, '\t')
  } else {
    put(edit room, after, positions[line.last])
  }
}

fn Row.write_start_slowly(self, edit out: Sheet, line: Line) {
  claim if @has_line(line) { out.text() == (old out).text() + @start_of(line) }

  chromosome = @listing.genome.chromosomes[line.chromosome]
  proof if @has_line(line) {
    chromosome_is_named(@listing.genome, line.chromosome, line.first)
  }

  for word in [@name[..@name_size], chromosome.name.bytes, kinds[line.kind].bytes] {
    out.add(word)
    out.add("\t")
  }

  window = @listing.window
  from = chromosome.positions[line.first - chromosome.offset]
  to = chromosome.positions[line.last - chromosome.offset]
  out.add_number(if @cuts_start(line) { window.from } else { from }, '\t')
  out.add_number(if @cuts_end(line) { window.to } else { to }, '\t')
}
