// Writes seedlings' segments, changes of parent and lone letters as lines of a table.
import hint
import masks
import cpu/simd512
import ./blocks
import ./genome { Genome }
import ./letters
import ./scan { Layout, Scan, Stretch }
import ./seedlings { Roll, Seedling }
import ./sheet { Cell, Sheet, cell_of, put, put_number }

pub const header = "seedling\tchromosome\tkind\tfrom\tto\tagreeing\tunknown\tlone\n"

// A line's kind is an index in this list. A lone letter's is `change` more than its segment's.
const kinds: [Str; 8] = [
  "unknown", "cultivated", "both", "wild", "change", "lone-cultivated", "lone-both", "lone-wild",
]

const change = 4

type Kind = u8 where it < 8

const kind_of_letter: List<Kind> = List.filled_by(256, byte => match u8(byte) {
  letters.cultivated => 1
  letters.both => 2
  letters.wild => 3
  else => 0
})

// The counts of a short stretch with no lone letter, by its agreeing letters and its unknowns.
const few = 32

const small_counts: List<Cell<16>> =
  List.filled_by(few * few, at => cell_of<16>("{at % few}\t{at / few}\t0\n"))

// The text that lines have in common, which is made once for all the seedlings.
pub type Listing {
  genome: read Genome,
  layout: Layout,
  // These two are empty if anything is too long for its cell.
  labels: List<Cell<32>> = [],     // Each chromosome's name, with each kind.
  positions: List<Cell<16>> = [],  // Each letter's position.
}

pub fn Listing.new(genome: Genome) -> Listing {
  var listing = Listing { genome, layout: Layout(genome) }
  if genome.chromosomes.any(
    each => each.name.size > 13 or each.positions[each.positions.size - 1] >= 10.pow(14)
  ) {
    return listing
  }

  listing.positions.reserve_exact(genome.tested + 1)
  for chromosome in genome.chromosomes {
    for kind in kinds {
      listing.labels.push(cell_of<32>("\t{chromosome.name}\t{kind}\t"))
    }

    for position in chromosome.positions {
      listing.positions.push(sheet.number_cell(position, '\t'))
    }
  }

  listing.positions.push(no_counts)  // A change after the last letter is written, but never kept.
  listing
}

// One piece's lines. `ends` has where they end after each number of seedlings, from 0.
pub data Lines { sheet: Sheet, ends: List<Size> }

// Reads whole lines of seedlings, and lists them.
pub simd fn Listing.read(self, text: [u8], edit roll: Roll, edit scan: Scan, edit lines: Lines) {
  simd512.enable()
  var batch = List<Seedling>()
  roll.read(text, @layout.tested, seedling => {
    if not scan.add(text[seedling.row_start..]) { return false }
    batch.push(seedling)
    if scan.is_full() { @write_batch(text, edit batch, edit scan, edit lines) }
    true
  })

  if not batch.is_empty() { @write_batch(text, edit batch, edit scan, edit lines) }
}

pub fn Listing.new_scan(self) -> Scan { Scan(@layout) }

simd fn Listing.write_batch(
  self,
  text: [u8],
  edit batch: List<Seedling>,
  edit scan: Scan,
  edit lines: Lines,
) {
  hint.no_inline()
  simd512.enable()
  scan.find_stretches()

  // The last is past every row, so that there's always a next one.
  var lones = List<Size>()
  scan.each_word(scan.lones, scan.lones, (at, word, _) => {
    var left = word
    while left != 0 {
      lones.push(64 * at + masks.first_set_bit(left))
      left = masks.clear_first_set_bit(left)
    }
  })

  lones.push(64 * scan.lones.size)

  var written: Size = 0
  for at, seedling in batch {
    name = text[seedling.name_start..seedling.name_end]
    row = Row {
      listing: self,
      name,
      name_cell: blocks.block_at(text, seedling.name_start),
      is_short: name.size <= 32 and not @labels.is_empty(),
      letters: text[seedling.row_start..seedling.row_start + @layout.tested],
      first_bit: 64 * @layout.first_word(at),
      lones,
    }

    scan.each_stretch(at, stretch => {
      if not row.write_quickly(edit lines.sheet, stretch, lones[written]) {
        written = row.write(edit lines.sheet, stretch, written)
      }
    })

    lines.ends.push(lines.sheet.size)
  }

  batch.clear()
  scan.clear()
}

type Row {
  listing: read Listing,
  name: [u8],
  name_cell: blocks.Block,
  is_short: Bool,  // Whether all of its lines' text is in cells.
  letters: [u8],
  first_bit: Size,
  lones: [Size],  // The bits of the whole batch's lone letters.
}

// This is enough for two lines whatever their cells' sizes say, so the stores need no tests.
const room_size = 4096

// Writes a short stretch with no lone letter, and the change after it. Returns false for any other.
inline fn Row.write_quickly(self, edit out: Sheet, stretch: Stretch, next_lone: Size) -> Bool {
  Stretch { chromosome, first, last, members, next, is_changing } = stretch
  if not @is_short or next - first >= few or next_lone < @first_bit + next { return false }

  kind = kind_of_letter[@letters[first]]
  agreeing = members * Int(kind != 0)
  labels = @listing.labels.chunk(chromosome, 8)
  positions = @listing.positions
  out.write(room_size, (edit room) => {
    var at = put(edit room, @put_name(edit room, 0), labels[kind])
    at = put(edit room, put(edit room, at, positions[first]), positions[last])
    end = put(edit room, at, small_counts[agreeing + few * (last + 1 - first - agreeing)])

    // Whether there's a change is hard to predict, so it's always written, and then kept or not.
    at = put(edit room, @put_name(edit room, end), labels[change])
    at = put(edit room, put(edit room, at, positions[last]), positions[next])
    at = put(edit room, at, small_counts[few * (next - last - 1)])
    end + (at - end) * Int(is_changing)
  })

  true
}

inline fn Row.put_name(self, edit room: [u8], at: Size) -> Size {
  room[at..at + 32].copy_from(@name_cell[..32])
  at + @name.size
}

// Writes any stretch, and the change after it. `written` counts the batch's lone letters that have
// been written, and the result is its new value.
simd fn Row.write(self, edit out: Sheet, stretch: Stretch, written: Size) -> Size {
  hint.no_inline()
  Stretch { chromosome, first, last, members, next, is_changing } = stretch
  kind = kind_of_letter[@letters[first]]
  agreeing = if kind == 0 { 0 } else { members }
  inside = @write_line(
    edit out,
    Line { chromosome, kind, first, last },
    agreeing,
    last + 1 - first,
    written,
  )
  if not is_changing { return inside }

  // The readings at both ends of a change are counted in their segments.
  @write_line(
    edit out,
    Line { chromosome, kind: change, first: last, last: next },
    0,
    next - last - 1,
    inside,
  )
}

type Line { chromosome: Size, kind: Kind, first: Size, last: Size }

// Writes a line that counts `size` letters, and then a line for each lone letter among them.
inline fn Row.write_line(
  self,
  edit out: Sheet,
  line: Line,
  agreeing: Int,
  size: Int,
  written: Size,
) -> Size {
  var end = written
  while @lones[end] <= @first_bit + line.last { end += 1 }
  lone_count = end - written
  @write_with(edit out, line, (edit room, start) => {
    var at = put_number(edit room, start, agreeing, '\t')
    at = put_number(edit room, at, size - agreeing - lone_count, '\t')
    put_number(edit room, at, lone_count, '\n')
  })

  for bit in @lones[written..end] {
    at = bit - @first_bit
    lone = Line { ..line, kind: change + kind_of_letter[@letters[at]], first: at, last: at }
    @write_with(edit out, lone, (edit room, start) => put(edit room, start, no_counts))
  }

  end
}

const no_counts = cell_of<16>("-\t-\t-\n")

inline fn Row.write_with(
  self,
  edit out: Sheet,
  line: Line,
  put_counts: fn(edit [u8], Size) -> Size,
) {
  if not @is_short {
    @write_long_start(edit out, line)
    return out.write(room_size, (edit room) => put_counts(edit room, 0))
  }

  positions = @listing.positions
  out.write(room_size, (edit room) => {
    var at =
      put(edit room, @put_name(edit room, 0), @listing.labels[8 * line.chromosome + line.kind])
    at = put(edit room, put(edit room, at, positions[line.first]), positions[line.last])
    put_counts(edit room, at)
  })
}

fn Row.write_long_start(self, edit out: Sheet, line: Line) {
  hint.no_inline()
  chromosome = @listing.genome.chromosomes[line.chromosome]
  for field in [@name, chromosome.name.bytes, kinds[line.kind].bytes] {
    out.add(field)
    out.add("\t")
  }

  out.add_number(chromosome.positions[line.first - chromosome.offset], '\t')
  out.add_number(chromosome.positions[line.last - chromosome.offset], '\t')
}
