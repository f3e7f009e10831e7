// The text that's made once for all the seedlings, in cells that take one store each.
part of listing

// A name that's no longer than this takes one store.
const name_room = 32

// The last three fields of a short stretch's line, by how many letters it counts, and then by how
// many agree.
type ShortCounts { by_size: List<[Cell<16>; few]> }
  claim every size in 0..@by_size.size {
    size < few and every agreeing in 0..size + 1 {
      @by_size[size][agreeing].text() == counts_text(agreeing, size - agreeing, 0)
    }
  }

const short_counts = ShortCounts()

fn ShortCounts.new() -> ShortCounts {
  ShortCounts { by_size: List.filled_by(few, size => counts_of_stretches(size)) }
}

fn counts_of_stretches(size: Size) -> [Cell<16>; few] {
  require size < few
  claim every agreeing in 0..size + 1 {
    result[agreeing].text() == counts_text(agreeing, size - agreeing, 0)
  }

  var counts = [no_counts; few]
  for agreeing in 0..size + 1 { counts[agreeing] = counts_cell(agreeing, size - agreeing) }

  counts
}

// The same for a change, by its unknowns.
const change_counts = List.filled_by(few, unknowns => counts_cell(0, unknowns))

fn counts_cell(agreeing: Int, unknowns: Int) -> Cell<16> {
  claim result.text() == counts_text(agreeing, unknowns, 0)

  cell_of<16>("{agreeing}\t{unknowns}\t0\n")
}

inline fn stretch_counts(size: Int, agreeing: Int) -> Cell<16> {
  claim if agreeing <= size { result.text() == counts_text(agreeing, size - agreeing, 0) }

  short_counts.by_size[size][agreeing]
}

inline fn counts_of_change(unknowns: Int) -> Cell<16> {
  claim result.text() == counts_text(0, unknowns, 0)

  change_counts[unknowns]
}

const no_counts = cell_of<16>("-\t-\t-\n")

// All that a short stretch's lines take from one letter of the map. A head is the fields between
// the name and the second position, and there's one for each kind of line but a lone letter's.
type Place {
  heads: [Cell<32>; change + 1],
  position: Cell<16>,  // The second position of a change that ends here.
  to: Cell<16>,        // That of a stretch, which the window may cut off.
  inside: u32,         // Which letters from here on are in the window.
}

// Short stretches are only common on a small map, whose places fit in the cache.
const most_places = 2048

fn labels_of(genome: Genome) -> List<Cell<32>> {
  claim are_labels(genome, result)

  List.filled_by(
    8 * genome.chromosomes.size,
    at => label_cell(genome.chromosomes[at / 8], Kind(at % 8)),
  )
}

fn label_cell(chromosome: Chromosome, kind: Kind) -> Cell<32> {
  claim result.text() == label(chromosome.name.bytes, word_for(kind))

  cell_of<32>("\t{chromosome.name}\t{kinds[kind]}\t")
}

fn positions_of(genome: Genome) -> List<Cell<16>> {
  claim are_positions(genome, result)

  var cells = List<Cell<16>>()
  cells.reserve_exact(genome.tested)
  for number, chromosome in genome.chromosomes {
    invariant cells.size == if number == 0 { 0 } else { genome.chromosomes[number - 1].end() }

    for index, position in chromosome.positions {
      invariant are_positions(genome, cells) and cells.size == chromosome.offset + index

      cells.push(sheet.number_cell(position, '\t'))
    }
  }

  cells
}

fn places_of(genome: Genome, window: Window) -> List<Place> {
  claim are_places(genome, window, result, genome.tested)

  spare = Place {
    heads: [cell_of<32>(""); change + 1],
    position: no_counts,
    to: no_counts,
    inside: 0,
  }

  var places = List.filled(genome.tested + few, spare)
  for number, chromosome in genome.chromosomes {
    invariant are_places(
      genome,
      window,
      places,
      if number == 0 { 0 } else { genome.chromosomes[number - 1].end() },
    )

    for index, position in chromosome.positions {
      invariant are_places(genome, window, places, chromosome.offset + index)

      proof chromosome_is_named(genome, number, chromosome.offset + index)
      places[chromosome.offset + index] =
        place_at(chromosome, position, chromosome.offset + index, window)
    }
  }

  places
}

fn place_at(chromosome: Chromosome, position: Position, letter: Size, window: Window) -> Place {
  claim is_place(result, chromosome.name.bytes, field(position, '\t'), letter, window)

  (from, to) = (window.cut_from(letter) else position, window.cut_to(letter) else position)
  var heads = [cell_of<32>(""); change + 1]
  for kind in unknown..change + 1 {
    first = if kind == change { position } else { from }
    heads[kind] = cell_of<32>("\t{chromosome.name}\t{kinds[kind]}\t{first}\t")
  }

  Place {
    heads,
    position: sheet.number_cell(position, '\t'),
    to: sheet.number_cell(to, '\t'),
    inside: masks.bitmask_x32(k => window.has(letter + k)),
  }
}
