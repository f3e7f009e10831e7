// What the listing's cells hold.
part of listing

spec fn word_for(kind: Int) -> [u8] {
  if 0 <= kind < 8 { kinds[kind].bytes } else { [] }
}

spec fn are_labels(genome: Genome, labels: [Cell<32>]) -> Bool {
  labels.size <= 8 * genome.chromosomes.size and every at in 0..labels.size {
    labels[at].text() == label(genome.chromosomes[at / 8].name.bytes, word_for(at % 8))
  }
}

spec fn are_positions(genome: Genome, cells: [Cell<16>]) -> Bool {
  every letter in 0..cells.size { cells[letter].text() == position_field(genome, letter) }
}

spec fn is_place(
  place: Place,
  chromosome: [u8],
  position: [u8],
  letter: Int,
  window: Window,
) -> Bool {
  place.position.text() == position
    and place.to.text()
      == (if letter >= window.end and window.to is some(to) { field(to, '\t') } else { position })
    and (every k in 0..32 {
      has_bit(place.inside, k) == (window.start <= letter + k < window.end)
    })
    and every kind in 0..change + 1 {
      place.heads[kind].text()
        == label(chromosome, word_for(kind))
          + if kind != change and letter < window.start and window.from is some(from) {
            field(from, '\t')
          } else {
            position
          }
    }
}

spec fn are_places(genome: Genome, window: Window, places: [Place], count: Int) -> Bool {
  count <= places.size and every letter in 0..count {
    is_place(
      places[letter],
      chromosome_name(genome, letter),
      position_field(genome, letter),
      letter,
      window,
    )
  }
}

proof fn chromosome_is_named(genome: Genome, number: Int, letter: Int) {
  require 0 <= number < genome.chromosomes.size

  spec chromosome = genome.chromosomes[number]

  require chromosome.offset <= letter < chromosome.end()

  claim chromosome_name(genome, letter) == chromosome.name.bytes
  claim position_field(genome, letter)
    == field(chromosome.positions[letter - chromosome.offset], '\t')
}
