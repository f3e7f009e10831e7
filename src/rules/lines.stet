// The lines that `segments` prints, by the plain scan. Only claims use this.
import ../genome { Genome }
import ../proofs/stretches { stretch_is_plain }
import ../window { Window }
import ./file { Plant }
import ./numbers { field }
import ./strand { Strand, starts_of }

pub spec fn listing_of(genome: Genome, window: Window, plants: [Plant]) -> [u8] {
  last = plants.last() else return []
  listing_of(genome, window, plants[..plants.size - 1])
    + page_of(genome, window, last).lines_from(0)
}

// All that one seedling's lines depend on.
pub spec data Page { genome: Genome, window: Window, name: [u8], strand: Strand }

pub spec fn page_of(genome: Genome, window: Window, plant: Plant) -> Page {
  Page {
    genome,
    window,
    name: plant.name,
    strand: Strand { letters: plant.letters, starts: starts_of(genome) },
  }
}

// The lines of the stretch that starts at `first`, and of all those after it. A change runs from
// one segment's last reading to the next one's first.
pub spec fn Page.lines_from(self, first: Int) -> [u8] {
  opaque

  decreases @strand.letters.size - first

  if first >= @strand.letters.size { return [] }
  next = next_stretch(@strand, first + 1)
  last = last_member(@strand, first, next)
  parent = @strand.at(first)
  change: [u8] = if @strand.follows_change(next) { @lines("change", '-', last, next) } else { [] }
  @lines(kind_name(parent), parent, first, last) + change + @lines_from(next)
}

// The first letter from i on that starts a stretch, or else the row's end.
pub spec fn next_stretch(strand: Strand, i: Int) -> Int {
  decreases strand.letters.size - i
  claim i <= result <= max(i, strand.letters.size)
  claim result >= strand.letters.size or strand.starts_stretch(result)
  claim every k in i..result { not strand.starts_stretch(k) }

  if i >= strand.letters.size or strand.starts_stretch(i) { i } else { next_stretch(strand, i + 1) }
}

pub spec fn last_member(strand: Strand, first: Int, next: Int) -> Int {
  decreases next - first
  claim first <= result < max(next, first + 1) and (result == first or strand.is_member(result))
  claim every k in result + 1..next { not strand.is_member(k) }

  if next <= first + 1 { return first }
  if strand.is_member(next - 1) { next - 1 } else { last_member(strand, first, next - 1) }
}

pub spec fn kind_name(letter: u8) -> [u8] {
  match letter {
    'A' => "cultivated".bytes
    'B' => "wild".bytes
    'H' => "both".bytes
    else => "unknown".bytes
  }
}

// The line for the letters from `first` to `last`, and then one for each lone letter that it
// counts, as far as the window shows them.
pub spec fn Page.lines(self, kind: [u8], parent: u8, first: Int, last: Int) -> [u8] {
  opaque

  if not @shows(first, last) { return [] }
  counts = counts_in(@strand, parent, @start_of_count(kind, first), @end_of_count(kind, last))
  @start_of_line(kind, first, last)
    + counts_text(counts.agreeing, counts.unknown, counts.lones.size)
    + counts.lones.flat_map(at => @lone_line(at))
}

pub spec fn Page.shows(self, first: Int, last: Int) -> Bool {
  first < @window.end and last >= @window.start
}

// A change is never cut, since it has to lie between two known positions.
pub spec fn Page.cuts_start(self, kind: [u8], first: Int) -> Bool {
  kind != "change".bytes and first < @window.start
}

pub spec fn Page.cuts_end(self, kind: [u8], last: Int) -> Bool {
  kind != "change".bytes and last >= @window.end
}

pub spec fn Page.start_of_count(self, kind: [u8], first: Int) -> Int {
  if @cuts_start(kind, first) { @window.start } else { first }
}

pub spec fn Page.end_of_count(self, kind: [u8], last: Int) -> Int {
  if @cuts_end(kind, last) { @window.end } else { last + 1 }
}

pub spec fn counts_text(agreeing: Int, unknown: Int, lone: Int) -> [u8] {
  field(agreeing, '\t') + field(unknown, '\t') + field(lone, '\n')
}

pub spec fn Page.lone_line(self, at: Int) -> [u8] {
  if not @shows(at, at) { return [] }
  @start_of_line("lone-".bytes + kind_name(@strand.at(at)), at, at) + "-\t-\t-\n".bytes
}

pub spec fn Page.start_of_line(self, kind: [u8], first: Int, last: Int) -> [u8] {
  @name
    + label(chromosome_name(@genome, first), kind)
    + (if @cuts_start(kind, first) and @window.from is some(from) {
      field(from, '\t')
    } else {
      position_field(@genome, first)
    })
    + (if @cuts_end(kind, last) and @window.to is some(to) {
      field(to, '\t')
    } else {
      position_field(@genome, last)
    })
}

pub spec fn label(chromosome: [u8], kind: [u8]) -> [u8] {
  ['\t'] + chromosome + ['\t'] + kind + ['\t']
}

pub spec fn chromosome_name(genome: Genome, letter: Int) -> [u8] {
  opaque

  number = genome.chromosomes.find_where(each => letter < each.end()) else return []
  genome.chromosomes[number].name.bytes
}

pub spec fn position_field(genome: Genome, letter: Int) -> [u8] {
  field(genome.positions.get(letter) else 0, '\t')
}

pub spec data Counts { agreeing: Int, unknown: Int, lones: [Int] }

// Counts the letters in start..end, one at a time.
pub spec fn counts_in(strand: Strand, parent: u8, start: Int, end: Int) -> Counts {
  decreases end - start

  if end <= start { return Counts { agreeing: 0, unknown: 0, lones: [] } }
  (counts, i) = (counts_in(strand, parent, start, end - 1), end - 1)
  if strand.at(i) == '-' { return Counts { ..counts, unknown: counts.unknown + 1 } }
  if strand.is_lone(i) { return Counts { ..counts, lones: counts.lones + [i] } }
  Counts { ..counts, agreeing: counts.agreeing + Int(strand.at(i) == parent) }
}

// Rule 2: a change lies between two known readings on one chromosome, which differ and aren't
// lone, and there's no other such reading between them.
pub proof fn change_is_between_known_readings(strand: Strand, first: Int) {
  require 0 <= first < strand.letters.size, strand.starts_stretch(first)

  spec next = next_stretch(strand, first + 1)
  spec last = last_member(strand, first, next)
  claim if strand.follows_change(next) {
    last < next < strand.letters.size
      and strand.at(last) != '-'
      and strand.at(next) != '-'
      and strand.at(last) != strand.at(next)
      and not strand.is_lone(last)
      and not strand.is_lone(next)
      and (every i in last + 1..next + 1 { not strand.is_start(i) })
      and every i in last + 1..next { strand.at(i) == '-' or strand.is_lone(i) }
  }

  stretch_is_plain(strand, first)
}

// Rule 4: a lone letter is never in a segment, so it starts none. A stretch holds only its own
// letter, unknowns and lone letters, and any letter before the next stretch is in a change. So each
// letter is counted on one line, and each lone one is flagged.
pub proof fn every_letter_is_counted(strand: Strand, first: Int) {
  require 0 <= first < strand.letters.size, strand.starts_stretch(first)

  spec next = next_stretch(strand, first + 1)
  spec last = last_member(strand, first, next)
  claim not strand.is_lone(first)
    and not strand.is_lone(last)
    and strand.at(last) == strand.at(first)
  claim every i in first..last + 1 {
    strand.at(i) == strand.at(first) or strand.at(i) == '-' or strand.is_lone(i)
  }

  claim every i in first + 1..last + 1 { not strand.is_start(i) }
  claim strand.follows_change(next) or next == last + 1

  stretch_is_plain(strand, first)
}
