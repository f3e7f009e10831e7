// What a region does to the plain scan's lines, in terms of bases. rules/lines.stet goes by
// letters, so these would catch a mistake there or in a Window.
import ../proofs/regions { lone_is_flagged_from }
import ../proofs/stretches { chromosome_starts_stretch }
import ../region { Region }
import ./lines { Page, chromosome_name, label, kind_name, position_field }
import ./numbers { field }

// The line from letter `first` to letter `last` of a chromosome is listed exactly when it shares a
// base with the region. Unless it's a change, it's then cut to the region, and counts just the
// letters that are left.
pub proof fn lines_are_cut_to_region(
  page: Page,
  region: Region,
  number: Int,
  kind: [u8],
  first: Int,
  last: Int,
) {
  require page.window.is_of(page.genome, region), 0 <= number < page.genome.chromosomes.size

  spec chromosome = page.genome.chromosomes[number]

  require chromosome.offset <= first <= last < chromosome.end()

  spec positions = page.genome.positions
  spec (from, to) = (max(positions[first], region.from), min(positions[last], region.to))
  claim page.shows(first, last) == (number == region.number and from <= to)
  claim if page.shows(first, last) and kind != "change".bytes {
    page.start_of_line(kind, first, last)
        == page.name
          + label(chromosome_name(page.genome, first), kind)
          + field(from, '\t')
          + field(to, '\t')
      and first <= page.start_of_count(kind, first) <= page.end_of_count(kind, last) <= last + 1
      and every i in first..last + 1 {
        (page.start_of_count(kind, first) <= i < page.end_of_count(kind, last))
          == (region.from <= positions[i] <= region.to)
      }
  }

  prove every j in 0..chromosome.positions.size {
    every i in 0..j { chromosome.positions[i] < chromosome.positions[j] }
  }
}

// Rule 2: no region moves the two known positions of a change, or alters its counts.
pub proof fn changes_are_never_cut(page: Page, last: Int, next: Int) {
  claim page.start_of_line("change", last, next)
    == page.name
      + label(chromosome_name(page.genome, last), "change")
      + position_field(page.genome, last)
      + position_field(page.genome, next)
  claim page.start_of_count("change", last) == last
    and page.end_of_count("change", next) == next + 1
}

// Without a region, no line is left out or cut.
pub proof fn whole_window_cuts_nothing(page: Page, kind: [u8], first: Int, last: Int) {
  require page.window.is_whole(page.genome.tested), 0 <= first <= last < page.genome.tested
  claim page.shows(first, last)
    and not page.cuts_start(kind, first)
    and not page.cuts_end(kind, last)
}

// Rule 4: every lone letter inside the region has its line among the seedling's.
pub proof fn lone_letters_are_flagged(page: Page, region: Region, at: Int) {
  require page.window.is_of(page.genome, region), region.number < page.genome.chromosomes.size

  spec chromosome = page.genome.chromosomes[region.number]

  require chromosome.offset <= at < chromosome.end(), page.strand.is_lone(at)

  spec position = chromosome.positions[at - chromosome.offset]

  require region.from <= position <= region.to

  spec line = page.name
    + label(chromosome_name(page.genome, at), "lone-".bytes + kind_name(page.strand.at(at)))
    + field(position, '\t')
    + field(position, '\t')
    + "-\t-\t-\n".bytes
  claim is_part(line, page.lines_from(0))

  lone_is_flagged_from(page, 0, at)
}

pub spec fn is_part(part: [u8], text: [u8]) -> Bool {
  opaque

  any at in 0..text.size - part.size + 1 { text[at..at + part.size] == part }
}
