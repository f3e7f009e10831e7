// The plain scan, one letter at a time. Only claims use this.
import ../genome { Genome }
import ../letters { Pick, is_letter }

// A row's letters, and whether each is the first of a chromosome.
pub spec data Strand { letters: [u8], starts: [Bool] }

pub spec fn starts_of(genome: Genome) -> [Bool] {
  range_list(0, genome.tested).map(i => genome.chromosomes.any(each => each.offset == i))
}

pub spec fn Strand.is_of_letters(self) -> Bool {
  every letter in @letters { is_letter(letter) }
}

// What follows the row is one more chromosome, of unknowns.
pub spec fn Strand.at(self, i: Int) -> u8 { @letters.get(i) else '-' }

pub spec fn Strand.is_start(self, i: Int) -> Bool {
  i <= 0 or i == @letters.size or (i < @letters.size and @starts.get(i) == true)
}

// The nearest known reading before i on its chromosome, or - if there's none.
pub spec fn Strand.before(self, i: Int) -> u8 {
  decreases i
  claim if @is_of_letters() { is_letter(result) }

  if @is_start(i) { return '-' }
  if @at(i - 1) != '-' { @at(i - 1) } else { @before(i - 1) }
}

// The nearest after it.
pub spec fn Strand.after(self, i: Int) -> u8 {
  decreases @letters.size - i
  claim if @is_of_letters() { is_letter(result) }

  if @is_start(i + 1) or i >= @letters.size { return '-' }
  if @at(i + 1) != '-' { @at(i + 1) } else { @after(i + 1) }
}

// A lone letter's nearest known neighbors agree with each other, and not with it. For an A, it's
// enough that both are wild.
pub spec fn Strand.is_lone(self, i: Int) -> Bool {
  if @at(i) == 'A' and @before(i) is 'B' | 'H' and @after(i) is 'B' | 'H' { return true }
  @at(i) != '-' and @before(i) != '-' and @before(i) == @after(i) and @before(i) != @at(i)
}

// The same row, with its lone letters taken for unknowns.
pub spec fn Strand.trusted(self) -> Strand {
  opaque

  claim result.starts == @starts and result.letters.size == @letters.size
  claim every i in 0..@letters.size {
    result.letters[i] == if @is_lone(i) { '-' } else { @at(i) }
  }

  letters = range_list(0, @letters.size).map(i => if @is_lone(i) { u8('-') } else { @at(i) })
  Strand { letters, starts: @starts }
}

// An unknown that has no reading between it and an end of its chromosome.
pub spec fn Strand.is_outer(self, i: Int) -> Bool {
  @at(i) == '-' and (@before(i) == '-' or @after(i) == '-')
}

// A *stretch* is a segment, or a run of outer unknowns. These are the letters that it's made of.
pub spec fn Strand.is_member(self, i: Int) -> Bool { @trusted().at(i) != '-' or @is_outer(i) }

pub spec fn Strand.starts_segment(self, i: Int) -> Bool {
  @trusted().at(i) != '-' and @trusted().at(i) != @trusted().before(i)
}

pub spec fn Strand.starts_cultivated(self, i: Int) -> Bool {
  @trusted().at(i) == 'A' and @trusted().before(i) != 'A'
}

pub spec fn Strand.ends_cultivated(self, i: Int) -> Bool {
  @trusted().at(i) == 'A' and @trusted().after(i) != 'A'
}

// A *run* is as many segments in a row as have letters that are picked.
pub spec fn Strand.starts_run(self, pick: Pick, i: Int) -> Bool {
  pick.has(@trusted().at(i)) and not pick.has(@trusted().before(i))
}

pub spec fn Strand.ends_run(self, pick: Pick, i: Int) -> Bool {
  pick.has(@trusted().at(i)) and not pick.has(@trusted().after(i))
}

pub spec fn Strand.is_wild(self, i: Int) -> Bool { @trusted().at(i) is 'B' | 'H' }

pub spec fn Strand.starts_stretch(self, i: Int) -> Bool {
  @starts_segment(i) or (@is_outer(i) and (@is_start(i) or not @is_outer(i - 1)))
}

// A segment starts at i, and isn't its chromosome's first.
pub spec fn Strand.follows_change(self, i: Int) -> Bool {
  @starts_segment(i) and @trusted().before(i) != '-'
}

pub proof fn Strand.looks_back_past(self, from: Int, to: Int) {
  require from <= to
  require every i in from..to { @at(i) == '-' and not @is_start(i + 1) }
  decreases to - from
  claim @before(to) == @before(from)

  if from < to { @looks_back_past(from, to - 1) }
}

pub proof fn Strand.looks_on_past(self, from: Int, to: Int) {
  require from <= to
  require every i in from + 1..to + 1 { @at(i) == '-' and not @is_start(i) }
  decreases to - from
  claim @after(from) == @after(to)

  if from < to { @looks_on_past(from + 1, to) }
}
