// What lies between the start of one stretch and the start of the next.
import ../rules/lines { last_member, next_stretch }
import ../rules/strand { Strand }

pub proof fn chromosome_starts_stretch(strand: Strand, i: Int) {
  require strand.is_start(i)
  claim strand.starts_stretch(i) and not strand.follows_change(i)
}

proof fn nothing_comes_before(strand: Strand, i: Int) {
  require strand.before(i) == '-'
  decreases i
  claim strand.trusted().before(i) == '-'

  if not strand.is_start(i) { nothing_comes_before(strand, i - 1) }
}

// The letter at i comes after the start of a stretch, and no other has started.
spec fn is_in_stretch(strand: Strand, first: Int, i: Int) -> Bool {
  parent = strand.at(first)
  if parent == '-' { return strand.is_outer(i) }
  not strand.is_outer(i)
    and (strand.trusted().at(i) == parent
      or (i > first and strand.trusted().at(i) == '-' and strand.trusted().before(i) == parent))
}

pub proof fn stretch_is_plain(strand: Strand, first: Int) {
  require 0 <= first < strand.letters.size, strand.starts_stretch(first)

  spec next = next_stretch(strand, first + 1)
  spec last = last_member(strand, first, next)
  claim first <= last < next <= strand.letters.size and strand.starts_stretch(next)
  claim strand.is_member(first) and strand.is_member(last) and not strand.is_lone(next)
  claim every i in first + 1..next { not strand.is_start(i) }
  claim every i in first..next {
    if strand.is_member(i) {
      strand.at(i) == strand.at(first) and not strand.is_lone(i)
    } else {
      strand.at(first) != '-' and (strand.at(i) == '-' or strand.is_lone(i))
    }
  }

  claim if strand.follows_change(next) {
    next < strand.letters.size
      and not strand.is_start(next)
      and strand.at(first) != '-'
      and strand.at(next) != '-'
      and strand.at(next) != strand.at(first)
  } else {
    next == last + 1
  }

  prove every i in first..next {
    is_in_stretch(strand, first, i) and (i == first or not strand.is_start(i))
  }

  if strand.before(next) == '-' { nothing_comes_before(strand, next) }
}
