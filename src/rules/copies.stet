// How many cultivated copies a seedling has, by the plain scan. Only claims use this.
import ../genome { Genome }
import ./strand { Strand, starts_of }

pub spec data Copies { least: Int, most: Int }

spec fn copies_in(letter: u8) -> Int {
  match letter {
    'A' => 2
    'H' => 1
    else => 0
  }
}

// What a base can have, given the nearest readings on each side that aren't lone. They're the same
// in a segment, and differ in a change. Beyond the outermost segments, one is missing.
pub spec fn between(left: u8, right: u8) -> Copies {
  if left == '-' or right == '-' { return Copies { least: 0, most: 2 } }
  Copies {
    least: min(copies_in(left), copies_in(right)),
    most: max(copies_in(left), copies_in(right)),
  }
}

// What the base at a letter's own position can have.
pub spec fn copies_at(strand: Strand, i: Int) -> Copies {
  trusted = strand.trusted()
  if trusted.at(i) != '-' { return between(trusted.at(i), trusted.at(i)) }
  between(trusted.before(i), trusted.after(i))
}

// What each untested base between it and the letter before can have.
pub spec fn copies_before(strand: Strand, i: Int) -> Copies {
  trusted = strand.trusted()
  between(trusted.before(i), if trusted.at(i) != '-' { trusted.at(i) } else { trusted.after(i) })
}

// The totals as far as the first `count` letters.
pub spec fn copies_up_to(genome: Genome, strand: Strand, count: Int) -> Copies {
  require count <= genome.tested
  decreases count

  if count <= 0 { return Copies { least: 0, most: 0 } }
  i = count - 1
  so_far = copies_up_to(genome, strand, i)
  (untested, each, own) = (genome.steps[i] - 1, copies_before(strand, i), copies_at(strand, i))
  Copies {
    least: so_far.least + untested * each.least + own.least,
    most: so_far.most + untested * each.most + own.most,
  }
}

// `letters` is a whole row.
pub spec fn copies_of(genome: Genome, letters: [u8]) -> Copies {
  copies_up_to(genome, Strand { letters, starts: starts_of(genome) }, genome.tested)
}
