// Turns one chromosome's runs into segments, setting aside the lone letters.
import ./genome { Genome }
import ./letters { Parent }
import ./runs { Run }

// A stretch that came from one parent, or from both. `first` and `last` are the indexes of the
// outermost readings that say so. Every letter from one to the other is a reading that agrees, a
// lone letter or an unknown.
pub data Segment { parent: Parent, first: Size, last: Size, readings: Size }

// A reading that's probably an error.
pub data Lone { parent: Parent, index: Size }

// What was found on one chromosome, in order. The parent changes somewhere between each segment's
// last reading and the next one's first.
pub data Scan { segments: List<Segment>, lones: List<Lone> }

// Neighbors count even if they're lone themselves, so the answer is the same from either end.
fn is_lone(all_runs: [Run], at: Size) -> Bool {
  require at < all_runs.size

  0 < at < all_runs.size - 1
    and all_runs[at].readings == 1
    and all_runs[at - 1].parent == all_runs[at + 1].parent
}

// Fails with `runs.BadLetter` if the row has a byte that isn't a letter.
pub fn scan(row: [u8]) -> Scan {
  // Each change of parent lies between two known readings, which really do differ.
  tested claim if succeeds {
    every i in 1..result.segments.size {
      is_change(row, result.segments[i - 1], result.segments[i])
    }
  }

  all_runs = runs.find(row)
  var segments = List<Segment>(), lones = List<Lone>()
  for at, run in all_runs {
    if is_lone(all_runs, at) {
      lones.push(Lone { parent: run.parent, index: run.first })
    } else if segments.last()?.parent == run.parent {
      edit segment = segments[segments.size - 1]
      segment.last = run.last
      segment.readings += run.readings
    } else {
      Run { parent, first, last, readings } = run
      segments.push(Segment { parent, first, last, readings })
    }
  }

  Scan { segments, lones }
}

// `scans` has one item for each chromosome of the map.
pub data Seedling { name: Str, row: [u8], scans: List<Scan> }

// Returns none if the row has a byte that isn't a letter.
pub fn scan_seedling(genome: Genome, name: Str, row: [u8]) -> Seedling? {
  scans = genome.chromosomes.map(chromosome => scan(chromosome.letters(row))) catch _ {
    return none
  }

  Seedling { name, row, scans }
}

spec fn is_change(row: [u8], before: Segment, after: Segment) -> Bool {
  before.last < after.first < row.size
    and row[before.last] != '-'
    and row[after.first] != '-'
    and row[before.last] != row[after.first]
}
