// Decides whether a seedling's readings support the wild region at the target.
//
// This reads the letters and not the segments. A segment looks past a lone cultivated letter, but
// one at the target is a reason to test the plant again before it's crossed.
import ./letters
import ./target { Target }

pub type Verdict =
  | recommended  // The readings say that the whole target has a wild copy.
  | unclear      // They're missing there, or disagree, or there's only one.
  | cultivated   // They say that none of it has.

// `row` has the letters of the target's chromosome.
pub fn judge(row: [u8], target: Target) -> Verdict {
  require row.size == target.chromosome.positions.size

  // A seedling is recommended exactly when known readings support the wild region.
  claim (result == :recommended) == any i in 0..row.size {
    any j in i + 1..row.size { wild_readings_span(row, target, i, j) }
  }

  // Nobody is sent to cross a plant that read as cultivated inside the target.
  claim every i in 0..row.size {
    if target.from <= target.chromosome.positions[i] <= target.to and row[i] == 'A' {
      result != :recommended
    }
  }

  // It's called cultivated exactly when known readings say so, in the same way.
  claim (result == :cultivated) == any i in 0..row.size {
    any j in i + 1..row.size { cultivated_readings_span(row, target, i, j) }
  }

  if is_supported(row, target.left, target.right, wild: true) { return :recommended }
  if is_supported(row, target.left, target.right, wild: false) { :cultivated } else { :unclear }
}

// `whole` is a whole row.
pub spec fn is_recommended(whole: [u8], target: Target) -> Bool {
  if target.chromosome.end() > whole.size { return false }
  row = whole[target.chromosome.offset..target.chromosome.end()]
  any i in 0..row.size {
    any j in i + 1..row.size { wild_readings_span(row, target, i, j) }
  }
}

pub spec fn is_cultivated(whole: [u8], target: Target) -> Bool {
  if target.chromosome.end() > whole.size { return false }
  row = whole[target.chromosome.offset..target.chromosome.end()]
  any i in 0..row.size {
    any j in i + 1..row.size { cultivated_readings_span(row, target, i, j) }
  }
}

// The readings at i and j are wild, the target is between them, and so is no other kind of reading.
pub spec fn wild_readings_span(row: [u8], target: Target, i: Int, j: Int) -> Bool {
  row[i] is 'B' | 'H'
    and row[j] is 'B' | 'H'
    and target.chromosome.positions[i] <= target.from
    and target.to <= target.chromosome.positions[j]
    and every k in i..j { row[k] is 'B' | 'H' | '-' }
}

spec fn cultivated_readings_span(row: [u8], target: Target, i: Int, j: Int) -> Bool {
  row[i] == 'A'
    and row[j] == 'A'
    and target.chromosome.positions[i] <= target.from
    and target.to <= target.chromosome.positions[j]
    and every k in i..j { row[k] is 'A' | '-' }
}

spec fn agree_from(row: [u8], wild: Bool, i: Int, j: Int) -> Bool {
  0 <= i < j < row.size
    and says(row[i], wild)
    and says(row[j], wild)
    and every k in i..j { says(row[k], wild) or row[k] == '-' }
}

// Whether two different readings, and all the known ones between them, agree on whether there's a
// wild copy from `left` to `right`.
fn is_supported(row: [u8], left: Size, right: Size, wild: Bool) -> Bool {
  require left <= right < row.size
  claim result == any i in 0..left + 1 {
    any j in right..row.size { agree_from(row, wild, i, j) }
  }

  first = known_before(row, left + 1) else return false
  last = known_from(row, right) else return false
  for index in first..=last {
    if row[index] != letters.unknown and not says(row[index], wild) { return false }
  }

  prove first == last or agree_from(row, wild, first, last)
  if first < last { return true }

  // The target is a single tested position, so a neighbor has to confirm its reading.
  prove if known_before(row, first) is some(i) and says(row[i], wild) {
    agree_from(row, wild, i, last)
  }

  prove if known_from(row, last + 1) is some(j) and says(row[j], wild) {
    agree_from(row, wild, first, j)
  }

  (known_before(row, first) is some(before) and says(row[before], wild))
    or (known_from(row, last + 1) is some(after) and says(row[after], wild))
}

fn says(letter: u8, wild: Bool) -> Bool {
  if wild { letter == letters.wild or letter == letters.both } else { letter == letters.cultivated }
}

fn known_before(row: [u8], end: Size) -> Size? {
  require end <= row.size

  for index in reverse 0..end {
    if row[index] != letters.unknown { return index }
  }

  none
}

fn known_from(row: [u8], start: Size) -> Size? {
  for index in start..row.size {
    if row[index] != letters.unknown { return index }
  }

  none
}
