// The plain scan. It's written from the words of the rules, goes one letter at a time, and calls
// nothing of the program's.
import ./burden { Burden, Change }
import ./genome { Position }
import ./samples { position }

// Where the two copies of a stretch of chromosome came from.
pub type Parent = cultivated | wild | both

// `first` and `last` are the indexes of the outermost readings that agree.
pub data Segment { parent: Parent, first: Size, last: Size, readings: Size }
pub data Lone { parent: Parent, index: Size }
pub data Found { segments: List<Segment>, lones: List<Lone> }

pub fn parent(letter: u8) -> Parent {
  match letter {
    'A' => :cultivated
    'B' => :wild
    'H' => :both
    else => panic("not a known reading")
  }
}

// An A is lone if its nearest known neighbors are both wild. Any other letter is if they agree with
// each other, and not with it.
pub fn is_lone(row: [u8], index: Int) -> Bool {
  if row[index] == '-' { return false }
  left = row[..index].last_where(letter => letter != '-') else return false
  right = row[index + 1..].first_where(letter => letter != '-') else return false
  if row[index] == 'A' {
    return parent(left) != :cultivated and parent(right) != :cultivated
  }

  left == right and left != row[index]
}

pub fn scan(row: [u8]) -> Found {
  var found = Found { segments: [], lones: [] }
  for index, letter in row {
    if letter == '-' { continue }
    if is_lone(row, index) {
      found.lones.push(Lone { parent: parent(letter), index })
      continue
    }

    if found.segments.last()?.parent != parent(letter) {
      found.segments.push(Segment {
        parent: parent(letter),
        first: index,
        last: index,
        readings: 0,
      })
    }

    edit segment = found.segments[found.segments.size - 1]
    segment.last = index
    segment.readings += 1
  }

  found
}

// Returns one chromosome's lines for the bases from `low` to `high`, each starting with the label,
// and with spaces for tabs.
pub fn listing(
  row: [u8],
  label: Str,
  positions: [Position],
  low: Int = 0,
  high: Int = Int.max_value(),
) -> Text {
  var out = ""
  for (kind, first, last) in parts(row) {
    var from: Int = positions[first], to: Int = positions[last]
    if to < low or from > high { continue }

    // A change keeps its two known positions.
    if kind != "change" { (from, to) = (max(from, low), min(to, high)) }

    var agreeing = 0, unknown = 0, lone = 0, flags = ""
    for index in first..=last {
      at = positions[index]
      if at < from or at > to { continue }
      if row[index] == '-' {
        unknown += 1
      } else if is_lone(row, index) {
        lone += 1
        if low <= at <= high {
          flags += "{label} lone-{parent(row[index]).name} {at} {at} - - -\n"
        }
      } else if parent(row[index]).name == kind {
        agreeing += 1
      }
    }

    out += "{label} {kind} {from} {to} {agreeing} {unknown} {lone}\n{flags}"
  }

  out
}

// Returns the kind and the outermost indexes of each segment, change and unknown end.
fn parts(row: [u8]) -> List<(Text, Int, Int)> {
  found = scan(row).segments
  [first, ..] = found else return [("unknown", 0, row.size - 1)]
  last = found[found.size - 1]

  var out = List<(Text, Int, Int)>()
  if first.first > 0 { out.push(("unknown", 0, first.first - 1)) }
  for at, segment in found {
    if at > 0 { out.push(("change", found[at - 1].last, segment.first)) }
    out.push((segment.parent.name, segment.first, segment.last))
  }

  if last.last < row.size - 1 { out.push(("unknown", last.last + 1, row.size - 1)) }
  out
}

// Whether two of `readings` have the target between them, and no other known reading.
pub fn is_spanned(row: [u8], positions: [Position], from: Int, to: Int, readings: [u8]) -> Bool {
  for i in 0..row.size {
    if not readings.has(row[i]) or positions[i] > from { continue }
    for j in i + 1..row.size {
      if row[j] == '-' { continue }
      if not readings.has(row[j]) { break }
      if positions[j] >= to { return true }
    }
  }

  false
}

// Measures a seedling with one chromosome, by walking out from the target one base at a time.
pub fn burden(row: [u8], from: Int, to: Int) -> Burden {
  start = position(0)
  end = position(row.size - 1)
  var is_cultivated = List.filled(end + 1, false)
  for segment in scan(row).segments {
    for base in position(segment.first)..=position(segment.last) {
      is_cultivated[base] = segment.parent == :cultivated
    }
  }

  var low = from, high = to
  while low > start and not is_cultivated[low - 1] { low -= 1 }
  while high < end and not is_cultivated[high + 1] { high += 1 }

  var wild = List<Int>()
  for index, letter in row {
    if letter is 'B' | 'H' and not is_lone(row, index) and low <= position(index) <= high {
      wild.push(position(index))
    }
  }

  wild_to = wild[wild.size - 1]
  Burden {
    drag_max: high - low - (to - from),
    drag_min: wild_to - wild[0] - (to - from),
    elsewhere_max: is_cultivated[start..low].count(is_clean => not is_clean)
      + is_cultivated[high + 1..].count(is_clean => not is_clean),
    left: if low > start { Change { after: low - 1, before: wild[0] } } else { none },
    right: if high < end { Change { after: wild_to, before: high + 1 } } else { none },
  }
}

fn Segment.copies(self) -> Int {
  match @parent {
    :cultivated => 2
    :both => 1
    :wild => 0
  }
}

// Returns the fewest and the most cultivated copies on one chromosome, a line of its listing at a
// time.
pub fn copies(row: [u8], positions: [Position]) -> (i128, i128) {
  found = scan(row).segments
  var least: i128 = 0, most: i128 = 0
  var outside = i128(positions[row.size - 1] - positions[0] + 1)
  for at, segment in found {
    inside = i128(positions[segment.last] - positions[segment.first] + 1)
    least += inside * segment.copies()
    most += inside * segment.copies()
    outside -= inside
    if found.get(at + 1) is some(next) {
      changing = i128(positions[next.first] - positions[segment.last] - 1)
      least += changing * min(segment.copies(), next.copies())
      most += changing * max(segment.copies(), next.copies())
      outside -= changing
    }
  }

  (least, most + 2 * outside)
}
