// The plain scan. It's written from the words of the rules, goes one letter at a time, and calls
// nothing of the program's.
import ./letters { Parent }
import ./segments { Lone, Scan, Segment }

fn parent(letter: u8) -> Parent {
  match letter {
    'A' => :cultivated
    'B' => :wild
    'H' => :both
    else => panic("not a known reading")
  }
}

// A lone letter's nearest known neighbors agree with each other, and not with it.
pub fn is_lone(row: [u8], index: Int) -> Bool {
  if row[index] == '-' { return false }
  left = row[..index].last_where(letter => letter != '-') else return false
  right = row[index + 1..].first_where(letter => letter != '-') else return false
  left == right and left != row[index]
}

pub fn scan(row: [u8]) -> Scan {
  var found = Scan { segments: [], lones: [] }
  for index, letter in row {
    if letter == '-' { continue }
    if is_lone(row, index) {
      found.lones.push(Lone { parent: parent(letter), index })
      continue
    }

    if found.segments.last()?.parent != parent(letter) {
      found.segments.push(Segment {
        parent: parent(letter),
        first: index,
        last: index,
        readings: 0,
      })
    }

    edit segment = found.segments[found.segments.size - 1]
    segment.last = index
    segment.readings += 1
  }

  found
}
