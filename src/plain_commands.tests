// The plain version of the commands. It takes one line at a time, keeps whole names and records,
// and gets its segments from the plain scan. It shares only the map, the target and the region
// with the program.
import unicode
import ./burden { Burden, Change }
import ./crosses { Wishes }
import ./genome { Chromosome, Genome }
import ./plain_scan
import ./region { Region }
import ./target { Target }

pub data Seedling { name: Text, row: List<u8> }

// The seedlings before the first bad line, and that line's number and fault, if there is one.
pub data Population { seedlings: List<Seedling>, fault: Text? }

pub fn read(genome: Genome, file: [u8]) -> Population {
  var seedlings = List<Seedling>(), names = Set<Text>()
  for at, line in (file.strip_prefix("\u{feff}") else file).lines() {
    trimmed = line.trim_chars(ascii_set(" \t"))
    if trimmed.is_empty() { continue }
    word = trimmed[..trimmed.find_where(byte => byte is ' ' | '\t') else trimmed.size]
    row = trimmed[word.size..].trim_chars(ascii_set(" \t"))
    if fault_in(genome, names, word, row) is some(fault) {
      return Population { seedlings, fault: "line {at + 1}: {fault}" }
    }

    names.add(word.utf8_lossy())
    seedlings.push(Seedling { name: word.utf8_lossy(), row })
  }

  Population { seedlings, fault: none }
}

// Returns what the commands say about a file that has a mistake.
pub fn Population.complaint(self, file: Str) -> Text? {
  if @fault is some(fault) { return "segfind: {file}, {fault}\n" }
  if @seedlings.is_empty() { "segfind: {file} lists no seedlings\n" } else { none }
}

fn fault_in(genome: Genome, names: Set<Text>, word: [u8], row: [u8]) -> Text? {
  name = word.utf8() else "\u{0}"
  if name.chars.any(char => char.is_unsafe_to_print() or char.is_space())
      or name.chars.any(char => unicode.is_default_ignorable(char)) {
    return "the seedling's name has an invisible character, or isn't UTF-8"
  }

  if names.has(name) { return "there's already a seedling named {name}" }
  if row.find_where(letter => letter is not 'A' | 'B' | 'H' | '-') is some(index) {
    return "letter {index + 1} isn't A, B, H or -"
  }

  if row.size == genome.tested { return none }
  "the row has {row.size.with_noun("letter", "letters")}, but the map needs {genome.tested}"
}

fn letters_of(chromosome: Chromosome, row: [u8]) -> [u8] {
  row[chromosome.offset..chromosome.offset + chromosome.positions.size]
}

// Returns the lines that `segments` prints under its header.
pub fn listing(genome: Genome, seedlings: [Seedling], region: Region? = none) -> Text {
  var out = ""
  for seedling in seedlings {
    for number, chromosome in genome.chromosomes {
      label = "{seedling.name} {chromosome.name}"
      letters = letters_of(chromosome, seedling.row)
      if region is some(only) {
        if only.number != number { continue }
        out += plain_scan.listing(letters, label, chromosome.positions, only.from, only.to)
      } else {
        out += plain_scan.listing(letters, label, chromosome.positions)
      }
    }
  }

  out.replace(" ", "\t")
}

// Measures a recommended seedling from its segments.
pub fn burden(genome: Genome, row: [u8], place: Target) -> Burden {
  positions = place.chromosome.positions
  segments = plain_scan.scan(letters_of(place.chromosome, row)).segments
  before = segments.find_last_where(each => each.parent == :cultivated and each.last < place.left)
  after = segments.find_where(each => each.parent == :cultivated and each.first > place.right)
  wild_from = positions[segments[if before is some(at) { at + 1 } else { 0 }].first]
  wild_to = positions[segments[(after else segments.size) - 1].last]
  left = before.map(at => Change { after: positions[segments[at].last], before: wild_from })
  right = after.map(at => Change { after: wild_to, before: positions[segments[at].first] })
  widest_from = if left is some(change) { change.after + 1 } else { positions[0] }
  widest_to = if right is some(change) { change.before - 1 } else { positions[positions.size - 1] }

  var elsewhere_max = genome.bases - (widest_to - widest_from + 1)
  for chromosome in genome.chromosomes {
    for segment in plain_scan.scan(letters_of(chromosome, row)).segments {
      if segment.parent != :cultivated { continue }
      elsewhere_max -= chromosome.positions[segment.last] - chromosome.positions[segment.first] + 1
    }
  }

  Burden {
    drag_max: (place.from - widest_from) + (widest_to - place.to),
    drag_min: (place.from - wild_from) + (wild_to - place.to),
    elsewhere_max,
    left,
    right,
  }
}

// Returns the lines that `rank` prints under its header.
pub fn ranking(genome: Genome, seedlings: [Seedling], place: Target, top: Int?) -> Text {
  positions = place.chromosome.positions
  var ranked = List<(Text, Burden)>(), others = ""
  for seedling in seedlings {
    letters = letters_of(place.chromosome, seedling.row)
    if plain_scan.is_spanned(letters, positions, place.from, place.to, "BH") {
      ranked.push((seedling.name, burden(genome, seedling.row, place)))
    } else if top is none {
      is_cultivated = plain_scan.is_spanned(letters, positions, place.from, place.to, "A")
      others += "- {seedling.name} {if is_cultivated { "cultivated" } else { "unclear" }} - - - - -\n"
    }
  }

  ranked.sort_by(((_, found)) => (found.drag_max, found.elsewhere_max))
  var out = ""
  for at, (name, found) in ranked.first_items(top else ranked.size) {
    out += "{at + 1} {name} recommended {found.drag_max} {found.drag_min} {found.elsewhere_max}"
    out += " {change_text(found.left)} {change_text(found.right)}\n"
  }

  (out + others).replace(" ", "\t")
}

fn change_text(change: Change?) -> Text {
  if change is some(known) { "{known.after}-{known.before}" } else { "-" }
}

// Returns the lines that `select` prints under its header.
pub fn selection(genome: Genome, seedlings: [Seedling], wanted: Wishes) -> Text {
  var chosen = List<(i128, Text)>(), others = ""
  for seedling in seedlings {
    var least: i128 = 0, most: i128 = 0, all: i128 = 0
    for chromosome in genome.chromosomes {
      positions = chromosome.positions
      (low, high) = plain_scan.copies(letters_of(chromosome, seedling.row), positions)
      (least, most) = (least + low, most + high)
      all += 2 * i128(positions[positions.size - 1] - positions[0] + 1)
    }

    (status, fields) = at_targets(genome, seedling.row, wanted)
    shares = "{percentage(least, all, :floor)} {percentage(most, all, :ceiling)}"
    line = "{seedling.name} {status} {shares}{fields}\n"
    if status == "selected" { chosen.push((least, line)) } else { others += "- {line}" }
  }

  chosen.sort_with((a, b) => a.0 > b.0)
  var out = ""
  for at, (_, line) in chosen.first_items(wanted.top else chosen.size) { out += "{at + 1} {line}" }
  (if wanted.top is none { out + others } else { out }).replace(" ", "\t")
}

fn percentage(part: i128, whole: i128, rounding: Round) -> Text {
  hundredths = Int(part.mul_div(10_000, whole, rounding) else panic("a map has bases"))
  "{hundredths / 100}.{(hundredths % 100).zero_pad(2)}"
}

// Returns a seedling's status, and its fields for all the targets.
fn at_targets(genome: Genome, row: [u8], wanted: Wishes) -> (Text, Text) {
  var faults = List<Text>(), fields = ""
  for place in wanted.targets {
    (letters, positions) = (letters_of(place.chromosome, row), place.chromosome.positions)
    if plain_scan.is_spanned(letters, positions, place.from, place.to, "BH") {
      (left, right) = sides(burden(genome, row, place), place, wanted.targets)
      fields += " recommended {left} {right}"
      if wanted.both_sides is some(limit) and sides_meeting(genome, row, place, wanted, limit) < 2 {
        faults.push("too-long")
      }

      if wanted.either_side is some(limit)
          and sides_meeting(genome, row, place, wanted, limit) < 1 {
        faults.push("too-long")
      }
    } else if plain_scan.is_spanned(letters, positions, place.from, place.to, "A") {
      fields += " cultivated - -"
      faults.push("lacking")
    } else {
      fields += " unclear - -"
      faults.push("unclear")
    }
  }

  for status in ["lacking", "too-long", "unclear"] {
    if faults.has(status) { return (status, fields) }
  }

  ("selected", fields)
}

// Splits `rank`'s drag in two, and cuts each part short at any target that it runs into.
fn sides(found: Burden, place: Target, targets: [Target]) -> (Int, Int) {
  var low: Int = found.left.map(change => change.after + 1) else place.chromosome.positions[0]
  var high = place.to + (found.drag_max - (place.from - low))
  for other in targets {
    if other.chromosome.name != place.chromosome.name { continue }
    if low <= other.to < place.from { low = other.to + 1 }
    if place.to < other.from <= high { high = other.from - 1 }
  }

  (place.from - low, high - place.to)
}

fn sides_meeting(genome: Genome, row: [u8], place: Target, wanted: Wishes, limit: Int) -> Size {
  [true, false].count(is_left => meets(genome, row, place, wanted.targets, is_left, limit))
}

// Follows the wild stretch in one direction, from target to target, until something ends it.
fn meets(
  genome: Genome,
  row: [u8],
  place: Target,
  targets: [Target],
  is_left: Bool,
  limit: Int,
) -> Bool {
  (letters, positions) = (letters_of(place.chromosome, row), place.chromosome.positions)
  if not plain_scan.is_spanned(letters, positions, place.from, place.to, "BH") { return true }
  found = burden(genome, row, place)
  (left, right) = sides(found, place, targets)
  if (if is_left { left } else { right }) > limit { return false }

  (low, high) = (place.from - left, place.to + right)
  if is_left and found.left?.after == low - 1 { return true }
  if not is_left and found.right is some(change) and change.before - 1 == high { return true }
  targets.any(next => {
    next.chromosome.name == place.chromosome.name
      and (if is_left { next.to == low - 1 } else { next.from - 1 == high })
      and meets(genome, row, next, targets, is_left, limit)
  })
}
