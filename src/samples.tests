// Builds rows and maps for tests.
import ./genome { Genome, Position }
import ./target { Target }

pub table Letter | text: Str {
  cultivated     | "A"
  wild           | "B"
  both           | "H"
  unknown        | "-"
}

// Most repeats are short, so that lone letters are common. The rest cross or fill whole blocks.
pub type Repeat = once(Letter) | twice(Letter) | many(Letter, u8)

pub fn row_of(repeats: [Repeat]) -> Text {
  var row = ""
  for repeat in repeats {
    row += match repeat {
      :once(letter) => letter.text.repeat(1)
      :twice(letter) => letter.text.repeat(2)
      :many(letter, count) => letter.text.repeat(count)
    }
  }

  row
}

// Returns every row of this many letters.
pub fn all_rows(size: Size) -> List<Text> {
  var rows: List<Text> = [""]
  for _ in 0..size {
    rows = rows.flat_map(row => Letter.all.map(letter => "{row}{letter.text}"))
  }

  rows
}

pub fn genome_of(map: Str) -> Genome {
  var genome = Genome()
  for line in map.lines() { genome.add_line(line) }
  genome
}

// Returns the lines of a map for one chromosome, with positions at `step`, twice that and so on.
pub fn even_map(chromosome: Str, size: Size, step: Int) -> Text {
  List.filled_by(size, index => "{chromosome} {step * (index + 1)}\n").join("")
}

// Returns the lines of a map for one chromosome, with uneven gaps between its positions.
pub fn map_of(chromosome: Str, size: Size) -> Text {
  List.filled_by(size, index => "{chromosome} {position(index)}\n").join("")
}

pub fn position(index: Int) -> Int { 10 + 10 * index + index * index % 7 }

pub fn positions(size: Size) -> List<Position> {
  List.filled_by(size, index => Position(position(index)))
}

// Returns each target that starts and ends on one of these positions, or just after one.
pub fn all_targets(size: Size) -> List<Target> {
  genome = genome_of(map_of("c", size))
  ends = List.filled_by(2 * size - 1, half => position(half / 2) + half % 2)
  var targets = List<Target>()
  for at, from in ends {
    for to in ends[at..] { targets.push(target.parse(genome, "c:{from}-{to}")) }
  }

  targets
}
