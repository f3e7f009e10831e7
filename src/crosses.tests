// Generates whole inputs: a map, a file of seedlings and a target. They favor what real ones lack,
// such as long names, huge positions, long gaps in the readings and untidy lines.
import sim
import ./genome { Genome }
import ./samples
import ./target { Target }

pub data Cross { map: Text, genome: Genome, rows: List<u8>, target: Text }

pub fn any_cross(seedlings: Size) -> Cross {
  map = any_map()
  genome = samples.genome_of(map)
  Cross { map, genome, rows: any_rows(genome, seedlings), target: any_target(genome) }
}

fn any_map() -> Text {
  stem = sim.one_of(["c", "chr", "scaffold_with_a_rather_long_name_"])
  widest_gap = sim.one_of([1, 3, 5_000_000, 1 << 52])
  var map = ""
  for number in 0..=Sim.below(4) {
    var position = Sim.below(3)
    for _ in 0..sim.one_of([1, 2, 5, 20, 20, 63, 64, 65, 150]) {
      map += "{stem}{number} {position}\n"
      position += 1 + (widest_gap - 1) * Sim.below(8) / 7
    }
  }

  map
}

fn any_target(genome: Genome) -> Text {
  chromosome = genome.chromosomes[Sim.below(genome.chromosomes.size)]
  positions = chromosome.positions
  at = Sim.below(positions.size)
  to = positions[min(at + Sim.below(3), positions.size - 1)]
  "{chromosome.name}:{min(positions[at] + Sim.below(2), to)}-{to}"
}

// Each end is on a tested position, just beside one or far beyond them all.
pub fn any_region(genome: Genome) -> Text {
  chromosome = genome.chromosomes[Sim.below(genome.chromosomes.size)]
  ends = List
    .filled_by(2, _ => {
      near = max(chromosome.positions[Sim.below(chromosome.positions.size)] + Sim.below(3) - 1, 0)
      if Sim.below(8) == 0 { sim.one_of([0, Int.max_value()]) } else { near }
    })
    .sorted()
  "{chromosome.name}:{ends[0]}-{ends[1]}"
}

// What `select` is asked for.
pub data Wishes { targets: List<Target>, both_sides: Int?, either_side: Int?, top: Int? }

pub fn any_wishes(genome: Genome) -> Wishes {
  var targets = List<Target>()
  for _ in 0..sim.one_of([1, 1, 2, 3, 6]) {
    next = target.parse(genome, any_target(genome))
    if targets.all(
      each => each.number != next.number or each.to < next.from or next.to < each.from
    ) {
      targets.push(next)
    }
  }

  Wishes {
    targets,
    both_sides: any_limit(targets[0]),
    either_side: any_limit(targets[0]),
    top: if Sim.below(2) == 0 { none } else { 1 + Sim.below(4) },
  }
}

// A limit is close to the distance to some position, so that it's often met exactly or just missed.
fn any_limit(place: Target) -> Int? {
  if Sim.below(2) == 0 { return none }
  positions = place.chromosome.positions
  position = positions[Sim.below(positions.size)]
  max(max(place.from - position, position - place.to) - Sim.below(3), 0)
}

pub fn Wishes.options(self) -> Text {
  @targets.map(each => "--target {each.chromosome.name}:{each.from}-{each.to}").join(" ")
    + (@both_sides.map(limit => " --both-sides {limit}") else "")
    + (@either_side.map(limit => " --either-side {limit}") else "")
    + (@top.map(count => " --top {count}") else "")
}

pub fn any_letters(size: Size) -> Text {
  longest = sim.one_of([2, 8, 40, 200])
  var row = ""
  while row.size < size {
    row += sim.one_of(["A", "A", "H", "H", "B", "-"]).repeat(1 + Sim.below(longest))
    row += sim.one_of(["", "-", "A", "H", "-B-"])
  }

  row.truncate(size)
  row
}

// A few files have a repeated name or a damaged byte.
fn any_rows(genome: Genome, count: Size) -> List<u8> {
  stem = sim.one_of(["", "s", "plant-", "Solanum-ü#", "n".repeat(30)])
  step = sim.one_of([1, 1, 7, 373])
  is_tidy = Sim.below(2) == 0
  var text = copy sim.one_of(["", "", "", "\u{feff}"]), letters = any_letters(genome.tested)
  for at in 0..count {
    number = (if Sim.below(8 * count) == 0 { Sim.below(at + 1) } else { at }) * step % 1009
    if Sim.below(4) != 0 { letters = any_letters(genome.tested) }
    if is_tidy {
      text += "{stem}{number} {letters}\n"
    } else {
      text += sim.one_of(["", "", " ", "\n", "\t\r\n"]) + "{stem}{number}"
      text += sim.one_of([" ", "\t", " \t "]) + letters + sim.one_of(["\n", "\r\n", " \n"])
    }
  }

  var rows = text.into_bytes()
  if Sim.below(4) == 0 { rows.pop() }
  if Sim.below(6) == 0 and not rows.is_empty() {
    rows[Sim.below(rows.size)] = sim.one_of([u8('\n'), '\r', ' ', 'a', 'Q', 0, 0x7f, 0xc1])
  }

  rows
}
