// What `select` finds at each target, and the lines that follow. Only claims use this.
import ../criteria { Limits, Side, Status }
import ../genome { Genome }
import ../target { Target }
import ../verdict { Verdict, is_cultivated, is_recommended }
import ./copies { copies_of }
import ./drag { position_at, reach_in }
import ./file { Plant }
import ./numbers { field }
import ./strand { Strand, starts_of }

pub spec data Wishes { genome: Genome, targets: [Target], limits: Limits }

// The drag is the bases on the left, and those on the right.
pub spec data Finding { verdict: Verdict, drag: (Int, Int)? }

// The bases on each side before the next target on the chromosome, or else up to its outermost
// tested position.
pub spec fn room_around(own: Target, targets: [Target]) -> (Int, Int) {
  claim 0 <= result.0 <= own.from - position_at(own, 0)
  claim 0 <= result.1 <= position_at(own, own.chromosome.positions.size - 1) - own.to

  other = targets.last() else {
    last = position_at(own, own.chromosome.positions.size - 1)
    return (own.from - position_at(own, 0), last - own.to)
  }

  (left, right) = room_around(own, targets[..targets.size - 1])
  if other.number != own.number { return (left, right) }
  (
    if other.to < own.from { min(left, own.from - other.to - 1) } else { left },
    if own.to < other.from { min(right, other.from - own.to - 1) } else { right },
  )
}

// Each side stops just short of a cultivated reading that isn't lone, or where its room ends.
// `letters` is a whole row, here and below.
pub spec fn Wishes.drag(self, letters: [u8], own: Target) -> (Int, Int) {
  reach = reach_in(Strand { letters, starts: starts_of(@genome) }, own)
  (left, right) = room_around(own, @targets)
  has_right = reach.end < own.chromosome.positions.size
  (
    if reach.start > 0 {
      min(left, own.from - position_at(own, reach.start - 1) - 1)
    } else {
      left
    },
    if has_right { min(right, position_at(own, reach.end) - own.to - 1) } else { right },
  )
}

pub spec fn Wishes.finding(self, letters: [u8], own: Target) -> Finding {
  if is_recommended(letters, own) {
    return Finding { verdict: :recommended, drag: @drag(letters, own) }
  }

  Finding { verdict: if is_cultivated(letters, own) { :cultivated } else { :unclear }, drag: none }
}

pub spec fn Wishes.findings(self, letters: [u8]) -> [Finding] {
  @targets.map(own => @finding(letters, own))
}

// The first base past the drag on one side.
pub spec fn Wishes.stop(self, letters: [u8], own: Target, side: Side) -> Int {
  claim if side == :left { result < own.from } else { result > own.to }

  (left, right) = @drag(letters, own)
  if side == :left { own.from - left - 1 } else { own.to + right + 1 }
}

pub spec fn Wishes.ends_at_cultivated(self, letters: [u8], own: Target, side: Side) -> Bool {
  reach = reach_in(Strand { letters, starts: starts_of(@genome) }, own)
  nearest = if side == :left { reach.start - 1 } else { reach.end }
  own.chromosome.positions.get(nearest) is some(position) and position == @stop(letters, own, side)
}

// The index of the target that one side runs into at this base.
pub spec fn target_at(targets: [Target], own: Target, side: Side, base: Int) -> Int? {
  targets.find_where(other => {
    other.number == own.number and base == if side == :left { other.to } else { other.from }
  })
}

// The side's drag is within the limit, and it ends at a cultivated segment, or else at a target
// that isn't recommended or whose same side meets the limit.
pub spec fn Wishes.meets(self, letters: [u8], own: Target, side: Side, limit: Int) -> Bool {
  decreases if side == :left { own.from } else { Int.max_value() - own.to }

  (left, right) = @drag(letters, own)
  if (if side == :left { left } else { right }) > limit { return false }
  if @ends_at_cultivated(letters, own, side) { return true }
  next = target_at(@targets, own, side, @stop(letters, own, side)) else return false
  not is_recommended(letters, @targets[next]) or @meets(letters, @targets[next], side, limit)
}

pub spec fn Wishes.breaks_limit(self, letters: [u8], own: Target) -> Bool {
  is_recommended(letters, own)
    and ((@limits.both_sides is some(limit)
        and not (@meets(letters, own, :left, limit) and @meets(letters, own, :right, limit)))
      or (@limits.either_side is some(limit)
        and not (@meets(letters, own, :left, limit) or @meets(letters, own, :right, limit))))
}

pub spec fn Wishes.status(self, letters: [u8]) -> Status {
  findings = @findings(letters)
  if any each in findings { each.verdict == :cultivated } { return :lacking }
  if any own in @targets { @breaks_limit(letters, own) } { return :too_long }
  if any each in findings { each.verdict == :unclear } { :unclear } else { :selected }
}

// A seedling's fewest cultivated copies, and its line of the table without the rank.
pub spec data Line { least: Int, text: [u8] }

pub spec fn Wishes.line(self, plant: Plant) -> Line {
  opaque

  copies = copies_of(@genome, plant.letters)
  (status, findings) = (@status(plant.letters), @findings(plant.letters))
  shares = percentages(copies.least, copies.most, @genome.bases)
  Line { least: copies.least, text: line_text(plant.name, status, shares, findings) }
}

// In hundredths of a percent. A map with no bases is refused.
pub spec fn percentages(least: Int, most: Int, bases: Int) -> (Int, Int) {
  if bases <= 0 { return (0, 0) }
  ((10_000 * least).floor_div(2 * bases), (10_000 * most).ceil_div(2 * bases))
}

// The last field ends with a newline, in place of its tab.
pub spec fn line_text(name: [u8], status: Status, shares: (Int, Int), findings: [Finding]) -> [u8] {
  fields = name
    + ['\t']
    + status.label.bytes
    + ['\t']
    + percentage_field(shares.0)
    + percentage_field(shares.1)
    + findings.flat_map(each => finding_fields(each))
  fields[..fields.size - 1] + ['\n']
}

pub spec fn percentage_field(hundredths: Int) -> [u8] {
  field(hundredths / 100, '.') + [digit(hundredths / 10), digit(hundredths), '\t']
}

spec fn digit(number: Int) -> u8 { u8(48 + number.floor_mod(10)) }

pub spec fn finding_fields(finding: Finding) -> [u8] {
  drag: [u8] = if finding.drag is some((left, right)) {
    field(left, '\t') + field(right, '\t')
  } else {
    "-\t-\t".bytes
  }

  finding.verdict.name.bytes + ['\t'] + drag
}

// The lines of just the selected plants, in the order of the input.
pub spec fn Wishes.selected(self, plants: [Plant]) -> [Line] {
  plants.filter(plant => @status(plant.letters) == :selected).map(plant => @line(plant))
}

// The text of all the others' lines.
pub spec fn Wishes.others(self, plants: [Plant]) -> [u8] {
  plants
    .filter(plant => @status(plant.letters) != :selected)
    .flat_map(plant => "-\t".bytes + @line(plant).text)
}

// Rule 9: none is above one with a greater least share.
pub spec fn is_in_order(lines: [Line]) -> Bool {
  every j in 0..lines.size {
    every i in 0..j { lines[i].least >= lines[j].least }
  }
}

// The text of some lines, the first of which has this rank.
pub spec fn ranked_text(lines: [Line], rank: Int) -> [u8] {
  last = lines.last() else return []
  ranked_text(lines[..lines.size - 1], rank) + field(rank + lines.size - 1, '\t') + last.text
}
