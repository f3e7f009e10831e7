// What `select` finds at each target, and the status that follows. Only claims use this.
import ../criteria { Limits, Status }
import ../genome { Genome }
import ../target { Target }
import ../verdict { Verdict, is_cultivated, is_recommended }
import ./drag { position_at, reach_in }
import ./strand { Strand, starts_of }

pub spec data Wishes { genome: Genome, targets: [Target], limits: Limits }

// The drag is the bases on the left, and those on the right.
pub spec data Finding { verdict: Verdict, drag: (Int, Int)? }

// The bases on each side before the next target on the chromosome, or else up to its outermost
// tested position.
pub spec fn room_around(own: Target, targets: [Target]) -> (Int, Int) {
  other = targets.last() else {
    last = position_at(own, own.chromosome.positions.size - 1)
    return (own.from - position_at(own, 0), last - own.to)
  }

  (left, right) = room_around(own, targets[..targets.size - 1])
  if other.number != own.number { return (left, right) }
  (
    if other.to < own.from { min(left, own.from - other.to - 1) } else { left },
    if own.to < other.from { min(right, other.from - own.to - 1) } else { right },
  )
}

// Each side stops just short of a cultivated reading that isn't lone, or where its room ends.
// `letters` is a whole row, here and below.
pub spec fn Wishes.drag(self, letters: [u8], own: Target) -> (Int, Int) {
  reach = reach_in(Strand { letters, starts: starts_of(@genome) }, own)
  (left, right) = room_around(own, @targets)
  has_right = reach.end < own.chromosome.positions.size
  (
    if reach.start > 0 {
      min(left, own.from - position_at(own, reach.start - 1) - 1)
    } else {
      left
    },
    if has_right { min(right, position_at(own, reach.end) - own.to - 1) } else { right },
  )
}

pub spec fn Wishes.finding(self, letters: [u8], own: Target) -> Finding {
  if is_recommended(letters, own) {
    return Finding { verdict: :recommended, drag: @drag(letters, own) }
  }

  Finding { verdict: if is_cultivated(letters, own) { :cultivated } else { :unclear }, drag: none }
}

pub spec fn Wishes.findings(self, letters: [u8]) -> [Finding] {
  @targets.map(own => @finding(letters, own))
}

pub spec fn breaks_limit(finding: Finding, limits: Limits) -> Bool {
  (left, right) = finding.drag else return false
  (limits.both_sides is some(limit) and (left > limit or right > limit))
    or (limits.either_side is some(limit) and left > limit and right > limit)
}

pub spec fn status_of(findings: [Finding], limits: Limits) -> Status {
  if any each in findings { each.verdict == :cultivated } { return :lacking }
  if any each in findings { breaks_limit(each, limits) } { return :too_long }
  if any each in findings { each.verdict == :unclear } { :unclear } else { :selected }
}
