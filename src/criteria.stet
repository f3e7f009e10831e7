// What a breeder asks of a seedling at several targets, and whether it has that.
import ./burden
import ./genome { Genome }
import ./rules/choice { Wishes }
import ./rules/drag { reach_in }
import ./rules/strand { starts_of }
import ./scan { Scan }
import ./target { Target }
import ./verdict { Verdict, is_recommended }

part proofs/criteria

pub type Limit = Int where it >= 0

// The most drag that's allowed at each target, in bases.
pub data Limits { both_sides: Limit? = none, either_side: Limit? = none }

pub type Side = left | right

pub data Sides<T> { left: T, right: T }

inline fn Sides.on(self, side: Side) -> read T {
  if side == :left { @left } else { @right }
}

// The bases on one side of a target, up to the next target on its chromosome, whose index is
// `neighbor`, or else up to the outermost tested position.
type Room { bases: Int, neighbor: Size? }

// What a seedling has at one target. Only a recommended one has drag, which is the most bases that
// may be wild on each side.
pub data Finding { verdict: Verdict, drag: Sides<Int>? }

pub table Status | label: Str {
  lacking        | "lacking"
  too_long       | "too-long"
  unclear        | "unclear"
  selected       | "selected"
}

pub type Criteria {
  pub readonly genome: read Genome,
  pub readonly targets: List<Target>,
  pub readonly limits: Limits,
  rooms: List<Sides<Room>>,  // For each target.
  order: List<Size>,         // The targets' indexes, from left to right.
}
  claim every each in @targets { each.is_on(@genome) }
  claim @rooms.size == @targets.size
    and every i in 0..@targets.size { are_rooms_of(@rooms[i], @targets[i], @targets) }
  claim is_in_order(@order, @targets)

spec fn pair_of(sides: Sides<Int>) -> (Int, Int) { (sides.left, sides.right) }

pub spec fn Finding.plain(self) -> choice.Finding {
  choice.Finding {
    verdict: @verdict,
    drag: if @drag is some(sides) { pair_of(sides) } else { none },
  }
}

pub spec fn Criteria.wishes(self) -> Wishes {
  Wishes { genome: @genome, targets: @targets, limits: @limits }
}

pub fn Criteria.new(genome: Genome, take targets: List<Target>, limits: Limits) -> Criteria {
  proved require every each in targets { each.is_on(genome) }
  claim identical(result.genome, genome) and result.targets == old targets
  claim result.limits == limits

  rooms = targets.map(each => rooms_around(each, targets))
  order = List.filled_by(targets.size, at => Size(at)).sorted_by(at => targets[at].from)
  Criteria { genome, targets, limits, rooms, order }
}

fn rooms_around(own: Target, targets: [Target]) -> Sides<Room> {
  claim are_rooms_of(result, own, targets)

  Sides { left, right } = bases_around(own, targets)
  before =
    targets.find_where(other => other.number == own.number and own.from - other.to - 1 == left)
  after =
    targets.find_where(other => other.number == own.number and other.from - own.to - 1 == right)
  Sides {
    left: Room { bases: left, neighbor: before },
    right: Room { bases: right, neighbor: after },
  }
}

fn bases_around(own: Target, targets: [Target]) -> Sides<Int> {
  claim pair_of(result) == choice.room_around(own, targets)

  positions = own.chromosome.positions
  var room = Sides { left: own.from - positions[0], right: positions[positions.size - 1] - own.to }
  for other in targets {
    if other.number != own.number { continue }
    if other.to < own.from { room.left = min(room.left, own.from - other.to - 1) }
    if other.from > own.to { room.right = min(room.right, other.from - own.to - 1) }
  }

  room
}

// The text starts with a row, whose letters needn't have been checked.
pub inline fn Criteria.are_all_recommended(self, text: [u8]) -> Bool {
  proved require @genome.tested <= text.size
  claim result == every place in @targets { is_recommended(text[..@genome.tested], place) }

  @targets.all(place => verdict.judge(place.chromosome.letters(text), place) == :recommended)
}

inline fn Criteria.drag_at(self, at: Size, scan: Scan, row: Size) -> Sides<Int> {
  require at < @targets.size
  proved require scan.layout.tested == @genome.tested and scan.layout.map == starts_of(@genome)
  proved require row < scan.rows and scan.has_runs(row, :cultivated)
  proved require is_recommended(scan.added[row], @targets[at])
  claim pair_of(result) == @wishes().drag(scan.added[row], @targets[at])

  (place, rooms) = (@targets[at], @rooms[at])
  positions = place.chromosome.positions
  proof burden.reach_ends_at_segments(@genome, place, scan.strand(row))
  (start, end) = burden.between_cultivated(place, scan, row)
  Sides {
    left: min(rooms.left.bases, place.from - positions[max(start - 1, 0)] - Int(start > 0)),
    right: min(
      rooms.right.bases,
      positions[min(end, positions.size - 1)] - Int(end < positions.size) - place.to,
    ),
  }
}

// Holds one seedling after another to the criteria, and uses the same lists for each.
pub type Examiner {
  pub readonly criteria: read Criteria,
  pub readonly findings: List<Finding> = [],  // The latest seedling's, for each target.
  pub readonly letters: ProofOnly<List<u8>> = proof_only([]),  // Its row.
  passes: Sides<List<Bool>>,  // Whether that side lets each target pass the limit in hand.
}

pub fn Examiner.new(criteria: Criteria) -> Examiner {
  claim identical(result.criteria, criteria)

  passes = List.filled(criteria.targets.size, false)
  Examiner { criteria, passes: Sides { left: passes, right: passes } }
}

// Moves on to the seedling in this row of the scan, whose letters these are.
pub inline fn Examiner.examine(edit self, letters: [u8], scan: Scan, row: Size) {
  proved require scan.layout.tested == @criteria.genome.tested
    and scan.layout.map == starts_of(@criteria.genome)
  proved require row < scan.rows and scan.has_runs(row, :cultivated) and scan.added[row] == letters
  claim identical(@criteria, old @criteria) and @letters == letters
  claim @findings.map(each => each.plain()) == @criteria.wishes().findings(letters)

  @letters = proof_only(letters)
  @findings.clear()
  for at, place in @criteria.targets {
    invariant @findings.size == at and every i in 0..at {
      @findings[i].plain() == @criteria.wishes().finding(letters, @criteria.targets[i])
    }

    judged = verdict.judge(place.chromosome.letters(letters), place)
    drag = if judged == :recommended { some(@criteria.drag_at(at, scan, row)) } else { none }
    @findings.push(Finding { verdict: judged, drag })
  }
}

pub inline fn Examiner.status(edit self) -> Status {
  claim if @criteria.has_findings(@letters, @findings) {
    result == @criteria.wishes().status(@letters)
  }

  if @findings.any(each => each.verdict == :cultivated) { return :lacking }
  limits = @criteria.limits
  if limits.both_sides is some(limit) and @breaks(limit, needs_both: true) { return :too_long }
  if limits.either_side is some(limit) and @breaks(limit, needs_both: false) { return :too_long }
  if @findings.any(each => each.verdict == :unclear) { :unclear } else { :selected }
}

// Returns whether some target has too few sides that pass.
inline fn Examiner.breaks(edit self, limit: Limit, needs_both: Bool) -> Bool {
  @criteria.judge_sides(@findings, :left, limit, edit @passes.left, @letters)
  @criteria.judge_sides(@findings, :right, limit, edit @passes.right, @letters)
  for at, left in @passes.left {
    right = @passes.right[at]
    if not (if needs_both { left and right } else { left or right }) { return true }
  }

  false
}

// A target passes if it isn't recommended, or if this side meets the limit. One that fills its room
// only does if there's a next target and that passes, so the outermost are judged first.
inline fn Criteria.judge_sides(
  self,
  findings: [Finding],
  side: Side,
  limit: Limit,
  edit passes: [Bool],
  letters: ProofOnly<List<u8>>,
) {
  require passes.size == @targets.size
  claim if @has_findings(letters, findings) {
    every i in 0..@targets.size { passes[i] == @should_pass(letters, i, side, limit) }
  }

  for step in 0..@order.size {
    invariant if @has_findings(letters, findings) {
      every k in 0..@order.size {
        if (if side == :left { k < step } else { k >= @order.size - step }) {
          passes[@order[k]] == @should_pass(letters, @order[k], side, limit)
        }
      }
    }

    at = @order[if side == :left { step } else { @order.size - 1 - step }]
    proof if @has_findings(letters, findings) {
      side_is_judged(self, letters, findings, at, side, limit)
    }

    passes[at] = if findings[at].drag is some(drag) {
      room = @rooms[at].on(side)
      drag.on(side) <= limit
        and (drag.on(side) < room.bases or (room.neighbor is some(next) and passes[next]))
    } else {
      true
    }
  }
}
