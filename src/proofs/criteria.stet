// Why comparing a side's drag with its room tells what ends it.
part of criteria

spec fn are_rooms_of(rooms: Sides<Room>, own: Target, targets: [Target]) -> Bool {
  Sides { left, right } = rooms
  (left.bases, right.bases) == choice.room_around(own, targets)
    and left.neighbor == choice.target_at(targets, own, :left, own.from - left.bases - 1)
    and right.neighbor == choice.target_at(targets, own, :right, own.to + right.bases + 1)
}

spec fn is_in_order(order: [Size], targets: [Target]) -> Bool {
  order.size == targets.size
    and (every at in order { at < targets.size })
    and (every at in 0..targets.size {
      any k in 0..order.size { order[k] == at }
    })
    and every j in 0..order.size {
      every i in 0..j { targets[order[i]].from <= targets[order[j]].from }
    }
}

pub spec fn Criteria.has_findings(self, letters: [u8], findings: [Finding]) -> Bool {
  findings.map(each => each.plain()) == @wishes().findings(letters)
}

spec fn Criteria.should_pass(self, letters: [u8], at: Int, side: Side, limit: Int) -> Bool {
  @targets.get(at) is some(own)
    and (not is_recommended(letters, own) or @wishes().meets(letters, own, side, limit))
}

proof fn side_is_judged(
  criteria: Criteria,
  letters: [u8],
  findings: [Finding],
  at: Int,
  side: Side,
  limit: Int,
) {
  require criteria.has_findings(letters, findings), 0 <= at < criteria.targets.size

  spec (own, room) = (criteria.targets[at], criteria.rooms[at].on(side))
  claim criteria.should_pass(letters, at, side, limit)
    == if findings[at].drag is some(drag) {
      drag.on(side) <= limit
        and (drag.on(side) < room.bases
          or (room.neighbor is some(next) and criteria.should_pass(letters, next, side, limit)))
    } else {
      true
    }

  claim if room.neighbor is some(next) {
    next < criteria.targets.size
      and if side == :left {
        criteria.targets[next].from < own.from
      } else {
        criteria.targets[next].from > own.from
      }
  }

  wishes = criteria.wishes()
  prove findings[at].plain() == wishes.finding(letters, own)
  room_ends_at_target(own, criteria.targets)
  if room.neighbor is some(next) and wishes.ends_at_cultivated(letters, own, side) {
    other = criteria.targets[next]
    prove other.chromosome == own.chromosome
    reach = reach_in(strand.Strand { letters, starts: starts_of(criteria.genome) }, own)
    nearest = if side == :left { reach.start - 1 } else { reach.end }
    prove letters.get(own.chromosome.offset + nearest) == 'A'

    // A side may end at an A and at a target at once. That target then isn't recommended, so the
    // side passes either way.
    if other.from <= own.chromosome.positions[nearest] <= other.to {
      cultivated_is_not_recommended(letters, other, nearest)
    }
  }
}

// Room that ends short of the outermost tested position does so at a target.
proof fn room_ends_at_target(own: Target, targets: [Target]) {
  decreases targets.size

  spec (left, right) = (choice.room_around(own, targets).0, choice.room_around(own, targets).1)
  spec positions = own.chromosome.positions
  claim own.from - left == positions[0] or any other in targets {
    other.number == own.number and other.to == own.from - left - 1
  }

  claim own.to + right == positions[positions.size - 1] or any other in targets {
    other.number == own.number and other.from == own.to + right + 1
  }

  if targets.size > 0 { room_ends_at_target(own, targets[..targets.size - 1]) }
}

proof fn cultivated_is_not_recommended(letters: [u8], place: Target, at: Int) {
  require 0 <= at < place.chromosome.positions.size
  require place.from <= place.chromosome.positions[at] <= place.to
  require letters.get(place.chromosome.offset + at) == 'A'
  claim not is_recommended(letters, place)
}
