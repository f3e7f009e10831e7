// The ranked lines of `rank`'s table, and their order. Only claims use this.
import ../genome { Genome }
import ../target { Target }
import ../verdict { is_recommended }
import ./drag { Amounts, amounts_of }
import ./file { Plant }
import ./numbers { field }

// A recommended seedling's line of the table.
pub spec data Entry { name: [u8], amounts: Amounts }

// Just the recommended plants are entered, each under its own name and with its own amounts.
pub spec fn entries_of(genome: Genome, target: Target, plants: [Plant]) -> [Entry] {
  plants
    .filter(plant => is_recommended(plant.letters, target))
    .map(plant => entry_of(genome, target, plant))
}

pub spec fn entry_of(genome: Genome, target: Target, plant: Plant) -> Entry {
  opaque

  Entry { name: plant.name, amounts: amounts_of(genome, target, plant.letters) }
}

// Leaves out those whose drag is over the limit, if there is one.
pub spec fn up_to(entries: [Entry], limit: Int?) -> [Entry] {
  entries.filter(entry => entry.is_within(limit))
}

pub spec fn Entry.is_within(self, limit: Int?) -> Bool {
  @amounts.drag_max <= (limit else @amounts.drag_max)
}

// Rule 5: the least drag at worst comes first, and then the least wild material elsewhere.
pub spec fn Entry.is_ahead_of(self, other: Entry) -> Bool {
  (own, its) = (@amounts, other.amounts)
  own.drag_max < its.drag_max
    or (own.drag_max == its.drag_max and own.elsewhere_max < its.elsewhere_max)
}

// Each entry in turn moves up past just those that it's ahead of, so ties stay in order.
pub spec fn ranked(entries: [Entry]) -> [Entry] {
  claim result.size == entries.size and is_permutation(result, entries) and is_in_order(result)

  last = entries.last() else return []
  with_entry(ranked(entries[..entries.size - 1]), last)
}

pub spec fn with_entry(table: [Entry], entry: Entry) -> [Entry] {
  claim result.size == table.size + 1 and is_permutation(result, table + [entry])
  claim every each in result { each == entry or table.has(each) }
  claim if is_in_order(table) { is_in_order(result) }

  if table.last() is some(last) and entry.is_ahead_of(last) {
    with_entry(table[..table.size - 1], entry) + [last]
  } else {
    table + [entry]
  }
}

pub spec fn is_in_order(table: [Entry]) -> Bool {
  every j in 0..table.size {
    every i in 0..j { not table[j].is_ahead_of(table[i]) }
  }
}

// The first lines of the full table, or all of them if there's no `top`.
pub spec fn best(entries: [Entry], top: Int?) -> [Entry] { start_of(ranked(entries), top) }

pub spec fn start_of(table: [Entry], top: Int?) -> [Entry] {
  table[..min(max(top else table.size, 0), table.size)]
}

// The lines of some entries, the first of which has this rank.
pub spec fn lines_of(entries: [Entry], rank: Int) -> [u8] {
  last = entries.last() else return []
  lines_of(entries[..entries.size - 1], rank) + last.line(rank + entries.size - 1)
}

pub spec fn Entry.line(self, rank: Int) -> [u8] {
  opaque

  Amounts { drag_max, drag_min, elsewhere_max, left, right } = @amounts
  field(rank, '\t')
    + @name
    + "\trecommended\t".bytes
    + field(drag_max, '\t')
    + field(drag_min, '\t')
    + field(elsewhere_max, '\t')
    + change_field(left, '\t')
    + change_field(right, '\n')
}

pub spec fn change_field(change: (Int, Int)?, then: u8) -> [u8] {
  if change is some((after, before)) {
    field(after, '-') + field(before, then)
  } else {
    ['-', then]
  }
}

pub proof fn entry_goes_at(table: [Entry], entry: Entry, at: Int) {
  require 0 <= at <= table.size, at == 0 or not entry.is_ahead_of(table[at - 1])
  require every i in at..table.size { entry.is_ahead_of(table[i]) }
  decreases table.size
  claim with_entry(table, entry) == table[..at] + [entry] + table[at..]

  if at < table.size { entry_goes_at(table[..table.size - 1], entry, at) }
}
