// Follows each seedling from its line, through a batch, to the candidates.
part of ranking

// They're all recommended, and their names fit in a record.
spec fn Contest.may_enter(self, plants: [Plant]) -> Bool {
  every plant in plants {
    is_recommended(plant.letters, @target) and not plant.name.has(0)
  }
}

spec fn Contest.entry_for_each(self, plants: [Plant]) -> [Entry] {
  plants.map(plant => entry_of(@gauge.genome, @target, plant))
}

proof fn plant_is_entered(
  contest: Contest,
  limit: Int?,
  listed: [Entry],
  waiting: [Plant],
  plants: [Plant],
  plant: Plant,
  is_entered: Bool,
) {
  require up_to(listed + contest.entry_for_each(waiting), limit)
    == up_to(contest.entries(plants), limit)

  spec entry = entry_of(contest.gauge.genome, contest.target, plant)

  require if is_recommended(plant.letters, contest.target) {
    is_entered or not entry.is_within(limit)
  } else {
    not is_entered
  }

  claim up_to(
    listed + contest.entry_for_each(if is_entered { waiting + [plant] } else { waiting }),
    limit,
  ) == up_to(contest.entries(plants + [plant]), limit)

  prove contest.entry_for_each(waiting + [plant]) == contest.entry_for_each(waiting) + [entry]
  prove contest.entries(plants + [plant])
    == contest.entries(plants)
      + if is_recommended(plant.letters, contest.target) { [entry] } else { [] }
}

proof fn lines_are_joined(table: [Entry], start: Int, end: Int) {
  require 0 <= start <= end <= table.size
  decreases end
  claim lines_of(table[..end], 1)
    == lines_of(table[..start], 1) + lines_of(table[start..end], start + 1)

  if end > start { lines_are_joined(table, start, end - 1) }
}
