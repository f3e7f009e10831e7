// Follows each seedling from its line, through a batch, to the candidates.
part of ranking

// The scan has these seedlings' rows, and they're all recommended.
spec fn Contest.has_batch(self, text: [u8], batch: [Seedling], scan: Scan) -> Bool {
  tested = @gauge.layout.tested
  scan.layout == @gauge.layout and scan.rows == batch.size and every i in 0..batch.size {
    batch[i].is_in(text, tested)
      and batch[i].is_named(text)
      and scan.added[i] == batch[i].plant(text, tested).letters
      and is_recommended(scan.added[i], @target)
  }
}

spec fn Contest.entry_at(self, text: [u8], seedling: Seedling) -> Entry {
  tested = @gauge.layout.tested
  plant = if seedling.is_in(text, tested) {
    seedling.plant(text, tested)
  } else {
    Plant { name: [], letters: [] }
  }

  entry_of(@gauge.genome, @target, plant)
}

spec fn Contest.waiting(self, text: [u8], batch: [Seedling]) -> [Entry] {
  batch.map(seedling => @entry_at(text, seedling))
}

proof fn plant_is_entered(
  contest: Contest,
  limit: Int?,
  listed: [Entry],
  text: [u8],
  batch: [Seedling],
  plants: [Plant],
  seedling: Seedling,
  is_entered: Bool,
) {
  require seedling.is_in(text, contest.gauge.layout.tested)
  require up_to(listed + contest.waiting(text, batch), limit)
    == up_to(contest.entries(plants), limit)

  spec plant = seedling.plant(text, contest.gauge.layout.tested)

  require if is_recommended(plant.letters, contest.target) {
    is_entered or not contest.entry_at(text, seedling).is_within(limit)
  } else {
    not is_entered
  }

  claim up_to(
    listed + contest.waiting(text, if is_entered { batch + [seedling] } else { batch }),
    limit,
  ) == up_to(contest.entries(plants + [plant]), limit)

  entry = contest.entry_at(text, seedling)
  prove contest.waiting(text, batch + [seedling]) == contest.waiting(text, batch) + [entry]
  prove contest.entries(plants + [plant])
    == contest.entries(plants)
      + if is_recommended(plant.letters, contest.target) { [entry] } else { [] }
}

proof fn lines_are_joined(table: [Entry], start: Int, end: Int) {
  require 0 <= start <= end <= table.size
  decreases end
  claim lines_of(table[..end], 1)
    == lines_of(table[..start], 1) + lines_of(table[start..end], start + 1)

  if end > start { lines_are_joined(table, start, end - 1) }
}
