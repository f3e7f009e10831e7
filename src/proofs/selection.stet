// Follows each seedling from its line, through a batch, to the table.
part of selection

// The scan has these seedlings' rows.
spec fn Selector.has_batch(self, text: [u8], batch: [Seedling], scan: Scan) -> Bool {
  tested = @gauge.layout.tested
  scan.layout == @gauge.layout and scan.rows == batch.size and every i in 0..batch.size {
    batch[i].is_in(text, tested) and scan.added[i] == batch[i].plant(text, tested).letters
  }
}

spec fn Selector.plant_at(self, text: [u8], seedling: Seedling) -> Plant {
  tested = @gauge.layout.tested
  if seedling.is_in(text, tested) {
    seedling.plant(text, tested)
  } else {
    Plant { name: [], letters: [] }
  }
}

spec fn Selector.waiting(self, text: [u8], batch: [Seedling]) -> [Plant] {
  batch.map(seedling => @plant_at(text, seedling))
}

proof fn lines_are_joined(wishes: Wishes, earlier: [Plant], later: [Plant]) {
  claim wishes.selected(earlier + later) == wishes.selected(earlier) + wishes.selected(later)
  claim wishes.others(earlier + later) == wishes.others(earlier) + wishes.others(later)
}

proof fn one_more_plant(wishes: Wishes, plants: [Plant], plant: Plant) {
  spec (line, is_selected) = (wishes.line(plant), wishes.status(plant.letters) == :selected)
  claim wishes.selected(plants + [plant])
    == wishes.selected(plants) + if is_selected { [line] } else { [] }
  claim wishes.others(plants + [plant])
    == wishes.others(plants) + if is_selected { [] } else { "-\t".bytes + line.text }

  lines_are_joined(wishes, plants, [plant])
}
