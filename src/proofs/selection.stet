// Why the table can be made a plant or a piece at a time.
part of selection

proof fn lines_are_joined(wishes: Wishes, earlier: [Plant], later: [Plant]) {
  claim wishes.selected(earlier + later) == wishes.selected(earlier) + wishes.selected(later)
  claim wishes.others(earlier + later) == wishes.others(earlier) + wishes.others(later)
}

proof fn one_more_plant(wishes: Wishes, plants: [Plant], plant: Plant) {
  spec (line, is_selected) = (wishes.line(plant), wishes.status(plant.letters) == :selected)
  claim wishes.selected(plants + [plant])
    == wishes.selected(plants) + if is_selected { [line] } else { [] }
  claim wishes.others(plants + [plant])
    == wishes.others(plants) + if is_selected { [] } else { "-\t".bytes + line.text }

  lines_are_joined(wishes, plants, [plant])
}
