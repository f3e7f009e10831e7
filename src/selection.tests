import ./criteria { Limits }
import ./crosses
import ./plain_commands

test "the table is the plain version's, however the file is cut" (count: u8, size: u8, reads: u8) {
  cross = crosses.any_cross(count % 64)
  found = plain_commands.read(cross.genome, cross.rows).seedlings
  wanted = crosses.any_wishes(cross.genome)
  limits = Limits {
    both_sides: wanted.both_sides.map(limit => criteria.Limit(limit)),
    either_side: wanted.either_side.map(limit => criteria.Limit(limit)),
  }

  asked = Criteria(cross.genome, wanted.targets, limits)
  selector = Selector(asked, wanted.top.map(top => Top(top)))
  rows = found.map(seedling => "{seedling.name} {seedling.row.utf8_lossy()}\n")
  var table = Table()
  for piece in rows.chunks(1 + size % 32) {
    var lines = Lines {}, roll = Roll(cross.genome.tested), batch = Batch(selector.gauge.layout)
    for text in piece.chunks(1 + reads % 4) {
      selector.read(text.join(""), edit roll, edit batch, edit lines)
    }

    table.add(selector, lines)
  }

  table.finish(selector)
  ranked = table.selected.write(0, table.selected.size(), Sheet(0))
  expect concat([ranked.text(), table.others.flat_map(lines => lines)]).utf8_lossy()
    == plain_commands.selection(cross.genome, found, wanted)
}
