import ./plain_scan
import ./samples { Repeat }
import ./verdict

fn measured(genome: Genome, row: Str, place: Target) -> Burden {
  gauge = Gauge(genome)
  var scan = Scan(gauge.layout)
  expect scan.add(row)
  measure(gauge, place, edit scan)[0].burden(place)
}

// The row has two letters for b, and then seven for c, whose fourth is at the target.
fn at_400(row: Str) -> Burden {
  map = "b 1\nb 1000\n" + samples.even_map("c", 7, 100)
  genome = samples.genome_of(map)
  measured(genome, row, target.parse(genome, "c:400"))
}

test "the drag ends between a wild reading and a cultivated one" {
  expect at_400("AA" + "AAHHB-A") == Burden {
    drag_max: 199 + 299,
    drag_min: 200,
    elsewhere_max: 0,
    left: Change { after: 200, before: 300 },
    right: Change { after: 500, before: 700 },
  }
}

test "with no cultivated reading, the drag may reach the last tested position" {
  expect at_400("AA" + "--HHHHH")
    == Burden { drag_max: 600, drag_min: 400, elsewhere_max: 0, left: none, right: none }
}

test "a lone cultivated letter doesn't cut the drag short" {
  expect at_400("AA" + each("HHHHHAH", "HHHHHAB", "BAHHBAH")) == at_400("AA" + "HHHHHHH")
}

test "wild, changing and unknown stretches all count elsewhere" {
  expect at_400(each("HH", "BB", "--") + "AAHHAAA").elsewhere_max == 1000
  expect at_400(each("AH", "A-", "-A") + "AAHHAAA").elsewhere_max == 999
  expect at_400("AA" + "AAHHAAH").elsewhere_max == 100
}

test "the widest map can be measured" {
  genome = samples.genome_of("c 1\nc {Int.max_value()}")
  expect measured(genome, "HH", target.parse(genome, "c:1")).drag_max == Int.max_value() - 1
}

test "every short row that's recommended gets the plain measure" {
  size = each(2..=4)
  genome = samples.genome_of(samples.map_of("c", size))
  for place in samples.all_targets(size) {
    for row in samples.all_rows(size) {
      if verdict.judge(row, place) != :recommended { continue }
      expect measured(genome, row, place) == plain_scan.burden(row, place.from, place.to)
    }
  }
}

test "long rows get the plain measure" (left: List<Repeat>, right: List<Repeat>, on_first: Bool) {
  before = samples.row_of(left)
  row = before + "HH" + samples.row_of(right)
  genome = samples.genome_of(samples.map_of("c", row.size))
  from = samples.position(before.size) + Int(not on_first)
  place = target.parse(genome, "c:{from}-{from + 3}")
  expect measured(genome, row, place) == plain_scan.burden(row, from, from + 3)
}
