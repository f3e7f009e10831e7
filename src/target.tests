import ./samples

fn place(text: Str) -> (Int, Int, Int) {
  target = parse(samples.genome_of("1 5\nun:2 10\nun:2 20\nun:2 30\nun:2 40"), text)
  (target.number, target.left, target.right)
}

test "a target lies on a tested position, or between two" {
  expect place("1:5") == (0, 0, 0)
  expect place("un:2:20") == (1, 1, 1)
  expect place("un:2:21") == (1, 1, 2)
  expect place("un:2:20-30") == (1, 1, 2)
  expect place("un:2:19-31") == (1, 0, 3)
  expect place("un:2:10-40") == (1, 0, 3)
}

test "a target that can't be placed is refused" {
  expect place(each("1", "1:", "1:5-", "1:-5", "1:5-5-5", "1:x")) fails :bad_form
  expect place("un:2:30-20") fails :backward
  expect place("3:5") fails :not_in_map
  expect place(each("un:2:9", "un:2:41", "un:2:9-20", "un:2:20-41")) fails :untested
}

fn starts(texts: [Text]) -> List<Int> {
  parse_all(samples.genome_of("c 1\nc 90\nd 1\nd 90"), texts).map(each => Int(each.from))
}

test "targets keep their order, and may be adjacent or on different chromosomes" {
  expect starts(["c:21-30", "d:15-25", "c:10-20", "c:31"]) == [21, 15, 10, 31]
}

test "targets that share a base are refused" {
  other = each("c:20-30", "c:10-20", "c:30-40", "c:25", "c:1-90")
  expect starts(["c:20-30", "d:5", other]) fails :overlap
  expect starts([other, "d:5", "c:20-30"]) fails :overlap
}
