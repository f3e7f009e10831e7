import ./samples

fn place(text: Str) -> (Int, Int, Int) {
  target = parse(samples.genome_of("1 5\nun:2 10\nun:2 20\nun:2 30\nun:2 40"), text)
  (target.number, target.left, target.right)
}

test "a target lies on a tested position, or between two" {
  expect place("1:5") == (0, 0, 0)
  expect place("un:2:20") == (1, 1, 1)
  expect place("un:2:21") == (1, 1, 2)
  expect place("un:2:20-30") == (1, 1, 2)
  expect place("un:2:19-31") == (1, 0, 3)
  expect place("un:2:10-40") == (1, 0, 3)
}

test "a target that can't be placed is refused" {
  expect place(each("1", "1:", "1:5-", "1:-5", "1:5-5-5", "1:x")) fails :bad_form
  expect place("un:2:30-20") fails :backward
  expect place("3:5") fails :not_in_map
  expect place(each("un:2:9", "un:2:41", "un:2:9-20", "un:2:20-41")) fails :untested
}
