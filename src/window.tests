import ./samples

fn letters_in(text: Str) -> (Int, Int) {
  genome = samples.genome_of("1 5\nun:2 10\nun:2 20\nun:2 30\nun:2 40\n3 5")
  window = Window.of_region(genome, region.parse(genome, text))
  (window.start, window.end)
}

test "a region has the letters at both its ends" {
  expect letters_in("1:5") == (0, 1)
  expect letters_in(each("un:2:20-30", "un:2:11-39")) == (2, 4)
  expect letters_in("un:2:21-30") == (3, 4)
  expect letters_in("un:2:20-29") == (2, 3)
}

test "a region may reach past its chromosome's tested positions, or have none of them" {
  expect letters_in("un:2:0-{Int.max_value()}") == (1, 5)
  expect letters_in("un:2:0-9") == (1, 1)
  expect letters_in("un:2:21-29") == (3, 3)
  expect letters_in("un:2:41-99") == (5, 5)
}

test "a region is written as a target is" {
  expect letters_in(each("1", "1:", "1:5-", "1:-5", "1:5-9223372036854775808")) fails :bad_form
  expect letters_in("un:2:30-20") fails :backward
  expect letters_in("4:5") fails :not_in_map
}
