import sim

fn names_of(words: [Text]) -> Names {
  var names = Names()
  for word in words { names.add(word) }
  names
}

// Adds the words in groups of this size, and returns the first repeat.
fn first_repeat(words: [Text], group_size: Int, seed: u64, expected: Size) -> (Int, List<u8>)? {
  var roster = Roster(seed, expected), before = 0
  for group in words.chunks(group_size) {
    if roster.add(Entrants(names_of(group), seed)) is some((index, name)) {
      return (before + index, name)
    }

    before += group.size
  }

  none
}

fn plain_first_repeat(words: [Text]) -> (Int, List<u8>)? {
  for index, word in words {
    if words[..index].has(word) { return (index, copy word.bytes) }
  }

  none
}

// Most of these count up, and the rest jump to any number.
fn any_words(count: Size) -> List<Text> {
  var number = 0
  stem = sim.one_of(["", "s", "family-12-plant-"])
  jumps = sim.one_of([3, 50, 1000])
  List.filled_by(count, _ => {
    number = if Sim.below(jumps) == 0 { Sim.below(2000) } else { number + 1 }
    "{stem}{number}"
  })
}

test "names come back as they were added" (count: u8) {
  words = any_words(count) + List.filled_by(200, at => "x{Char.of(u32(0x100 + at)) else 'x'}")
  var found = List<List<u8>>()
  names_of(words).each((_, text, size, last) => found.push(concat([text[..size], [last]])))
  expect found == words.map(word => copy word.bytes)
}

test "numbered names take about a byte each, and no table" {
  var roster = Roster(1, 1000)
  expect roster.add(Entrants(names_of(List.filled_by(1000, at => "plant{at}")), 1)) is none
  expect roster.groups[0].runs.size < 1000 and roster.slots.is_empty()
}

test "a repeat is found inside a run, in its own group or an earlier one" {
  words: List<Text> = ["s1", "s2", "s3", each("s1", "s2", "s3")]
  expect first_repeat(words, each(1..=4), 0x9e37_79b9_7f4a_7c15, 0) == (3, copy words[3].bytes)
}

// With a seed of 0, every name has the same hash.
test "the first repeat is the one that a plain search finds" (count: u8, seed: u64, expected: u8) {
  words = any_words(count % 100)
  expect first_repeat(words, 1 + Sim.below(40), sim.one_of([0, seed]), expected)
    == plain_first_repeat(words)
}
