import ./samples
import ./target

fn listed(format: Format, candidates: Candidates) -> List<(Measure, Text)> {
  var found = List<(Measure, Text)>()
  candidates.each(format, 0, candidates.size(), (_, measure, name, size) => {
    found.push((measure, name[..size].utf8_lossy()))
  })

  found
}

// The widest map makes a score of 124 bits, which takes three rounds to sort.
test "candidates come back whole, in the order of a plain sort" (
  drawn: List<(u8, u8, u8, u8)>,
  scale: u8,
) {
  far = 8 << (scale % 59)
  genome = samples.genome_of("c 0\nc 1\nc 2\nc 3\nc 4\nc {far - 1}\nc {far}\nd 0\nd {far}")
  place = target.parse(genome, "c:3")
  format = Format(genome, place)
  var all = Candidates(), expected = List<(Measure, Text)>()
  for at, (start, end, high, low) in drawn {
    elsewhere_max = far / 8 * Int(high % 4) + Int(low % 4)
    measure = Measure {
      start: start % 4,
      end: 5 + end % 3,
      first_wild: 3,
      last_wild: 4,
      elsewhere_max,
    }

    name = "{"n".repeat(low % 80)}{at}"
    var one = Candidates()
    one.add(format, measure, name, name.size)
    all.append(one)
    expected.push((measure, name))
  }

  expect listed(format, all) == expected
  all.sort(format)
  expected.sort_by(((measure, _)) => (measure.burden(place).drag_max, measure.elsewhere_max))
  expect listed(format, all) == expected
}
