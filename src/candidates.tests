import ./samples
import ./target

fn listed(candidates: Candidates) -> List<(Measure, Text)> {
  List.filled_by(candidates.size(), index => {
    Candidate { measure, text, name_size } = candidates.at(index)
    (measure, text[..name_size].utf8_lossy())
  })
}

// The widest map makes a score of 124 bits, which takes three rounds to sort.
test "candidates come back whole, in the order of a plain sort" (
  drawn: List<(u8, u8, u8, u8)>,
  scale: u8,
) {
  far = 8 << (scale % 59)
  genome = samples.genome_of("c 0\nc 1\nc 2\nc 3\nc 4\nc {far - 1}\nc {far}\nd 0\nd {far}")
  place = target.parse(genome, "c:3")
  format = Format(genome, place)
  var all = Candidates(format), expected = List<(Measure, Text)>()
  for at, (start, end, high, low) in drawn {
    elsewhere_max = far / 8 * Int(high % 4) + Int(low % 4)
    measure = Measure {
      start: start % 4,
      end: 5 + end % 3,
      first_wild: 3,
      last_wild: 4,
      elsewhere_max,
    }

    name = "{"n".repeat(low % 80)}{at}"
    var one = Candidates(format)
    one.add(Candidate(measure, name, name.size))
    all.append(one)
    expected.push((measure, name))
  }

  expect listed(all) == expected
  all.sort(place)
  expected.sort_by(((measure, _)) => (measure.burden(place).drag_max, measure.elsewhere_max))
  expect listed(all) == expected
}
