import ./samples
import ./target

// Returns the names in the report. A row has five letters for c, with the target at the third, and
// then two for d.
fn names(rows: [Str], top: Top? = none) -> List<Text> {
  genome = samples.genome_of("c 10\nc 20\nc 30\nc 40\nc 90\nd 10\nd 900")
  place = target.parse(genome, "c:30")
  gauge = Gauge(genome, place)
  var ranking = Ranking(), roll = Roll(), scan = Scan(gauge.layout)
  ranking.read(gauge, rows.join("\n"), edit roll, edit scan)
  report = ranking.report(top)
  report.lines()[1..].map(line => copy (line.split('\t').get(1) else panic("a line has a name")))
}

test "drag is measured in bases, and comes before wild material elsewhere" {
  expect names(["far AAHHAAA", "near AHHAAHH"]) == ["near", "far"]
}

test "wild material elsewhere breaks a tie, and then the order of the input" {
  expect names(["c AHHAAHH", "b AHHAAAA", "a AHHAAAA"]) == ["b", "a", "c"]
}

test "a missing reading next to the stretch counts against a seedling" {
  expect names(["gap AHH-AAA", "whole AHHAAAA"]) == ["whole", "gap"]
  expect names(["gap -HHAAAA", "whole AHHAAAA"]) == ["whole", "gap"]
}

test "seedlings that aren't recommended come last, and never fill the top" {
  rows: List<Str> = ["lone AAHAAAA", "wild BBBBBBB", "none AAAAAAA", "good AHHAAAA"]
  expect names(rows) == ["good", "wild", "lone", "none"]
  expect names(rows, top: 1) == ["good"]
  expect names(rows, top: 3) == ["good", "wild"]
}
