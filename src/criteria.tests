import ./samples
import ./scan { Layout }

// The row has nine letters for c, at 100 to 900, and then two for d.
fn found(row: Str, regions: [Text]) -> List<Finding> {
  map = List.filled_by(9, index => "c {100 * (index + 1)}\n").join("") + "d 350\nd 650"
  genome = samples.genome_of(map)
  layout = Layout(genome)
  var scan = Scan(layout), findings = List<Finding>()
  expect scan.add(row)
  scan.find_lones()
  scan.find_runs(:cultivated)
  Criteria(genome, target.parse_all(genome, regions), Limits {})
    .examine(row, scan, 0, edit findings)
  findings
}

fn wild(left: Int, right: Int) -> Finding {
  Finding { verdict: :recommended, drag: Sides { left, right } }
}

const unclear = Finding { verdict: :unclear, drag: none }
const cultivated = Finding { verdict: :cultivated, drag: none }

test "a side runs up to a cultivated segment, or to the outermost tested position" {
  expect found("AAHHHB-AA" + "AA", ["c:400-450"]) == [wild(199, 349)]
  expect found("-HAHHHAB-" + "AA", ["c:500"]) == [wild(400, 400)]
}

test "a side stops just short of the next target, whatever its verdict" {
  expect found("HHHHHHHHH" + "AA", ["c:800", "c:200-250", "c:500"])
    == [wild(299, 100), wild(100, 249), wild(249, 299)]
  expect found("HHHHHHAHH" + "AA", ["c:700", "c:500"]) == [unclear, wild(400, 199)]
  expect found("HHHHHH-AA" + "AA", ["c:500", "c:650"]) == [wild(400, 149), unclear]
  expect found("HHHHHHHHH" + "AA", ["c:500", "c:501"]) == [wild(400, 0), wild(0, 399)]
}

test "a target on another chromosome, or past a cultivated segment, stops nothing" {
  expect found("HHHHHHHHH" + "AA", ["c:500", "d:400"]) == [wild(400, 400), cultivated]
  expect found("HHHAAAHHH" + "AA", ["c:200", "c:800"]) == [wild(100, 199), wild(199, 100)]
}

test "a limit may be met exactly, and by either side" {
  findings = [each(wild(10, 30), wild(30, 10))]
  expect Limits {}.status(findings) == :selected
  expect Limits { both_sides: 30, either_side: 10 }.status(findings) == :selected
  expect Limits { both_sides: 29, either_side: 10 }.status(findings) == :too_long
  expect Limits { both_sides: 30, either_side: 9 }.status(findings) == :too_long
}

test "the status is the first that fits, at any target" {
  (limits, short, long) = (Limits { both_sides: 5 }, wild(0, 0), wild(0, 6))
  expect limits.status([short, unclear, long, cultivated]) == :lacking
  expect limits.status([short, unclear, long]) == :too_long
  expect limits.status([short, unclear]) == :unclear
  expect limits.status([short, short]) == :selected
}
