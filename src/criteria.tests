import ./samples
import ./scan { Layout }

// A row has nine letters for c, at 100 to 900, and then two for d.
const map = samples.even_map("c", 9, 100) + "d 350\nd 650"

fn found(row: Str, targets: [Text]) -> List<Finding> {
  genome = samples.genome_of(map)
  layout = Layout(genome)
  var scan = Scan(layout)
  expect scan.add(row)
  scan.find_lones()
  scan.find_runs(:cultivated)
  criteria = Criteria(genome, target.parse_all(genome, targets), Limits {})
  var examiner = Examiner(criteria)
  examiner.examine(row, scan, 0)
  examiner.findings
}

fn wild(left: Int, right: Int) -> Finding {
  Finding { verdict: :recommended, drag: Sides { left, right } }
}

const unclear = Finding { verdict: :unclear, drag: none }
const cultivated = Finding { verdict: :cultivated, drag: none }

test "a side runs up to a cultivated segment, or to the outermost tested position" {
  expect found("AAHHHB-AA" + "AA", ["c:400-450"]) == [wild(199, 349)]
  expect found("-HAHHHAB-" + "AA", ["c:500"]) == [wild(400, 400)]
}

test "a side stops just short of the next target, whatever its verdict" {
  expect found("HHHHHHHHH" + "AA", ["c:800", "c:200-250", "c:500"])
    == [wild(299, 100), wild(100, 249), wild(249, 299)]
  expect found("HHHHHHAHH" + "AA", ["c:700", "c:500"]) == [unclear, wild(400, 199)]
  expect found("HHHHHH-AA" + "AA", ["c:500", "c:650"]) == [wild(400, 149), unclear]
  expect found("HHHHHHHHH" + "AA", ["c:500", "c:501"]) == [wild(400, 0), wild(0, 399)]
}

test "a target on another chromosome, or past a cultivated segment, stops nothing" {
  expect found("HHHHHHHHH" + "AA", ["c:500", "d:400"]) == [wild(400, 400), cultivated]
  expect found("HHHAAAHHH" + "AA", ["c:200", "c:800"]) == [wild(100, 199), wild(199, 100)]
}

fn status_at(targets: [Text], limits: Limits, findings: [Finding]) -> Status {
  genome = samples.genome_of(map)
  criteria = Criteria(genome, target.parse_all(genome, targets), limits)
  var examiner = Examiner { ..Examiner(criteria), findings }
  examiner.status()
}

// No drag here is long enough to reach another target, or an end of the chromosome.
fn status(limits: Limits, findings: [Finding]) -> Status {
  status_at(List.filled_by(findings.size, at => "c:{200 * (at + 1)}"), limits, findings)
}

test "a limit may be met exactly, and by either side" {
  findings = [each(wild(10, 30), wild(30, 10))]
  expect status(Limits {}, findings) == :selected
  expect status(Limits { both_sides: 30, either_side: 10 }, findings) == :selected
  expect status(Limits { both_sides: 29, either_side: 10 }, findings) == :too_long
  expect status(Limits { both_sides: 30, either_side: 9 }, findings) == :too_long
}

test "the status is the first that fits, at any target" {
  (limits, short, long) = (Limits { both_sides: 5 }, wild(0, 0), wild(0, 6))
  expect status(limits, [short, unclear, long, cultivated]) == :lacking
  expect status(limits, [short, unclear, long]) == :too_long
  expect status(limits, [short, unclear]) == :unclear
  expect status(limits, [short, short]) == :selected
}

fn status_of(row: Str, targets: [Text], limits: Limits) -> Status {
  status_at(targets, limits, found(row, targets))
}

test "a side that ends at the outermost tested position only meets a limit if that's cultivated" {
  limits = Limits { both_sides: Int.max_value() }
  expect status_of("AHHHHHHHA" + "AA", ["c:500"], limits) == :selected
  expect status_of(each("HHHHHHHHA", "AHHHHHHH-", "AHHHHHHAH") + "AA", ["c:500"], limits)
    == :too_long
}

test "a target that isn't recommended ends a side, unless it's too far or on another chromosome" {
  row = "HHHHHHAHH" + "--"
  expect status_of(row, ["c:500", "c:700"], Limits { either_side: 199 }) == :unclear
  expect status_of(row, ["c:500", "c:700"], Limits { either_side: 198 }) == :too_long
  expect status_of(row, ["c:500", "d:600"], Limits { either_side: 999 }) == :too_long
}

test "a side may end at a cultivated segment and at a target at once" {
  expect status_of("HHHHHHAAH" + "AA", ["c:500", "c:700-900"], Limits { either_side: 199 })
    == :unclear
}
