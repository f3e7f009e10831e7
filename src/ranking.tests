import ./crosses
import ./plain_commands
import ./samples
import ./seedlings { Register }
import ./target

// Reads each text as a piece, and returns the lines under the header. As on a core that started
// early, a piece may get a sieve that's up to `lag` pieces out of date.
fn report_of(genome: Genome, pieces: [Text], place: Target, top: Top?, lag: Size = 0) -> Text {
  contest = Contest(genome, place, top)
  var ranking = Ranking(contest), register = Register(1, 0), report = ""
  var sieves: List<Sieve?> = [none]
  for at, piece in pieces {
    sieve = sieves[max(at - at * at % (lag + 1), 0)]
    var entries = Entries(contest, sieve)
    var roll = Roll(genome.tested)
    var batch = Batch(contest.gauge.layout)
    contest.read(piece, edit roll, edit batch, edit entries)
    expect register.add(roll.close(1)) is none
    sieves.push(ranking.add(contest, entries) else sieves[at])
  }

  for section in ranking.finish(contest) {
    report += ranking.write(contest, register.roster.groups, section, Sheet(0)).text().utf8_lossy()
  }

  report
}

// Returns the names in the report. A row has five letters for c, with the target at the third, and
// then two for d.
fn names(rows: [Str], top: Top? = none) -> List<Text> {
  genome = samples.genome_of("c 10\nc 20\nc 30\nc 40\nc 90\nd 10\nd 900")
  place = target.parse(genome, "c:30")
  report = report_of(genome, rows.map(row => "{row}\n"), place, top)
  report.lines().map(line => copy (line.split('\t').get(1) else panic("a line has a name")))
}

test "drag is measured in bases, and comes before wild material elsewhere" {
  expect names(["far AAHHAAA", "near AHHAAHH"]) == ["near", "far"]
}

test "wild material elsewhere breaks a tie, and then the order of the input" {
  expect names(["c AHHAAHH", "b AHHAAAA", "a AHHAAAA"]) == ["b", "a", "c"]
}

test "a missing reading next to the stretch counts against a seedling" {
  expect names(["gap AHH-AAA", "whole AHHAAAA"]) == ["whole", "gap"]
  expect names(["gap -HHAAAA", "whole AHHAAAA"]) == ["whole", "gap"]
}

test "seedlings that aren't recommended come last, and never fill the top" {
  rows: List<Str> = ["lone AAHAAAA", "wild BBBBBBB", "none AAAAAAA", "good AHHAAAA"]
  expect names(rows) == ["good", "wild", "lone", "none"]
  expect names(rows, top: 1) == ["good"]
  expect names(rows, top: 3) == ["good", "wild"]
}

test "seedlings that tie stay in order when the rest are dropped" {
  rows: List<Str> = ["a HHHHHHH", "d AHHAAAA", "c AHHAAAA", "b HHHHHHH", "e AHHAAAA", "f AHHAAAH"]
  expect names(rows, top: 2) == ["d", "c"]
  expect names(rows + ["g AHHAA-A", "h AHHAAAA"], top: 3) == ["d", "c", "e"]
}

test "a later seedling with the same drag can still get in" {
  expect names(["a AHHAAHH", "b AHHAAHH", "c AHHAAAA"], top: 1) == ["c"]
}

test "a row that the sieve holds back still has its letters checked" {
  genome = samples.genome_of("c 10\nc 20\nc 30\nc 40")
  place = target.parse(genome, "c:25")
  contest = Contest(genome, place, 1)
  var entries = Entries(contest, Sieve(place, 28))
  var roll = Roll(genome.tested)
  var batch = Batch(contest.gauge.layout)
  var register = Register(1, 0)
  contest.read("a AAA?\n", edit roll, edit batch, edit entries)
  expect register.add(roll.close(1))?.problem == :bad_letter(3)
}

test "the table is the plain version's, however the file is cut" (count: u8, size: u8, few: u8?) {
  cross = crosses.any_cross(count % 64)
  found = plain_commands.read(cross.genome, cross.rows).seedlings
  lines = found.map(seedling => "{seedling.name} {seedling.row.utf8_lossy()}\n\n")
  pieces = lines.chunks(1 + size % 16).map(piece => piece.join("")) + ["\n"]
  place = target.parse(cross.genome, cross.target)
  top = few.map(number => Top(1 + number % 4))
  expect report_of(cross.genome, pieces, place, top)
    == plain_commands.ranking(cross.genome, found, place, top)
}

test "the top is the plain version's, even from old sieves" (count: u8, lag: u8, few: u8) {
  cross = crosses.any_cross(count % 64)
  found = plain_commands.read(cross.genome, cross.rows).seedlings
  pieces = found.map(seedling => "{seedling.name} {seedling.row.utf8_lossy()}\n")
  place = target.parse(cross.genome, cross.target)
  top = Top(1 + few % 4)
  expect report_of(cross.genome, pieces, place, top, lag: lag % 16)
    == plain_commands.ranking(cross.genome, found, place, top)
}

test "a table that takes several batches and sections is the plain version's" {
  set_max_claim_steps(20_000_000)
  genome = samples.genome_of(samples.map_of("c", 6) + samples.map_of("d", 2))
  place = target.parse(genome, "c:{samples.position(2)}")
  rows = samples.all_rows(6)[..lines_in_section + 100]
  text = List
    .filled_by(rows.size + 9, at => {
      row = rows[at * 31 % rows.size]
      "{"n".repeat(at % 70)}{at} {row[..2]}{if at < 9 { "AA" } else { "HH" }}{row[2..]}\n"
    })
    .join("")
  expect report_of(genome, [text], place, none)
    == plain_commands.ranking(genome, plain_commands.read(genome, text).seedlings, place, none)
}
