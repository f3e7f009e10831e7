// The command line, the map's file and the output.
import cli
import io
import system
import ./criteria { Criteria, Limit, Limits }
import ./genome { Genome }
import ./listing { Listing }
import ./names { Roster }
import ./population
import ./ranking { Contest, Ranking }
import ./region
import ./seedlings { BadLine }
import ./selection { Selector, Table }
import ./sieve { Sieve }
import ./source { Input, Source, with_input }
import ./spares { Pile, Spares }
import ./tables { Top }
import ./target { Target }
import ./window { Window }

// Finds which stretches of each seedling's chromosomes came from which parent, and picks the best
// plants for the next cross. MAP has a line such as "chr1 1500" for each tested position.
// SEEDLINGS, or - for standard input, has a name and a row of letters on each line: A for
// cultivated, B for wild, H for both and - for unknown.
type Command =
  | segments(map: cli.File, seedlings: cli.FileOrDash, Segments)  // list each seedling's segments
  | rank(map: cli.File, seedlings: cli.FileOrDash, Rank)  // put those with the least drag first
  | select(map: cli.File, seedlings: cli.FileOrDash, Select)  // pick by targets, drag and share

data Segments {
  region: Text?,  // list only this region, such as chr3:1500 or chr3:1500-1900
}

data Rank {
  target: Text,  // the wild region to keep, such as chr3:1500 or chr3:1500-1900
  top: Top?,     // print only the best N that are recommended
}

data Select {
  targets: TargetTexts,  // a wild region to keep, as in rank; give one or more
  both_sides: Limit?,    // allow at most N bases of drag on each side of every target
  either_side: Limit?,   // ask for at most N on at least one side of every target
  top: Top?,             // print only the best N that are selected
}

type TargetTexts = List<Text> where it.size > 0

Command is cli.Cli
Segments is cli.Cli { region as "--region REGION" }
Rank is cli.Cli { target as "--target REGION", top as "--top N" }

Select is cli.Cli {
  targets as "--target REGION",
  both_sides as "--both-sides N",
  either_side as "--either-side N",
  top as "--top N"
}

// The input was read, but something in it is wrong.
type BadInput { message: Text }

fn bad_line(file: Str, line_number: Int, message: Str) -> BadInput {
  BadInput { message: "{file}, line {line_number}: {message}" }
}

fn read_map(file: Source) -> Genome {
  var genome = Genome(), line_number = 0
  with_input(file, (take input) => input.into_reader().each_line(line => {
    line_number += 1
    genome.add_line(line) catch problem { fail bad_line(file.name, line_number, problem.message) }
  }))

  if genome.tested == 0 { fail BadInput { message: "{file.name} lists no positions" } }

  genome
}

// An empty table would read as a verdict on the plants.
fn refuse_if_empty(roster: Roster, file: Source) {
  if roster.is_empty() { fail BadInput { message: "{file.name} lists no seedlings" } }
}

// A piece's listing waits in memory for its turn, and can be several times its size. So it's
// smaller than a piece that's read for the table of `rank` or `select`.
const listing_piece = 32 << 10
const table_piece = 1 << 20

fn list_segments(genome: Genome, file: Source, options: Segments) {
  shown = if options.region is some(text) {
    Window.of_region(genome, region.parse(genome, text))
  } else {
    Window.whole(genome)
  }

  io.write_stdout(listing.header)
  prepared = Listing(genome, shown)
  (_, roster) = with_input(file, (take input) => {
    population.fold(
      genome,
      input,
      listing_piece,
      (),
      (edit piece, edit roll) => prepared.read_piece(edit piece, Spares.get(), edit roll),
      (_, take lines, accepted) => spares.print(take lines.sheet, lines.ends[accepted]),
    )
  })

  refuse_if_empty(roster, file)
}

// The cores share the narrowest sieve so far. One that's out of date only passes more seedlings.
locked port Latest = LatestSieve

port type LatestSieve { sieve: Sieve? = none }

pub fn LatestSieve.get(self) -> Sieve? { @sieve }

pub fn LatestSieve.set(edit self, sieve: Sieve) { @sieve = sieve }

fn read_entries(genome: Genome, take input: Input, contest: Contest) -> (Ranking, Roster) {
  with Latest = LatestSieve {} {
    population.fold(
      genome,
      input,
      table_piece,
      Ranking(contest),
      (edit piece, edit roll) => contest.read_piece(edit piece, Latest.get(), edit roll),
      (edit so_far, take entries, _) => if so_far.add(contest, entries) is some(sieve) {
        Latest.set(sieve)
      },
    )
  }
}

// Prints nothing until every row is read, since a ranking of only some could pick the wrong plant.
fn rank(genome: Genome, file: Source, place: Target, top: Top?) {
  proved require place.is_on(genome)

  contest = Contest(genome, place, top)
  var (ranked, roster) = with_input(file, (take input) => read_entries(genome, input, contest))
  refuse_if_empty(roster, file)
  sections = ranked.finish(contest)
  io.write_stdout(ranking.header)
  tables.print(sections, (section, take out) => ranked.write(contest, roster.groups, section, out))
  if not ranked.has_candidates() { Log.line("segfind: no seedling is recommended") }
}

// Prints nothing until every row is read, as `rank` does.
fn select(genome: Genome, file: Source, options: Select) {
  limits = Limits { both_sides: options.both_sides, either_side: options.either_side }
  wanted = Criteria(genome, target.parse_all(genome, options.targets), limits)
  selector = Selector(wanted, options.top)
  var (table, roster) = with_input(file, (take input) => {
    population.fold(
      genome,
      input,
      table_piece,
      Table(),
      (edit piece, edit roll) => selector.read_piece(edit piece, edit roll),
      (edit so_far, take lines, _) => so_far.add(selector, lines),
    )
  })

  refuse_if_empty(roster, file)
  table.finish(selector)
  io.write_stdout(selection.header(wanted.targets.size))
  tables.print(table.sections(), ((start, end), take out) => table.selected.write(start, end, out))
  for lines in table.others { io.write_stdout(lines) }
  if table.selected.size() == 0 { Log.line("segfind: no seedling is selected") }
}

fn run(command: Command) {
  (:segments(map, rows, _) | :rank(map, rows, _) | :select(map, rows, _)) = command
  file = Source(rows.path(), rows.text())
  genome = read_map(Source(map.path(), map.text()))
  match command {
    :segments(_, _, options) => list_segments(genome, file, options)
    :rank(_, _, options) => rank(genome, file, target.parse(genome, options.target), options.top)
    :select(_, _, options) => select(genome, file, options)
  } catch BadLine(bad) {
    fail bad_line(file.name, bad.number, bad.problem.message())
  }
}

// A program that's killed for writing to a closed pipe ends with this, and says nothing.
const closed_pipe = 141

fn main() -> u8 {
  command = cli.read<Command>("segfind", reject_repeats: true) catch e { return cli.report(e) }
  option: LogLine = if command is :segments(_, _, _) { "--region" } else { "--target" }
  with Spares = Pile() { run(command) } catch e {
    return match e {
      BadInput(bad) => io.report(1, "segfind: {system.unquoted_line(bad.message)}")
      region.Problem(problem) => io.report(2, "segfind: {problem.message(option)}")
      target.Problem(problem) => io.report(2, "segfind: {problem.message}")
      io.Error { reason: :closed, .. } => closed_pipe
      io.Error(reason) => io.report(2, "segfind: {reason}")
    }
  }

  0
}
