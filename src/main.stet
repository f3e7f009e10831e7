// The command line, the map's file and the output.
import cli
import io
import system
import ./genome { Genome }
import ./listing
import ./pieces
import ./ranking { Ranking, Top }
import ./seedlings { Register, Roll }
import ./segments { Seedling }
import ./target { Target }

// Finds which stretches of each seedling's chromosomes came from which parent, and picks the best
// plants for the next cross. MAP has a line such as "chr1 1500" for each tested position.
// SEEDLINGS, or - for standard input, has a name and a row of letters on each line: A for
// cultivated, B for wild, H for both and - for unknown.
type Command =
  | segments(map: cli.File, seedlings: cli.FileOrDash)    // list each seedling's segments
  | rank(map: cli.File, seedlings: cli.FileOrDash, Rank)  // put those with the least drag first

data Rank {
  target: Text,  // the wild region to keep, such as chr3:1500 or chr3:1500-1900
  top: Top?,     // print only the best N that are recommended
}

Command is cli.Cli
Rank is cli.Cli { target as "--target REGION", top as "--top N" }

// The input was read, but something in it is wrong.
type BadInput { message: Text }

fn bad_line(file: Str, line_number: Int, message: Str) -> BadInput {
  BadInput { message: "{file}, line {line_number}: {message}" }
}

fn read_map(file: cli.File) -> Genome {
  var genome = Genome(), line_number = 0
  io.reader(file.path()).each_line(line => {
    line_number += 1
    genome.add_line(line) catch problem { fail bad_line(file.text(), line_number, problem.message) }
  })

  if genome.tested == 0 {
    fail BadInput { message: "{file.text()} lists no positions" }
  }

  genome
}

// Calls `handle` for each seedling of a piece, and prints what it wrote for those that are
// accepted.
fn each_seedling(genome: Genome, file: cli.FileOrDash, handle: fn(edit Text, Seedling)) {
  seed = Random.bytes(8).load_le64(0) | 1
  var register = Register(seed, 0)
  pieces.each(file.path(), text => {
    var roll = Roll(), out = "", ends: List<Size> = [0]
    roll.read(text, genome.tested, found => {
      name = text[found.name_start..found.name_end].utf8() else panic("a name is UTF-8")
      row = text[found.row_start..found.row_start + genome.tested]
      handle(edit out, segments.scan_seedling(genome, name, row) else return false)
      ends.push(out.size)
      true
    })

    bad = register.add(roll.close(seed))
    io.with_stdout(add => add(out[..ends[bad?.accepted else (ends.size - 1)]]))
    if bad is some(line) {
      fail bad_line(file.text(), line.number, line.problem.message())
    }
  })
}

fn list_segments(genome: Genome, file: cli.FileOrDash) {
  io.with_stdout(add => add(listing.header))
  each_seedling(genome, file, (edit out, seedling) => listing.write(edit out, genome, seedling))
}

// Prints nothing until every row is read, since a ranking of only some could pick the wrong plant.
fn rank(genome: Genome, file: cli.FileOrDash, place: Target, top: Top?) {
  var ranking = Ranking()
  each_seedling(genome, file, (_, seedling) => ranking.add(genome, place, seedling))
  io.with_stdout(add => add(ranking.report(top)))
  if not ranking.has_candidates() { Log.line("segfind: no seedling is recommended") }
}

fn run(command: Command) {
  match command {
    :segments(map, file) => list_segments(read_map(map), file)
    :rank(map, file, options) => {
      genome = read_map(map)
      rank(genome, file, target.parse(genome, options.target), options.top)
    }
  }
}

fn main() -> u8 {
  command = cli.read<Command>("segfind") catch e { return cli.report(e) }
  run(command) catch e {
    return match e {
      BadInput(bad) => io.report(1, "segfind: {system.unquoted_line(bad.message)}")
      target.Problem(problem) => io.report(2, "segfind: {problem.message}")
      io.Error(reason) => io.report(2, "segfind: {reason}")
    }
  }

  0
}
