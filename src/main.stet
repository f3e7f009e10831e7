// The command line and the files. No other module uses a port.
import cli
import io
import system
import ./genome { Genome }
import ./listing
import ./seedlings { Roster, Seedling }

// Finds which stretches of each seedling's chromosomes came from which parent.
type Command =
  | segments(map: cli.File, seedlings: cli.FileOrDash)  // list each seedling's segments

Command is cli.Cli

// The input was read, but something in it is wrong.
type BadInput { message: Text }

fn bad_line(file: Str, line_number: Int, message: Str) -> BadInput {
  BadInput { message: "{file}, line {line_number}: {message}" }
}

fn read_map(file: cli.File) -> Genome {
  var genome = Genome(), line_number = 0
  io.reader(file.path()).each_line(line => {
    line_number += 1
    genome.add_line(line) catch problem { fail bad_line(file.text(), line_number, problem.message) }
  })

  if genome.tested == 0 {
    fail BadInput { message: "{file.text()} lists no positions" }
  }

  genome
}

// Only one row is held in memory at a time.
fn each_seedling(genome: Genome, file: cli.FileOrDash, handle: fn(Seedling) fails io.Error) {
  var roster = Roster(), line_number = 0
  io.reader_or_stdin(file.path()).each_line(line => {
    line_number += 1
    found = roster.read(genome, line) catch problem {
      fail bad_line(file.text(), line_number, problem.message())
    }

    if found is some(seedling) { handle(seedling) }
  })
}

fn list_segments(genome: Genome, file: cli.FileOrDash) {
  io.with_stdout(add => {
    add(listing.header)
    var lines = ""
    each_seedling(genome, file, seedling => {
      lines.clear()
      listing.write(edit lines, genome, seedling)
      add(lines)
    })
  })
}

fn run(command: Command) {
  match command {
    :segments(map, file) => list_segments(read_map(map), file)
  }
}

fn main() -> u8 {
  command = cli.read<Command>("segfind") catch e { return cli.report(e) }
  run(command) catch e {
    return match e {
      BadInput(bad) => io.report(1, "segfind: {system.unquoted_line(bad.message)}")
      io.Error(reason) => io.report(2, "segfind: {reason}")
    }
  }

  0
}
