// Runs the whole program on a file that changes while it's read.
import io
import sim
import server/scenarios { CommandResult, main_host, run_command, write_file }
import ../main { damaged, many_blank_lines, map, with_tool }

const most_file_operations = 20

// Spaces at the ends of its lines make a file take several reads.
fn padded(lines: Str, width: Size) -> Text {
  lines.lines().map(line => line.pad_end(width) + "\n").join("")
}

// Puts a new file in the old one's place, as an editor or rsync does.
fn replace_file(path: Path, text: Str) {
  main_host().run_function(() => io.save(path, text, durable: false))
}

// Runs the command once for each of its file operations, and calls `change` just before that one.
// The file at `path` starts as `before` each time.
fn runs_with_change(
  command: Str,
  path: Str,
  before: [u8],
  change: concurrent fn(),
) -> List<CommandResult> {
  var runs = List<CommandResult>()
  for operation in 1..=most_file_operations {
    write_file(path, before)
    (ran, pause) =
      sim.pause_at_file_operation(operation, 1m, () => run_command(command), _ => change())
    if pause is none { return runs }
    runs.push(ran)
  }

  panic("some file operations were left out")
}

// Returns how the runs end when the file is rewritten, in order and without repeats. A listing
// that's refused is left out.
fn endings(command: Str, path: Str, before: [u8], after: [u8]) -> List<CommandResult> {
  var runs = runs_with_change(command, path, before, () => write_file(path, after))
  for edit ran in runs {
    if ran.exit_code == 2 and command.starts_with("segments") { ran.stdout = "" }
  }

  runs.dedup()
  runs
}

fn changed(path: Str) -> CommandResult {
  CommandResult { exit_code: 2, stderr: "segfind: \"{path}\": it has changed since it was read\n" }
}

// Each file has an old version, and new ones that are shorter, as long and longer. A mix of two, or
// a part of one, would give a table that neither does.
fn versions_of(path: Str) -> (Str, Str) {
  if path == "map" {
    return (
      "c 10\nc 20\nc 30\nc 40",
      each("c 5\nc 25\nc 45", "c 5\nc 25\nc 35\nc 45", "c 5\nc 25\nc 35\nc 45\nc 55"),
    )
  }

  ("a HHHH\nb AHHA", each("c AHHH", "c AHHH\nd HHHA", "c AHHH\nd HHHA\ne AAHH"))
}

test "a file that's replaced by a longer one isn't ranked in part" with scenarios {
  operation = each(1..=most_file_operations)
  with_tool(() => {
    write_file("rows", padded("a HHHHHAA\nb HHHHHAA", 20_000))
    (ran, _) = sim.pause_at_file_operation(
      operation,
      1m,
      () => run_command("rank map rows --target c:30 --top 1"),
      _ => replace_file("rows", padded("c HHHHHAA\nd HHHHHAA\nbest AAHHAAA", 20_000)),
    )

    expect ran.stdout.contains("1\ta\t") or ran.stdout.contains("1\tbest\t")
  })
}

test "a file that changes is read as it was or as it is, or else refused" with scenarios {
  path = each("map", "rows")
  (before, after) = versions_of(path)
  width = each(3000, 20_000)
  is_in_place = each(false, true)
  command =
    each("segments map rows", "rank map rows --target c:30", "select map rows --target c:30")
  with_tool(() => {
    write_file("map", "c 10\nc 20\nc 30\nc 40")
    write_file("rows", "a HHHH\nb AHHA")
    answers = [before, after].map(text => {
      write_file(path, text)
      run_command(command)
    })

    runs = runs_with_change(command, path, padded(before, width), () => {
      if is_in_place {
        write_file(path, padded(after, width))
      } else {
        replace_file("./{path}", padded(after, width))
      }
    })

    for ran in runs {
      if is_in_place and ran.exit_code == 2 {
        expect ran.stderr == changed(path).stderr
        expect ran.stdout == "" or command.starts_with("segments")
      } else {
        expect ran == answers[0] or ran == answers[1]
      }
    }
  })
}

test "a file that's still being written, or is cut short, is only said to have changed"
    with scenarios {
  rows = padded("p31 HHHHHAA\np316 HHHHHAA", each(20, 20_000))
  (path, before, after) = each(
    ("rows", rows + "p316", rows + "p3160 HHHHHAA\n"),
    ("map", map[..map.size - 2], map[..]),
    ("rows", rows[..], "p31 HHHHHAA\n"),
  )
  command = "rank map rows --target c:30"
  with_tool(() => {
    write_file("rows", rows)
    found = endings(command, path, before, after)
    write_file(path, after)
    expect found == [run_command(command), changed(path)]
  })
}

// Either version may have any mistake, or none.
test "a change during a read is all that's reported, whatever the file held" (
  in_map: Bool,
  is_large: Bool,
  first: (u8, u8?),
  second: (u8, u8?),
) with scenarios {
  rows = "a AHHH-AA\nb HAHHBB-\n"
  (path, text) = if in_map { ("map", map[..]) } else { ("rows", rows[..]) }
  padding = many_blank_lines.repeat(Int(is_large))
  before = concat([padding, damaged(text, first.0, first.1)])
  after = concat([damaged(text, second.0, second.1), padding.repeat(Sim.below(3))])
  command = sim.one_of([
    "segments map rows",
    "rank map rows --target c:10",
    "select map rows --target c:10",
  ])
  with_tool(() => {
    write_file("rows", rows)
    answers = [before, after].map(version => {
      write_file(path, version)
      run_command(command)
    })

    // A good map is done with before the rows are read, so a later change doesn't matter.
    is_map_good = in_map and not answers[0].stderr.starts_with("segfind: map")
    found = endings(command, path, before, after)
    expect found == [answers[1], changed(path)]
      or (is_map_good and found == [answers[1], changed(path), answers[0]])
  })
}
