// These tests run the real main on a simulated machine.
import io
import sim
import server/scenarios { CommandResult, main_host, run_command, write_file }
import ./crosses
import ./plain
import ./samples { even_map }

const map = "c 10\nc 20\nc 30\nc 40\nc 50\nd 10\nd 20\n"
const eight_positions = even_map("c", 6, 100) + "d 10\nd 110\n"

fn with_tool(scene: fn()) {
  scenarios.run(main, autostart: false, files: [("map", map)], scene)
}

// Tables are written here with spaces, and printed with tabs.
fn tabbed(lines: Str) -> Text { lines.replace(" ", "\t") + "\n" }

test "segments reads a file or standard input, with any line ending" with scenarios {
  rows = each("a AAAHHAA\nb -------\n", "a AAAHHAA\r\n\r\nb -------")
  stdout = tabbed("""
    seedling chromosome kind from to agreeing unknown lone
    a c cultivated 10 30 3 0 0
    a c change 30 40 0 0 0
    a c both 40 50 2 0 0
    a d cultivated 10 20 2 0 0
    b c unknown 10 50 0 5 0
    b d unknown 10 20 0 2 0
    """)
  with_tool(() => {
    write_file("rows", rows)
    expect run_command("segments map rows") == CommandResult { stdout }
    expect run_command("segments map -", input: rows) == CommandResult { stdout }
  })
}

test "files may be untidy, and names are taken just as they're written" with scenarios {
  rows = "\u{feff}#12\tAAHHAAHH\r\n\r\n  P1   AAHHAAAA \r\np1 AABBAAAA\n \t\n"
    + "tomate-ü AHH-AAAA\nq AAHAAAAA"
  lines = tabbed("""
    1 P1 recommended 298 100 0 200-300 400-500
    2 p1 recommended 298 100 0 200-300 400-500
    3 #12 recommended 298 100 101 200-300 400-500
    4 tomate-ü recommended 398 100 0 100-200 300-500
    - q unclear - - - - -
    """)
  with_tool(() => {
    write_file(
      "map",
      "\u{feff}{even_map("c", 6, 100).replace("\n", "\r\n")}\r\n d\t10\r\nd 110\r\n",
    )
    write_file("rows", rows)
    expect run_command("rank map rows --target c:300")
      == CommandResult { stdout: tabbed(rank_header) + lines }
  })
}

test "a bad row ends the listing, with its line number" with scenarios {
  (rows, message) = each(
    ("\na AAA", "the row has 3 letters, but the map needs 7"),
    ("\na AAAAAAN", "letter 7 isn't A, B, H or -"),
  )
  with_tool(() => {
    write_file("rows", rows)
    expect run_command("segments map rows") == CommandResult {
      exit_code: 1,
      stdout: listing.header,
      stderr: "segfind: rows, line 2: {message}\n",
    }
  })
}

test "a repeated name ends the listing after the rows before it" with scenarios {
  lines = tabbed("""
    p1 c cultivated 100 200 2 0 0
    p1 c change 200 300 0 0 0
    p1 c both 300 400 2 0 0
    p1 c change 400 500 0 0 0
    p1 c cultivated 500 600 2 0 0
    p1 d both 10 110 2 0 0
    p2 c unknown 100 200 0 2 0
    p2 c wild 300 600 4 0 0
    p2 d unknown 10 10 0 1 0
    p2 d cultivated 110 110 1 0 0
    """)
  with_tool(() => {
    write_file("map", eight_positions)
    write_file("rows", "p1 AAHHAAHH\np2 --BBBB-A\n\np1 AAAAAAAA\np3 AAAAAAAA\n")
    expect run_command("segments map rows") == CommandResult {
      exit_code: 1,
      stdout: listing.header + lines,
      stderr: "segfind: rows, line 4: there's already a seedling named p1\n",
    }
  })
}

test "of two rows with the wrong length, the first is reported" with scenarios {
  input = "p1 AAHHAAAA\np2 AAAAAAAAA\np3 AAHHAAA\n"
  with_tool(() => {
    write_file("map", eight_positions)
    expect run_command("select map - --target c:300 --top 1", input: input) == CommandResult {
      exit_code: 1,
      stderr: "segfind: -, line 2: the row has 9 letters, but the map needs 8\n",
    }
  })
}

test "a bad map is refused" with scenarios {
  (text, message) = each(
    ("c 2\nc 1", "map, line 2: the position isn't above the one before it"),
    ("c 100\nd 100\nc 200", "map, line 3: a chromosome's positions have to be listed together"),
    ("\n", "map lists no positions"),
  )
  with_tool(() => {
    write_file("map", text)
    expect run_command("segments map -")
      == CommandResult { exit_code: 1, stderr: "segfind: {message}\n" }
  })
}

// Spreadsheets start a file with a byte order mark, so `cat` can leave one in the middle.
test "a byte order mark between joined maps doesn't split a chromosome" with scenarios {
  with_tool(() => {
    write_file("map", "\u{feff}c 10\nc 20\n" + "\u{feff}d 10\nd 20\nd 30\nd 40\nd 50\n")
    ran = run_command("rank map - --target d:30", input: "p AAAHHAA")
    expect ran.exit_code == 1 and ran.stdout == ""
    expect ran.stderr.starts_with("segfind: map, line 3: the chromosome's name ")
  })
}

test "a byte order mark between joined files doesn't hide a repeated name" with scenarios {
  with_tool(() => {
    ran = run_command("rank map - --target c:30", input: "\u{feff}a AAAAAAA\n\u{feff}a AAHHAAA\n")
    expect ran.exit_code == 1 and ran.stdout == ""
    expect ran.stderr.starts_with("segfind: -, line 2: the seedling's name ")
  })
}

test "a missing file or operand exits with 2" with scenarios {
  with_tool(() => {
    expect run_command("segments x -")
      == CommandResult { exit_code: 2, stderr: "segfind: \"x\": no such file or folder\n" }
    expect run_command("segments map").exit_code == 2
  })
}

const small_map = even_map("chr1", 10, 1000) + even_map("chr2", 4, 1000)

// Runs a command on a file and on standard input, which have to agree apart from the file's name.
fn run_both_ways(command: Str, map_text: Str, rows: Str, options: Str) -> CommandResult {
  var ran = CommandResult {}
  with_tool(() => {
    write_file("map", map_text)
    write_file("rows", rows)
    ran = run_command("{command} map rows {options}")
    expect run_command("{command} map - {options}", input: rows)
      == CommandResult { ..ran, stderr: ran.stderr.replace("segfind: rows", "segfind: -") }
  })

  ran
}

test "a region cuts the segments at its ends, and leaves out the other lines" with scenarios {
  rows = "p1 AAAHHHHAAAAAHH\np2 HHHH-AAAAAAAAA\np3 AAAAAAAAAAHHHH\n"
  lines = """
    p1 chr1 cultivated 1500 3000 2 0 0
    p1 chr1 change 3000 4000 0 0 0
    p1 chr1 both 4000 7000 4 0 0
    p1 chr1 change 7000 8000 0 0 0
    p1 chr1 cultivated 8000 8500 1 0 0
    p2 chr1 both 1500 4000 3 0 0
    p2 chr1 change 4000 6000 0 1 0
    p2 chr1 cultivated 6000 8500 3 0 0
    p3 chr1 cultivated 1500 8500 7 0 0
    """
  expect run_both_ways("segments", small_map, rows, "--region chr1:1500-8500")
    == CommandResult { stdout: listing.header + tabbed(lines) }
}

test "a letter at a region's end is still lone" with scenarios {
  rows = "p1 AHAA-AHAAAAHAA\np2 HH-HHHH-HHAAAA\n"
  lines = """
    p1 chr1 cultivated 2000 6000 3 1 1
    p1 chr1 lone-both 2000 2000 - - -
    p2 chr1 both 2000 6000 4 1 0
    """
  expect run_both_ways("segments", small_map, rows, "--region chr1:2000-6000")
    == CommandResult { stdout: listing.header + tabbed(lines) }
}

test "a region may be one position" with scenarios {
  rows = "p1 AAAHAAAAAAAAAA\np2 BBBBBBBBAAAAAA\np3 HHH-HHHHHHAAAA\n"
  lines = """
    p1 chr1 cultivated 4000 4000 0 0 1
    p1 chr1 lone-both 4000 4000 - - -
    p2 chr1 wild 4000 4000 1 0 0
    p3 chr1 both 4000 4000 0 1 0
    """
  expect run_both_ways("segments", small_map, rows, "--region chr1:4000")
    == CommandResult { stdout: listing.header + tabbed(lines) }
}

test "a region may reach past its chromosome's tested positions" with scenarios {
  rows = "p1 AAAAAAAAAAAAHH\np2 HHHHHHHHHH----\np3 AAAAAHHHHH-BB-\n"
  lines = """
    p1 chr2 cultivated 1000 2000 2 0 0
    p1 chr2 change 2000 3000 0 0 0
    p1 chr2 both 3000 4000 2 0 0
    p2 chr2 unknown 1000 4000 0 4 0
    p3 chr2 unknown 1000 1000 0 1 0
    p3 chr2 wild 2000 3000 2 0 0
    p3 chr2 unknown 4000 4000 0 1 0
    """
  expect run_both_ways("segments", small_map, rows, "--region chr2:0-99999")
    == CommandResult { stdout: listing.header + tabbed(lines) }
}

test "a region may have no tested position" with scenarios {
  rows = "p1 ---HHHHHHHAAAA\np2 --HHHHHHHHAAAA\np3 AAAAAHHHHHAAAA\n"
  lines = """
    p1 chr1 unknown 2200 2800 0 0 0
    p3 chr1 cultivated 2200 2800 0 0 0
    """
  expect run_both_ways("segments", small_map, rows, "--region chr1:2200-2800")
    == CommandResult { stdout: listing.header + tabbed(lines) }
}

test "a region never cuts a change" with scenarios {
  lines = """
    p1 c change 2000 11000 0 6 2
    p1 c lone-cultivated 4000 4000 - - -
    """
  with_tool(() => {
    write_file("map", even_map("c", 12, 1000))
    expect run_command("segments map - --region c:3500-5000", input: "p1 AAHA------BB\n")
      == CommandResult { stdout: listing.header + tabbed(lines) }
  })
}

test "a region cuts lines that have long names and huge positions" with scenarios {
  (chromosome, base) = ("scaffold:with_a_rather_long_name_7", 9_000_000_000_000_000_000)
  name = "plate-12-well-A07-of-the-second-backcross"
  lines = """
    {name} {chromosome} cultivated {base + 250} {base + 600} 2 1 1
    {name} {chromosome} lone-both {base + 300} {base + 300} - - -
    {name} {chromosome} change {base + 600} {base + 700} 0 0 0
    s {chromosome} both {base + 250} {base + 650} 4 0 0
    """
  with_tool(() => {
    write_file("map", List.filled_by(8, at => "{chromosome} {base + 100 * (at + 1)}\n").join(""))
    write_file("rows", "{name} AAHA-ABB\ns HHHHHHH-\n")
    expect run_command("segments map rows --region {chromosome}:{base + 250}-{base + 650}")
      == CommandResult { stdout: listing.header + tabbed(lines) }
  })
}

test "a region with no lines isn't a mistake, but input with no seedlings is" with scenarios {
  expect run_both_ways("segments", small_map, "p1 AAAHHHHAAAAAHH\n", "--region chr2:5000-6000")
    == CommandResult { stdout: listing.header }
  expect run_both_ways("segments", small_map, "", "--region chr2:5000-6000") == CommandResult {
    exit_code: 1,
    stdout: listing.header,
    stderr: "segfind: rows lists no seedlings\n",
  }
}

test "a bad letter outside the region still ends the listing" with scenarios {
  expect run_both_ways(
    "segments",
    small_map,
    "p1 AAAHHHHAAAAAHH\np2 AAAAAAAAAAAANA\n",
    "--region chr1:4500-6500",
  )
    == CommandResult {
      exit_code: 1,
      stdout: listing.header + tabbed("p1 chr1 both 4500 6500 2 0 0"),
      stderr: "segfind: rows, line 2: letter 13 isn't A, B, H or -\n",
    }
}

test "a wrong or repeated region exits with 2, and lists nothing" with scenarios {
  (options, complaint) = each(
    ("--region chr3:1000-2000", "--region names a chromosome that isn't in the map"),
    ("--region chr1:2000-1000", "--region ends before it starts"),
    ("--region chr1", "--region has to be CHROMOSOME:POSITION or CHROMOSOME:FROM-TO"),
    ("--region=", "--region"),
    ("--region", "--region"),
    ("--region chr1:1000 --region chr1:1000", "--region was given twice"),
  )
  ran = run_both_ways("segments", small_map, "p1 AAAHHHHAAAAAHH\n", options)
  expect ran.exit_code == 2 and ran.stdout == "" and ran.stderr.contains(complaint)
}

test "rank and select take no region" with scenarios {
  command = each("rank", "select")
  with_tool(() => {
    ran = run_command("{command} map - --target c:30 --region c:30", input: "a HHHHHHH")
    expect ran.exit_code == 2 and ran.stdout == "" and ran.stderr.contains("--region")
  })
}

const rank_header = "rank seedling verdict drag_max drag_min elsewhere_max left_change right_change"

test "rank puts the best first, and gives the others' verdicts" with scenarios {
  input = "lone AAHAAAA\nlong HHHHAAA\nnone AAAAAHH\nbest AAHHA-A\n"
  best = "{rank_header}\n1 best recommended 28 10 10 20-30 40-50"
  rest = """
    2 long recommended 39 30 0 - 40-50
    - lone unclear - - - - -
    - none cultivated - - - - -
    """
  with_tool(() => {
    expect run_command("rank map - --target c:30", input: input)
      == CommandResult { stdout: tabbed(best) + tabbed(rest) }
    expect run_command("rank map - --target c:30 --top 1", input: input)
      == CommandResult { stdout: tabbed(best) }
  })
}

test "a top with room to spare has only the recommended, with ties in order" with scenarios {
  input = "z AHHHAAAA\ngone AAAAAAHH\ny AAHHAA--\nx AABHAAAH\nw AAHHAAHH\n"
  lines = tabbed("""
    1 x recommended 198 0 100 200-300 400-500
    2 y recommended 198 0 101 200-300 400-500
    3 w recommended 198 0 101 200-300 400-500
    4 z recommended 298 100 0 100-200 400-500
    """)
  with_tool(() => {
    write_file("map", eight_positions)
    expect run_command("rank map - --top 9 --target c:300-400", input: input)
      == CommandResult { stdout: tabbed(rank_header) + lines }
  })
}

test "a stray A doesn't end the drag, but two in a row do" with scenarios {
  input = "noisy BBBAHHHHABBB\nclean AAHHHHHHHHAA\ngappy AAH------HAA\npairs BBAAHHHHAABB\n"
  lines = tabbed("""
    1 pairs recommended 4998 3000 4000 4000-5000 8000-9000
    2 clean recommended 8998 7000 0 2000-3000 10000-11000
    3 gappy recommended 8998 7000 0 2000-3000 10000-11000
    4 noisy recommended 11000 11000 0 - -
    """)
  with_tool(() => {
    write_file("map", even_map("chr1", 12, 1000))
    expect run_command("rank map - --target chr1:6500", input: input)
      == CommandResult { stdout: tabbed(rank_header) + lines }
  })
}

test "a stray A doesn't get a plant into the top" with scenarios {
  input = "noisy AAHABBBAHHAA\nshort AAAAHHHHAAAA\nlong AAAHHHHHHAAA\n"
  lines = tabbed("""
    1 short recommended 4498 2500 0 4000-5000 8000-9000
    2 long recommended 6498 4500 0 3000-4000 9000-10000
    """)
  with_tool(() => {
    write_file("map", even_map("chr1", 12, 1000))
    expect run_command("rank map - --target chr1:6000-6500 --top 2", input: input)
      == CommandResult { stdout: tabbed(rank_header) + lines }
  })
}

test "a stray A is ignored elsewhere too, but at the target it stops a recommendation"
    with scenarios {
  input = "p1 HHABBBAAAAA\np2 AHHHAAHHABB\np3 AHHHAAHAABB\np4 AHHHABAAAAA\n"
  lines = tabbed("""
    1 p3 recommended 398 200 300 100-200 400-500
    2 p2 recommended 398 200 401 100-200 400-500
    3 p4 recommended 499 400 0 100-200 -
    - p1 unclear - - - - -
    """)
  with_tool(() => {
    write_file("map", even_map("chr1", 6, 100) + even_map("chr2", 5, 100))
    expect run_command("rank map - --target chr1:300", input: input)
      == CommandResult { stdout: tabbed(rank_header) + lines }
  })
}

test "a stray A is flagged, and counted in the change that holds it" with scenarios {
  input = "p1 BBAHHABB\np2 HH-A--BB\np3 AAAHABBB\np4 HHHABHHH\n"
  lines = tabbed("""
    p1 chr1 wild 100 200 2 0 0
    p1 chr1 change 200 400 0 0 1
    p1 chr1 lone-cultivated 300 300 - - -
    p1 chr1 both 400 500 2 0 0
    p1 chr1 change 500 700 0 0 1
    p1 chr1 lone-cultivated 600 600 - - -
    p1 chr1 wild 700 800 2 0 0
    p2 chr1 both 100 200 2 0 0
    p2 chr1 change 200 700 0 3 1
    p2 chr1 lone-cultivated 400 400 - - -
    p2 chr1 wild 700 800 2 0 0
    p3 chr1 cultivated 100 300 3 0 0
    p3 chr1 change 300 600 0 0 2
    p3 chr1 lone-both 400 400 - - -
    p3 chr1 lone-cultivated 500 500 - - -
    p3 chr1 wild 600 800 3 0 0
    p4 chr1 both 100 300 3 0 0
    p4 chr1 change 300 500 0 0 1
    p4 chr1 lone-cultivated 400 400 - - -
    p4 chr1 wild 500 500 1 0 0
    p4 chr1 change 500 600 0 0 0
    p4 chr1 both 600 800 3 0 0
    """)
  with_tool(() => {
    write_file("map", even_map("chr1", 8, 100))
    expect run_command("segments map -", input: input)
      == CommandResult { stdout: listing.header + lines }
  })
}

test "other single readings, and As at a chromosome's ends, still make segments" with scenarios {
  input = "p1 HHHHA-BBBBB\np2 AAHBBB-AHHH\np3 HHAABBAABHH\n"
  lines = tabbed("""
    p1 chr1 both 100 400 4 0 0
    p1 chr1 change 400 500 0 0 0
    p1 chr1 cultivated 500 500 1 0 0
    p1 chr1 unknown 600 600 0 1 0
    p1 chr2 wild 100 500 5 0 0
    p2 chr1 cultivated 100 200 2 0 0
    p2 chr1 change 200 300 0 0 0
    p2 chr1 both 300 300 1 0 0
    p2 chr1 change 300 400 0 0 0
    p2 chr1 wild 400 600 3 0 0
    p2 chr2 unknown 100 100 0 1 0
    p2 chr2 cultivated 200 200 1 0 0
    p2 chr2 change 200 300 0 0 0
    p2 chr2 both 300 500 3 0 0
    p3 chr1 both 100 200 2 0 0
    p3 chr1 change 200 300 0 0 0
    p3 chr1 cultivated 300 400 2 0 0
    p3 chr1 change 400 500 0 0 0
    p3 chr1 wild 500 600 2 0 0
    p3 chr2 cultivated 100 200 2 0 0
    p3 chr2 change 200 300 0 0 0
    p3 chr2 wild 300 300 1 0 0
    p3 chr2 change 300 400 0 0 0
    p3 chr2 both 400 500 2 0 0
    """)
  with_tool(() => {
    write_file("map", even_map("chr1", 6, 100) + even_map("chr2", 5, 100))
    expect run_command("segments map -", input: input)
      == CommandResult { stdout: listing.header + lines }
  })
}

test "rank says so if no seedling is recommended" with scenarios {
  stderr = "segfind: no seedling is recommended\n"
  with_tool(() => {
    expect run_command("rank map - --target c:30 --top 5", input: "a AAHAAAA")
      == CommandResult { stdout: tabbed(rank_header), stderr }

    write_file("map", even_map("chr1", 8, 100))
    expect run_command("rank map - --target chr1:300", input: "p1 AAAAAHHH\np2 --------\n")
      == CommandResult {
        stdout: tabbed("{rank_header}\n- p1 cultivated - - - - -\n- p2 unclear - - - - -"),
        stderr,
      }
  })
}

// A file of these is long enough to be read in ranges, and to be listed in several pieces.
const many_blank_lines = "{" ".repeat(999)}\n".repeat(70)

test "input with no seedlings is a mistake" with scenarios {
  rows = each("", "\u{feff}") + each("", "\n\n", " \t\r\n ", many_blank_lines)
  (file, input) = each(("rows", ""), ("-", rows[..]))
  stderr = "segfind: {file} lists no seedlings\n"
  with_tool(() => {
    write_file("rows", rows)
    expect run_command("segments map {file}", input: input)
      == CommandResult { exit_code: 1, stdout: listing.header, stderr }
    expect run_command("select map {file} --target c:30", input: input)
      == CommandResult { exit_code: 1, stderr }
    for option in ["", " --top 1"] {
      expect run_command("rank map {file} --target c:30{option}", input: input)
        == CommandResult { exit_code: 1, stderr }
    }
  })
}

test "one seedling is enough, among any number of blank lines" with scenarios {
  (before, after) = (many_blank_lines.repeat(each(0, 1)), many_blank_lines.repeat(each(0, 1)))
  with_tool(() => {
    write_file("rows", "{before}a HHHHHHH\n{after}")
    expect run_command("segments map rows") == CommandResult {
      stdout: listing.header + tabbed("a c both 10 50 5 0 0\na d both 10 20 2 0 0"),
    }

    expect run_command("rank map rows --target c:30")
      == CommandResult { stdout: tabbed("{rank_header}\n1 a recommended 40 40 11 - -") }
  })
}

test "rank prints nothing if a later row is bad" with scenarios {
  with_tool(() => {
    expect run_command("rank map - --target c:30", input: "a HHHHHHH\na AAAAAAA") == CommandResult {
      exit_code: 1,
      stderr: "segfind: -, line 2: there's already a seedling named a\n",
    }
  })
}

test "a bad target or option exits with 2" with scenarios {
  with_tool(() => {
    expect run_command("rank map - --target c:51") == CommandResult {
      exit_code: 2,
      stderr: "segfind: --target has to lie within its chromosome's tested positions\n",
    }

    expect run_command(each("rank map -", "rank map - --target c:30 --top 0")).exit_code == 2
  })
}

test "rank refuses an option that's given twice" with scenarios {
  (options, name) = each(
    ("--target c:30 --target d:10", "--target"),
    ("--target c:30 --target=c:30", "--target"),
    ("--top 1 --target c:30 --top 2", "--top"),
  )
  with_tool(() => {
    ran = run_command("rank map - {options}", input: "a HHHHHHH")
    expect ran.exit_code == 2 and ran.stdout == ""
    expect ran.stderr.contains("{name} was given twice")
  })
}

// Each position after the first is a multiple of 100.
fn map_from_one(chromosome: Str, size: Size) -> Text {
  "{chromosome} 1\n" + even_map(chromosome, size - 1, 100)
}

const two_chromosomes = map_from_one("chr1", 7) + map_from_one("chr2", 5)
const one_chromosome = map_from_one("chr1", 11)
const twelve_positions = even_map("c", 12, 1000)

fn select_header(targets: Size) -> Text {
  columns = List.filled_by(targets, at => " verdict_{at + 1} left_{at + 1} right_{at + 1}")
  tabbed("rank seedling status cultivated_min cultivated_max{columns.join("")}")
}

test "select puts the most cultivated first, and gives everyone's shares" with scenarios {
  rows = """
    none AAAAAAAAAAAA
    short AAHHAAABBBBB
    half AAHHAAAHHHHH
    blank ------------
    long AHHHHAAAAAAA
    ends AAHHAAA-AA--
    strays AHHHHAAA-HAA
    jump AABBAAAAAAAA
    """
  lines = """
    1 long selected 75.10 84.95 recommended 198 199
    2 strays selected 75.10 84.95 recommended 198 199
    3 jump selected 70.10 89.90 recommended 99 99
    4 half selected 65.05 74.95 recommended 99 99
    5 ends selected 55.15 94.95 recommended 99 99
    6 short selected 45.05 54.95 recommended 99 99
    - none lacking 100.00 100.00 cultivated - -
    - blank unclear 0.00 100.00 unclear - -
    """
  expect run_both_ways("select", two_chromosomes, rows, "--target chr1:200-300")
    == CommandResult { stdout: select_header(1) + tabbed(lines) }
}

test "select holds the drag to both limits" with scenarios {
  rows = """
    wide AAHHHHHHHAA
    left AAAAHHHHAAA
    right AAAHHHAAAAA
    far AAAAHHHHHAA
    mid AAAHHHHAAAA
    stray AAAAHHHAHBB
    gap AAA-HHHAAAA
    """
  lines = """
    1 right selected 80.05 89.95 recommended 199 99
    2 left selected 75.05 84.95 recommended 99 299
    - wide too-long 60.05 69.95 recommended 299 399
    - far too-long 70.05 79.95 recommended 99 399
    - mid too-long 75.05 84.95 recommended 199 199
    - stray too-long 55.00 64.90 recommended 99 500
    - gap too-long 75.05 89.95 recommended 199 199
    """
  expect run_both_ways(
    "select",
    one_chromosome,
    rows,
    "--target chr1:400-500 --both-sides 299 --either-side 99",
  ) == CommandResult { stdout: select_header(1) + tabbed(lines) }
}

test "select gives the first status that fits any target" with scenarios {
  rows = """
    p1 HHHHHHHAAAAA
    p2 HHHHHHHAAHAA
    p3 AAHHAAAAAHAA
    p4 AAAAAAA-----
    p5 AAHHAAAAHHHH
    p6 AAHHAAAAHHAA
    p7 AHHHHAAAHHHH
    """
  lines = """
    1 p6 selected 70.15 89.90 recommended 198 99 recommended 149 149
    - p1 lacking 70.00 70.00 cultivated - - recommended 249 350
    - p2 too-long 70.00 70.00 unclear - - recommended 249 350
    - p3 unclear 85.05 94.95 unclear - - recommended 149 149
    - p4 lacking 60.00 100.00 unclear - - cultivated - -
    - p5 too-long 65.10 79.90 recommended 198 200 recommended 149 149
    - p7 too-long 55.15 69.90 recommended 198 200 recommended 248 249
    """
  expect run_both_ways(
    "select",
    two_chromosomes,
    rows,
    "--target chr2:200 --target chr1:250 --both-sides 200",
  ) == CommandResult { stdout: select_header(2) + tabbed(lines) }
}

test "select stops a side short of the next target" with scenarios {
  rows = """
    joined AHHHHHHHHAA
    apart AAHHAAHHHAA
    stray AAHHHAHHHAA
    one AAHHHHHHAHH
    """
  lines = """
    1 apart selected 65.10 84.90 recommended 199 99 recommended 99 199
    2 stray selected 60.05 69.95 recommended 499 99 recommended 99 499
    3 joined selected 55.10 64.95 recommended 499 99 recommended 198 499
    - one unclear 55.00 59.95 unclear - - recommended 99 499
    """
  expect run_both_ways("select", one_chromosome, rows, "--target chr1:700-800 --target chr1:200")
    == CommandResult { stdout: select_header(2) + tabbed(lines) }
}

test "a side that faces a target only meets a limit if that one's far side does" with scenarios {
  rows = """
    p1 HHHHHHHHHHHH
    p2 AAAAAHHHHHHH
    p3 HHHHHHHAAAAA
    p4 AAAHHHHHHAAA
    p5 HHHHHH------
    p6 HHHHHHHAHHHH
    """
  lines = """
    1 p2 selected 68.18 72.73 recommended 999 999 recommended 999 5000
    2 p3 selected 68.18 72.73 recommended 5000 999 recommended 999 999
    - p1 too-long 50.00 50.00 recommended 5000 999 recommended 999 5000
    - p4 too-long 68.18 77.28 recommended 2999 999 recommended 999 2999
    - p5 unclear 22.72 77.28 recommended 5000 999 unclear - -
    - p6 too-long 50.00 50.00 recommended 5000 999 recommended 999 5000
    """
  expect run_both_ways(
    "select",
    twelve_positions,
    rows,
    "--target c:6000 --target c:7000 --either-side 1000",
  ) == CommandResult { stdout: select_header(2) + tabbed(lines) }
}

test "that holds along several targets, in whatever order they're given" with scenarios {
  rows = """
    p1 HHHHHHHHHAAA
    p2 AAAHHHHHHHHH
    p3 AAAHHHHHHAAA
    p4 HHHHHAAHHAAA
    p5 HHHHHAAHHHHH
    """
  lines = """
    1 p3 selected 68.18 77.28 recommended 3999 999 recommended 999 999 recommended 999 3999
    2 p4 selected 63.64 77.27 recommended 1999 999 recommended 3000 999 recommended 999 999
    - p1 too-long 59.09 63.64 recommended 3999 999 recommended 3000 999 recommended 999 3999
    - p2 too-long 59.09 63.64 recommended 3999 3000 recommended 999 999 recommended 999 3999
    - p5 too-long 54.54 63.64 recommended 1999 3000 recommended 3000 999 recommended 999 999
    """
  expect run_both_ways(
    "select",
    twelve_positions,
    rows,
    "--target c:9000 --target c:4000 --target c:5000 --either-side 1000",
  ) == CommandResult { stdout: select_header(3) + tabbed(lines) }
}

test "each limit is followed from target to target by itself" with scenarios {
  rows = """
    p1 AAAAHHHAAAAA
    p2 AAAAHHHHAAAA
    p3 AAAHHHHHAAAA
    p4 HHHHHHHAAAAA
    """
  lines = """
    1 p1 selected 81.82 90.91 recommended 999 1999 recommended 1999 999
    - p2 too-long 77.27 86.37 recommended 999 1999 recommended 1999 1999
    - p3 too-long 72.73 81.82 recommended 1999 1999 recommended 1999 1999
    - p4 too-long 68.18 72.73 recommended 4000 1999 recommended 1999 999
    """
  expect run_both_ways(
    "select",
    twelve_positions,
    rows,
    "--target c:5000 --target c:7000 --both-sides 3000 --either-side 1000",
  ) == CommandResult { stdout: select_header(2) + tabbed(lines) }
}

test "adjacent targets have no drag between them, and are held to the limits" with scenarios {
  rows = "both AAHHHHAA\ntight AAAHHAAA\nopen AAAHHHHH\nhalf AAHH-AAA\nnone AAAAAAHH\n"
  lines = """
    1 tight selected 78.67 92.80 recommended 0 99 recommended 99 0
    - both too-long 64.40 78.54 recommended 0 199 recommended 199 0
    - open too-long 64.33 71.40 recommended 0 300 recommended 99 0
    - half unclear 71.54 92.80 unclear - - recommended 199 0
    - none lacking 85.73 92.80 cultivated - - cultivated - -
    """
  options = "--target c:401-500 --target c:400 --both-sides 199 --either-side 99"
  expect run_both_ways("select", even_map("c", 8, 100), rows, options)
    == CommandResult { stdout: select_header(2) + tabbed(lines) }
}

test "a side that runs out of tested positions meets no limit" with scenarios {
  rows = """
    p1 HHHH
    p2 AHHH
    p3 HHHA
    p4 AHHA
    p5 -HHA
    """
  lines = """
    1 p4 selected 50.02 97.49 recommended 1999 1999
    - p1 too-long 50.00 50.00 recommended 2000 2000
    - p2 too-long 50.01 73.75 recommended 1999 2000
    - p3 too-long 50.01 73.75 recommended 2000 1999
    - p5 too-long 26.26 97.49 recommended 2000 1999
    """
  expect run_both_ways(
    "select",
    "c 3000\nc 4900\nc 5100\nc 7000",
    rows,
    "--target c:5000 --both-sides 3000",
  ) == CommandResult { stdout: select_header(1) + tabbed(lines) }
}

test "a target at a chromosome's end can't meet a limit on that side" with scenarios {
  rows = """
    p1 HHHHHHHHHHHH
    p2 HHAAAAAAAAAA
    """
  lines = """
    - p1 too-long 50.00 50.00 recommended 0 11000
    - p2 too-long 90.90 95.46 recommended 0 1999
    """
  expect run_both_ways("select", twelve_positions, rows, "--target c:1000 --either-side 0")
    == CommandResult {
      stdout: select_header(1) + tabbed(lines),
      stderr: "segfind: no seedling is selected\n",
    }
}

test "it can on its other side" with scenarios {
  rows = """
    p1 HHHHHHHHHHHH
    p2 HHAAAAAAAAAA
    p3 HHHAAAAAAAAA
    """
  lines = """
    1 p2 selected 90.90 95.46 recommended 0 1999
    """
  expect run_both_ways(
    "select",
    twelve_positions,
    rows,
    "--target c:1000 --either-side 2000 --top 5",
  ) == CommandResult { stdout: select_header(1) + tabbed(lines) }
}

test "without limits, a drag needn't be seen to end" with scenarios {
  rows = """
    p1 HHHHHHHHHHHH
    p2 HHAAAAAAAAAA
    """
  lines = """
    1 p2 selected 90.90 95.46 recommended 0 999 recommended 999 999
    2 p1 selected 50.00 50.00 recommended 0 999 recommended 999 10000
    """
  expect run_both_ways("select", twelve_positions, rows, "--target c:1000 --target c:2000")
    == CommandResult { stdout: select_header(2) + tabbed(lines) }
}

test "select says so if no seedling is selected" with scenarios {
  rows = """
    p1 HHHAAAAAAAAA
    p2 AAHAAAAAAAAA
    p3 AAAAHHHBBHHA
    """
  lines = """
    - p1 too-long 85.05 90.00 recommended 199 99
    - p2 unclear 100.00 100.00 unclear - -
    - p3 lacking 55.10 69.95 cultivated - -
    """
  expect run_both_ways("select", two_chromosomes, rows, "--target chr1:200 --either-side 0")
    == CommandResult {
      stdout: select_header(1) + tabbed(lines),
      stderr: "segfind: no seedling is selected\n",
    }
}

test "select goes by the least share before it's rounded" with scenarios {
  map_text = "chr1 1\nchr1 1000\nchr1 2000\nchr1 3000\nchr1 4000\nchr1 4001\nchr1 3000000\nchr2 7"
  rows = """
    a AHHAAHAH
    b AHHAAAAB
    c AHHAAAAA
    d AHHAAAAH
    e AHHAAAHA
    f AAAAAAAA
    """
  lines = """
    1 c selected 99.95 99.99 recommended 998 999
    2 a selected 99.95 99.99 recommended 998 999
    3 d selected 99.95 99.99 recommended 998 999
    4 b selected 99.95 99.99 recommended 998 999
    """
  expect run_both_ways("select", map_text, rows, "--target chr1:1000-2000 --top 4")
    == CommandResult { stdout: select_header(1) + tabbed(lines) }
}

test "only selected seedlings fill the top" with scenarios {
  rows = "none AAAAAAA\nlone AAHAAAA\nlong AHHHAAA\nshort AAHHABB"
  expect run_both_ways("select", map, rows, "--target c:30 --either-side 9 --top 3")
    == CommandResult {
      stdout: select_header(1) + tabbed("1 short selected 50.96 68.27 recommended 9 19"),
    }

  expect run_both_ways("select", map, rows, "--target c:30 --either-side 8 --top 3")
    == CommandResult { stdout: select_header(1), stderr: "segfind: no seedling is selected\n" }
}

test "select prints nothing if a later row is bad, even one that couldn't be selected"
    with scenarios {
  option = each("", " --top 1")
  with_tool(() => {
    expect run_command("select map - --target c:30{option}", input: "a HHHHHHH\nb AAAAAA?\n")
      == CommandResult { exit_code: 1, stderr: "segfind: -, line 2: letter 7 isn't A, B, H or -\n" }
  })
}

test "select refuses targets that overlap" with scenarios {
  options = "--target chr1:300-400 --target chr2:300 --target chr1:100-300"
  expect run_both_ways("select", two_chromosomes, "p1 AAAAAAAHHHHH", options)
    == CommandResult { exit_code: 2, stderr: "segfind: two targets overlap\n" }
}

test "select refuses a target that ends past the tested positions" with scenarios {
  expect run_both_ways(
    "select",
    eight_positions,
    "p1 AAHHAAHH\n",
    "--target c:300 --target d:100-111",
  )
    == CommandResult {
      exit_code: 2,
      stderr: "segfind: --target has to lie within its chromosome's tested positions\n",
    }
}

test "select refuses a wrong or repeated option" with scenarios {
  (options, complaint) = each(
    ("", "--target"),
    ("--target c:30 --target d:21", "has to lie within"),
    ("--target c:30 --top 0", "--top"),
    ("--target c:30 --top 1 --top 2", "--top was given twice"),
    ("--target c:30 --both-sides -1", "--both-sides"),
    ("--target c:30 --either-side 1.5", "--either-side"),
    ("--target c:30 --both-sides 5 --both-sides 5", "--both-sides was given twice"),
    ("--either-side 5 --target c:30 --either-side 6", "--either-side was given twice"),
  )
  ran = run_both_ways("select", map, "a HHHHHHH", options)
  expect ran.exit_code == 2 and ran.stdout == "" and ran.stderr.contains(complaint)
}

// Spaces at the ends of its lines make a file take several reads.
fn padded(lines: Str, width: Size) -> Text {
  lines.lines().map(line => line.pad_end(width) + "\n").join("")
}

// Puts a new file in the old one's place, as an editor or rsync does.
fn replace_file(path: Path, text: Str) {
  main_host().run_function(() => io.save(path, text, durable: false))
}

const most_file_operations = 20

test "a file that's replaced by a longer one isn't ranked in part" with scenarios {
  operation = each(1..=most_file_operations)
  with_tool(() => {
    write_file("rows", padded("a HHHHHAA\nb HHHHHAA", 20_000))
    (ran, _) = sim.pause_at_file_operation(
      operation,
      1m,
      () => run_command("rank map rows --target c:30 --top 1"),
      _ => replace_file("rows", padded("c HHHHHAA\nd HHHHHAA\nbest AAHHAAA", 20_000)),
    )

    expect ran.stdout.contains("1\ta\t") or ran.stdout.contains("1\tbest\t")
  })
}

// Each file has an old version, and new ones that are shorter, as long and longer. A mix of two, or
// a part of one, would give a table that neither does.
fn versions_of(path: Str) -> (Str, Str) {
  if path == "map" {
    return (
      "c 10\nc 20\nc 30\nc 40",
      each("c 5\nc 25\nc 45", "c 5\nc 25\nc 35\nc 45", "c 5\nc 25\nc 35\nc 45\nc 55"),
    )
  }

  ("a HHHH\nb AHHA", each("c AHHH", "c AHHH\nd HHHA", "c AHHH\nd HHHA\ne AAHH"))
}

test "a file that changes is read as it was or as it is, or else refused" with scenarios {
  path = each("map", "rows")
  (before, after) = versions_of(path)
  width = each(3000, 20_000)
  is_in_place = each(false, true)
  command =
    each("segments map rows", "rank map rows --target c:30", "select map rows --target c:30")
  with_tool(() => {
    write_file("map", "c 10\nc 20\nc 30\nc 40")
    write_file("rows", "a HHHH\nb AHHA")
    answers = [before, after].map(text => {
      write_file(path, text)
      run_command(command)
    })

    runs = runs_with_change(command, path, padded(before, width), () => {
      if is_in_place {
        write_file(path, padded(after, width))
      } else {
        replace_file("./{path}", padded(after, width))
      }
    })

    for ran in runs {
      if is_in_place and ran.exit_code == 2 {
        expect ran.stderr == changed(path).stderr
        expect ran.stdout == "" or command.starts_with("segments")
      } else {
        expect ran == answers[0] or ran == answers[1]
      }
    }
  })
}

// Runs the command once for each of its file operations, and calls `change` just before that one.
// The file at `path` starts as `before` each time.
fn runs_with_change(
  command: Str,
  path: Str,
  before: [u8],
  change: concurrent fn(),
) -> List<CommandResult> {
  var runs = List<CommandResult>()
  for operation in 1..=most_file_operations {
    write_file(path, before)
    (ran, pause) =
      sim.pause_at_file_operation(operation, 1m, () => run_command(command), _ => change())
    if pause is none { return runs }
    runs.push(ran)
  }

  panic("some file operations were left out")
}

// Returns how the runs end when the file is rewritten, in order and without repeats. A listing
// that's refused is left out.
fn endings(command: Str, path: Str, before: [u8], after: [u8]) -> List<CommandResult> {
  var runs = runs_with_change(command, path, before, () => write_file(path, after))
  for edit ran in runs {
    if ran.exit_code == 2 and command.starts_with("segments") { ran.stdout = "" }
  }

  runs.dedup()
  runs
}

fn changed(path: Str) -> CommandResult {
  CommandResult { exit_code: 2, stderr: "segfind: \"{path}\": it has changed since it was read\n" }
}

test "a file that's still being written, or is cut short, is only said to have changed"
    with scenarios {
  rows = padded("p31 HHHHHAA\np316 HHHHHAA", each(20, 20_000))
  (path, before, after) = each(
    ("rows", rows + "p316", rows + "p3160 HHHHHAA\n"),
    ("map", map[..map.size - 2], map[..]),
    ("rows", rows[..], "p31 HHHHHAA\n"),
  )
  command = "rank map rows --target c:30"
  with_tool(() => {
    write_file("rows", rows)
    found = endings(command, path, before, after)
    write_file(path, after)
    expect found == [run_command(command), changed(path)]
  })
}

// Changes one byte, or cuts the text off there.
fn damaged(text: Str, at: u8, new_byte: u8?) -> List<u8> {
  var bytes = copy text.bytes
  index = Int(at) % bytes.size
  if new_byte is some(byte) { bytes[index] = byte } else { bytes.truncate(index) }
  bytes
}

// Either version may have any mistake, or none.
test "a change during a read is all that's reported, whatever the file held" (
  in_map: Bool,
  is_large: Bool,
  first: (u8, u8?),
  second: (u8, u8?),
) with scenarios {
  rows = "a AHHH-AA\nb HAHHBB-\n"
  (path, text) = if in_map { ("map", map[..]) } else { ("rows", rows[..]) }
  padding = many_blank_lines.repeat(Int(is_large))
  before = concat([padding, damaged(text, first.0, first.1)])
  after = concat([damaged(text, second.0, second.1), padding.repeat(Sim.below(3))])
  command = sim.one_of([
    "segments map rows",
    "rank map rows --target c:10",
    "select map rows --target c:10",
  ])
  with_tool(() => {
    write_file("rows", rows)
    answers = [before, after].map(version => {
      write_file(path, version)
      run_command(command)
    })

    // A good map is done with before the rows are read, so a later change doesn't matter.
    is_map_good = in_map and not answers[0].stderr.starts_with("segfind: map")
    found = endings(command, path, before, after)
    expect found == [answers[1], changed(path)]
      or (is_map_good and found == [answers[1], changed(path), answers[0]])
  })
}

test "damaged input is read or refused, and never crashes the program" (
  in_map: Bool,
  at: u8,
  new_byte: u8?,
  ranks: Bool,
) with scenarios {
  rows = "a AHHH-AA\nb HAHHBB-\n"
  with_tool(() => {
    write_file("rows", rows)
    if in_map {
      write_file("map", damaged(map, at, new_byte))
    } else {
      write_file("rows", damaged(rows, at, new_byte))
    }

    ran = run_command(if ranks { "rank map rows --target c:30" } else { "segments map rows" })
    expect ran.exit_code == 0 or (ran.exit_code <= 2 and ran.stderr.starts_with("segfind: "))
  })
}

test "segments prints what the plain version does" (count: u8) with scenarios {
  cross = crosses.any_cross(count % 16)
  found = plain.read(cross.genome, cross.rows)
  with_tool(() => {
    write_file("map", cross.map)
    write_file("rows", cross.rows)
    expect run_command("segments map rows") == CommandResult {
      exit_code: if found.complaint("rows") is none { 0 } else { 1 },
      stdout: listing.header + plain.listing(cross.genome, found.seedlings),
      stderr: found.complaint("rows") else "",
    }
  })
}

test "so does segments with a region" (count: u8) with scenarios {
  cross = crosses.any_cross(count % 16)
  found = plain.read(cross.genome, cross.rows)
  text = crosses.any_region(cross.genome)
  lines = plain.listing(cross.genome, found.seedlings, region.parse(cross.genome, text))
  with_tool(() => {
    write_file("map", cross.map)
    write_file("rows", cross.rows)
    expect run_command("segments map rows --region {text}") == CommandResult {
      exit_code: if found.complaint("rows") is none { 0 } else { 1 },
      stdout: listing.header + lines,
      stderr: found.complaint("rows") else "",
    }
  })
}

test "rank prints what the plain version does" (count: u8, few: u8?) with scenarios {
  cross = crosses.any_cross(count % 32)
  found = plain.read(cross.genome, cross.rows)
  top = few.map(number => 1 + Int(number) % 4)
  option = top.map(number => " --top {number}") else ""
  with_tool(() => {
    write_file("map", cross.map)
    write_file("rows", cross.rows)
    ran = run_command("rank map rows --target {cross.target}{option}")
    if found.complaint("rows") is some(stderr) {
      expect ran == CommandResult { exit_code: 1, stderr }
    } else {
      place = target.parse(cross.genome, cross.target)
      lines = plain.ranking(cross.genome, found.seedlings, place, top)
      expect ran == CommandResult {
        stdout: tabbed(rank_header) + lines,
        stderr: if lines.starts_with("1\t") { "" } else { "segfind: no seedling is recommended\n" },
      }
    }
  })
}

test "select prints what the plain version does" (count: u8) with scenarios {
  cross = crosses.any_cross(count % 32)
  found = plain.read(cross.genome, cross.rows)
  wanted = crosses.any_wishes(cross.genome)
  with_tool(() => {
    write_file("map", cross.map)
    write_file("rows", cross.rows)
    ran = run_command("select map rows {wanted.options()}")
    if found.complaint("rows") is some(stderr) {
      expect ran == CommandResult { exit_code: 1, stderr }
    } else {
      lines = plain.selection(cross.genome, found.seedlings, wanted)
      expect ran == CommandResult {
        stdout: select_header(wanted.targets.size) + lines,
        stderr: if lines.starts_with("1\t") { "" } else { "segfind: no seedling is selected\n" },
      }
    }
  })
}
