// Runs the real main on a simulated machine, for the tests in end_to_end/.
import server/scenarios { CommandResult, run_command, write_file }
import ./crosses
import ./plain
import ./samples { even_map }

pub const map = "c 10\nc 20\nc 30\nc 40\nc 50\nd 10\nd 20\n"
pub const eight_positions = even_map("c", 6, 100) + "d 10\nd 110\n"

// A file of these is long enough to be read in ranges, and to be listed in several pieces.
pub const many_blank_lines = "{" ".repeat(999)}\n".repeat(70)

pub const rank_header =
  "rank seedling verdict drag_max drag_min elsewhere_max left_change right_change"

pub fn select_header(targets: Size) -> Text {
  columns = List.filled_by(targets, at => " verdict_{at + 1} left_{at + 1} right_{at + 1}")
  tabbed("rank seedling status cultivated_min cultivated_max{columns.join("")}")
}

// Tables are written here with spaces, and printed with tabs.
pub fn tabbed(lines: Str) -> Text { lines.replace(" ", "\t") + "\n" }

pub fn with_tool(scene: fn()) {
  scenarios.run(main, autostart: false, files: [("map", map)], scene)
}

// Runs a command on a file and on standard input, which have to agree apart from the file's name.
pub fn run_both_ways(command: Str, map_text: Str, rows: Str, options: Str) -> CommandResult {
  var ran = CommandResult {}
  with_tool(() => {
    write_file("map", map_text)
    write_file("rows", rows)
    ran = run_command("{command} map rows {options}")
    expect run_command("{command} map - {options}", input: rows)
      == CommandResult { ..ran, stderr: ran.stderr.replace("segfind: rows", "segfind: -") }
  })

  ran
}

// Changes one byte, or cuts the text off there.
pub fn damaged(text: Str, at: u8, new_byte: u8?) -> List<u8> {
  var bytes = copy text.bytes
  index = Int(at) % bytes.size
  if new_byte is some(byte) { bytes[index] = byte } else { bytes.truncate(index) }
  bytes
}

test "segments reads a file or standard input, with any line ending" with scenarios {
  rows = each("a AAAHHAA\nb -------\n", "a AAAHHAA\r\n\r\nb -------")
  stdout = tabbed("""
    seedling chromosome kind from to agreeing unknown lone
    a c cultivated 10 30 3 0 0
    a c change 30 40 0 0 0
    a c both 40 50 2 0 0
    a d cultivated 10 20 2 0 0
    b c unknown 10 50 0 5 0
    b d unknown 10 20 0 2 0
    """)
  with_tool(() => {
    write_file("rows", rows)
    expect run_command("segments map rows") == CommandResult { stdout }
    expect run_command("segments map -", input: rows) == CommandResult { stdout }
  })
}

const small_map = even_map("chr1", 10, 1000) + even_map("chr2", 4, 1000)

test "a region cuts the segments at its ends, and leaves out the other lines" with scenarios {
  rows = "p1 AAAHHHHAAAAAHH\np2 HHHH-AAAAAAAAA\np3 AAAAAAAAAAHHHH\n"
  lines = """
    p1 chr1 cultivated 1500 3000 2 0 0
    p1 chr1 change 3000 4000 0 0 0
    p1 chr1 both 4000 7000 4 0 0
    p1 chr1 change 7000 8000 0 0 0
    p1 chr1 cultivated 8000 8500 1 0 0
    p2 chr1 both 1500 4000 3 0 0
    p2 chr1 change 4000 6000 0 1 0
    p2 chr1 cultivated 6000 8500 3 0 0
    p3 chr1 cultivated 1500 8500 7 0 0
    """
  expect run_both_ways("segments", small_map, rows, "--region chr1:1500-8500")
    == CommandResult { stdout: listing.header + tabbed(lines) }
}

test "a letter at a region's end is still lone" with scenarios {
  rows = "p1 AHAA-AHAAAAHAA\np2 HH-HHHH-HHAAAA\n"
  lines = """
    p1 chr1 cultivated 2000 6000 3 1 1
    p1 chr1 lone-both 2000 2000 - - -
    p2 chr1 both 2000 6000 4 1 0
    """
  expect run_both_ways("segments", small_map, rows, "--region chr1:2000-6000")
    == CommandResult { stdout: listing.header + tabbed(lines) }
}

test "a region may be one position" with scenarios {
  rows = "p1 AAAHAAAAAAAAAA\np2 BBBBBBBBAAAAAA\np3 HHH-HHHHHHAAAA\n"
  lines = """
    p1 chr1 cultivated 4000 4000 0 0 1
    p1 chr1 lone-both 4000 4000 - - -
    p2 chr1 wild 4000 4000 1 0 0
    p3 chr1 both 4000 4000 0 1 0
    """
  expect run_both_ways("segments", small_map, rows, "--region chr1:4000")
    == CommandResult { stdout: listing.header + tabbed(lines) }
}

test "a region may reach past its chromosome's tested positions" with scenarios {
  rows = "p1 AAAAAAAAAAAAHH\np2 HHHHHHHHHH----\np3 AAAAAHHHHH-BB-\n"
  lines = """
    p1 chr2 cultivated 1000 2000 2 0 0
    p1 chr2 change 2000 3000 0 0 0
    p1 chr2 both 3000 4000 2 0 0
    p2 chr2 unknown 1000 4000 0 4 0
    p3 chr2 unknown 1000 1000 0 1 0
    p3 chr2 wild 2000 3000 2 0 0
    p3 chr2 unknown 4000 4000 0 1 0
    """
  expect run_both_ways("segments", small_map, rows, "--region chr2:0-99999")
    == CommandResult { stdout: listing.header + tabbed(lines) }
}

test "a region may have no tested position" with scenarios {
  rows = "p1 ---HHHHHHHAAAA\np2 --HHHHHHHHAAAA\np3 AAAAAHHHHHAAAA\n"
  lines = """
    p1 chr1 unknown 2200 2800 0 0 0
    p3 chr1 cultivated 2200 2800 0 0 0
    """
  expect run_both_ways("segments", small_map, rows, "--region chr1:2200-2800")
    == CommandResult { stdout: listing.header + tabbed(lines) }
}

test "a region never cuts a change" with scenarios {
  lines = """
    p1 c change 2000 11000 0 6 2
    p1 c lone-cultivated 4000 4000 - - -
    """
  with_tool(() => {
    write_file("map", even_map("c", 12, 1000))
    expect run_command("segments map - --region c:3500-5000", input: "p1 AAHA------BB\n")
      == CommandResult { stdout: listing.header + tabbed(lines) }
  })
}

test "a region cuts lines that have long names and huge positions" with scenarios {
  (chromosome, base) = ("scaffold:with_a_rather_long_name_7", 9_000_000_000_000_000_000)
  name = "plate-12-well-A07-of-the-second-backcross"
  lines = """
    {name} {chromosome} cultivated {base + 250} {base + 600} 2 1 1
    {name} {chromosome} lone-both {base + 300} {base + 300} - - -
    {name} {chromosome} change {base + 600} {base + 700} 0 0 0
    s {chromosome} both {base + 250} {base + 650} 4 0 0
    """
  with_tool(() => {
    write_file("map", List.filled_by(8, at => "{chromosome} {base + 100 * (at + 1)}\n").join(""))
    write_file("rows", "{name} AAHA-ABB\ns HHHHHHH-\n")
    expect run_command("segments map rows --region {chromosome}:{base + 250}-{base + 650}")
      == CommandResult { stdout: listing.header + tabbed(lines) }
  })
}

test "a region with no lines isn't a mistake, but input with no seedlings is" with scenarios {
  expect run_both_ways("segments", small_map, "p1 AAAHHHHAAAAAHH\n", "--region chr2:5000-6000")
    == CommandResult { stdout: listing.header }
  expect run_both_ways("segments", small_map, "", "--region chr2:5000-6000") == CommandResult {
    exit_code: 1,
    stdout: listing.header,
    stderr: "segfind: rows lists no seedlings\n",
  }
}

test "a bad letter outside the region still ends the listing" with scenarios {
  expect run_both_ways(
    "segments",
    small_map,
    "p1 AAAHHHHAAAAAHH\np2 AAAAAAAAAAAANA\n",
    "--region chr1:4500-6500",
  )
    == CommandResult {
      exit_code: 1,
      stdout: listing.header + tabbed("p1 chr1 both 4500 6500 2 0 0"),
      stderr: "segfind: rows, line 2: letter 13 isn't A, B, H or -\n",
    }
}

test "a wrong or repeated region exits with 2, and lists nothing" with scenarios {
  (options, complaint) = each(
    ("--region chr3:1000-2000", "--region names a chromosome that isn't in the map"),
    ("--region chr1:2000-1000", "--region ends before it starts"),
    ("--region chr1", "--region has to be CHROMOSOME:POSITION or CHROMOSOME:FROM-TO"),
    ("--region=", "--region"),
    ("--region", "--region"),
    ("--region chr1:1000 --region chr1:1000", "--region was given twice"),
  )
  ran = run_both_ways("segments", small_map, "p1 AAAHHHHAAAAAHH\n", options)
  expect ran.exit_code == 2 and ran.stdout == "" and ran.stderr.contains(complaint)
}

test "rank and select take no region" with scenarios {
  command = each("rank", "select")
  with_tool(() => {
    ran = run_command("{command} map - --target c:30 --region c:30", input: "a HHHHHHH")
    expect ran.exit_code == 2 and ran.stdout == "" and ran.stderr.contains("--region")
  })
}

test "rank puts the best first, and gives the others' verdicts" with scenarios {
  input = "lone AAHAAAA\nlong HHHHAAA\nnone AAAAAHH\nbest AAHHA-A\n"
  best = "{rank_header}\n1 best recommended 28 10 10 20-30 40-50"
  rest = """
    2 long recommended 39 30 0 - 40-50
    - lone unclear - - - - -
    - none cultivated - - - - -
    """
  with_tool(() => {
    expect run_command("rank map - --target c:30", input: input)
      == CommandResult { stdout: tabbed(best) + tabbed(rest) }
    expect run_command("rank map - --target c:30 --top 1", input: input)
      == CommandResult { stdout: tabbed(best) }
  })
}

test "a top with room to spare has only the recommended, with ties in order" with scenarios {
  input = "z AHHHAAAA\ngone AAAAAAHH\ny AAHHAA--\nx AABHAAAH\nw AAHHAAHH\n"
  lines = tabbed("""
    1 x recommended 198 0 100 200-300 400-500
    2 y recommended 198 0 101 200-300 400-500
    3 w recommended 198 0 101 200-300 400-500
    4 z recommended 298 100 0 100-200 400-500
    """)
  with_tool(() => {
    write_file("map", eight_positions)
    expect run_command("rank map - --top 9 --target c:300-400", input: input)
      == CommandResult { stdout: tabbed(rank_header) + lines }
  })
}

test "a stray A doesn't end the drag, but two in a row do" with scenarios {
  input = "noisy BBBAHHHHABBB\nclean AAHHHHHHHHAA\ngappy AAH------HAA\npairs BBAAHHHHAABB\n"
  lines = tabbed("""
    1 pairs recommended 4998 3000 4000 4000-5000 8000-9000
    2 clean recommended 8998 7000 0 2000-3000 10000-11000
    3 gappy recommended 8998 7000 0 2000-3000 10000-11000
    4 noisy recommended 11000 11000 0 - -
    """)
  with_tool(() => {
    write_file("map", even_map("chr1", 12, 1000))
    expect run_command("rank map - --target chr1:6500", input: input)
      == CommandResult { stdout: tabbed(rank_header) + lines }
  })
}

test "a stray A doesn't get a plant into the top" with scenarios {
  input = "noisy AAHABBBAHHAA\nshort AAAAHHHHAAAA\nlong AAAHHHHHHAAA\n"
  lines = tabbed("""
    1 short recommended 4498 2500 0 4000-5000 8000-9000
    2 long recommended 6498 4500 0 3000-4000 9000-10000
    """)
  with_tool(() => {
    write_file("map", even_map("chr1", 12, 1000))
    expect run_command("rank map - --target chr1:6000-6500 --top 2", input: input)
      == CommandResult { stdout: tabbed(rank_header) + lines }
  })
}

test "a stray A is ignored elsewhere too, but at the target it stops a recommendation"
    with scenarios {
  input = "p1 HHABBBAAAAA\np2 AHHHAAHHABB\np3 AHHHAAHAABB\np4 AHHHABAAAAA\n"
  lines = tabbed("""
    1 p3 recommended 398 200 300 100-200 400-500
    2 p2 recommended 398 200 401 100-200 400-500
    3 p4 recommended 499 400 0 100-200 -
    - p1 unclear - - - - -
    """)
  with_tool(() => {
    write_file("map", even_map("chr1", 6, 100) + even_map("chr2", 5, 100))
    expect run_command("rank map - --target chr1:300", input: input)
      == CommandResult { stdout: tabbed(rank_header) + lines }
  })
}

test "a stray A is flagged, and counted in the change that holds it" with scenarios {
  input = "p1 BBAHHABB\np2 HH-A--BB\np3 AAAHABBB\np4 HHHABHHH\n"
  lines = tabbed("""
    p1 chr1 wild 100 200 2 0 0
    p1 chr1 change 200 400 0 0 1
    p1 chr1 lone-cultivated 300 300 - - -
    p1 chr1 both 400 500 2 0 0
    p1 chr1 change 500 700 0 0 1
    p1 chr1 lone-cultivated 600 600 - - -
    p1 chr1 wild 700 800 2 0 0
    p2 chr1 both 100 200 2 0 0
    p2 chr1 change 200 700 0 3 1
    p2 chr1 lone-cultivated 400 400 - - -
    p2 chr1 wild 700 800 2 0 0
    p3 chr1 cultivated 100 300 3 0 0
    p3 chr1 change 300 600 0 0 2
    p3 chr1 lone-both 400 400 - - -
    p3 chr1 lone-cultivated 500 500 - - -
    p3 chr1 wild 600 800 3 0 0
    p4 chr1 both 100 300 3 0 0
    p4 chr1 change 300 500 0 0 1
    p4 chr1 lone-cultivated 400 400 - - -
    p4 chr1 wild 500 500 1 0 0
    p4 chr1 change 500 600 0 0 0
    p4 chr1 both 600 800 3 0 0
    """)
  with_tool(() => {
    write_file("map", even_map("chr1", 8, 100))
    expect run_command("segments map -", input: input)
      == CommandResult { stdout: listing.header + lines }
  })
}

test "other single readings, and As at a chromosome's ends, still make segments" with scenarios {
  input = "p1 HHHHA-BBBBB\np2 AAHBBB-AHHH\np3 HHAABBAABHH\n"
  lines = tabbed("""
    p1 chr1 both 100 400 4 0 0
    p1 chr1 change 400 500 0 0 0
    p1 chr1 cultivated 500 500 1 0 0
    p1 chr1 unknown 600 600 0 1 0
    p1 chr2 wild 100 500 5 0 0
    p2 chr1 cultivated 100 200 2 0 0
    p2 chr1 change 200 300 0 0 0
    p2 chr1 both 300 300 1 0 0
    p2 chr1 change 300 400 0 0 0
    p2 chr1 wild 400 600 3 0 0
    p2 chr2 unknown 100 100 0 1 0
    p2 chr2 cultivated 200 200 1 0 0
    p2 chr2 change 200 300 0 0 0
    p2 chr2 both 300 500 3 0 0
    p3 chr1 both 100 200 2 0 0
    p3 chr1 change 200 300 0 0 0
    p3 chr1 cultivated 300 400 2 0 0
    p3 chr1 change 400 500 0 0 0
    p3 chr1 wild 500 600 2 0 0
    p3 chr2 cultivated 100 200 2 0 0
    p3 chr2 change 200 300 0 0 0
    p3 chr2 wild 300 300 1 0 0
    p3 chr2 change 300 400 0 0 0
    p3 chr2 both 400 500 2 0 0
    """)
  with_tool(() => {
    write_file("map", even_map("chr1", 6, 100) + even_map("chr2", 5, 100))
    expect run_command("segments map -", input: input)
      == CommandResult { stdout: listing.header + lines }
  })
}

test "rank says so if no seedling is recommended" with scenarios {
  stderr = "segfind: no seedling is recommended\n"
  with_tool(() => {
    expect run_command("rank map - --target c:30 --top 5", input: "a AAHAAAA")
      == CommandResult { stdout: tabbed(rank_header), stderr }

    write_file("map", even_map("chr1", 8, 100))
    expect run_command("rank map - --target chr1:300", input: "p1 AAAAAHHH\np2 --------\n")
      == CommandResult {
        stdout: tabbed("{rank_header}\n- p1 cultivated - - - - -\n- p2 unclear - - - - -"),
        stderr,
      }
  })
}

test "a bad target or option exits with 2" with scenarios {
  with_tool(() => {
    expect run_command("rank map - --target c:51") == CommandResult {
      exit_code: 2,
      stderr: "segfind: --target has to lie within its chromosome's tested positions\n",
    }

    expect run_command(each("rank map -", "rank map - --target c:30 --top 0")).exit_code == 2
  })
}

test "rank refuses an option that's given twice" with scenarios {
  (options, name) = each(
    ("--target c:30 --target d:10", "--target"),
    ("--target c:30 --target=c:30", "--target"),
    ("--top 1 --target c:30 --top 2", "--top"),
  )
  with_tool(() => {
    ran = run_command("rank map - {options}", input: "a HHHHHHH")
    expect ran.exit_code == 2 and ran.stdout == ""
    expect ran.stderr.contains("{name} was given twice")
  })
}

// Each position after the first is a multiple of 100.
fn map_from_one(chromosome: Str, size: Size) -> Text {
  "{chromosome} 1\n" + even_map(chromosome, size - 1, 100)
}

const two_chromosomes = map_from_one("chr1", 7) + map_from_one("chr2", 5)
const one_chromosome = map_from_one("chr1", 11)
const twelve_positions = even_map("c", 12, 1000)

test "select puts the most cultivated first, and gives everyone's shares" with scenarios {
  rows = """
    none AAAAAAAAAAAA
    short AAHHAAABBBBB
    half AAHHAAAHHHHH
    blank ------------
    long AHHHHAAAAAAA
    ends AAHHAAA-AA--
    strays AHHHHAAA-HAA
    jump AABBAAAAAAAA
    """
  lines = """
    1 long selected 75.10 84.95 recommended 198 199
    2 strays selected 75.10 84.95 recommended 198 199
    3 jump selected 70.10 89.90 recommended 99 99
    4 half selected 65.05 74.95 recommended 99 99
    5 ends selected 55.15 94.95 recommended 99 99
    6 short selected 45.05 54.95 recommended 99 99
    - none lacking 100.00 100.00 cultivated - -
    - blank unclear 0.00 100.00 unclear - -
    """
  expect run_both_ways("select", two_chromosomes, rows, "--target chr1:200-300")
    == CommandResult { stdout: select_header(1) + tabbed(lines) }
}

test "select holds the drag to both limits" with scenarios {
  rows = """
    wide AAHHHHHHHAA
    left AAAAHHHHAAA
    right AAAHHHAAAAA
    far AAAAHHHHHAA
    mid AAAHHHHAAAA
    stray AAAAHHHAHBB
    gap AAA-HHHAAAA
    """
  lines = """
    1 right selected 80.05 89.95 recommended 199 99
    2 left selected 75.05 84.95 recommended 99 299
    - wide too-long 60.05 69.95 recommended 299 399
    - far too-long 70.05 79.95 recommended 99 399
    - mid too-long 75.05 84.95 recommended 199 199
    - stray too-long 55.00 64.90 recommended 99 500
    - gap too-long 75.05 89.95 recommended 199 199
    """
  expect run_both_ways(
    "select",
    one_chromosome,
    rows,
    "--target chr1:400-500 --both-sides 299 --either-side 99",
  ) == CommandResult { stdout: select_header(1) + tabbed(lines) }
}

test "select gives the first status that fits any target" with scenarios {
  rows = """
    p1 HHHHHHHAAAAA
    p2 HHHHHHHAAHAA
    p3 AAHHAAAAAHAA
    p4 AAAAAAA-----
    p5 AAHHAAAAHHHH
    p6 AAHHAAAAHHAA
    p7 AHHHHAAAHHHH
    """
  lines = """
    1 p6 selected 70.15 89.90 recommended 198 99 recommended 149 149
    - p1 lacking 70.00 70.00 cultivated - - recommended 249 350
    - p2 too-long 70.00 70.00 unclear - - recommended 249 350
    - p3 unclear 85.05 94.95 unclear - - recommended 149 149
    - p4 lacking 60.00 100.00 unclear - - cultivated - -
    - p5 too-long 65.10 79.90 recommended 198 200 recommended 149 149
    - p7 too-long 55.15 69.90 recommended 198 200 recommended 248 249
    """
  expect run_both_ways(
    "select",
    two_chromosomes,
    rows,
    "--target chr2:200 --target chr1:250 --both-sides 200",
  ) == CommandResult { stdout: select_header(2) + tabbed(lines) }
}

test "select stops a side short of the next target" with scenarios {
  rows = """
    joined AHHHHHHHHAA
    apart AAHHAAHHHAA
    stray AAHHHAHHHAA
    one AAHHHHHHAHH
    """
  lines = """
    1 apart selected 65.10 84.90 recommended 199 99 recommended 99 199
    2 stray selected 60.05 69.95 recommended 499 99 recommended 99 499
    3 joined selected 55.10 64.95 recommended 499 99 recommended 198 499
    - one unclear 55.00 59.95 unclear - - recommended 99 499
    """
  expect run_both_ways("select", one_chromosome, rows, "--target chr1:700-800 --target chr1:200")
    == CommandResult { stdout: select_header(2) + tabbed(lines) }
}

test "a side that faces a target only meets a limit if that one's far side does" with scenarios {
  rows = """
    p1 HHHHHHHHHHHH
    p2 AAAAAHHHHHHH
    p3 HHHHHHHAAAAA
    p4 AAAHHHHHHAAA
    p5 HHHHHH------
    p6 HHHHHHHAHHHH
    """
  lines = """
    1 p2 selected 68.18 72.73 recommended 999 999 recommended 999 5000
    2 p3 selected 68.18 72.73 recommended 5000 999 recommended 999 999
    - p1 too-long 50.00 50.00 recommended 5000 999 recommended 999 5000
    - p4 too-long 68.18 77.28 recommended 2999 999 recommended 999 2999
    - p5 unclear 22.72 77.28 recommended 5000 999 unclear - -
    - p6 too-long 50.00 50.00 recommended 5000 999 recommended 999 5000
    """
  expect run_both_ways(
    "select",
    twelve_positions,
    rows,
    "--target c:6000 --target c:7000 --either-side 1000",
  ) == CommandResult { stdout: select_header(2) + tabbed(lines) }
}

test "that holds along several targets, in whatever order they're given" with scenarios {
  rows = """
    p1 HHHHHHHHHAAA
    p2 AAAHHHHHHHHH
    p3 AAAHHHHHHAAA
    p4 HHHHHAAHHAAA
    p5 HHHHHAAHHHHH
    """
  lines = """
    1 p3 selected 68.18 77.28 recommended 3999 999 recommended 999 999 recommended 999 3999
    2 p4 selected 63.64 77.27 recommended 1999 999 recommended 3000 999 recommended 999 999
    - p1 too-long 59.09 63.64 recommended 3999 999 recommended 3000 999 recommended 999 3999
    - p2 too-long 59.09 63.64 recommended 3999 3000 recommended 999 999 recommended 999 3999
    - p5 too-long 54.54 63.64 recommended 1999 3000 recommended 3000 999 recommended 999 999
    """
  expect run_both_ways(
    "select",
    twelve_positions,
    rows,
    "--target c:9000 --target c:4000 --target c:5000 --either-side 1000",
  ) == CommandResult { stdout: select_header(3) + tabbed(lines) }
}

test "each limit is followed from target to target by itself" with scenarios {
  rows = """
    p1 AAAAHHHAAAAA
    p2 AAAAHHHHAAAA
    p3 AAAHHHHHAAAA
    p4 HHHHHHHAAAAA
    """
  lines = """
    1 p1 selected 81.82 90.91 recommended 999 1999 recommended 1999 999
    - p2 too-long 77.27 86.37 recommended 999 1999 recommended 1999 1999
    - p3 too-long 72.73 81.82 recommended 1999 1999 recommended 1999 1999
    - p4 too-long 68.18 72.73 recommended 4000 1999 recommended 1999 999
    """
  expect run_both_ways(
    "select",
    twelve_positions,
    rows,
    "--target c:5000 --target c:7000 --both-sides 3000 --either-side 1000",
  ) == CommandResult { stdout: select_header(2) + tabbed(lines) }
}

test "adjacent targets have no drag between them, and are held to the limits" with scenarios {
  rows = "both AAHHHHAA\ntight AAAHHAAA\nopen AAAHHHHH\nhalf AAHH-AAA\nnone AAAAAAHH\n"
  lines = """
    1 tight selected 78.67 92.80 recommended 0 99 recommended 99 0
    - both too-long 64.40 78.54 recommended 0 199 recommended 199 0
    - open too-long 64.33 71.40 recommended 0 300 recommended 99 0
    - half unclear 71.54 92.80 unclear - - recommended 199 0
    - none lacking 85.73 92.80 cultivated - - cultivated - -
    """
  options = "--target c:401-500 --target c:400 --both-sides 199 --either-side 99"
  expect run_both_ways("select", even_map("c", 8, 100), rows, options)
    == CommandResult { stdout: select_header(2) + tabbed(lines) }
}

test "a side that runs out of tested positions meets no limit" with scenarios {
  rows = """
    p1 HHHH
    p2 AHHH
    p3 HHHA
    p4 AHHA
    p5 -HHA
    """
  lines = """
    1 p4 selected 50.02 97.49 recommended 1999 1999
    - p1 too-long 50.00 50.00 recommended 2000 2000
    - p2 too-long 50.01 73.75 recommended 1999 2000
    - p3 too-long 50.01 73.75 recommended 2000 1999
    - p5 too-long 26.26 97.49 recommended 2000 1999
    """
  expect run_both_ways(
    "select",
    "c 3000\nc 4900\nc 5100\nc 7000",
    rows,
    "--target c:5000 --both-sides 3000",
  ) == CommandResult { stdout: select_header(1) + tabbed(lines) }
}

test "a target at a chromosome's end can't meet a limit on that side" with scenarios {
  rows = """
    p1 HHHHHHHHHHHH
    p2 HHAAAAAAAAAA
    """
  lines = """
    - p1 too-long 50.00 50.00 recommended 0 11000
    - p2 too-long 90.90 95.46 recommended 0 1999
    """
  expect run_both_ways("select", twelve_positions, rows, "--target c:1000 --either-side 0")
    == CommandResult {
      stdout: select_header(1) + tabbed(lines),
      stderr: "segfind: no seedling is selected\n",
    }
}

test "it can on its other side" with scenarios {
  rows = """
    p1 HHHHHHHHHHHH
    p2 HHAAAAAAAAAA
    p3 HHHAAAAAAAAA
    """
  lines = """
    1 p2 selected 90.90 95.46 recommended 0 1999
    """
  expect run_both_ways(
    "select",
    twelve_positions,
    rows,
    "--target c:1000 --either-side 2000 --top 5",
  ) == CommandResult { stdout: select_header(1) + tabbed(lines) }
}

test "without limits, a drag needn't be seen to end" with scenarios {
  rows = """
    p1 HHHHHHHHHHHH
    p2 HHAAAAAAAAAA
    """
  lines = """
    1 p2 selected 90.90 95.46 recommended 0 999 recommended 999 999
    2 p1 selected 50.00 50.00 recommended 0 999 recommended 999 10000
    """
  expect run_both_ways("select", twelve_positions, rows, "--target c:1000 --target c:2000")
    == CommandResult { stdout: select_header(2) + tabbed(lines) }
}

test "select says so if no seedling is selected" with scenarios {
  rows = """
    p1 HHHAAAAAAAAA
    p2 AAHAAAAAAAAA
    p3 AAAAHHHBBHHA
    """
  lines = """
    - p1 too-long 85.05 90.00 recommended 199 99
    - p2 unclear 100.00 100.00 unclear - -
    - p3 lacking 55.10 69.95 cultivated - -
    """
  expect run_both_ways("select", two_chromosomes, rows, "--target chr1:200 --either-side 0")
    == CommandResult {
      stdout: select_header(1) + tabbed(lines),
      stderr: "segfind: no seedling is selected\n",
    }
}

test "select goes by the least share before it's rounded" with scenarios {
  map_text = "chr1 1\nchr1 1000\nchr1 2000\nchr1 3000\nchr1 4000\nchr1 4001\nchr1 3000000\nchr2 7"
  rows = """
    a AHHAAHAH
    b AHHAAAAB
    c AHHAAAAA
    d AHHAAAAH
    e AHHAAAHA
    f AAAAAAAA
    """
  lines = """
    1 c selected 99.95 99.99 recommended 998 999
    2 a selected 99.95 99.99 recommended 998 999
    3 d selected 99.95 99.99 recommended 998 999
    4 b selected 99.95 99.99 recommended 998 999
    """
  expect run_both_ways("select", map_text, rows, "--target chr1:1000-2000 --top 4")
    == CommandResult { stdout: select_header(1) + tabbed(lines) }
}

test "only selected seedlings fill the top" with scenarios {
  rows = "none AAAAAAA\nlone AAHAAAA\nlong AHHHAAA\nshort AAHHABB"
  expect run_both_ways("select", map, rows, "--target c:30 --either-side 9 --top 3")
    == CommandResult {
      stdout: select_header(1) + tabbed("1 short selected 50.96 68.27 recommended 9 19"),
    }

  expect run_both_ways("select", map, rows, "--target c:30 --either-side 8 --top 3")
    == CommandResult { stdout: select_header(1), stderr: "segfind: no seedling is selected\n" }
}

test "select refuses targets that overlap" with scenarios {
  options = "--target chr1:300-400 --target chr2:300 --target chr1:100-300"
  expect run_both_ways("select", two_chromosomes, "p1 AAAAAAAHHHHH", options)
    == CommandResult { exit_code: 2, stderr: "segfind: two targets overlap\n" }
}

test "select refuses a target that ends past the tested positions" with scenarios {
  expect run_both_ways(
    "select",
    eight_positions,
    "p1 AAHHAAHH\n",
    "--target c:300 --target d:100-111",
  )
    == CommandResult {
      exit_code: 2,
      stderr: "segfind: --target has to lie within its chromosome's tested positions\n",
    }
}

test "select refuses a wrong or repeated option" with scenarios {
  (options, complaint) = each(
    ("", "--target"),
    ("--target c:30 --target d:21", "has to lie within"),
    ("--target c:30 --top 0", "--top"),
    ("--target c:30 --top 1 --top 2", "--top was given twice"),
    ("--target c:30 --both-sides -1", "--both-sides"),
    ("--target c:30 --either-side 1.5", "--either-side"),
    ("--target c:30 --both-sides 5 --both-sides 5", "--both-sides was given twice"),
    ("--either-side 5 --target c:30 --either-side 6", "--either-side was given twice"),
  )
  ran = run_both_ways("select", map, "a HHHHHHH", options)
  expect ran.exit_code == 2 and ran.stdout == "" and ran.stderr.contains(complaint)
}

test "segments prints what the plain version does" (count: u8) with scenarios {
  cross = crosses.any_cross(count % 16)
  found = plain.read(cross.genome, cross.rows)
  with_tool(() => {
    write_file("map", cross.map)
    write_file("rows", cross.rows)
    expect run_command("segments map rows") == CommandResult {
      exit_code: if found.complaint("rows") is none { 0 } else { 1 },
      stdout: listing.header + plain.listing(cross.genome, found.seedlings),
      stderr: found.complaint("rows") else "",
    }
  })
}

test "so does segments with a region" (count: u8) with scenarios {
  cross = crosses.any_cross(count % 16)
  found = plain.read(cross.genome, cross.rows)
  text = crosses.any_region(cross.genome)
  lines = plain.listing(cross.genome, found.seedlings, region.parse(cross.genome, text))
  with_tool(() => {
    write_file("map", cross.map)
    write_file("rows", cross.rows)
    expect run_command("segments map rows --region {text}") == CommandResult {
      exit_code: if found.complaint("rows") is none { 0 } else { 1 },
      stdout: listing.header + lines,
      stderr: found.complaint("rows") else "",
    }
  })
}

test "rank prints what the plain version does" (count: u8, few: u8?) with scenarios {
  cross = crosses.any_cross(count % 32)
  found = plain.read(cross.genome, cross.rows)
  top = few.map(number => 1 + Int(number) % 4)
  option = top.map(number => " --top {number}") else ""
  with_tool(() => {
    write_file("map", cross.map)
    write_file("rows", cross.rows)
    ran = run_command("rank map rows --target {cross.target}{option}")
    if found.complaint("rows") is some(stderr) {
      expect ran == CommandResult { exit_code: 1, stderr }
    } else {
      place = target.parse(cross.genome, cross.target)
      lines = plain.ranking(cross.genome, found.seedlings, place, top)
      expect ran == CommandResult {
        stdout: tabbed(rank_header) + lines,
        stderr: if lines.starts_with("1\t") { "" } else { "segfind: no seedling is recommended\n" },
      }
    }
  })
}

test "select prints what the plain version does" (count: u8) with scenarios {
  cross = crosses.any_cross(count % 32)
  found = plain.read(cross.genome, cross.rows)
  wanted = crosses.any_wishes(cross.genome)
  with_tool(() => {
    write_file("map", cross.map)
    write_file("rows", cross.rows)
    ran = run_command("select map rows {wanted.options()}")
    if found.complaint("rows") is some(stderr) {
      expect ran == CommandResult { exit_code: 1, stderr }
    } else {
      lines = plain.selection(cross.genome, found.seedlings, wanted)
      expect ran == CommandResult {
        stdout: select_header(wanted.targets.size) + lines,
        stderr: if lines.starts_with("1\t") { "" } else { "segfind: no seedling is selected\n" },
      }
    }
  })
}
