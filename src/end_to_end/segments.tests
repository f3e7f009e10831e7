// Tests `segments`, with and without a region, by running the whole program.
import server/scenarios { CommandResult, run_command, write_file }
import ../crosses
import ../listing
import ../main { run_both_ways, tabbed, with_tool }
import ../plain_commands
import ../region
import ../samples { even_map }

const small_map = even_map("chr1", 10, 1000) + even_map("chr2", 4, 1000)

test "segments reads a file or standard input, with any line ending" with scenarios {
  rows = each("a AAAHHAA\nb -------\n", "a AAAHHAA\r\n\r\nb -------")
  stdout = tabbed("""
    seedling chromosome kind from to agreeing unknown lone
    a c cultivated 10 30 3 0 0
    a c change 30 40 0 0 0
    a c both 40 50 2 0 0
    a d cultivated 10 20 2 0 0
    b c unknown 10 50 0 5 0
    b d unknown 10 20 0 2 0
    """)
  with_tool(() => {
    write_file("rows", rows)
    expect run_command("segments map rows") == CommandResult { stdout }
    expect run_command("segments map -", input: rows) == CommandResult { stdout }
  })
}

test "a stray A is flagged, and counted in the change that holds it" with scenarios {
  input = "p1 BBAHHABB\np2 HH-A--BB\np3 AAAHABBB\np4 HHHABHHH\n"
  lines = tabbed("""
    p1 chr1 wild 100 200 2 0 0
    p1 chr1 change 200 400 0 0 1
    p1 chr1 lone-cultivated 300 300 - - -
    p1 chr1 both 400 500 2 0 0
    p1 chr1 change 500 700 0 0 1
    p1 chr1 lone-cultivated 600 600 - - -
    p1 chr1 wild 700 800 2 0 0
    p2 chr1 both 100 200 2 0 0
    p2 chr1 change 200 700 0 3 1
    p2 chr1 lone-cultivated 400 400 - - -
    p2 chr1 wild 700 800 2 0 0
    p3 chr1 cultivated 100 300 3 0 0
    p3 chr1 change 300 600 0 0 2
    p3 chr1 lone-both 400 400 - - -
    p3 chr1 lone-cultivated 500 500 - - -
    p3 chr1 wild 600 800 3 0 0
    p4 chr1 both 100 300 3 0 0
    p4 chr1 change 300 500 0 0 1
    p4 chr1 lone-cultivated 400 400 - - -
    p4 chr1 wild 500 500 1 0 0
    p4 chr1 change 500 600 0 0 0
    p4 chr1 both 600 800 3 0 0
    """)
  with_tool(() => {
    write_file("map", even_map("chr1", 8, 100))
    expect run_command("segments map -", input: input)
      == CommandResult { stdout: listing.header + lines }
  })
}

test "a single reading that isn't lone makes a segment, even at a chromosome's end" with scenarios {
  input = "p1 HHHHA-BBBBB\np2 AAHBBB-AHHH\np3 HHAABBAABHH\n"
  lines = tabbed("""
    p1 chr1 both 100 400 4 0 0
    p1 chr1 change 400 500 0 0 0
    p1 chr1 cultivated 500 500 1 0 0
    p1 chr1 unknown 600 600 0 1 0
    p1 chr2 wild 100 500 5 0 0
    p2 chr1 cultivated 100 200 2 0 0
    p2 chr1 change 200 300 0 0 0
    p2 chr1 both 300 300 1 0 0
    p2 chr1 change 300 400 0 0 0
    p2 chr1 wild 400 600 3 0 0
    p2 chr2 unknown 100 100 0 1 0
    p2 chr2 cultivated 200 200 1 0 0
    p2 chr2 change 200 300 0 0 0
    p2 chr2 both 300 500 3 0 0
    p3 chr1 both 100 200 2 0 0
    p3 chr1 change 200 300 0 0 0
    p3 chr1 cultivated 300 400 2 0 0
    p3 chr1 change 400 500 0 0 0
    p3 chr1 wild 500 600 2 0 0
    p3 chr2 cultivated 100 200 2 0 0
    p3 chr2 change 200 300 0 0 0
    p3 chr2 wild 300 300 1 0 0
    p3 chr2 change 300 400 0 0 0
    p3 chr2 both 400 500 2 0 0
    """)
  with_tool(() => {
    write_file("map", even_map("chr1", 6, 100) + even_map("chr2", 5, 100))
    expect run_command("segments map -", input: input)
      == CommandResult { stdout: listing.header + lines }
  })
}

test "a region cuts the segments at its ends, and leaves out the other lines" with scenarios {
  rows = "p1 AAAHHHHAAAAAHH\np2 HHHH-AAAAAAAAA\np3 AAAAAAAAAAHHHH\n"
  lines = """
    p1 chr1 cultivated 1500 3000 2 0 0
    p1 chr1 change 3000 4000 0 0 0
    p1 chr1 both 4000 7000 4 0 0
    p1 chr1 change 7000 8000 0 0 0
    p1 chr1 cultivated 8000 8500 1 0 0
    p2 chr1 both 1500 4000 3 0 0
    p2 chr1 change 4000 6000 0 1 0
    p2 chr1 cultivated 6000 8500 3 0 0
    p3 chr1 cultivated 1500 8500 7 0 0
    """
  expect run_both_ways("segments", small_map, rows, "--region chr1:1500-8500")
    == CommandResult { stdout: listing.header + tabbed(lines) }
}

test "a letter at a region's end is still lone" with scenarios {
  rows = "p1 AHAA-AHAAAAHAA\np2 HH-HHHH-HHAAAA\n"
  lines = """
    p1 chr1 cultivated 2000 6000 3 1 1
    p1 chr1 lone-both 2000 2000 - - -
    p2 chr1 both 2000 6000 4 1 0
    """
  expect run_both_ways("segments", small_map, rows, "--region chr1:2000-6000")
    == CommandResult { stdout: listing.header + tabbed(lines) }
}

test "a region may be one position" with scenarios {
  rows = "p1 AAAHAAAAAAAAAA\np2 BBBBBBBBAAAAAA\np3 HHH-HHHHHHAAAA\n"
  lines = """
    p1 chr1 cultivated 4000 4000 0 0 1
    p1 chr1 lone-both 4000 4000 - - -
    p2 chr1 wild 4000 4000 1 0 0
    p3 chr1 both 4000 4000 0 1 0
    """
  expect run_both_ways("segments", small_map, rows, "--region chr1:4000")
    == CommandResult { stdout: listing.header + tabbed(lines) }
}

test "a region may reach past its chromosome's tested positions" with scenarios {
  rows = "p1 AAAAAAAAAAAAHH\np2 HHHHHHHHHH----\np3 AAAAAHHHHH-BB-\n"
  lines = """
    p1 chr2 cultivated 1000 2000 2 0 0
    p1 chr2 change 2000 3000 0 0 0
    p1 chr2 both 3000 4000 2 0 0
    p2 chr2 unknown 1000 4000 0 4 0
    p3 chr2 unknown 1000 1000 0 1 0
    p3 chr2 wild 2000 3000 2 0 0
    p3 chr2 unknown 4000 4000 0 1 0
    """
  expect run_both_ways("segments", small_map, rows, "--region chr2:0-99999")
    == CommandResult { stdout: listing.header + tabbed(lines) }
}

test "a region may have no tested position" with scenarios {
  rows = "p1 ---HHHHHHHAAAA\np2 --HHHHHHHHAAAA\np3 AAAAAHHHHHAAAA\n"
  lines = """
    p1 chr1 unknown 2200 2800 0 0 0
    p3 chr1 cultivated 2200 2800 0 0 0
    """
  expect run_both_ways("segments", small_map, rows, "--region chr1:2200-2800")
    == CommandResult { stdout: listing.header + tabbed(lines) }
}

test "a region never cuts a change" with scenarios {
  lines = """
    p1 c change 2000 11000 0 6 2
    p1 c lone-cultivated 4000 4000 - - -
    """
  with_tool(() => {
    write_file("map", even_map("c", 12, 1000))
    expect run_command("segments map - --region c:3500-5000", input: "p1 AAHA------BB\n")
      == CommandResult { stdout: listing.header + tabbed(lines) }
  })
}

test "a region cuts lines that have long names and huge positions" with scenarios {
  (chromosome, base) = ("scaffold:with_a_rather_long_name_7", 9_000_000_000_000_000_000)
  name = "plate-12-well-A07-of-the-second-backcross"
  lines = """
    {name} {chromosome} cultivated {base + 250} {base + 600} 2 1 1
    {name} {chromosome} lone-both {base + 300} {base + 300} - - -
    {name} {chromosome} change {base + 600} {base + 700} 0 0 0
    s {chromosome} both {base + 250} {base + 650} 4 0 0
    """
  with_tool(() => {
    write_file("map", List.filled_by(8, at => "{chromosome} {base + 100 * (at + 1)}\n").join(""))
    write_file("rows", "{name} AAHA-ABB\ns HHHHHHH-\n")
    expect run_command("segments map rows --region {chromosome}:{base + 250}-{base + 650}")
      == CommandResult { stdout: listing.header + tabbed(lines) }
  })
}

test "a region with no lines isn't a mistake, but input with no seedlings is" with scenarios {
  expect run_both_ways("segments", small_map, "p1 AAAHHHHAAAAAHH\n", "--region chr2:5000-6000")
    == CommandResult { stdout: listing.header }
  expect run_both_ways("segments", small_map, "", "--region chr2:5000-6000") == CommandResult {
    exit_code: 1,
    stdout: listing.header,
    stderr: "segfind: rows lists no seedlings\n",
  }
}

test "a bad letter outside the region still ends the listing" with scenarios {
  expect run_both_ways(
    "segments",
    small_map,
    "p1 AAAHHHHAAAAAHH\np2 AAAAAAAAAAAANA\n",
    "--region chr1:4500-6500",
  )
    == CommandResult {
      exit_code: 1,
      stdout: listing.header + tabbed("p1 chr1 both 4500 6500 2 0 0"),
      stderr: "segfind: rows, line 2: letter 13 isn't A, B, H or -\n",
    }
}

test "a wrong or repeated region exits with 2, and lists nothing" with scenarios {
  (options, complaint) = each(
    ("--region chr3:1000-2000", "--region names a chromosome that isn't in the map"),
    ("--region chr1:2000-1000", "--region ends before it starts"),
    ("--region chr1", "--region has to be CHROMOSOME:POSITION or CHROMOSOME:FROM-TO"),
    ("--region=", "--region"),
    ("--region", "--region"),
    ("--region chr1:1000 --region chr1:1000", "--region was given twice"),
  )
  ran = run_both_ways("segments", small_map, "p1 AAAHHHHAAAAAHH\n", options)
  expect ran.exit_code == 2 and ran.stdout == "" and ran.stderr.contains(complaint)
}

test "rank and select take no region" with scenarios {
  command = each("rank", "select")
  with_tool(() => {
    ran = run_command("{command} map - --target c:30 --region c:30", input: "a HHHHHHH")
    expect ran.exit_code == 2 and ran.stdout == "" and ran.stderr.contains("--region")
  })
}

test "segments prints what the plain version does" (count: u8) with scenarios {
  cross = crosses.any_cross(count % 16)
  found = plain_commands.read(cross.genome, cross.rows)
  with_tool(() => {
    write_file("map", cross.map)
    write_file("rows", cross.rows)
    expect run_command("segments map rows") == CommandResult {
      exit_code: if found.complaint("rows") is none { 0 } else { 1 },
      stdout: listing.header + plain_commands.listing(cross.genome, found.seedlings),
      stderr: found.complaint("rows") else "",
    }
  })
}

test "segments with a region prints what the plain version does" (count: u8) with scenarios {
  cross = crosses.any_cross(count % 16)
  found = plain_commands.read(cross.genome, cross.rows)
  text = crosses.any_region(cross.genome)
  lines = plain_commands.listing(cross.genome, found.seedlings, region.parse(cross.genome, text))
  with_tool(() => {
    write_file("map", cross.map)
    write_file("rows", cross.rows)
    expect run_command("segments map rows --region {text}") == CommandResult {
      exit_code: if found.complaint("rows") is none { 0 } else { 1 },
      stdout: listing.header + lines,
      stderr: found.complaint("rows") else "",
    }
  })
}
