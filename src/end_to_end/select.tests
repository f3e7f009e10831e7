// Tests `select` by running the whole program.
import server/scenarios { CommandResult, run_command, write_file }
import ../crosses
import ../main { eight_positions, map, run_both_ways, select_header, tabbed, with_tool }
import ../plain_commands
import ../samples { even_map }

// Each position after the first is a multiple of 100.
fn map_from_one(chromosome: Str, size: Size) -> Text {
  "{chromosome} 1\n" + even_map(chromosome, size - 1, 100)
}

const two_chromosomes = map_from_one("chr1", 7) + map_from_one("chr2", 5)
const one_chromosome = map_from_one("chr1", 11)
const twelve_positions = even_map("c", 12, 1000)

test "select puts the most cultivated first, and gives everyone's shares" with scenarios {
  rows = """
    none AAAAAAAAAAAA
    short AAHHAAABBBBB
    half AAHHAAAHHHHH
    blank ------------
    long AHHHHAAAAAAA
    ends AAHHAAA-AA--
    strays AHHHHAAA-HAA
    jump AABBAAAAAAAA
    """
  lines = """
    1 long selected 75.10 84.95 recommended 198 199
    2 strays selected 75.10 84.95 recommended 198 199
    3 jump selected 70.10 89.90 recommended 99 99
    4 half selected 65.05 74.95 recommended 99 99
    5 ends selected 55.15 94.95 recommended 99 99
    6 short selected 45.05 54.95 recommended 99 99
    - none lacking 100.00 100.00 cultivated - -
    - blank unclear 0.00 100.00 unclear - -
    """
  expect run_both_ways("select", two_chromosomes, rows, "--target chr1:200-300")
    == CommandResult { stdout: select_header(1) + tabbed(lines) }
}

test "select holds the drag to both limits" with scenarios {
  rows = """
    wide AAHHHHHHHAA
    left AAAAHHHHAAA
    right AAAHHHAAAAA
    far AAAAHHHHHAA
    mid AAAHHHHAAAA
    stray AAAAHHHAHBB
    gap AAA-HHHAAAA
    """
  lines = """
    1 right selected 80.05 89.95 recommended 199 99
    2 left selected 75.05 84.95 recommended 99 299
    - wide too-long 60.05 69.95 recommended 299 399
    - far too-long 70.05 79.95 recommended 99 399
    - mid too-long 75.05 84.95 recommended 199 199
    - stray too-long 55.00 64.90 recommended 99 500
    - gap too-long 75.05 89.95 recommended 199 199
    """
  expect run_both_ways(
    "select",
    one_chromosome,
    rows,
    "--target chr1:400-500 --both-sides 299 --either-side 99",
  ) == CommandResult { stdout: select_header(1) + tabbed(lines) }
}

test "select gives the first status that fits any target" with scenarios {
  rows = """
    p1 HHHHHHHAAAAA
    p2 HHHHHHHAAHAA
    p3 AAHHAAAAAHAA
    p4 AAAAAAA-----
    p5 AAHHAAAAHHHH
    p6 AAHHAAAAHHAA
    p7 AHHHHAAAHHHH
    """
  lines = """
    1 p6 selected 70.15 89.90 recommended 198 99 recommended 149 149
    - p1 lacking 70.00 70.00 cultivated - - recommended 249 350
    - p2 too-long 70.00 70.00 unclear - - recommended 249 350
    - p3 unclear 85.05 94.95 unclear - - recommended 149 149
    - p4 lacking 60.00 100.00 unclear - - cultivated - -
    - p5 too-long 65.10 79.90 recommended 198 200 recommended 149 149
    - p7 too-long 55.15 69.90 recommended 198 200 recommended 248 249
    """
  expect run_both_ways(
    "select",
    two_chromosomes,
    rows,
    "--target chr2:200 --target chr1:250 --both-sides 200",
  ) == CommandResult { stdout: select_header(2) + tabbed(lines) }
}

test "select stops a side short of the next target" with scenarios {
  rows = """
    joined AHHHHHHHHAA
    apart AAHHAAHHHAA
    stray AAHHHAHHHAA
    one AAHHHHHHAHH
    """
  lines = """
    1 apart selected 65.10 84.90 recommended 199 99 recommended 99 199
    2 stray selected 60.05 69.95 recommended 499 99 recommended 99 499
    3 joined selected 55.10 64.95 recommended 499 99 recommended 198 499
    - one unclear 55.00 59.95 unclear - - recommended 99 499
    """
  expect run_both_ways("select", one_chromosome, rows, "--target chr1:700-800 --target chr1:200")
    == CommandResult { stdout: select_header(2) + tabbed(lines) }
}

test "a side that faces a target only meets a limit if that one's far side does" with scenarios {
  rows = """
    p1 HHHHHHHHHHHH
    p2 AAAAAHHHHHHH
    p3 HHHHHHHAAAAA
    p4 AAAHHHHHHAAA
    p5 HHHHHH------
    p6 HHHHHHHAHHHH
    """
  lines = """
    1 p2 selected 68.18 72.73 recommended 999 999 recommended 999 5000
    2 p3 selected 68.18 72.73 recommended 5000 999 recommended 999 999
    - p1 too-long 50.00 50.00 recommended 5000 999 recommended 999 5000
    - p4 too-long 68.18 77.28 recommended 2999 999 recommended 999 2999
    - p5 unclear 22.72 77.28 recommended 5000 999 unclear - -
    - p6 too-long 50.00 50.00 recommended 5000 999 recommended 999 5000
    """
  expect run_both_ways(
    "select",
    twelve_positions,
    rows,
    "--target c:6000 --target c:7000 --either-side 1000",
  ) == CommandResult { stdout: select_header(2) + tabbed(lines) }
}

test "a limit is followed along several targets, in whatever order they're given" with scenarios {
  rows = """
    p1 HHHHHHHHHAAA
    p2 AAAHHHHHHHHH
    p3 AAAHHHHHHAAA
    p4 HHHHHAAHHAAA
    p5 HHHHHAAHHHHH
    """
  lines = """
    1 p3 selected 68.18 77.28 recommended 3999 999 recommended 999 999 recommended 999 3999
    2 p4 selected 63.64 77.27 recommended 1999 999 recommended 3000 999 recommended 999 999
    - p1 too-long 59.09 63.64 recommended 3999 999 recommended 3000 999 recommended 999 3999
    - p2 too-long 59.09 63.64 recommended 3999 3000 recommended 999 999 recommended 999 3999
    - p5 too-long 54.54 63.64 recommended 1999 3000 recommended 3000 999 recommended 999 999
    """
  expect run_both_ways(
    "select",
    twelve_positions,
    rows,
    "--target c:9000 --target c:4000 --target c:5000 --either-side 1000",
  ) == CommandResult { stdout: select_header(3) + tabbed(lines) }
}

test "each limit is followed from target to target by itself" with scenarios {
  rows = """
    p1 AAAAHHHAAAAA
    p2 AAAAHHHHAAAA
    p3 AAAHHHHHAAAA
    p4 HHHHHHHAAAAA
    """
  lines = """
    1 p1 selected 81.82 90.91 recommended 999 1999 recommended 1999 999
    - p2 too-long 77.27 86.37 recommended 999 1999 recommended 1999 1999
    - p3 too-long 72.73 81.82 recommended 1999 1999 recommended 1999 1999
    - p4 too-long 68.18 72.73 recommended 4000 1999 recommended 1999 999
    """
  expect run_both_ways(
    "select",
    twelve_positions,
    rows,
    "--target c:5000 --target c:7000 --both-sides 3000 --either-side 1000",
  ) == CommandResult { stdout: select_header(2) + tabbed(lines) }
}

test "adjacent targets have no drag between them, and are held to the limits" with scenarios {
  rows = "both AAHHHHAA\ntight AAAHHAAA\nopen AAAHHHHH\nhalf AAHH-AAA\nnone AAAAAAHH\n"
  lines = """
    1 tight selected 78.67 92.80 recommended 0 99 recommended 99 0
    - both too-long 64.40 78.54 recommended 0 199 recommended 199 0
    - open too-long 64.33 71.40 recommended 0 300 recommended 99 0
    - half unclear 71.54 92.80 unclear - - recommended 199 0
    - none lacking 85.73 92.80 cultivated - - cultivated - -
    """
  options = "--target c:401-500 --target c:400 --both-sides 199 --either-side 99"
  expect run_both_ways("select", even_map("c", 8, 100), rows, options)
    == CommandResult { stdout: select_header(2) + tabbed(lines) }
}

test "a side that runs out of tested positions meets no limit" with scenarios {
  rows = """
    p1 HHHH
    p2 AHHH
    p3 HHHA
    p4 AHHA
    p5 -HHA
    """
  lines = """
    1 p4 selected 50.02 97.49 recommended 1999 1999
    - p1 too-long 50.00 50.00 recommended 2000 2000
    - p2 too-long 50.01 73.75 recommended 1999 2000
    - p3 too-long 50.01 73.75 recommended 2000 1999
    - p5 too-long 26.26 97.49 recommended 2000 1999
    """
  expect run_both_ways(
    "select",
    "c 3000\nc 4900\nc 5100\nc 7000",
    rows,
    "--target c:5000 --both-sides 3000",
  ) == CommandResult { stdout: select_header(1) + tabbed(lines) }
}

test "a target at a chromosome's end can't meet a limit on that side" with scenarios {
  rows = """
    p1 HHHHHHHHHHHH
    p2 HHAAAAAAAAAA
    """
  lines = """
    - p1 too-long 50.00 50.00 recommended 0 11000
    - p2 too-long 90.90 95.46 recommended 0 1999
    """
  expect run_both_ways("select", twelve_positions, rows, "--target c:1000 --either-side 0")
    == CommandResult {
      stdout: select_header(1) + tabbed(lines),
      stderr: "segfind: no seedling is selected\n",
    }
}

test "a target at a chromosome's end can meet a limit on its inner side" with scenarios {
  rows = """
    p1 HHHHHHHHHHHH
    p2 HHAAAAAAAAAA
    p3 HHHAAAAAAAAA
    """
  lines = """
    1 p2 selected 90.90 95.46 recommended 0 1999
    """
  expect run_both_ways(
    "select",
    twelve_positions,
    rows,
    "--target c:1000 --either-side 2000 --top 5",
  ) == CommandResult { stdout: select_header(1) + tabbed(lines) }
}

test "without limits, a drag needn't be seen to end" with scenarios {
  rows = """
    p1 HHHHHHHHHHHH
    p2 HHAAAAAAAAAA
    """
  lines = """
    1 p2 selected 90.90 95.46 recommended 0 999 recommended 999 999
    2 p1 selected 50.00 50.00 recommended 0 999 recommended 999 10000
    """
  expect run_both_ways("select", twelve_positions, rows, "--target c:1000 --target c:2000")
    == CommandResult { stdout: select_header(2) + tabbed(lines) }
}

test "select says so if no seedling is selected" with scenarios {
  rows = """
    p1 HHHAAAAAAAAA
    p2 AAHAAAAAAAAA
    p3 AAAAHHHBBHHA
    """
  lines = """
    - p1 too-long 85.05 90.00 recommended 199 99
    - p2 unclear 100.00 100.00 unclear - -
    - p3 lacking 55.10 69.95 cultivated - -
    """
  expect run_both_ways("select", two_chromosomes, rows, "--target chr1:200 --either-side 0")
    == CommandResult {
      stdout: select_header(1) + tabbed(lines),
      stderr: "segfind: no seedling is selected\n",
    }
}

test "select goes by the least share before it's rounded" with scenarios {
  map_text = "chr1 1\nchr1 1000\nchr1 2000\nchr1 3000\nchr1 4000\nchr1 4001\nchr1 3000000\nchr2 7"
  rows = """
    a AHHAAHAH
    b AHHAAAAB
    c AHHAAAAA
    d AHHAAAAH
    e AHHAAAHA
    f AAAAAAAA
    """
  lines = """
    1 c selected 99.95 99.99 recommended 998 999
    2 a selected 99.95 99.99 recommended 998 999
    3 d selected 99.95 99.99 recommended 998 999
    4 b selected 99.95 99.99 recommended 998 999
    """
  expect run_both_ways("select", map_text, rows, "--target chr1:1000-2000 --top 4")
    == CommandResult { stdout: select_header(1) + tabbed(lines) }
}

test "only selected seedlings fill the top" with scenarios {
  rows = "none AAAAAAA\nlone AAHAAAA\nlong AHHHAAA\nshort AAHHABB"
  expect run_both_ways("select", map, rows, "--target c:30 --either-side 9 --top 3")
    == CommandResult {
      stdout: select_header(1) + tabbed("1 short selected 50.96 68.27 recommended 9 19"),
    }

  expect run_both_ways("select", map, rows, "--target c:30 --either-side 8 --top 3")
    == CommandResult { stdout: select_header(1), stderr: "segfind: no seedling is selected\n" }
}

test "select refuses targets that overlap" with scenarios {
  options = "--target chr1:300-400 --target chr2:300 --target chr1:100-300"
  expect run_both_ways("select", two_chromosomes, "p1 AAAAAAAHHHHH", options)
    == CommandResult { exit_code: 2, stderr: "segfind: two targets overlap\n" }
}

test "select refuses a target that ends past the tested positions" with scenarios {
  expect run_both_ways(
    "select",
    eight_positions,
    "p1 AAHHAAHH\n",
    "--target c:300 --target d:100-111",
  )
    == CommandResult {
      exit_code: 2,
      stderr: "segfind: --target has to lie within its chromosome's tested positions\n",
    }
}

test "select refuses a wrong or repeated option" with scenarios {
  (options, complaint) = each(
    ("", "--target"),
    ("--target c:30 --target d:21", "has to lie within"),
    ("--target c:30 --top 0", "--top"),
    ("--target c:30 --top 1 --top 2", "--top was given twice"),
    ("--target c:30 --both-sides -1", "--both-sides"),
    ("--target c:30 --either-side 1.5", "--either-side"),
    ("--target c:30 --both-sides 5 --both-sides 5", "--both-sides was given twice"),
    ("--either-side 5 --target c:30 --either-side 6", "--either-side was given twice"),
  )
  ran = run_both_ways("select", map, "a HHHHHHH", options)
  expect ran.exit_code == 2 and ran.stdout == "" and ran.stderr.contains(complaint)
}

test "select prints what the plain version does" (count: u8) with scenarios {
  cross = crosses.any_cross(count % 32)
  found = plain_commands.read(cross.genome, cross.rows)
  wanted = crosses.any_wishes(cross.genome)
  with_tool(() => {
    write_file("map", cross.map)
    write_file("rows", cross.rows)
    ran = run_command("select map rows {wanted.options()}")
    if found.complaint("rows") is some(stderr) {
      expect ran == CommandResult { exit_code: 1, stderr }
    } else {
      lines = plain_commands.selection(cross.genome, found.seedlings, wanted)
      expect ran == CommandResult {
        stdout: select_header(wanted.targets.size) + lines,
        stderr: if lines.starts_with("1\t") { "" } else { "segfind: no seedling is selected\n" },
      }
    }
  })
}
