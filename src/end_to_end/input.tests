// Runs the whole program on input that's untidy, empty or wrong.
import server/scenarios { CommandResult, run_command, write_file }
import ../listing
import ../main { damaged, eight_positions, many_blank_lines, map, rank_header, tabbed, with_tool }
import ../samples { even_map }

test "files may be untidy, and names are taken just as they're written" with scenarios {
  rows = "\u{feff}#12\tAAHHAAHH\r\n\r\n  P1   AAHHAAAA \r\np1 AABBAAAA\n \t\n"
    + "tomate-ü AHH-AAAA\nq AAHAAAAA"
  lines = tabbed("""
    1 P1 recommended 298 100 0 200-300 400-500
    2 p1 recommended 298 100 0 200-300 400-500
    3 #12 recommended 298 100 101 200-300 400-500
    4 tomate-ü recommended 398 100 0 100-200 300-500
    - q unclear - - - - -
    """)
  with_tool(() => {
    write_file(
      "map",
      "\u{feff}{even_map("c", 6, 100).replace("\n", "\r\n")}\r\n d\t10\r\nd 110\r\n",
    )
    write_file("rows", rows)
    expect run_command("rank map rows --target c:300")
      == CommandResult { stdout: tabbed(rank_header) + lines }
  })
}

test "a bad row ends the listing, with its line number" with scenarios {
  (rows, message) = each(
    ("\na AAA", "the row has 3 letters, but the map needs 7"),
    ("\na AAAAAAN", "letter 7 isn't A, B, H or -"),
  )
  with_tool(() => {
    write_file("rows", rows)
    expect run_command("segments map rows") == CommandResult {
      exit_code: 1,
      stdout: listing.header,
      stderr: "segfind: rows, line 2: {message}\n",
    }
  })
}

test "a repeated name ends the listing after the rows before it" with scenarios {
  lines = tabbed("""
    p1 c cultivated 100 200 2 0 0
    p1 c change 200 300 0 0 0
    p1 c both 300 400 2 0 0
    p1 c change 400 500 0 0 0
    p1 c cultivated 500 600 2 0 0
    p1 d both 10 110 2 0 0
    p2 c unknown 100 200 0 2 0
    p2 c wild 300 600 4 0 0
    p2 d unknown 10 10 0 1 0
    p2 d cultivated 110 110 1 0 0
    """)
  with_tool(() => {
    write_file("map", eight_positions)
    write_file("rows", "p1 AAHHAAHH\np2 --BBBB-A\n\np1 AAAAAAAA\np3 AAAAAAAA\n")
    expect run_command("segments map rows") == CommandResult {
      exit_code: 1,
      stdout: listing.header + lines,
      stderr: "segfind: rows, line 4: there's already a seedling named p1\n",
    }
  })
}

test "of two rows with the wrong length, the first is reported" with scenarios {
  input = "p1 AAHHAAAA\np2 AAAAAAAAA\np3 AAHHAAA\n"
  with_tool(() => {
    write_file("map", eight_positions)
    expect run_command("select map - --target c:300 --top 1", input: input) == CommandResult {
      exit_code: 1,
      stderr: "segfind: -, line 2: the row has 9 letters, but the map needs 8\n",
    }
  })
}

test "a bad map is refused" with scenarios {
  (text, message) = each(
    ("c 2\nc 1", "map, line 2: the position isn't above the one before it"),
    ("c 100\nd 100\nc 200", "map, line 3: a chromosome's positions have to be listed together"),
    ("\n", "map lists no positions"),
  )
  with_tool(() => {
    write_file("map", text)
    expect run_command("segments map -")
      == CommandResult { exit_code: 1, stderr: "segfind: {message}\n" }
  })
}

// Spreadsheets start a file with a byte order mark, so `cat` can leave one in the middle.
test "a byte order mark between joined maps doesn't split a chromosome" with scenarios {
  with_tool(() => {
    write_file("map", "\u{feff}c 10\nc 20\n" + "\u{feff}d 10\nd 20\nd 30\nd 40\nd 50\n")
    ran = run_command("rank map - --target d:30", input: "p AAAHHAA")
    expect ran.exit_code == 1 and ran.stdout == ""
    expect ran.stderr.starts_with("segfind: map, line 3: the chromosome's name ")
  })
}

test "a byte order mark between joined files doesn't hide a repeated name" with scenarios {
  with_tool(() => {
    ran = run_command("rank map - --target c:30", input: "\u{feff}a AAAAAAA\n\u{feff}a AAHHAAA\n")
    expect ran.exit_code == 1 and ran.stdout == ""
    expect ran.stderr.starts_with("segfind: -, line 2: the seedling's name ")
  })
}

test "a missing file or operand exits with 2" with scenarios {
  with_tool(() => {
    expect run_command("segments x -")
      == CommandResult { exit_code: 2, stderr: "segfind: \"x\": no such file or folder\n" }
    expect run_command("segments map").exit_code == 2
  })
}

test "input with no seedlings is a mistake" with scenarios {
  rows = each("", "\u{feff}") + each("", "\n\n", " \t\r\n ", many_blank_lines)
  (file, input) = each(("rows", ""), ("-", rows[..]))
  stderr = "segfind: {file} lists no seedlings\n"
  with_tool(() => {
    write_file("rows", rows)
    expect run_command("segments map {file}", input: input)
      == CommandResult { exit_code: 1, stdout: listing.header, stderr }
    expect run_command("select map {file} --target c:30", input: input)
      == CommandResult { exit_code: 1, stderr }
    for option in ["", " --top 1"] {
      expect run_command("rank map {file} --target c:30{option}", input: input)
        == CommandResult { exit_code: 1, stderr }
    }
  })
}

test "one seedling is enough, among any number of blank lines" with scenarios {
  (before, after) = (many_blank_lines.repeat(each(0, 1)), many_blank_lines.repeat(each(0, 1)))
  with_tool(() => {
    write_file("rows", "{before}a HHHHHHH\n{after}")
    expect run_command("segments map rows") == CommandResult {
      stdout: listing.header + tabbed("a c both 10 50 5 0 0\na d both 10 20 2 0 0"),
    }

    expect run_command("rank map rows --target c:30")
      == CommandResult { stdout: tabbed("{rank_header}\n1 a recommended 40 40 11 - -") }
  })
}

test "rank prints nothing if a later row is bad" with scenarios {
  with_tool(() => {
    expect run_command("rank map - --target c:30", input: "a HHHHHHH\na AAAAAAA") == CommandResult {
      exit_code: 1,
      stderr: "segfind: -, line 2: there's already a seedling named a\n",
    }
  })
}

test "select prints nothing if a later row is bad, even one that couldn't be selected"
    with scenarios {
  option = each("", " --top 1")
  with_tool(() => {
    expect run_command("select map - --target c:30{option}", input: "a HHHHHHH\nb AAAAAA?\n")
      == CommandResult { exit_code: 1, stderr: "segfind: -, line 2: letter 7 isn't A, B, H or -\n" }
  })
}

test "damaged input is read or refused, and never crashes the program" (
  in_map: Bool,
  at: u8,
  new_byte: u8?,
  ranks: Bool,
) with scenarios {
  rows = "a AHHH-AA\nb HAHHBB-\n"
  with_tool(() => {
    write_file("rows", rows)
    if in_map {
      write_file("map", damaged(map, at, new_byte))
    } else {
      write_file("rows", damaged(rows, at, new_byte))
    }

    ran = run_command(if ranks { "rank map rows --target c:30" } else { "segments map rows" })
    expect ran.exit_code == 0 or (ran.exit_code <= 2 and ran.stderr.starts_with("segfind: "))
  })
}
