// Tests `rank` by running the whole program.
import server/scenarios { CommandResult, run_command, write_file }
import ../crosses
import ../main { eight_positions, rank_header, tabbed, with_tool }
import ../plain_commands
import ../samples { even_map }
import ../target

test "rank puts the best first, and gives the others' verdicts" with scenarios {
  input = "lone AAHAAAA\nlong HHHHAAA\nnone AAAAAHH\nbest AAHHA-A\n"
  best = "{rank_header}\n1 best recommended 28 10 10 20-30 40-50"
  rest = """
    2 long recommended 39 30 0 - 40-50
    - lone unclear - - - - -
    - none cultivated - - - - -
    """
  with_tool(() => {
    expect run_command("rank map - --target c:30", input: input)
      == CommandResult { stdout: tabbed(best) + tabbed(rest) }
    expect run_command("rank map - --target c:30 --top 1", input: input)
      == CommandResult { stdout: tabbed(best) }
  })
}

test "a top with room to spare has only the recommended, with ties in order" with scenarios {
  input = "z AHHHAAAA\ngone AAAAAAHH\ny AAHHAA--\nx AABHAAAH\nw AAHHAAHH\n"
  lines = tabbed("""
    1 x recommended 198 0 100 200-300 400-500
    2 y recommended 198 0 101 200-300 400-500
    3 w recommended 198 0 101 200-300 400-500
    4 z recommended 298 100 0 100-200 400-500
    """)
  with_tool(() => {
    write_file("map", eight_positions)
    expect run_command("rank map - --top 9 --target c:300-400", input: input)
      == CommandResult { stdout: tabbed(rank_header) + lines }
  })
}

test "a stray A doesn't end the drag, but two in a row do" with scenarios {
  input = "noisy BBBAHHHHABBB\nclean AAHHHHHHHHAA\ngappy AAH------HAA\npairs BBAAHHHHAABB\n"
  lines = tabbed("""
    1 pairs recommended 4998 3000 4000 4000-5000 8000-9000
    2 clean recommended 8998 7000 0 2000-3000 10000-11000
    3 gappy recommended 8998 7000 0 2000-3000 10000-11000
    4 noisy recommended 11000 11000 0 - -
    """)
  with_tool(() => {
    write_file("map", even_map("chr1", 12, 1000))
    expect run_command("rank map - --target chr1:6500", input: input)
      == CommandResult { stdout: tabbed(rank_header) + lines }
  })
}

test "a stray A doesn't get a plant into the top" with scenarios {
  input = "noisy AAHABBBAHHAA\nshort AAAAHHHHAAAA\nlong AAAHHHHHHAAA\n"
  lines = tabbed("""
    1 short recommended 4498 2500 0 4000-5000 8000-9000
    2 long recommended 6498 4500 0 3000-4000 9000-10000
    """)
  with_tool(() => {
    write_file("map", even_map("chr1", 12, 1000))
    expect run_command("rank map - --target chr1:6000-6500 --top 2", input: input)
      == CommandResult { stdout: tabbed(rank_header) + lines }
  })
}

test "a stray A is ignored away from the target, but at it stops a recommendation" with scenarios {
  input = "p1 HHABBBAAAAA\np2 AHHHAAHHABB\np3 AHHHAAHAABB\np4 AHHHABAAAAA\n"
  lines = tabbed("""
    1 p3 recommended 398 200 300 100-200 400-500
    2 p2 recommended 398 200 401 100-200 400-500
    3 p4 recommended 499 400 0 100-200 -
    - p1 unclear - - - - -
    """)
  with_tool(() => {
    write_file("map", even_map("chr1", 6, 100) + even_map("chr2", 5, 100))
    expect run_command("rank map - --target chr1:300", input: input)
      == CommandResult { stdout: tabbed(rank_header) + lines }
  })
}

test "rank says so if no seedling is recommended" with scenarios {
  stderr = "segfind: no seedling is recommended\n"
  with_tool(() => {
    expect run_command("rank map - --target c:30 --top 5", input: "a AAHAAAA")
      == CommandResult { stdout: tabbed(rank_header), stderr }

    write_file("map", even_map("chr1", 8, 100))
    expect run_command("rank map - --target chr1:300", input: "p1 AAAAAHHH\np2 --------\n")
      == CommandResult {
        stdout: tabbed("{rank_header}\n- p1 cultivated - - - - -\n- p2 unclear - - - - -"),
        stderr,
      }
  })
}

test "a bad target or option exits with 2" with scenarios {
  with_tool(() => {
    expect run_command("rank map - --target c:51") == CommandResult {
      exit_code: 2,
      stderr: "segfind: --target has to lie within its chromosome's tested positions\n",
    }

    expect run_command(each("rank map -", "rank map - --target c:30 --top 0")).exit_code == 2
  })
}

test "rank refuses an option that's given twice" with scenarios {
  (options, name) = each(
    ("--target c:30 --target d:10", "--target"),
    ("--target c:30 --target=c:30", "--target"),
    ("--top 1 --target c:30 --top 2", "--top"),
  )
  with_tool(() => {
    ran = run_command("rank map - {options}", input: "a HHHHHHH")
    expect ran.exit_code == 2 and ran.stdout == ""
    expect ran.stderr.contains("{name} was given twice")
  })
}

test "rank prints what the plain version does" (count: u8, few: u8?) with scenarios {
  cross = crosses.any_cross(count % 32)
  found = plain_commands.read(cross.genome, cross.rows)
  top = few.map(number => 1 + Int(number) % 4)
  option = top.map(number => " --top {number}") else ""
  with_tool(() => {
    write_file("map", cross.map)
    write_file("rows", cross.rows)
    ran = run_command("rank map rows --target {cross.target}{option}")
    if found.complaint("rows") is some(stderr) {
      expect ran == CommandResult { exit_code: 1, stderr }
    } else {
      place = target.parse(cross.genome, cross.target)
      lines = plain_commands.ranking(cross.genome, found.seedlings, place, top)
      expect ran == CommandResult {
        stdout: tabbed(rank_header) + lines,
        stderr: if lines.starts_with("1\t") { "" } else { "segfind: no seedling is recommended\n" },
      }
    }
  })
}
