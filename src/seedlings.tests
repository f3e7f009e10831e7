// Reads each text as a piece, with four letters to a row. Returns the seedlings, or the bad line.
fn read(pieces: [Str]) -> List<Text> {
  var register = Register(1, 0), found = List<Text>()
  for piece in pieces {
    var roll = Roll(4), at: Size = 0
    while roll.next(piece, edit at) is some(line) {
      Seedling { name_start, name_end, row_start } = line.seedling
      row = piece.bytes[row_start..row_start + 4]
      if blocks.are_letters(row, 4) {
        roll.accept(piece, edit at, line)
        found.push("{piece[name_start..name_end]}={row.utf8_lossy()}")
      } else {
        roll.refuse(piece, at)
      }
    }

    if register.add(roll.close(1)) is some(bad) { fail bad }
  }

  found
}

fn problem(lines: Str) -> Problem? {
  _ = read([lines]) catch bad { return bad.problem }
  none
}

test "a line may have spaces, tabs and either ending" {
  expect read(["a AHAA\n\n b\t--HH \nc\tBBBB\r\nü AAAA"])
    == ["a=AHAA", "b=--HH", "c=BBBB", "ü=AAAA"]
}

test "a name may fill a block, or more" {
  name = "n".repeat(each(63, 64, 65))
  expect read(["{name} AHAA\n"]) == ["{name}=AHAA"]
}

test "a row has to have a letter for each position" {
  end = each("", "\n")
  expect problem("a{end}") == :wrong_size(0, 4)
  expect problem("a AAA{end}") == :wrong_size(3, 4)
  expect problem("a AAAAA{end}") == :wrong_size(5, 4)
}

test "two short lines don't pass for one row" {
  expect problem("a AA\nH\n") == :wrong_size(2, 4)
  expect problem("a AAA\r\n") == :wrong_size(3, 4)
}

test "a bad letter is counted from the start of the row" {
  expect problem(each("a AAaA", "a AA A", "a AANA") + each("", "\n")) == :bad_letter(2)
}

test "what isn't a letter is pointed out, and isn't counted as letters" {
  expect problem(each("a A\u{2013}AA", "a A\tA\tH\tH") + each("", "\n")) == :bad_letter(1)
}

test "the first byte that isn't a letter is the one that's reported" {
  for byte in 0..=255 {
    if "ABH-\n".bytes.has(u8(byte)) { continue }
    expect problem_in("a", ['A', u8(byte), 'A', '?'], 4) == :bad_letter(1)
  }
}

test "a name is printable, and used once" {
  expect problem(each("\u{1b} AAAA", "a\u{7f} AAAA\n")) == :bad_name
  expect problem("a AAAA\nb AAAA\na " + each("HHHH", "H", "????")) == :repeated_name("a")
}

test "a bad line's number counts the blank lines, and those of earlier pieces" {
  expect read(["a AAAA\n\n", "\nb AAAA\n\na AAAA\n\nc ?"]) fails BadLine {
    number: 6,
    problem: :repeated_name("a"),
    accepted: 1,
  }
}
