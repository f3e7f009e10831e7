import sim
import system { FakeDisk }

with Fs, Disk, FileInfo, FileControl = FakeDisk.new()

// Takes the file in ranges, however small it is.
fn ranges(file: io.File) -> Input { :file(file, file.size()) }

// Returns the texts that were visited in each piece, in order. Each x counts as a byte of result.
fn results(take input: Input, sizes: Sizes) -> List<List<List<u8>>> {
  fold(
    input,
    sizes,
    List<List<List<u8>>>(),
    (edit piece) => {
      var found = List<List<u8>>(), size: Size = 0
      while piece.advance() {
        found.push(piece.lines())
        size += piece.lines().count(byte => byte == 'x')
        piece.report_result(size)
      }

      found
    },
    (edit all, take found) => all.push(found),
  )
}

fn texts(take input: Input, sizes: Sizes) -> List<List<u8>> { results(input, sizes).flatten() }

test "every line is read once, whole and in order, however the file is cut" (
  lines: List<u8>,
  piece: u8,
  buffer: u8,
  is_stream: Bool,
) {
  longest = sim.one_of([2, 10, 1000])
  text = lines.map(size => "x".repeat(4 * Int(size) % longest)).join("\n")
  Fs.files["rows"] = concat([sim.one_of(["", byte_order_mark]), text])
  file = io.open("rows")
  input: Input = if is_stream { :stream(io.reader("rows")) } else { ranges(file) }
  sizes = Sizes {
    piece: 1 + text.size / 50 + Int(piece) % sim.one_of([4, 256]),
    buffer: 1 + Int(buffer),
    line: Sim.below(300),
    result: 2 + text.size / 50 + Sim.below(sim.one_of([4, 256, 1 << 20])),
  }

  pieces = results(input, sizes)
  for parts in pieces {
    expect parts.first_items(max(parts.size - 1, 0)).flatten().count(byte => byte == 'x')
      < sizes.result
  }

  found = pieces.flatten()
  expect found.flatten() == text.bytes
  expect found.first_items(max(found.size - 1, 0)).all(part => part.ends_with("\n"))
}

test "only the first line loses a byte order mark" {
  Fs.files["rows"] = copy "\u{feff}a\n\u{feff}b\n".bytes
  file = io.open("rows")
  expect texts(ranges(file), Sizes { piece: each(1..12), buffer: each(1, 2, 20), line: 0 })
      .flatten()
    == "a\n\u{feff}b\n".bytes
}

test "a file that shrinks isn't taken for a shorter one" {
  Fs.files["rows"] = copy "a\nb\n".bytes
  file = io.open("rows")
  expect texts(:file(file, 6), Sizes { piece: each(2, 9), buffer: 9, line: 0 }) fails io.Error {
    reason: :changed,
    ..,
  }
}

test "cores that work at the same time keep the lines in order" {
  text = "one\ntwo\nthree\nfour\nfive\n"
  Fs.files["rows"] = copy text.bytes
  simulate(() => {
    file = io.open("rows") catch _ { return }
    found = texts(ranges(file), Sizes { piece: 5, buffer: 4, line: 4 }) catch _ { return }
    expect found.flatten() == text.bytes
  })
}

test "pieces grow while their results are small, and are cut and shrink when those are large" {
  text = "abc\n".repeat(1500) + "xxx\n".repeat(1500)
  Fs.files["rows"] = copy text.bytes
  sizes = Sizes { piece: 400, buffer: 80, line: 4, result: 120 }
  simulate(() => {
    file = io.open("rows") catch _ { return }
    found = (results(ranges(file), sizes) catch _ { return }).map(parts => parts.flatten())
    expect found.flatten() == text.bytes and found.any(lines => lines.size == 400)
    expect found.all(lines => lines.count(byte => byte == 'x') < 120 + 80)

    // By the end none is cut, so the cores share all the work again.
    expect found.last_items(4).all(lines => lines.count(byte => byte == 'x') < 120)
  })
}
