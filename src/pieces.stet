// Shares a file among the cores in *pieces* of whole lines.
import cores
import io
import ./pace { Pace, Sizes }
import ./source { Input }

const byte_order_mark = "\u{feff}"

// A file's piece has the lines that start in a range of its bytes. They aren't read until they're
// needed, so each core reads its own. `made` is the size of its result, if `read_some` was told.
type Range {
  file: read io.File,
  file_size: Size,
  start: Size,
  end: Size,
  sizes: Sizes,
  made: Size = 0,
}

pub type Piece = range(Range) | lines([u8])

// The bytes of a file that are still to be read.
data Span { start: Size, end: Size }

fn Span.next_piece(edit self) -> Span? {
  if @start == @end { return none }
  piece = Span { start: @start, end: min(@start + Pace.get(), @end) }
  @start = piece.end
  piece
}

// Calls `work` on each piece, on any core, and passes the results to `add` in order.
pub inline fn fold<S: Owned, R: Copy + Owned, E: Copy>(
  take input: Input,
  sizes: Sizes,
  take initial: S,
  work: concurrent fn(edit Piece) -> R fails E | io.Error,
  add: concurrent fn(edit S, take R) fails E | io.Error,
) -> S {
  match take input {
    :file(file, file_size) => with Pace = pace.Guess(sizes) {
      cores.fold_stream(
        Span { start: 0, end: file_size },
        Span.next_piece,
        :in_order,
        initial,
        span => work_on(file, file_size, span, sizes, work),
        (edit so_far, take result) => {
          var (found, rest) = take result
          add(edit so_far, found)

          // What was cut off a piece is only read now, so that its results needn't wait.
          while rest.start < rest.end {
            (found, rest) = work_on(file, file_size, rest, sizes, work)
            add(edit so_far, found)
          }
        },
      ).0
    }
    :stream(reader) => cores.fold_stream(
      Stream { reader },
      Stream.next,
      :in_order,
      initial,
      lines => {
        var piece = Piece.lines(lines)
        work(edit piece)
      },
      add,
    ).0
  }
}

// Returns the result, and whatever was cut off the piece.
inline fn work_on<R: Owned, E>(
  file: io.File,
  file_size: Size,
  span: Span,
  sizes: Sizes,
  work: fn(edit Piece) -> R fails E | io.Error,
) -> (R, Span) {
  var piece = Piece.range(Range { file, file_size, start: span.start, end: span.end, sizes })
  found = work(edit piece)
  :range(done) = piece else panic("a piece is only cut short")
  next_size = sizes.next_piece(done.end - done.start, done.made)
  if next_size != span.end - span.start { Pace.set(next_size) }
  (found, Span { start: done.end, end: span.end })
}

// Passes the piece's lines to `visit`, several at a time, with their endings.
pub fn Piece.read(self, visit: fn([u8])) {
  match self {
    :lines(lines) => visit(lines)
    :range(range) => _ = range.read(text => {
      visit(text)
      0
    })
  }
}

// The same, for a result that can be far larger than the lines. `visit` returns its size so far. If
// that gets too large, a file's piece is cut short. A stream's is already short.
pub fn Piece.read_some(edit self, visit: fn([u8]) -> Size) {
  match edit self {
    :lines(lines) => _ = visit(lines)
    :range(range) => (range.end, range.made) = range.read(visit)
  }
}

// How far past a line's guessed end to read.
const margin = 256

// Returns where it stopped, and what `visit` last returned.
fn Range.read(self, visit: fn([u8]) -> Size) -> (Size, Size) {
  var buffer = List.filled(min(@sizes.buffer, @file_size), u8(0))

  // The buffer holds the file from `at` to `filled`. Only the byte before the range says whether
  // a line starts with it.
  var at = max(@start - 1, 0), filled = at, is_at_line = @start == 0, made: Size = 0
  while at < @end and made < @sizes.result {
    held = filled - at
    if 2 * held > buffer.size { buffer.grow_to(2 * held, 0) }
    wanted_end = if filled < @end {
      @end + margin
    } else {
      at + max(@sizes.line, 2 * held) + margin
    }

    filled = min(min(wanted_end, at + buffer.size), @file_size)
    if @file.read_at(at + held, edit buffer[held..filled - at]) < filled - at - held {
      fail @file.error(:changed)  // It has become shorter.
    }

    text = buffer[..filled - at]
    var from = 0
    if not is_at_line {
      newline = text.find('\n')
      is_at_line = newline is not none
      from = (newline else (text.size - 1)) + 1
    }

    to = if at + from < @end { max(from, @whole_lines(text, at, held)) } else { from }
    if from < to {
      made = visit(if at + from == 0 { without_mark(text[..to]) } else { text[from..to] })
    }

    buffer.copy_items(to, 0, filled - at - to)
    at += to
  }

  (min(at, @end), made)
}

// Returns where the last of the range's whole lines ends, or 0 if none does. The text starts at
// `at` in the file, and its first `searched` bytes have no newline.
fn Range.whole_lines(self, text: [u8], at: Size, searched: Size) -> Int {
  last = min(@end - 1 - at, text.size)
  if text[last..].find('\n') is some(newline) { return last + newline + 1 }
  if at + text.size == @file_size { return text.size }
  if text[searched..].find_last('\n') is some(newline) { searched + newline + 1 } else { 0 }
}

fn without_mark(text: [u8]) -> [u8] { text.strip_prefix(byte_order_mark) else text }

// Input that has to be read in order.
type Stream {
  reader: io.Reader,
  unfinished: List<u8> = [],  // The start of a line whose end hasn't come yet.
  is_at_start: Bool = true,
}

// Returns the next whole lines as soon as there are any, or none at the end of the input.
fn Stream.next(edit self) -> List<u8>? {
  var lines = @unfinished.take()
  while @reader.next() is some(chunk) {
    end = chunk.find_last('\n')
    lines.extend(chunk)
    if end is some(at) {
      @unfinished = lines.split_off(lines.size - chunk.size + at + 1)
      break
    }
  }

  if replace(edit @is_at_start, false) and lines.starts_with(byte_order_mark) {
    lines.remove_range(0, byte_order_mark.size)
  }

  if lines.is_empty() { none } else { lines }
}
