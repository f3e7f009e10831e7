// Shares a file among the cores in *pieces* of whole lines.
//
// A piece whose result grows too large is cut short, and the rest of it becomes another piece.
// pace.stet chooses their sizes so that this is rare.
import cores
import io
import ./pace { Pace, Sizes }
import ./source { Input }

const byte_order_mark = "\u{feff}"

// The bytes in start..end.
data Span { start: Size, end: Size }

fn Span.is_empty(self) -> Bool { @start == @end }

// Takes the next piece's bytes off the start.
fn Span.next_piece(edit self) -> Span? {
  if @is_empty() { return none }
  piece = Span { start: @start, end: min(@start + Pace.get(), @end) }
  @start = piece.end
  piece
}

// It has the lines that start in the `unread` part of its text.
pub type Piece { text: PieceText, unread: Span, largest_result: Size, result_size: Size = 0 }

// A file's lines aren't read until they're needed, so each core reads its own.
type PieceText = in_file(LineReader) | in_memory([u8])

// Moves on to the next few lines. Returns false once the piece ends or is cut short.
pub fn Piece.advance(edit self) -> Bool {
  if @unread.is_empty() or @result_size >= @largest_result { return false }
  match edit @text {
    :in_file(reader) => reader.advance(edit @unread)
    :in_memory(_) => {
      @unread.start = @unread.end
      true
    }
  }
}

// Returns the lines that `advance` moved on to, with their endings.
pub fn Piece.lines(self) -> [u8] {
  match @text {
    :in_file(reader) => reader.lines()
    :in_memory(lines) => lines
  }
}

// Work whose result can be far larger than its lines reports the size so far after each read.
pub fn Piece.report_result(edit self, size: Size) { @result_size = size }

// Calls `work` on each piece, on any core, and passes the results to `add` in order. `work` has to
// advance the piece for as long as it can.
pub inline fn fold<S: Owned, R: Copy + Owned, E: Copy>(
  take input: Input,
  sizes: Sizes,
  take initial: S,
  work: concurrent fn(edit Piece) -> R fails E | io.Error,
  add: concurrent fn(edit S, take R) fails E | io.Error,
) -> S {
  match take input {
    :file(file, file_size) => with Pace = pace.Guess(sizes) {
      cores.fold_stream(
        Span { start: 0, end: file_size },
        Span.next_piece,
        :in_order,
        initial,
        span => work_on(file, file_size, span, sizes, work),
        (edit so_far, take outcome) => {
          var rest = outcome.cut_off
          add(edit so_far, take outcome.found)

          // What was cut off a piece is only read now, so that its results needn't wait.
          while not rest.is_empty() {
            Outcome { found, cut_off } = work_on(file, file_size, rest, sizes, work)
            add(edit so_far, found)
            rest = cut_off
          }
        },
      ).0
    }
    :stream(reader) => cores.fold_stream(
      Stream { reader },
      Stream.next,
      :in_order,
      initial,
      lines => {
        unread = Span { start: 0, end: lines.size }
        var piece = Piece { text: :in_memory(lines), unread, largest_result: sizes.result }
        work(edit piece)
      },
      add,
    ).0
  }
}

// What the work found in a file's piece, and the part of the piece that it didn't get to.
data Outcome<R> { found: R, cut_off: Span }

inline fn work_on<R: Owned, E>(
  file: io.File,
  file_size: Size,
  span: Span,
  sizes: Sizes,
  work: fn(edit Piece) -> R fails E | io.Error,
) -> Outcome<R> {
  reader = LineReader(file, file_size, span.start, sizes)
  var piece = Piece { text: :in_file(reader), unread: span, largest_result: sizes.result }
  found = work(edit piece)
  next_size = sizes.next_piece(piece.unread.start - span.start, piece.result_size)
  if next_size != span.end - span.start { Pace.set(next_size) }
  Outcome { found, cut_off: piece.unread }
}

// Reads whole lines from anywhere in a file. Its buffer holds the file from `at` to `filled`.
type LineReader {
  file: read io.File,
  file_size: Size,
  line_size: Size,  // A guess.
  buffer: List<u8>,
  at: Size,
  filled: Size,
  is_at_line: Bool,  // Whether it has got past any line of the piece before.
  current: Span = Span { start: 0, end: 0 },  // Where the latest lines are in the buffer.
}

// Only the byte before `start` says whether a line starts there, so it's read too.
fn LineReader.new(file: io.File, file_size: Size, start: Size, sizes: Sizes) -> LineReader {
  at = max(start - 1, 0)
  LineReader {
    file,
    file_size,
    line_size: sizes.line,
    buffer: List.filled(min(sizes.buffer, file_size), u8(0)),
    at,
    filled: at,
    is_at_line: start == 0,
  }
}

// Reads the next few lines that start in the span, and moves its start past them. Returns false if
// there are none.
fn LineReader.advance(edit self, edit span: Span) -> Bool {
  while not span.is_empty() {
    held = @drop_current()
    @fill(span.end)
    start = @skip_to_line()
    end = if @at + start < span.end { max(start, @end_of_lines(span.end, held)) } else { start }
    @current = Span { start, end }
    span.start = min(@at + end, span.end)
    if start < end { return true }
  }

  false
}

fn LineReader.lines(self) -> [u8] {
  lines = @buffer[@current.start..@current.end]
  if @at + @current.start == 0 { without_mark(lines) } else { lines }
}

fn LineReader.text(self) -> [u8] { @buffer[..@filled - @at] }

// Returns how many bytes are left, which are the start of one line.
fn LineReader.drop_current(edit self) -> Size {
  @at += @current.end
  @buffer.copy_items(@current.end, 0, @filled - @at)
  @current = Span { start: 0, end: 0 }
  @filled - @at
}

// How far past a line's guessed end to read.
const margin = 256

// Reads on, but little further than the last line that starts before `end` should reach.
fn LineReader.fill(edit self, end: Size) {
  held = @filled - @at
  if 2 * held > @buffer.size { @buffer.grow_to(2 * held, 0) }
  guessed_end = if @filled < end { end } else { @at + max(@line_size, 2 * held) }
  @filled = min(min(guessed_end + margin, @at + @buffer.size), @file_size)
  if @file.read_at(@at + held, edit @buffer[held..@filled - @at]) < @filled - @at - held {
    fail @file.error(:changed)  // It has become shorter.
  }
}

// Returns how many of the buffer's bytes belong to a line of the piece before.
fn LineReader.skip_to_line(edit self) -> Size {
  if @is_at_line { return 0 }
  newline = @text().find('\n') else return @text().size
  @is_at_line = true
  newline + 1
}

// Returns the index in the buffer after the last whole line that starts before `end`, or 0 if
// there's none. The first `searched` bytes have no newline.
fn LineReader.end_of_lines(self, end: Size, searched: Size) -> Size {
  text = @text()
  last = min(end - 1 - @at, text.size)
  if text[last..].find('\n') is some(newline) { return last + newline + 1 }
  if @filled == @file_size { return text.size }
  if text[searched..].find_last('\n') is some(newline) { searched + newline + 1 } else { 0 }
}

fn without_mark(text: [u8]) -> [u8] { text.strip_prefix(byte_order_mark) else text }

// Input that has to be read in order.
type Stream {
  reader: io.Reader,
  unfinished: List<u8> = [],  // The start of a line whose end hasn't come yet.
  is_at_start: Bool = true,
}

// Returns the next whole lines as soon as there are any, or none at the end of the input.
fn Stream.next(edit self) -> List<u8>? {
  var lines = @unfinished.take()
  while @reader.next() is some(chunk) {
    end = chunk.find_last('\n')
    lines.extend(chunk)
    if end is some(at) {
      @unfinished = lines.split_off(lines.size - chunk.size + at + 1)
      break
    }
  }

  if replace(edit @is_at_start, false) and lines.starts_with(byte_order_mark) {
    lines.remove_range(0, byte_order_mark.size)
  }

  if lines.is_empty() { none } else { lines }
}
