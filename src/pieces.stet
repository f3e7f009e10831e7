// Reads a file of lines in pieces.
import io

const byte_order_mark = "\u{feff}"

// Input that has to be read in order.
type Stream {
  reader: io.Reader,
  unfinished: List<u8> = [],  // The start of a line whose end hasn't come yet.
  is_at_start: Bool = true,
}

// Returns the next whole lines as soon as there are any, or none at the end of the input.
fn Stream.next(edit self) -> List<u8>? {
  var lines = @unfinished.take()
  while @reader.next() is some(chunk) {
    end = chunk.find_last('\n')
    lines.append(chunk)
    if end is some(at) {
      @unfinished = lines.split_off(lines.size - chunk.size + at + 1)
      break
    }
  }

  if replace(edit @is_at_start, false) and lines.starts_with(byte_order_mark) {
    lines.remove_range(0, byte_order_mark.size)
  }

  if lines.is_empty() { none } else { lines }
}

// Reads standard input if there's no path.
pub fn each<E>(path: Path?, visit: fn([u8]) fails E | io.Error) {
  var stream = Stream { reader: io.reader_or_stdin(path) }
  while stream.next() is some(lines) { visit(lines) }
}
