// Opens a file or standard input, and watches it for changes while it's read.
//
// Rule 10: a file that changes is never passed as good, and never blamed for a mistake.
import io
import system { Stat }

// A file can be read anywhere, and a stream only in order.
pub type Input = file(read io.File, size: Size) | stream(io.Reader)

// A small file is read as a stream. That also suits those in /proc and /sys, whose sizes are wrong.
const largest_small_file = 32 << 10

// A file that's yet to be opened, or standard input if there's no path. A script may have read part
// of that, so `first_seen` has how its file looked when the run began.
pub type Source { path: Path?, pub readonly name: Text, first_seen: Stat? }

pub fn Source.new(take path: Path?, name: Str) -> Source {
  Source { first_seen: if path is none { file_behind(path) } else { none }, path, name }
}

// A stream may be an ordinary file, as standard input is if it's partly read or open for writing.
fn file_behind(path: Path?) -> Stat? {
  found = io.stat(path else "/dev/stdin") catch io.Error { reason: :denied, .. } { none }
  if found?.kind == :file { found } else { none }
}

// Passes the input to `use`. Fails if a file is written to meanwhile, since what was read could be
// partly old and partly new.
pub inline fn with_input<T: Owned, E>(
  source: Source,
  use: fn(take Input) -> T fails E | io.Error,
) -> T {
  file = open_file(source.path) else return unless_changed(
    if source.path is none { "standard input" } else { source.name },
    () => file_behind(source.path) != source.first_seen,
    () => use(:stream(io.reader_or_stdin(source.path))),
  )

  before = file.stat()
  unless_changed(
    file.name,
    () => file.stat() != before,
    () => {
      size = Size(before.size)
      use(if size > largest_small_file { :file(file, size) } else { :stream(file.reader()) })
    },
  )
}

// A change also takes the place of any failure that it could have caused: a mistake in what was
// read, or the `busy` of a file that has become shorter.
inline fn unless_changed<T: Owned, E>(
  name: Str,
  has_changed: fn() -> Bool fails io.Error,
  read: fn() -> T fails E | io.Error,
) -> T {
  changed = io.Error { path: name, reason: :changed }
  found = read() catch e {
    if e is io.Error(problem) and problem.reason != :busy { fail problem }
    if has_changed() { fail changed }
    fail e
  }

  if has_changed() { fail changed }
  found
}

// Returns none unless it's an ordinary file.
fn open_file(path: Path?) -> io.File? {
  name = path else return io.open_stdin()
  if io.stat(name)?.kind == :file { io.open(name) } else { none }
}

pub fn Input.into_reader(take self) -> io.Reader {
  match take self {
    :file(file, _) => file.reader()
    :stream(reader) => reader
  }
}

// Returns none for a pipe or a terminal.
pub fn Input.size(self) -> Size? {
  match self {
    :file(_, size) => size
    :stream(reader) => reader.size()
  }
}
