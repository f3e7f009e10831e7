// Keeps sheets that have been printed, for any core to use again. A new one has to be zeroed.
import io
import ./sheet { Sheet }

pub locked port Spares = Pile

pub port type Pile { sheets: List<Sheet> = [] }

pub fn Pile.new() -> Pile { Pile {} }

// Memory that's reserved costs nothing until it's written, and saves moving the text as it grows.
const expected_size = 1 << 20

// Returns an empty sheet.
pub fn Pile.get(edit self) -> Sheet { @sheets.pop() else Sheet(expected_size) }

internal fn Pile.put(edit self, take sheet: Sheet) {
  sheet.clear()
  @sheets.push(sheet)
}

// Prints the first `size` bytes of a sheet, and keeps it as a spare.
pub fn print(take sheet: Sheet, size: Size) {
  io.write_stdout(sheet.text()[..size])
  Spares.put(sheet)
}
