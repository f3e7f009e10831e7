// What the tables of `rank` and `select` have in common.
import cores
import ./sheet { Sheet }
import ./spares { Spares }

// How many of the best seedlings to print.
pub type Top = Int where it >= 1

// A *section* is some of a table's lines, which a core can write by itself.
pub const lines_in_section = 2048

// Writes the sections on all the cores, and prints them in order. `write` adds one to a sheet.
pub inline fn print<T: Plain>(sections: [T], write: concurrent fn(T, take Sheet) -> Sheet) {
  cores.fold(
    sections,
    :in_order,
    (),
    section => write(section, Spares.get()),
    (_, take lines) => {
      size = lines.size
      spares.print(lines, size)
    },
  )
}
