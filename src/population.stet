// Reads a whole file of seedlings on all the cores, as far as its first bad line.
import cores
import io
import ./genome { Genome }
import ./names { Roster }
import ./pace { Sizes }
import ./pieces { Piece }
import ./seedlings { Register, Roll }
import ./source { Input }

// A piece is long enough that few of its lines cross its ends, which two cores have to read.
const rows_in_piece = 64
const largest_piece = 4 << 20

// Each of these makes at least a line of a listing, and those wait in memory for their turn.
const chromosomes_in_piece = 16 << 10

// A buffer is a little longer than some whole lines, so that little is left over after each read.
const buffer_size = 160 << 10
const spare_bytes = 1024

// A guess at how many bytes a line has besides its letters.
const name_size = 8

// Calls `work` on each piece, which has to read it into the roll. The results go to `add` in order,
// with how many of the piece's seedlings are accepted. Then this fails, if that isn't all its
// lines.
pub inline fn fold<S: Owned, R: Copy + Owned>(
  genome: Genome,
  take input: Input,
  smallest_piece: Size,
  take initial: S,
  work: concurrent fn(edit Piece, edit Roll) -> R fails io.Error,
  add: concurrent fn(edit S, take R, Size) fails io.Error,
) -> (S, Roster) {
  line = genome.tested + name_size
  rows = (chromosomes_in_piece / genome.chromosomes.size).clamp(1, rows_in_piece)
  piece = max(smallest_piece, min(rows * line, largest_piece))

  // Starting the other cores would take longer than the work.
  if input.size() is some(size) and size <= smallest_piece { cores.at_most(1) }

  seed = Random.bytes(8).load_le64(0) | 1
  register = Register(seed, (input.size() else 0) / line)
  (total, done) = pieces.fold(
    input,
    Sizes { piece, buffer: max(min(buffer_size, piece) / line, 1) * line + spare_bytes, line },
    (initial, register),
    (edit lines) => {
      var roll = Roll(genome.tested)
      found = work(edit lines, edit roll)
      (found, roll.close(seed))
    },
    (edit so_far, take result) => {
      (found, roll) = take result
      accepted = roll.accepted
      bad = so_far.1.add(roll)
      add(edit so_far.0, found, bad?.accepted else accepted)
      if bad is some(refused) { fail refused }
    },
  )

  (total, done.roster)
}
