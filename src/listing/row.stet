// Goes through one row's stretches, and gives each to the quick way or the general way.
part of listing

// How many of the marks' `firsts` and `lones` have been dealt with.
type Progress { firsts: Size = 0, lones: Size = 0 }

// This is enough for two lines whatever their cells' sizes say, so the stores need no tests.
const room_size = 2048

// `name` and `letters` run on to the end of the text.
type Row {
  listing: read Listing,
  scan: read Scan,
  marks: read Marks,
  name: [u8],
  name_size: Size,
  has_cells: Bool,  // Whether its name, labels and positions each take one store.
  letters: [u8],
  first_bit: Size,
  page: ProofOnly<Page>,
}
  claim @name_size <= @name.size
    and @page.name == @name[..@name_size]
    and (@name_size <= name_room or not @has_cells)
  claim identical(@page.genome, @listing.genome) and @page.strand.starts == @listing.layout.map
  claim @page.window == @listing.window
  claim @listing.layout.tested <= @letters.size
    and @page.strand.letters == @letters[..@listing.layout.tested]
  claim @page.strand.is_of_letters() and has_masks(@scan, @first_bit, @page.strand)

inline fn Row.write(self, edit out: Sheet, start: Progress) -> Progress {
  proved require @marks.is_before(@scan, start, @first_bit)
  claim @marks.is_before(@scan, result, @first_bit + 64 * @scan.layout.row_words)
  claim out.text() == (old out).text() + @page.lines_from(0)

  var done = @skip_to_window(start)
  if @listing.places.is_empty() {
    @prefetch_positions(@marks.firsts[done.firsts..])
    @prefetch_positions(@marks.lones[done.lones..])
  }

  loop {
    // Both lists have got as far as the same stretch, and all the lines before it are written.
    invariant @is_at(done)
    invariant out.text() + @page.lines_from(@letter_at(done))
      == (old out).text() + @page.lines_from(0)

    done.firsts = @write_short_stretches(edit out, done)
    if @marks.firsts[done.firsts] >= @first_bit + @listing.window.end { break }
    done = @write_stretch(edit out, done)
  }

  proof nothing_after_window(@page, @letter_at(done))
  done
}

// Passes over what's left of the row before, and goes on to the stretch that has the last letter
// before the window, or else to the row's first. No earlier one has a line in the window.
inline fn Row.skip_to_window(self, start: Progress) -> Progress {
  proved require @marks.is_before(@scan, start, @first_bit)
  claim @is_at(result) and @page.lines_from(@letter_at(result)) == @page.lines_from(0)

  bit = @first_bit + max(@listing.window.start, 1)
  firsts = index_from(@marks.firsts, start.firsts, bit) - 1
  done = Progress { firsts, lones: index_from(@marks.lones, start.lones, @marks.firsts[firsts]) }
  proof {
    (scan, from) = (@scan, min(@first_bit, @marks.firsts[start.firsts]))
    chromosome_starts_stretch(@page.strand, 0)
    prove is_set(scan.firsts, @first_bit)
    list_skips(@marks.firsts, start.firsts, firsts + 1, scan.firsts, from, bit, end_of(scan))
    list_skips(
      @marks.lones,
      start.lones,
      done.lones,
      scan.lones,
      from,
      @marks.firsts[firsts],
      end_of(scan),
    )
    nothing_before_window(@page, 0, @letter_at(done))
  }

  done
}

// Returns the first index from `start` on that has this bit or a later one.
inline fn index_from(bits: [Size], start: Size, bit: Size) -> Size {
  claim start <= result < bits.size and bits[result] >= bit
  claim every i in start..result { bits[i] < bit }

  var index = start
  while bits[index] < bit { index += 1 }
  index
}

// Reading the file keeps pushing a large map out of the cache.
inline fn Row.prefetch_positions(self, bits: [Size]) {
  for bit in bits {
    if bit >= @first_bit + @listing.window.end { break }
    @listing.positions.prefetch(bit - @first_bit)
  }
}
