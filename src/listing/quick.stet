// The quick way to write stretches that are short. One vector comparison counts a stretch's
// letters, and each of its lines is then the name and three cells.
part of listing

// A stretch is *short* if it and the change after it have fewer letters than this, and no lone one.
const few = 32

// Writes the stretches that come next for as long as they're short, each with the change after it.
// Returns the new count of those that are done.
simd fn Row.write_short_stretches(self, edit out: Sheet, done: Progress) -> Size {
  proved require @is_at(done)
  claim @is_at(Progress { ..done, firsts: result })
  claim out.text() + @page.lines_from(@letter_at(Progress { ..done, firsts: result }))
    == (old out).text() + @page.lines_from(@letter_at(done))

  simd512.enable()

  // The loop is compiled twice, so that a whole listing doesn't pay for cutting.
  if @listing.window.is_whole(@listing.layout.tested) {
    @write_shorts(edit out, done, may_cut: false)
  } else {
    @write_shorts(edit out, done, may_cut: true)
  }
}

inline fn Row.write_shorts(self, edit out: Sheet, done: Progress, may_cut: Bool) -> Size {
  proved require may_cut or @listing.window.is_whole(@listing.layout.tested)
  proved require @is_at(done)
  claim @is_at(Progress { ..done, firsts: result })
  claim out.text() + @page.lines_from(@letter_at(Progress { ..done, firsts: result }))
    == (old out).text() + @page.lines_from(@letter_at(done))

  (places, window) = (@listing.places[..], @listing.window)
  (firsts, changes) = (@marks.firsts[..], @scan.changes[..])
  (row, first_bit, name_size) = (@letters, @first_bit, @name_size)
  limit = min(@listing.layout.tested, @marks.lones[done.lones] - first_bit)
  if not @has_cells or name_size > name_room or limit + few > min(row.size, places.size) {
    return done.firsts
  }

  var name = [u8(0); name_room], index = done.firsts
  name.copy_from(@name[..name_room])
  var first: Size = firsts[index] - first_bit
  spec all = @page.lines_from(first)
  out.write_some((edit all_room) => {
    var size: Size = 0
    while size + room_size <= all_room.size {
      invariant size <= all_room.size and all_room[..size] + @page.lines_from(first) == all
      invariant @is_at(Progress { ..done, firsts: index }) and first == firsts[index] - first_bit

      next_bit = firsts[index + 1]
      next = next_bit - first_bit
      if next > limit or not (0 < next - first < few) or (may_cut and first >= window.end) { break }

      proof short_is_next(self, Progress { ..done, firsts: index })
      is_changing = changes[next_bit / 64] >> (next_bit % 64) & 1 != 0
      whole = measure_short(row, first, next, is_changing, @page)
      short = if may_cut { whole.within(window, places, @page) } else { whole }
      size += put_short(
        edit all_room[size..size + room_size],
        name,
        name_size,
        places,
        short,
        @page,
      )
      (first, index) = (next, index + 1)
    }

    size
  })

  index
}

// A short stretch, and the change after it.
type Short {
  kind: LetterKind,
  first: Size,
  span: Int,   // How many letters it has after the first.
  next: Size,  // Where the next stretch starts.
  same: u32,   // Which of its letters are the same as the first.
  size: Int,   // How many letters its line counts.
  agreeing: Int,
  has_stretch: Bool,  // Whether each of the two lines is listed.
  has_change: Bool,
}

inline fn count_agreeing(kind: LetterKind, same: u32) -> Int {
  if kind == unknown { 0 } else { same.count_ones() }
}

inline fn measure_short(
  row: [u8],
  first: Size,
  next: Size,
  has_change: Bool,
  page: ProofOnly<Page>,
) -> Short {
  spec strand = page.strand
  spec is_row = strand.letters.is_prefix_of(row)
    and is_short(strand, first, next)
    and has_change == strand.follows_change(next)
  claim result.first == first and result.next == next
  claim if is_row { result.is_whole_in(strand) }
  claim if is_row and page.window.is_whole(strand.letters.size) { result.is_in(page) }

  letter = row[first]
  kind = kind_of(letter)
  same = masks.bitmask_x32(k => row[first + k] == letter) & u32.wrap(bits_below(next - first))
  span = (same | 1).bit_width() - 1
  agreeing = count_agreeing(kind, same)
  proof if is_row {
    same_letters_are_members(strand, 0, strand.letters.size, first, next, same, u32.max_value())
  }

  Short { kind, first, span, next, same, size: span + 1, agreeing, has_stretch: true, has_change }
}

inline fn put_short(
  edit room: [u8],
  name: [u8; name_room],
  name_size: Size,
  places: [Place],
  short: Short,
  page: ProofOnly<Page>,
) -> Size {
  spec is_right = name_size <= name_room
    and page.name == name[..name_size]
    and are_places(page.genome, page.window, places, page.strand.letters.size)
    and short.is_in(page)
  claim result <= room.size
  claim if is_right {
    room[..result] + page.lines_from(short.next) == page.lines_from(short.first)
  }

  Short { kind, first, span, next, size, agreeing, has_stretch, has_change, .. } = short
  last = places[first + span]
  room[..name_room].copy_from(name)
  var at = put(edit room, put(edit room, name_size, places[first].heads[kind]), last.to)
  end = put(edit room, at, stretch_counts(size, agreeing)) * Int(has_stretch)
  spec stretch = room[..end]
  proof if is_right {
    short_has_lines(page, short)
    prove stretch == page.lines(word_for(kind), page.strand.at(first), first, first + span)
  }

  // Whether there's a change is hard to predict, so it's always written, and then kept or not.
  room[end..end + name_room].copy_from(name)
  at = put(edit room, put(edit room, end + name_size, last.heads[change]), places[next].position)
  at = put(edit room, at, counts_of_change(next - first - span - 1))
  prove if is_right and has_change {
    room[..at] == stretch + page.lines("change", '-', first + span, next)
  }

  if has_change { at } else { end }
}
