// The quick way to write stretches that are short. One vector comparison counts a stretch's
// letters, and each of its lines is then the name and three cells.
part of listing

// A stretch is *short* if it and the change after it have fewer letters than this, and no lone one.
const few = 32

// Writes the stretches that come next for as long as they're short, each with the change after it.
// Returns the new count of those that are done.
simd fn Row.write_short_stretches(self, edit out: Sheet, done: Progress) -> Size {
  proved require @is_at(done)
  claim @is_at(Progress { ..done, firsts: result })
  claim out.text() + @page.lines_from(@letter_at(Progress { ..done, firsts: result }))
    == (old out).text() + @page.lines_from(@letter_at(done))

  simd512.enable()

  // The loop is compiled twice, so that a whole listing doesn't pay for cutting.
  if @listing.window.is_whole(@listing.layout.tested) {
    @write_shorts(edit out, done, may_cut: false)
  } else {
    @write_shorts(edit out, done, may_cut: true)
  }
}

inline fn Row.write_shorts(self, edit out: Sheet, done: Progress, may_cut: Bool) -> Size {
  proved require may_cut or @listing.window.is_whole(@listing.layout.tested)
  proved require @is_at(done)
  claim @is_at(Progress { ..done, firsts: result })
  claim out.text() + @page.lines_from(@letter_at(Progress { ..done, firsts: result }))
    == (old out).text() + @page.lines_from(@letter_at(done))

  (places, window) = (@listing.places[..], @listing.window)
  (firsts, changes) = (@marks.firsts[..], @scan.changes[..])
  (row, first_bit, name_size) = (@letters, @first_bit, @name_size)
  limit = min(@listing.layout.tested, @marks.lones[done.lones] - first_bit)
  if not @has_cells or name_size > name_room or limit + few > min(row.size, places.size) {
    return done.firsts
  }

  var name = [u8(0); name_room], index = done.firsts
  name.copy_from(@name[..name_room])
  var first: Size = firsts[index] - first_bit
  spec all = @page.lines_from(first)
  out.write_some((edit all_room) => {
    var size: Size = 0
    while size + room_size <= all_room.size {
      invariant size <= all_room.size and all_room[..size] + @page.lines_from(first) == all
      invariant @is_at(Progress { ..done, firsts: index }) and first == firsts[index] - first_bit

      next_bit = firsts[index + 1]
      next = next_bit - first_bit
      if next > limit or not (0 < next - first < few) or (may_cut and first >= window.end) { break }

      proof short_is_next(self, Progress { ..done, firsts: index })
      is_changing = changes[next_bit / 64] >> (next_bit % 64) & 1 != 0
      short = measure_short(row, first, next, places, may_cut, @page)
      spec before = all_room[..size]
      size += put_short(
        edit all_room[size..size + room_size],
        name,
        name_size,
        places,
        short,
        not may_cut or first + short.span >= window.start,
        is_changing & (not may_cut or first + short.span < window.end),
        @page,
      )
      prove all_room[..size] + @page.lines_from(next) == before + @page.lines_from(first)
      (first, index) = (next, index + 1)
    }

    size
  })

  index
}

// `span` counts a stretch's letters after the first, and `next` is where the next stretch starts.
// `size` and `agreeing` only count those in the window.
type Short { kind: LetterKind, first: Size, span: Int, size: Int, agreeing: Int, next: Size }

inline fn measure_short(
  row: [u8],
  first: Size,
  next: Size,
  places: [Place],
  may_cut: Bool,
  page: ProofOnly<Page>,
) -> Short {
  spec strand = page.strand
  spec is_row = strand.letters.is_prefix_of(row)
    and is_short(strand, first, next)
    and are_places(page.genome, page.window, places, strand.letters.size)
    and (may_cut or (page.window.start <= first and next <= page.window.end))
  claim if is_row {
    result.first == first and result.next == next and result.is_in(page)
  }

  letter = row[first]
  kind = kind_of(letter)
  same = masks.bitmask_x32(k => row[first + k] == letter) & u32.wrap(bits_below(next - first))
  span = (same | 1).bit_width() - 1
  inside = if may_cut { places[first].inside } else { u32.max_value() }
  size = if may_cut { (inside & u32.wrap(bits_below(span + 1))).count_ones() } else { span + 1 }
  agreeing = if kind == unknown { 0 } else { (same & inside).count_ones() }
  proof if is_row { same_letters_are_members(page, first, next, same, inside) }

  Short { kind, first, span, size, agreeing, next }
}

inline fn put_short(
  edit room: [u8],
  name: [u8; name_room],
  name_size: Size,
  places: [Place],
  short: Short,
  has_stretch: Bool,
  has_change: Bool,
  page: ProofOnly<Page>,
) -> Size {
  spec is_right = name_size <= name_room
    and page.name == name[..name_size]
    and are_places(page.genome, page.window, places, page.strand.letters.size)
    and short.is_in(page)
    and has_stretch == page.shows(short.first, short.first + short.span)
    and has_change
      == (page.strand.follows_change(short.next)
        and page.shows(short.first + short.span, short.next))
  claim result <= room.size
  claim if is_right {
    room[..result] + page.lines_from(short.next) == page.lines_from(short.first)
  }

  Short { kind, first, span, size, agreeing, next } = short
  last = places[first + span]
  room[..name_room].copy_from(name)
  var at = put(edit room, put(edit room, name_size, places[first].heads[kind]), last.to)
  end = put(edit room, at, stretch_counts(size, agreeing)) * Int(has_stretch)
  spec stretch = room[..end]
  proof if is_right {
    short_has_lines(page, short)
    prove stretch == page.lines(word_for(kind), page.strand.at(first), first, first + span)
  }

  // Whether there's a change is hard to predict, so it's always written, and then kept or not.
  room[end..end + name_room].copy_from(name)
  at = put(edit room, put(edit room, end + name_size, last.heads[change]), places[next].position)
  at = put(edit room, at, counts_of_change(next - first - span - 1))
  prove room[..end] == stretch
  prove if is_right and has_change {
    room[..at] == stretch + page.lines("change", '-', first + span, next)
  }

  if has_change { at } else { end }
}
