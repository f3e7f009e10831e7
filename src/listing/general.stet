// The general way to write a stretch, which suits any. It counts the letters from the scan's masks,
// and puts each line together a field at a time.
part of listing

// Writes the next stretch, whatever it's like, and the change after it.
simd fn Row.write_stretch(self, edit out: Sheet, done: Progress) -> Progress {
  proved require @is_at(done) and @letter_at(done) < @listing.window.end
  claim @is_at(result)
  claim out.text() + @page.lines_from(@letter_at(result))
    == (old out).text() + @page.lines_from(@letter_at(done))

  simd512.enable()
  spec strand = @page.strand
  (first_bit, next_bit) = (@marks.firsts[done.firsts], @marks.firsts[done.firsts + 1])
  (first, next) = (first_bit - @first_bit, next_bit - @first_bit)
  proof {
    next_is_listed(self, done)
    stretch_is_plain(strand, first)
  }

  last = bit_before(@scan.members, first_bit, next_bit) - @first_bit
  proof last_is_found(self, first, last)
  chromosome = @listing.layout.chromosome_of(first)
  kind = kind_of(@letters[first])
  proof {
    letter_is_in_chromosome(@listing.genome, first)
    one_chromosome(self, chromosome, first, last)
  }

  window = @listing.window
  line = Line.whole(chromosome, kind, first, last)
  var lones = if first >= window.start and last < window.end {
    @write_members(edit out, line, done.lones)
  } else {
    @write_cut(edit out, line, done.lones)
  }

  spec with_stretch = out.text()
  prove with_stretch
    == (old out).text() + @page.lines(kind_name(strand.at(first)), strand.at(first), first, last)
  prove is_set(@scan.changes, next_bit) == strand.follows_change(next)
  if @scan.changes[next_bit / 64] >> (next_bit % 64) & 1 != 0 {
    // The readings at both ends of a change are counted in their segments.
    between = Line.whole(chromosome, change, last, next)
    proof {
      change_is_counted(strand, first)
      one_chromosome(self, chromosome, first, next)
      lones_start_at(self, lones, last + 1, last)
      hidden_has_no_lines(@page, "change", '-', last, next)
    }

    lones = if last < window.end {
      @write_line(edit out, between, proof_only('-'), 0, next - last - 1, lones)
    } else {
      @skip_lones(lones, last, next + 1)
    }

    proof lones_start_at(self, lones, next + 1, next)
    prove out.text() == with_stretch + @page.lines("change", '-', last, next)
  }

  Progress { firsts: done.firsts + 1, lones }
}

// The line for the letters from `first` to `last`.
type Line {
  chromosome: Size,
  kind: Kind,
  first: Size,
  last: Size,
  start: Size,  // It counts the letters in start..end.
  end: Size,
  cut_from: Position? = none,  // These are printed in place of its letters' positions.
  cut_to: Position? = none,
}

inline fn Line.whole(chromosome: Size, kind: Kind, first: Size, last: Size) -> Line {
  Line { chromosome, kind, first, last, start: first, end: last + 1 }
}

// In these three, `done` counts the batch's lone letters that have been dealt with, and the result
// is its new value.
inline fn Row.skip_lones(self, done: Size, start: Size, end: Size) -> Size {
  proved require @lists_lones(done, start) and start <= end <= @page.strand.letters.size
  claim @lists_lones(result, end)

  after = index_from(@marks.lones, done, @first_bit + end)
  proof list_skips(
    @marks.lones,
    done,
    after,
    @scan.lones,
    @first_bit + start,
    @first_bit + end,
    end_of(@scan),
  )
  after
}

// Writes a stretch's line, and flags its lone letters.
inline fn Row.write_members(self, edit out: Sheet, line: Line, done: Size) -> Size {
  proved require @is_stretch(line) and @has_line(line) and @lists_lones(done, line.start)
  claim @lists_lones(result, line.end)
  claim out.text() == (old out).text() + @stretch_lines(line)

  Line { start, end, .. } = line
  members = count_bits(@scan.members, @first_bit + start, @first_bit + end)
  agreeing = members * Int(line.kind != unknown)
  proof members_are_counted(self, line.first, start, end)
  @write_line(edit out, line, proof_only(@page.strand.at(line.first)), agreeing, end - start, done)
}

// Writes a line that counts `size` letters, and then a line for each lone letter among them that's
// in the window.
inline fn Row.write_line(
  self,
  edit out: Sheet,
  line: Line,
  parent: ProofOnly<u8>,
  agreeing: Int,
  size: Int,
  done: Size,
) -> Size {
  spec counts = counts_in(@page.strand, parent, line.start, line.end)
  proved require @has_line(line) and @lists_lones(done, line.start)
  proved require agreeing == counts.agreeing
    and size == agreeing + counts.unknown + counts.lones.size
  claim @lists_lones(result, line.end)
  claim out.text()
    == (old out).text() + @page.lines(word_for(line.kind), parent, line.first, line.last)

  Line { start, end, .. } = line
  after = index_from(@marks.lones, done, @first_bit + end)
  lones = @marks.lones[done..after]
  proof lones_are_listed(self, parent, start, end, done, after)
  @write_counted(edit out, line, agreeing, size - agreeing - lones.size, lones.size)
  spec with_counts = out.text()
  for number, bit in lones {
    invariant out.text() == with_counts + counts.lones[..number].flat_map(at => @page.lone_line(at))

    at = bit - @first_bit
    prove at == counts.lones[number] and line.first <= at <= line.last and @page.strand.is_lone(at)
    if not @listing.window.has(at) { continue }
    @write_lone(edit out, Line.whole(line.chromosome, change + kind_of(@letters[at]), at, at))
  }

  after
}

inline fn Row.write_counted(
  self,
  edit out: Sheet,
  line: Line,
  agreeing: Int,
  unknowns: Int,
  lones: Int,
) {
  proved require @has_line(line)
  claim out.text() == (old out).text() + @start_of(line) + counts_text(agreeing, unknowns, lones)

  @write_with(edit out, line, (edit room, start) => {
    var at = put_number(edit room, start, agreeing, '\t')
    at = put_number(edit room, at, unknowns, '\t')
    put_number(edit room, at, lones, '\n')
  })
}

inline fn Row.write_lone(self, edit out: Sheet, line: Line) {
  proved require @has_line(line)
  claim out.text() == (old out).text() + @start_of(line) + "-\t-\t-\n".bytes

  @write_with(edit out, line, (edit room, start) => put(edit room, start, no_counts))
}

inline fn Row.write_with(
  self,
  edit out: Sheet,
  line: Line,
  put_counts: fn(edit [u8], Size) -> Size,
) {
  if not @has_cells {
    @write_first_fields_slowly(edit out, line)
    return out.write(room_size, (edit room) => put_counts(edit room, 0))
  }

  out.write(room_size, (edit room) => put_counts(edit room, @put_first_fields(edit room, line)))
}

inline fn Row.put_first_fields(self, edit room: [u8], line: Line) -> Size {
  claim result <= room.size
  claim if @has_cells and @has_line(line) { room[..result] == @start_of(line) }

  proof if @has_line(line) {
    chromosome_is_named(@listing.genome, line.chromosome, line.first)
  }

  room[..name_room].copy_from(@name[..name_room])
  at = put(edit room, u8(@name_size), @listing.labels[8 * line.chromosome + line.kind])
  after = @put_position(edit room, at, line.first, line.cut_from)
  @put_position(edit room, after, line.last, line.cut_to)
}

inline fn Row.put_position(self, edit room: [u8], at: Size, letter: Size, cut: Position?) -> Size {
  if cut is some(position) { return put_number(edit room, at, position, '\t') }
  put(edit room, at, @listing.positions[letter])
}

fn Row.write_first_fields_slowly(self, edit out: Sheet, line: Line) {
  claim if @has_line(line) { out.text() == (old out).text() + @start_of(line) }

  chromosome = @listing.genome.chromosomes[line.chromosome]
  proof if @has_line(line) {
    chromosome_is_named(@listing.genome, line.chromosome, line.first)
  }

  for word in [@name[..@name_size], chromosome.name.bytes, kinds[line.kind].bytes] {
    out.add(word)
    out.add("\t")
  }

  from = line.cut_from else chromosome.positions[line.first - chromosome.offset]
  to = line.cut_to else chromosome.positions[line.last - chromosome.offset]
  out.write(room_size, (edit room) => {
    put_number(edit room, put_number(edit room, 0, from, '\t'), to, '\t')
  })
}
