// Why walking a batch's lists of bits gives each row the plain scan's lines.
part of listing

spec fn end_of(scan: Scan) -> Int { scan.layout.origin(scan.rows) }

// The scan's masks have the strand, from `origin` on.
spec fn has_masks(scan: Scan, origin: Int, strand: Strand) -> Bool {
  size = 64 * scan.layout.row_words
  strand.letters.size < size <= end_of(scan) - origin and every bit in origin..origin + size {
    is_set(scan.lones, bit) == strand.is_lone(bit - origin)
      and is_set(scan.members, bit) == strand.is_member(bit - origin)
      and is_set(scan.firsts, bit) == strand.starts_stretch(bit - origin)
      and is_set(scan.changes, bit) == strand.follows_change(bit - origin)
  }
}

proof fn row_has_masks(scan: Scan, row: Int) {
  require 0 <= row < scan.rows, scan.has_stretches(row)
  claim has_masks(scan, scan.layout.origin(row), scan.strand(row))
}

spec fn Marks.is_at(self, scan: Scan, done: Progress, bit: Int) -> Bool {
  lists_bits(@firsts, done.firsts, scan.firsts, bit, end_of(scan))
    and lists_bits(@lones, done.lones, scan.lones, bit, end_of(scan))
}

// Both lists have got as far as the same bit, and no further than this one.
spec fn Marks.is_before(self, scan: Scan, done: Progress, bit: Int) -> Bool {
  @is_at(scan, done, min(bit, @firsts.get(done.firsts) else 0))
}

spec fn Row.letter_at(self, done: Progress) -> Int {
  (@marks.firsts.get(done.firsts) else 0) - @first_bit
}

// All that comes before a stretch, or before the row's end, has been dealt with. The next stretch
// doesn't start before the window.
spec fn Row.is_at(self, done: Progress) -> Bool {
  first = @letter_at(done)
  0 <= first <= @page.strand.letters.size
    and @page.strand.starts_stretch(first)
    and @page.window.start <= next_stretch(@page.strand, first + 1)
    and @marks.is_at(@scan, done, @first_bit + first)
}

spec fn Row.lists_lones(self, index: Int, letter: Int) -> Bool {
  lists_bits(@marks.lones, index, @scan.lones, @first_bit + letter, end_of(@scan))
}

// The window shows the line, and it's cut wherever it has to be.
spec fn Row.has_line(self, line: Line) -> Bool {
  kind = word_for(line.kind)
  @is_on_chromosome(line)
    and @page.shows(line.first, line.last)
    and line.start == @page.start_of_count(kind, line.first)
    and line.end == @page.end_of_count(kind, line.last)
    and line.cut_from == (if @page.cuts_start(kind, line.first) { @page.window.from } else { none })
    and line.cut_to == (if @page.cuts_end(kind, line.last) { @page.window.to } else { none })
}

spec fn Row.is_stretch(self, line: Line) -> Bool {
  strand = @page.strand
  @is_on_chromosome(line)
    and strand.starts_stretch(line.first)
    and line.last == last_member(strand, line.first, next_stretch(strand, line.first + 1))
    and word_for(line.kind) == kind_name(strand.at(line.first))
    and line.kind < change
    and (line.kind == unknown) == (strand.at(line.first) == '-')
}

spec fn Row.stretch_lines(self, line: Line) -> [u8] {
  @page.lines(word_for(line.kind), @page.strand.at(line.first), line.first, line.last)
}

spec fn Row.is_on_chromosome(self, line: Line) -> Bool {
  @listing.genome.chromosomes.get(line.chromosome) is some(chromosome)
    and chromosome.offset <= line.first <= line.last < chromosome.end()
}

spec fn Row.start_of(self, line: Line) -> [u8] {
  @page.start_of_line(word_for(line.kind), line.first, line.last)
}

// The stretches from `from` up to one that starts before the window have no lines in it.
proof fn nothing_before_window(page: Page, from: Int, first: Int) {
  require 0 <= from <= first, from == first or first < page.window.start
  require first <= page.strand.letters.size, page.strand.starts_stretch(first)
  decreases first - from
  claim page.lines_from(from) == page.lines_from(first)

  if from < first {
    nothing_before_window(page, next_stretch(page.strand, from + 1), first)
  }
}

proof fn nothing_after_window(page: Page, first: Int) {
  require page.window.end <= first
  decreases page.strand.letters.size - first
  claim page.lines_from(first) == []

  if first < page.strand.letters.size {
    nothing_after_window(page, next_stretch(page.strand, first + 1))
  }
}

proof fn hidden_has_no_lines(page: Page, kind: [u8], parent: u8, first: Int, last: Int) {
  claim page.shows(first, last) or page.lines(kind, parent, first, last) == []
}

proof fn next_is_listed(row: Row, done: Progress) {
  require row.is_at(done), row.letter_at(done) < row.page.strand.letters.size

  spec next = row.first_bit + next_stretch(row.page.strand, row.letter_at(done) + 1)
  claim row.marks.firsts.get(done.firsts + 1) == next
  claim lists_bits(row.marks.firsts, done.firsts + 1, row.scan.firsts, next, end_of(row.scan))

  (scan, bit) = (row.scan, row.first_bit + row.letter_at(done))
  stretch_is_plain(row.page.strand, row.letter_at(done))
  list_starts_at(row.marks.firsts, done.firsts + 1, scan.firsts, bit + 1, next, end_of(scan))
}

proof fn lones_start_at(row: Row, index: Int, from: Int, to: Int) {
  require row.lists_lones(index, from),
    0 <= min(from, to),
    max(from, to) <= row.page.strand.letters.size
  require every i in min(from, to)..max(from, to) { not row.page.strand.is_lone(i) }
  claim row.lists_lones(index, to)
}

proof fn last_is_found(row: Row, first: Int, last: Int) {
  spec strand = row.page.strand
  spec next = next_stretch(strand, first + 1)

  require 0 <= first < strand.letters.size, strand.starts_stretch(first), first - 1 <= last < next
  require last < first or is_set(row.scan.members, row.first_bit + last)
  require every bit in row.first_bit + last + 1..row.first_bit + next {
    not is_set(row.scan.members, bit)
  }

  claim last == last_member(strand, first, next)
}

// Counts some of the letters from a stretch's first member to its last.
proof fn members_are_counted(row: Row, first: Int, start: Int, end: Int) {
  spec strand = row.page.strand

  require 0 <= first < strand.letters.size,
    strand.starts_stretch(first),
    first <= start <= end <= last_member(strand, first, next_stretch(strand, first + 1)) + 1
  decreases end - start

  spec counts = counts_in(strand, strand.at(first), start, end)
  spec members = set_below(row.scan.members, row.first_bit + end)
    - set_below(row.scan.members, row.first_bit + start)
  claim counts.agreeing == if strand.at(first) == '-' { 0 } else { members }
  claim counts.agreeing + counts.unknown + counts.lones.size == end - start

  stretch_is_plain(strand, first)
  if end > start { members_are_counted(row, first, start, end - 1) }
}

proof fn gap_is_counted(strand: Strand, last: Int, end: Int) {
  require last < end, strand.at(last) != '-', not strand.is_lone(last)
  require every i in last + 1..end { strand.at(i) == '-' or strand.is_lone(i) }
  decreases end - last

  spec counts = counts_in(strand, '-', last, end)
  claim counts.agreeing == 0 and counts.unknown + counts.lones.size == end - last - 1
  claim counts.lones.is_empty() or any i in last..end { strand.is_lone(i) }

  if end > last + 1 { gap_is_counted(strand, last, end - 1) }
}

proof fn change_is_counted(strand: Strand, first: Int) {
  require 0 <= first < strand.letters.size, strand.starts_stretch(first)

  spec next = next_stretch(strand, first + 1)
  spec last = last_member(strand, first, next)

  require strand.follows_change(next)

  spec counts = counts_in(strand, '-', last, next + 1)
  claim counts.agreeing == 0 and counts.unknown + counts.lones.size == next - last - 1
  claim counts.lones.is_empty() or any i in first..next { strand.is_lone(i) }

  stretch_is_plain(strand, first)
  gap_is_counted(strand, last, next)
}

proof fn one_chromosome(row: Row, number: Int, first: Int, last: Int) {
  spec genome = row.listing.genome

  require 0 <= number < genome.chromosomes.size,
    first < genome.chromosomes[number].end(),
    last < genome.tested
  require every i in first + 1..last + 1 { not row.page.strand.is_start(i) }

  claim last < genome.chromosomes[number].end()

  end = genome.chromosomes[number].end()
  prove row.page.strand.is_start(end)
}

// Walks the row and the list together, up to the letter `end`.
proof fn lones_so_far(row: Row, parent: u8, first: Int, end: Int, done: Int) {
  require 0 <= first <= end <= row.page.strand.letters.size, row.lists_lones(done, first)
  decreases end - first

  spec lones = counts_in(row.page.strand, parent, first, end).lones
  claim row.lists_lones(done + lones.size, end) and done >= 0
  claim every i in 0..lones.size {
    row.marks.lones[done + i] == row.first_bit + lones[i]
      and first <= lones[i] < end
      and row.page.strand.is_lone(lones[i])
  }

  if end > first { lones_so_far(row, parent, first, end - 1, done) }
}

proof fn lones_are_listed(row: Row, parent: u8, first: Int, end: Int, done: Int, after: Int) {
  require 0 <= first <= end <= row.page.strand.letters.size, row.lists_lones(done, first)
  require 0 <= done <= after < row.marks.lones.size, row.marks.lones[after] >= row.first_bit + end
  require every i in done..after { row.marks.lones[i] < row.first_bit + end }

  spec lones = counts_in(row.page.strand, parent, first, end).lones
  claim after == done + lones.size and row.lists_lones(after, end)
  claim every i in 0..lones.size {
    row.marks.lones[done + i] == row.first_bit + lones[i]
      and first <= lones[i] < end
      and row.page.strand.is_lone(lones[i])
  }

  lones_so_far(row, parent, first, end, done)
}

spec fn is_short(strand: Strand, first: Int, next: Int) -> Bool {
  0 <= first < strand.letters.size
    and strand.starts_stretch(first)
    and strand.is_of_letters()
    and next == next_stretch(strand, first + 1)
    and next - first < few
    and every i in first..next { not strand.is_lone(i) }
}

// It's as it was measured, before any cut.
spec fn Short.is_whole_in(self, strand: Strand) -> Bool {
  is_short(strand, @first, @next)
    and word_for(@kind) == kind_name(strand.at(@first))
    and (@kind == unknown) == (strand.at(@first) == '-')
    and are_same_letters(strand, @first, @next, @same)
    and @span == (@same | 1).bit_width() - 1
    and @has_change == strand.follows_change(@next)
}

spec fn are_same_letters(strand: Strand, first: Int, next: Int, same: u32) -> Bool {
  every k in 0..32 {
    has_bit(same, k) == (k < next - first and strand.at(first + k) == strand.at(first))
  }
}

// It has just the lines and the counts that the page's window leaves.
spec fn Short.is_in(self, page: Page) -> Bool {
  (strand, last) = (page.strand, @first + @span)
  counts = counts_in(
    strand,
    strand.at(@first),
    max(@first, page.window.start),
    min(last + 1, page.window.end),
  )
  is_short(strand, @first, @next)
    and word_for(@kind) == kind_name(strand.at(@first))
    and last == last_member(strand, @first, @next)
    and 0 <= @agreeing == counts.agreeing
    and @agreeing <= @size
    and counts.unknown == @size - @agreeing
    and counts.lones.is_empty()
    and @has_stretch == page.shows(@first, last)
    and @has_change == (strand.follows_change(@next) and page.shows(last, @next))
}

proof fn short_is_next(row: Row, done: Progress) {
  spec first = row.letter_at(done)

  require row.is_at(done), done.firsts + 1 < row.marks.firsts.size

  spec next = row.marks.firsts[done.firsts + 1] - row.first_bit

  require first < next < first + few,
    next <= row.page.strand.letters.size,
    row.first_bit + next <= row.marks.lones[done.lones]

  claim is_short(row.page.strand, first, next)
    and row.is_at(Progress { ..done, firsts: done.firsts + 1 })
  claim is_set(row.scan.changes, row.first_bit + next) == row.page.strand.follows_change(next)

  next_is_listed(row, done)
  stretch_is_plain(row.page.strand, first)
  prove every i in first..next { not row.page.strand.is_lone(i) } by {
    prove not is_set(row.scan.lones, row.first_bit + i)
  }
}

// `counted` has the stretch's letters that are in low..high, and `members` those that agree.
proof fn short_is_counted(
  strand: Strand,
  low: Int,
  high: Int,
  first: Int,
  next: Int,
  counted: u64,
  members: u64,
  count: Int,
) {
  spec last = last_member(strand, first, next)

  require is_short(strand, first, next), 0 <= count <= 64
  require every k in 0..64 {
    has_bit(counted, k) == (first + k <= last and low <= first + k < high)
      and has_bit(members, k) == (has_bit(counted, k) and strand.is_member(first + k))
  }

  decreases count

  spec end = min(min(first + count, last + 1), high)
  spec counts = counts_in(strand, strand.at(first), max(first, low), end)
  claim counts.agreeing == if strand.at(first) == '-' { 0 } else { ones_below(members, count) }
  claim counts.agreeing + counts.unknown == ones_below(counted, count)
  claim counts.agreeing >= 0 and counts.unknown >= 0 and counts.lones.is_empty()
  claim ones_below(counted, count) == max(end - max(first, low), 0)

  stretch_is_plain(strand, first)
  if count > 0 {
    short_is_counted(strand, low, high, first, next, counted, members, count - 1)
  }
}

// The window has the letters in low..high.
proof fn same_letters_are_members(
  strand: Strand,
  low: Int,
  high: Int,
  first: Int,
  next: Int,
  same: u32,
  inside: u32,
) {
  require is_short(strand, first, next), are_same_letters(strand, first, next, same)
  require every k in 0..next - first { has_bit(inside, k) == (low <= first + k < high) }

  spec span = (same | 1).bit_width() - 1
  spec (start, end) = (max(first, low), min(first + span + 1, high))
  spec counts = counts_in(strand, strand.at(first), start, end)
  spec counted = inside & u32.wrap(bits_below(span + 1))
  claim first + span == last_member(strand, first, next)
  claim counts.agreeing == if strand.at(first) == '-' { 0 } else { (same & inside).count_ones() }
  claim counts.agreeing + counts.unknown == counted.count_ones() == max(end - start, 0)
  claim counts.agreeing >= 0 and counts.unknown >= 0 and counts.lones.is_empty()

  stretch_is_plain(strand, first)

  prove has_bit(same, span) by bits
  prove every k in 0..64 { k <= span or not has_bit(same, k) } by bits
  prove first + span == last_member(strand, first, next)
  short_is_counted(strand, low, high, first, next, counted, same & inside, 64)
  ones_are_counted(counted, 64)
  ones_are_counted(same & inside, 64)
}

proof fn short_has_lines(page: Page, short: Short) {
  require short.is_in(page)

  spec last = short.first + short.span
  spec stretch = page.lines(word_for(short.kind), page.strand.at(short.first), short.first, last)
  spec between = page.lines("change", '-', last, short.next)
  claim stretch
    == if page.shows(short.first, last) {
      page.start_of_line(word_for(short.kind), short.first, last)
        + counts_text(short.agreeing, short.size - short.agreeing, 0)
    } else {
      []
    }

  claim if page.strand.follows_change(short.next) and page.shows(last, short.next) {
    short.next < page.strand.letters.size
      and between
        == page.start_of_line("change", last, short.next) + counts_text(0, short.next - last - 1, 0)
      and page.lines_from(short.first) == stretch + between + page.lines_from(short.next)
  } else {
    page.lines_from(short.first) == stretch + page.lines_from(short.next)
  }

  if page.strand.follows_change(short.next) { change_is_counted(page.strand, short.first) }
}

proof fn plant_is_listed(
  genome: Genome,
  window: Window,
  before: Lines,
  after: Lines,
  plants: [Plant],
  plant: Plant,
) {
  require before.are_of(genome, window, plants), after.ends == before.ends + [after.sheet.size]
  require after.sheet.text() == before.sheet.text() + page_of(genome, window, plant).lines_from(0)
  claim after.are_of(genome, window, plants + [plant])
}
