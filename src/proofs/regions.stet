// Why a lone letter in the window has a line, whichever stretch or change holds it.
import ../rules/lines { Page, counts_in, counts_text, kind_name, last_member, next_stretch }
import ../rules/regions { is_part }
import ../rules/strand { Strand }
import ./stretches { stretch_is_plain }

proof fn stays_part(part: [u8], before: [u8], text: [u8], after: [u8]) {
  require is_part(part, text)
  claim is_part(part, before + text + after)

  prove every at in 0..text.size - part.size + 1 {
    (before + text + after)[before.size + at..before.size + at + part.size]
      == text[at..at + part.size]
  }
}

proof fn counted_lone_is_flagged(page: Page, parent: u8, start: Int, end: Int, at: Int) {
  require start <= at < end, page.strand.is_lone(at)
  decreases end - start

  spec flags =
    counts_in(page.strand, parent, start, end).lones.flat_map(each => page.lone_line(each))
  claim is_part(page.lone_line(at), flags)

  if at < end - 1 { counted_lone_is_flagged(page, parent, start, end - 1, at) }
}

proof fn line_flags_lone(page: Page, kind: [u8], parent: u8, first: Int, last: Int, at: Int) {
  require first <= at <= last, page.shows(at, at), page.strand.is_lone(at)
  claim is_part(page.lone_line(at), page.lines(kind, parent, first, last))

  (start, end) = (page.start_of_count(kind, first), page.end_of_count(kind, last))
  counted_lone_is_flagged(page, parent, start, end, at)
}

pub proof fn lone_is_flagged_from(page: Page, first: Int, at: Int) {
  spec strand = page.strand

  require 0 <= first <= at, strand.starts_stretch(first), page.shows(at, at), strand.is_lone(at)
  decreases strand.letters.size - first

  claim is_part(page.lone_line(at), page.lines_from(first))

  stretch_is_plain(strand, first)
  next = next_stretch(strand, first + 1)
  last = last_member(strand, first, next)
  stretch = page.lines(kind_name(strand.at(first)), strand.at(first), first, last)
  change: [u8] = if strand.follows_change(next) {
    page.lines("change", '-', last, next)
  } else {
    []
  }

  // It's in this stretch, in the change after it or further on.
  if at <= last {
    line_flags_lone(page, kind_name(strand.at(first)), strand.at(first), first, last, at)
    stays_part(page.lone_line(at), [], stretch, change + page.lines_from(next))
  } else if at < next {
    line_flags_lone(page, "change", '-', last, next, at)
    stays_part(page.lone_line(at), stretch, change, page.lines_from(next))
  } else {
    lone_is_flagged_from(page, next, at)
    stays_part(page.lone_line(at), stretch + change, page.lines_from(next), [])
  }
}
