// Cuts a stretch to the window, for each way of writing it.
//
// A change is never cut, since it has to lie between two known positions. It's listed whole or left
// out.
part of listing

// For the general way. The window has to show some of the stretch.
inline fn Line.within(self, window: Window) -> Line {
  Line {
    ..self,
    start: max(@first, window.start),
    end: min(@last + 1, window.end),
    cut_from: window.cut_from(@first),
    cut_to: window.cut_to(@last),
  }
}

// Writes what's in the window of a stretch that isn't all there. `done` and the result count lone
// letters, as in `write_members`.
inline fn Row.write_cut(self, edit out: Sheet, whole: Line, done: Size) -> Size {
  proved require @is_stretch(whole)
    and whole.first < @listing.window.end
    and @lists_lones(done, whole.first)
  claim @lists_lones(result, whole.last + 1)
  claim out.text() == (old out).text() + @stretch_lines(whole)

  if whole.last < @listing.window.start { return @skip_lones(done, whole.first, whole.last + 1) }
  line = whole.within(@listing.window)
  lones = @write_members(edit out, line, @skip_lones(done, line.first, line.start))
  @skip_lones(lones, line.end, line.last + 1)
}

// For the quick way, whose places already have the cut positions. The stretch has to start before
// the window's end, and the next one can't start before the window.
inline fn Short.within(self, window: Window, places: [Place], page: ProofOnly<Page>) -> Short {
  spec is_right = @is_whole_in(page.strand)
    and window == page.window
    and @first < window.end
    and window.start <= @next
    and are_places(page.genome, window, places, page.strand.letters.size)
  claim result.first == @first and result.next == @next
  claim if is_right { result.is_in(page) }

  (inside, last) = (places[@first].inside, @first + @span)
  proof if is_right {
    same_letters_are_members(page.strand, window.start, window.end, @first, @next, @same, inside)
  }

  Short {
    ..self,
    size: (inside & u32.wrap(bits_below(@span + 1))).count_ones(),
    agreeing: count_agreeing(@kind, @same & inside),
    has_stretch: last >= window.start,
    has_change: @has_change & (last < window.end),
  }
}
