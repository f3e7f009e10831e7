// Keeps the selected seedlings' lines end to end, and puts them in order.
import parallel
import ./rules/choice { Line, is_in_order, ranked_text }
import ./sheet { Sheet }
import ./tables { Top }

// A seedling's fewest cultivated copies, and where its line is. The line has no rank yet.
type Key { least: u64, start: Size, end: Size }

pub type Shortlist {
  text: List<u8> = [],
  keys: List<Key> = [],
  bar: u64? = none,  // Once the top is full, a later seedling has to beat this to get in.
}
  claim every key in @keys { key.start <= key.end <= @text.size }

spec fn Key.line(self, text: [u8]) -> Line {
  Line { least: @least, text: if @start <= @end <= text.size { text[@start..@end] } else { [] } }
}

pub spec fn Shortlist.listed(self) -> [Line] { @keys.map(key => key.line(@text)) }

// It has just these lines, in this order. If only the top is wanted, it has some of them.
pub spec fn Shortlist.is_of(self, lines: [Line], top: Int?) -> Bool {
  if top is none { return @listed() == lines and @bar is none }
  every line in @listed() { lines.has(line) }
}

pub fn Shortlist.new() -> Shortlist { Shortlist {} }

pub inline fn Shortlist.size(self) -> Size { @keys.size }

pub inline fn Shortlist.admits(self, least: u64) -> Bool {
  if @bar is some(bar) { least > bar } else { true }
}

pub inline fn Shortlist.add(edit self, least: u64, line: [u8]) {
  claim @listed() == (old self).listed() + [Line { least, text: line }] and @bar == old @bar

  start = @text.size
  @text.extend(line)
  @keys.push(Key { least, start, end: @text.size })
}

// Adds those that come next in the input.
pub fn Shortlist.append(edit self, later: Shortlist) {
  claim @listed() == (old self).listed() + later.listed() and @bar == old @bar

  offset = @text.size
  @text.extend(later.text)
  @keys.append(later.keys.map(key => Key {
    ..key,
    start: offset + key.start,
    end: offset + key.end,
  }))
}

// Puts the greatest least share first. Ties stay in order.
fn Shortlist.sort(edit self) {
  claim is_permutation(@listed(), (old self).listed()) and is_in_order(@listed())

  parallel.sort_by_int(edit @keys, key => Int(i128(Int.max_value()) - key.least))
}

// Leaves the best in order, or all of them if there's no `top`.
pub fn Shortlist.keep_best(edit self, top: Top?) {
  claim is_in_order(@listed()) and every line in @listed() { (old self).listed().has(line) }
  claim if top is some(count) {
    @size() == min(count, (old self).size())
  } else {
    is_permutation(@listed(), (old self).listed())
  }

  @sort()
  count = top else return
  if @size() < count { return }

  var best = Shortlist { bar: @keys[count - 1].least }
  for at, key in @keys[..count] {
    invariant best.listed() == @listed()[..at]

    best.add(key.least, @text[key.start..key.end])
  }

  self = best
}

// Drops those that can't be in the top, once there are enough of them to be worth a sort.
pub fn Shortlist.trim(edit self, top: Top?) {
  claim every line in @listed() { (old self).listed().has(line) }
  claim if top is none { self == old self }

  if top is some(count) and @size() / 2 >= count { @keep_best(top) }
}

// How many lines ahead one is fetched from memory.
const lookahead = 16

// Returns the sheet with the lines in start..end added, each after its rank.
pub fn Shortlist.write(self, start: Size, end: Size, take out: Sheet) -> Sheet {
  require start <= end <= @size()
  claim result.text() == (old out).text() + ranked_text(@listed()[start..end], start + 1)

  for index in start..end {
    if @keys.get(index + lookahead) is some(later) {
      @text.prefetch(later.start)
      @text.prefetch(later.end)
    }

    out.add_number(index + 1, '\t')
    out.add(@text[@keys[index].start..@keys[index].end])
  }

  out
}
