// Keeps the selected seedlings' lines end to end, and puts them in order.
import parallel
import ./ranking { Top }
import ./sheet { Sheet }

// A seedling's fewest cultivated copies, and where its line is. The line has no rank yet.
type Key { least: u64, start: Size, end: Size }

pub type Shortlist {
  text: List<u8> = [],
  keys: List<Key> = [],
  bar: u64? = none,  // Once the top is full, a later seedling has to beat this to get in.
}

pub fn Shortlist.new() -> Shortlist { Shortlist {} }

pub inline fn Shortlist.size(self) -> Size { @keys.size }

pub inline fn Shortlist.admits(self, least: u64) -> Bool {
  if @bar is some(bar) { least > bar } else { true }
}

pub inline fn Shortlist.add(edit self, least: u64, line: [u8]) {
  start = @text.size
  @text.extend(line)
  @keys.push(Key { least, start, end: @text.size })
}

// Adds those that come next in the input.
pub fn Shortlist.append(edit self, later: Shortlist) {
  offset = @text.size
  @text.extend(later.text)
  @keys.append(later.keys.map(key => Key {
    ..key,
    start: offset + key.start,
    end: offset + key.end,
  }))
}

// Puts the greatest least share first. Ties stay in order.
fn Shortlist.sort(edit self) {
  parallel.sort_by_int(edit @keys, key => Int(i128(Int.max_value()) - key.least))
}

// Leaves the best in order, or all of them if there's no `top`.
pub fn Shortlist.keep_best(edit self, top: Top?) {
  @sort()
  count = top else return
  if @size() < count { return }

  var best = Shortlist { bar: @keys[count - 1].least }
  for key in @keys[..count] { best.add(key.least, @text[key.start..key.end]) }
  self = best
}

// Drops those that can't be in the top, once there are enough of them to be worth a sort.
pub fn Shortlist.trim(edit self, top: Top?) {
  if top is some(count) and @size() / 2 >= count { @keep_best(top) }
}

// How many lines ahead one is fetched from memory.
const lookahead = 16

// Returns the sheet with the lines in start..end added, each after its rank.
pub fn Shortlist.write(self, start: Size, end: Size, take out: Sheet) -> Sheet {
  require start <= end <= @size()

  for index in start..end {
    if @keys.get(index + lookahead) is some(later) {
      @text.prefetch(later.start)
      @text.prefetch(later.end)
    }

    out.add_number(index + 1, '\t')
    out.add(@text[@keys[index].start..@keys[index].end])
  }

  out
}
