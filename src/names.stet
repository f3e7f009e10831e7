// Keeps seedlings' names in little memory, and finds the first that's repeated.
//
// Plants are usually numbered. That makes their names cheap to store, and while the numbers rise,
// no name can be a repeat. Any other names are looked up by their hashes.

// No name has a byte this low, so one can end a run and count its names.
const longest_run = 32

// Names in the order that they were added. A *run* is a name, and those after it that differ only
// by counting up in the last byte. It's stored as the first name, and a byte for how many follow.
pub type Names {
  runs: List<u8> = [],
  last_run: Size = 0,  // Where the last run starts.
  pub readonly size: Size = 0,
  are_rising: Bool = true,  // Whether each comes after the one before it.
}

pub fn Names.new() -> Names { Names {} }

// The name has to be printable.
pub inline fn Names.add(edit self, name: [u8]) {
  require name.size > 0

  @size += 1
  if @runs.size > 0 {
    end = @runs.size - 1
    first = @runs[@last_run..end]
    following = @runs[end]
    stem = name.size - 1
    if first.size == name.size
        and Int(name[stem]) == Int(first[stem]) + Int(following) + 1
        and following < longest_run - 1
        and name[..stem] == first[..stem] {
      @runs[end] = following + 1
      return
    }
  }

  @start_run(name)
}

fn Names.start_run(edit self, name: [u8]) {
  if @are_rising and @runs.size > 0 { @are_rising = @ends_before(name) }
  @last_run = @runs.size
  @runs.extend(name)
  @runs.push(0)
}

// Whether the last name comes before this one. Shorter names go first, so that s9 is before s10.
fn Names.ends_before(self, name: [u8]) -> Bool {
  first = @runs[@last_run..@runs.size - 1]
  if first.size != name.size { return first.size < name.size }
  stem = name.size - 1
  for at in 0..stem {
    if first[at] != name[at] { return first[at] < name[at] }
  }

  first[stem] + @runs[@runs.size - 1] < name[stem]
}

fn run_end(runs: [u8], start: Size) -> Size {
  var end = start
  while runs[end] >= longest_run { end += 1 }
  end
}

// Calls `visit` with each name's index, a text that starts with its *stem*, the stem's size and the
// name's last byte, which is all that the stem lacks.
pub inline fn Names.each(self, visit: fn(Size, [u8], Size, u8)) {
  var start: Size = 0, index: Size = 0
  while start < @runs.size {
    end = run_end(@runs, start)
    for last in @runs[end - 1]..=@runs[end - 1] + @runs[end] {
      visit(index, @runs[start..], end - 1 - start, last)
      index += 1
    }

    start = end + 1
  }
}

pub fn Names.at(self, wanted: Size) -> List<u8> {
  require wanted < @size

  var name = List<u8>()
  @each((index, text, size, last) => if index == wanted { name = concat([text[..size], [last]]) })
  name
}

// Returns how many of the names are this one, of those before the index `end`.
fn Names.count_before(self, end: Size, name: [u8]) -> Int {
  var count = 0
  @each((index, text, size, last) => {
    count += Int(
      index < end and name[name.size - 1] == last and name[..name.size - 1] == text[..size]
    )
  })

  count
}

// The seed should be random, so that nobody can choose names whose hashes collide.
fn Names.hashes(self, seed: u64) -> List<u64> {
  var hashes = List.filled(@size, u64(0))
  @each((index, text, size, last) => {
    stem = text[..size]
    var hash = seed, at: Size = 0
    while at + 8 <= stem.size {
      hash = mix(hash ^ stem.load_le64(at), seed)
      at += 8
    }

    hashes[index] = mix(mix(hash ^ (stem[at..].load_le64_padded() | u64(last) << 56), seed), seed)
  })

  hashes
}

inline fn mix(value: u64, seed: u64) -> u64 { (value *% seed) ^ value.mul_high(seed) }

// Names that are ready for a roster. Any core can make these, which saves the roster most of its
// work. `hashes` is empty if the names are rising, since the roster may not need them.
pub type Entrants { names: Names, hashes: List<u64> }

pub fn Entrants.new(take names: Names, seed: u64) -> Entrants {
  names.runs.shrink_to_fit()
  hashes = if names.are_rising { [] } else { names.hashes(seed) }
  Entrants { names, hashes }
}

// The names so far. If two plants shared one, the wrong one could be picked for the cross.
pub type Roster {
  pub readonly groups: List<Names> = [],
  size: Size = 0,
  seed: u64,
  expected: Size,         // A guess at how many names there will be.
  slots: List<u32> = [],  // A hash table of fingerprints, which is empty while all the names rise.
}

pub fn Roster.new(seed: u64, expected: Size) -> Roster { Roster { seed, expected } }

pub fn Roster.is_empty(self) -> Bool { @size == 0 }

// Adds the names as a group, unless there are none. Returns the index and the name of the first
// that's a repeat, after which the roster is of no more use.
pub fn Roster.add(edit self, take entrants: Entrants) -> (Size, List<u8>)? {
  Entrants { names, hashes } = take entrants
  if names.size == 0 { return none }
  @size += names.size
  if not @keeps_rising(names) {
    if 5 * @size > 4 * @slots.size { @grow() }
    all_hashes = if hashes.is_empty() { names.hashes(@seed) } else { hashes }
    for index in insert(edit @slots, all_hashes) {
      name = names.at(index)
      earlier = @groups.sum(group => group.count_before(group.size, name))
      if earlier + names.count_before(index, name) > 0 { return (index, name) }
    }
  }

  @groups.push(names)
  none
}

fn Roster.keeps_rising(self, names: Names) -> Bool {
  if not (@slots.is_empty() and names.are_rising) { return false }
  before = @groups.last() else return true
  before.ends_before(names.runs[..run_end(names.runs, 0)])
}

// A fingerprint doesn't say where it goes in a larger table, so this hashes the names again.
fn Roster.grow(edit self) {
  @slots = []
  @slots = List.filled(if @size <= @expected { @expected / 2 * 3 + 3 } else { 4 * @size }, 0)
  for group in @groups { _ = insert(edit @slots, group.hashes(@seed)) }
}

// How many names ahead a slot is fetched from memory.
const lookahead = 16

// Returns the indexes of the hashes whose fingerprints were there already. Nearly all are repeats.
fn insert(edit slots: [u32], hashes: [u64]) -> List<Size> {
  var suspects = List<Size>()
  for index, hash in hashes {
    if hashes.get(index + lookahead) is some(later) { slots.prefetch(home(later, slots.size)) }
    fingerprint = u32.wrap(hash) | 1
    var at = home(hash, slots.size)
    while slots[at] != 0 and slots[at] != fingerprint {
      at = if at + 1 == slots.size { 0 } else { at + 1 }
    }

    if slots[at] != 0 { suspects.push(index) }
    slots[at] = fingerprint
  }

  suspects
}

inline fn home(hash: u64, slots: Size) -> Int { Int(hash.mul_high(u64(slots))) }
