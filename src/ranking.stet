// Ranks the recommended seedlings, and sets the others aside.
import cpu/simd512
import ./batch { Batch }
import ./blocks
import ./burden { Burden, Change }
import ./candidates { Candidate, Candidates, Format }
import ./gauge { Gauge }
import ./genome { Genome }
import ./letters { starts_with_letters }
import ./names { Names }
import ./pieces { Piece }
import ./proofs/top { is_full, limit_is_safe, piece_is_added, top_of_top }
import ./rules/drag { amounts_of }
import ./rules/file { Plant }
import ./rules/rank_table { Entry, best, change_field, entries_of, entry_of, lines_of, up_to }
import ./seedlings { Roll, Seedling }
import ./sheet { Sheet, cell_of, is_put, put, put_number, put_prefix }
import ./sieve { Sieve }
import ./tables { Top, lines_in_section }
import ./target { Target }
import ./verdict { Verdict, is_recommended }

part proofs/ranking

pub const header =
  "rank\tseedling\tverdict\tdrag_max\tdrag_min\telsewhere_max\tleft_change\tright_change\n"

// What's being asked for, and all that's prepared for it.
pub type Contest { target: read Target, gauge: Gauge, format: Format, top: Top? }
  claim @target.is_on(@gauge.genome) and @format.takes(@gauge.genome, @target)

pub fn Contest.new(genome: Genome, target: Target, top: Top?) -> Contest {
  proved require target.is_on(genome)
  claim result.target == target and result.top == top and identical(result.gauge.genome, genome)

  Contest { target, gauge: Gauge(genome), format: Format(genome, target), top }
}

// One piece's seedlings. It has a verdict for each, unless only the top is wanted.
pub type Entries {
  sieve: Sieve?,
  candidates: Candidates,
  verdicts: List<Verdict> = [],
  pub readonly plants: ProofOnly<List<Plant>> = proof_only([]),
}

pub fn Entries.new(contest: Contest, sieve: Sieve?) -> Entries {
  claim if contest.takes(sieve) { result.are_right(contest) }
  claim result.plants == [] and result.sieve == sieve

  Entries { sieve, candidates: Candidates(contest.format) }
}

pub spec fn Contest.takes(self, sieve: Sieve?) -> Bool {
  if sieve is some(narrow) { narrow.target == @target and @top is not none } else { true }
}

pub spec fn Contest.entries(self, plants: [Plant]) -> [Entry] {
  entries_of(@gauge.genome, @target, plants)
}

// The candidates are just the recommended plants, in order, each under its own name and with the
// plain scan's amounts. With a sieve, that's only said of those within its limit.
pub spec fn Entries.are_right(self, contest: Contest) -> Bool {
  limit = @sieve?.limit
  @candidates.is_unsorted()
    and contest.takes(@sieve)
    and up_to(@candidates.listed(contest.target), limit) == up_to(contest.entries(@plants), limit)
    and contest.has_verdicts(@verdicts, @plants)
}

// Just the other plants are set aside, unless only the top is wanted.
pub spec fn Contest.has_verdicts(self, verdicts: [Verdict], plants: [Plant]) -> Bool {
  if @top is not none { return verdicts.is_empty() }
  verdicts.size == plants.size and every i in 0..plants.size {
    (verdicts[i] == :recommended) == is_recommended(plants[i].letters, @target)
  }
}

pub fn Contest.read_piece(self, edit piece: Piece, sieve: Sieve?, edit roll: Roll) -> Entries {
  spec is_new = @takes(sieve) and (old roll).plants.is_empty()
  claim if succeeds and is_new { result.are_right(self) and result.plants == roll.plants }

  var entries = Entries(self, sieve), batch = Batch(@gauge.layout)
  while piece.advance() { @read(piece.lines(), edit roll, edit batch, edit entries) }

  entries
}

// Reads whole lines of seedlings. Only those that are recommended and pass the sieve, if there is
// one, are scanned and measured. The others' letters are just checked.
pub simd fn Contest.read(
  self,
  text: [u8],
  edit roll: Roll,
  edit batch: Batch,
  edit entries: Entries,
) {
  require roll.tested == @gauge.layout.tested, entries.candidates.format == @format
  proved require batch.is_ready(@gauge.layout)
  spec was_right = (old entries).are_right(self) and (old entries).plants == (old roll).plants
  claim batch.is_ready(@gauge.layout) and roll.tested == (old roll).tested

  // The roll gets just the seedlings that a plain reader would, and the same bad line.
  claim roll.contents() == (old roll).outcome(text, 0)

  // A seedling is entered exactly when it's recommended, under its own name.
  claim if was_right { entries.are_right(self) }
  claim entries.plants == roll.plants

  simd512.enable()
  var at: Size = 0
  (tested, sieve) = (roll.tested, entries.sieve)
  while roll.next(text, edit at) is some(line) {
    invariant roll.outcome(text, at) == (old roll).outcome(text, 0)
    invariant roll.tested == tested
      and entries.candidates.format == @format
      and entries.sieve == sieve
    invariant batch.is_from(text, @gauge.layout) and @may_enter(batch.plants(text))
    invariant if was_right {
      entries.candidates.is_unsorted() and @has_verdicts(entries.verdicts, roll.plants)
    }

    invariant if was_right {
      up_to(entries.candidates.listed(@target) + @entry_for_each(batch.plants(text)), sieve?.limit)
        == up_to(@entries(roll.plants), sieve?.limit)
    }

    spec waiting = batch.plants(text)
    row = text[line.seedling.row_start..]
    judged = @judge(sieve, row)
    is_valid = if judged == :recommended {
      batch.add(text, line.seedling)
    } else {
      blocks.are_letters(row, tested)
    }

    if not is_valid {
      roll.refuse(text, at)
      continue
    }

    spec plant = line.seedling.plant(text, tested)
    prove plant.letters == row[..tested]
    proof if was_right {
      plant_is_entered(
        self,
        sieve?.limit,
        entries.candidates.listed(@target),
        waiting,
        roll.plants,
        plant,
        judged == :recommended,
      )
    }

    roll.accept(text, edit at, line)
    if @top is none and judged is some(found) { entries.verdicts.push(found) }
    if batch.is_full() { @enter_batch(text, edit batch, edit entries.candidates) }
  }

  entries.plants = proof_only(roll.plants)
  if not batch.is_empty() { @enter_batch(text, edit batch, edit entries.candidates) }
}

// Returns none if the sieve holds the row back.
inline fn Contest.judge(self, sieve: Sieve?, row: [u8]) -> Verdict? {
  spec genome = @gauge.genome
  spec tested = genome.tested
  proved require tested <= row.size
  claim if result is some(found) {
    (found == :recommended) == is_recommended(row[..tested], @target)
  }

  claim if result is none {
    sieve is some(narrow)
      and if @takes(sieve)
          and starts_with_letters(row, tested)
          and is_recommended(row[..tested], @target) {
            amounts_of(genome, @target, row[..tested]).drag_max > narrow.limit
          }
  }

  if sieve is some(narrow) and not narrow.passes(row) { return none }
  verdict.judge(@target.chromosome.letters(row), @target)
}

simd fn Contest.enter_batch(self, text: [u8], edit batch: Batch, edit entered: Candidates) {
  proved require batch.is_from(text, @gauge.layout)
    and @may_enter(batch.plants(text))
    and entered.format == @format
  spec waiting = @entry_for_each((old batch).plants(text))
  claim batch.is_ready(@gauge.layout) and entered.format == @format
  claim entered.listed(@target) == (old entered).listed(@target) + waiting
  claim if (old entered).is_unsorted() { entered.is_unsorted() }

  simd512.enable()
  for at, measure in burden.measure(@gauge, @target, edit batch.scan) {
    invariant entered.format == @format
      and (entered.is_unsorted() or not (old entered).is_unsorted())
    invariant entered.listed(@target) == (old entered).listed(@target) + waiting[..at]

    Seedling { name_start, name_end, .. } = batch.seedlings[at]
    candidate = Candidate(measure, text[name_start..], name_end - name_start)
    prove candidate.record().entry(@target) == waiting[at]
    spec before = entered.listed(@target)
    entered.add(candidate)
    prove entered.listed(@target) == before + [candidate.record().entry(@target)]
  }

  batch.clear()
}

pub type Ranking {
  candidates: Candidates,
  verdicts: List<List<Verdict>> = [],  // A list for each of the roster's groups of names.
  limit: Int? = none,                  // That of the narrowest sieve that it has returned.
  pub readonly plants: ProofOnly<List<Plant>> = proof_only([]),
}

pub fn Ranking.new(contest: Contest) -> Ranking {
  claim result.is_right(contest) and result.plants == []

  Ranking { candidates: Candidates(contest.format) }
}

// Whatever has been skipped or dropped, the candidates have the same top as all the plants do.
pub spec fn Ranking.is_right(self, contest: Contest) -> Bool {
  top = best(@candidates.listed(contest.target), contest.top)
  @candidates.is_unsorted()
    and top == best(contest.entries(@plants), contest.top)
    and (if @limit is some(limit) { is_full(top, contest.top, limit) })
    and contest.has_verdicts(@verdicts.flat_map(group => group), @plants)
    and (contest.top is none or @verdicts.is_empty())
}

// Adds the next piece's seedlings. If only the top is wanted, it drops the rest from time to time,
// and then returns a sieve for seedlings that could still get in. The piece may have been read with
// any sieve that this has returned, however long ago.
pub fn Ranking.add(edit self, contest: Contest, take entries: Entries) -> Sieve? {
  require if entries.sieve is some(sieve) { @limit is some(limit) and limit <= sieve.limit }
  spec was_right = (old self).is_right(contest) and (old entries).are_right(contest)
  claim @plants == old @plants + entries.plants and contest.takes(result)
  claim if was_right { @is_right(contest) }

  // The limit never rises, so the `require` holds for every sieve so far.
  claim if result is some(sieve) { @limit == sieve.limit } else { @limit == old @limit }
  claim if was_right and old @limit is some(before) { @limit is some(now) and now <= before }

  spec (kept, sifted) =
    (@candidates.listed(contest.target), entries.candidates.listed(contest.target))
  proof if was_right {
    piece_is_added(
      kept,
      contest.entries(@plants),
      sifted,
      contest.entries(entries.plants),
      contest.top,
      entries.sieve?.limit,
    )
    if @limit is some(limit) { limit_is_safe(kept, sifted, contest.top, limit) }
    prove contest.entries(@plants + entries.plants)
      == contest.entries(@plants) + contest.entries(entries.plants)
  }

  spec verdicts = @verdicts.flat_map(group => group) + entries.verdicts
  prove if was_right { contest.has_verdicts(verdicts, @plants + entries.plants) }
  @plants = proof_only(@plants + entries.plants)
  @candidates.append(entries.candidates)
  prove @candidates.listed(contest.target) == kept + sifted
  if not entries.verdicts.is_empty() {
    entries.verdicts.shrink_to_fit()
    @verdicts.push(take entries.verdicts)
  }

  prove @verdicts.flat_map(group => group) == verdicts
  top = try contest.top
  if @candidates.size() / 2 < top { return none }
  proof top_of_top(kept + sifted, top)
  @candidates.keep_best(contest.target, top)
  limit = @candidates.drag_at(contest.target, top - 1)
  @limit = limit
  Sieve(contest.target, limit)
}

pub fn Ranking.has_candidates(self) -> Bool { @candidates.size() > 0 }

// Some of the ranked lines, or those of the other seedlings in one of the roster's groups.
pub type Section = ranked(start: Size, end: Size) | set_aside(group: Size)

// Sorts the candidates, and returns the sections of a table of every seedling, or of just the `top`
// best that are recommended.
pub fn Ranking.finish(edit self, contest: Contest) -> List<Section> {
  // The ranked lines are the first `top` of the table that a plain sort of every recommended
  // seedling would give. With a `top`, there are no others.
  claim if (old self).is_right(contest) {
    result.flat_map(section => @ranked_lines(contest, section))
        == lines_of(best(contest.entries(old @plants), contest.top), 1)
      and (contest.top is none or every section in result { section is :ranked(_, _) })
  }

  @candidates.sort(contest.target)
  spec table = @candidates.listed(contest.target)
  count = min(@candidates.size(), contest.top else @candidates.size())
  var sections = List<Section>(), start: Size = 0
  while start < count {
    invariant start <= count and every section in sections { section is :ranked(_, _) }

    // The sections so far have the start of the table.
    invariant sections.flat_map(section => @ranked_lines(contest, section))
      == lines_of(table[..start], 1)

    end = min(start + lines_in_section, count)
    sections.push(:ranked(start, end))
    proof lines_are_joined(table, start, end)
    start = end
  }

  for group in 0..@verdicts.size {
    invariant sections.flat_map(section => @ranked_lines(contest, section))
      == lines_of(table[..count], 1)

    sections.push(:set_aside(group))
  }

  sections
}

pub spec fn Ranking.ranked_lines(self, contest: Contest, section: Section) -> [u8] {
  table = @candidates.listed(contest.target)
  if section is :ranked(start, end) and start <= end <= table.size {
    lines_of(table[start..end], start + 1)
  } else {
    []
  }
}

// Returns the sheet with the section's lines added. `names` is the roster's groups.
pub fn Ranking.write(
  self,
  contest: Contest,
  names: [Names],
  section: Section,
  take out: Sheet,
) -> Sheet {
  claim if section is :ranked(_, _) {
    result.text() == (old out).text() + @ranked_lines(contest, section)
  }

  match section {
    :ranked(start, end) => write_ranked(edit out, contest, @candidates, start, end)
    :set_aside(group) => write_set_aside(edit out, names[group], @verdicts[group])
  }

  out
}

// This is enough for all of a line but its name.
const line_room = 512

const recommended = cell_of<16>("\trecommended\t")

simd fn write_ranked(
  edit out: Sheet,
  contest: Contest,
  ranked: Candidates,
  start: Size,
  end: Size,
) {
  spec table = ranked.listed(contest.target)
  claim if start < end {
    end <= table.size and out.text() == (old out).text() + lines_of(table[start..end], start + 1)
  } else {
    out.text() == (old out).text()
  }

  simd512.enable()
  for index in start..end {
    invariant index == start or index <= table.size
    invariant out.text()
      == (old out).text()
        + lines_of(if index == start { [] } else { table[start..index] }, start + 1)

    candidate = ranked.at(index)
    write_line(edit out, index + 1, candidate, candidate.measure.burden(contest.target))
    prove table[index]
      == Entry { name: candidate.record().name, amounts: candidate.measure.amounts(contest.target) }
    prove table[start..index + 1][..index - start] == table[start..index]
  }
}

inline fn write_line(edit out: Sheet, rank: Int, candidate: Candidate, burden: Burden) {
  spec entry = Entry { name: candidate.record().name, amounts: burden.amounts() }
  claim out.text() == (old out).text() + entry.line(rank)

  out.write(line_room + candidate.name_size, (edit room) => {
    var at = put_number(edit room, 0, rank, '\t')
    at = put(edit room, put_prefix(edit room, at, candidate.text, candidate.name_size), recommended)
    at = put_number(edit room, at, burden.drag_max, '\t')
    at = put_number(edit room, at, burden.drag_min, '\t')
    at = put_number(edit room, at, burden.elsewhere_max, '\t')
    put_change(edit room, put_change(edit room, at, burden.left, '\t'), burden.right, '\n')
  })
}

inline fn put_change(edit room: [u8], at: Size, change: Change?, then: u8) -> Size {
  spec pair = if change is some(known) { some((Int(known.after), Int(known.before))) } else { none }
  claim is_put(old room, at, change_field(pair, then), room, result)

  if change is some(known) {
    return put_number(edit room, put_number(edit room, at, known.after, '-'), known.before, then)
  }

  room[at] = '-'
  room[at + 1] = then
  at + 2
}

const line_ends: List<sheet.Cell<32>> =
  Verdict.all.map(each => cell_of<32>("\t{each.name}\t-\t-\t-\t-\t-\n"))

simd fn write_set_aside(edit out: Sheet, names: Names, verdicts: [Verdict]) {
  names.each((index, stem, stem_size, last) => out.write(line_room + stem_size, (edit room) => {
    room[..2].copy_from("-\t")
    at = put_prefix(edit room, 2, stem, stem_size)
    room[at] = last

    // The verdict is hard to predict, so every line is written, and then kept or not.
    end = put(edit room, at + 1, line_ends[Int(verdicts[index])])
    end * Int(verdicts[index] != :recommended)
  }))
}
