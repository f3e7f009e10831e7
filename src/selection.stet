// Makes each seedling's line of the table that `select` prints, and puts the lines in order.
import cpu/simd512
import ./batch { Batch }
import ./blocks
import ./criteria { Criteria, Examiner, Finding, Status }
import ./gauge { Gauge }
import ./pieces { Piece }
import ./rules/choice { Line, Wishes, finding_fields, is_in_order, line_text, percentage_field }
import ./rules/file { Plant }
import ./seedlings { Roll, Seedling }
import ./share
import ./sheet { Cell, Sheet, cell_of, is_put, put, put_number, put_prefix }
import ./shortlist { Shortlist }
import ./tables { Top, lines_in_section }
import ./verdict { Verdict }

part proofs/selection

pub fn header(targets: Size) -> Text {
  var text = "rank\tseedling\tstatus\tcultivated_min\tcultivated_max"
  for number in 1..=targets { text += "\tverdict_{number}\tleft_{number}\tright_{number}" }
  text + "\n"
}

// What's being asked for, and all that's prepared for it.
pub type Selector { criteria: read Criteria, gauge: Gauge, top: Top? }
  claim identical(@gauge.genome, @criteria.genome)

pub fn Selector.new(criteria: Criteria, top: Top?) -> Selector {
  claim identical(result.criteria, criteria) and result.top == top

  Selector { criteria, gauge: Gauge(criteria.genome), top }
}

// These are the plain definition's lines for the plants. If only the top is wanted, they're some of
// the selected plants' lines.
pub spec fn Selector.has_lines(self, selected: Shortlist, others: [u8], plants: [Plant]) -> Bool {
  selected.is_of(@criteria.wishes().selected(plants), @top)
    and others == if @top is none { @criteria.wishes().others(plants) } else { [] }
}

// All the plants that were read are entered, or only some if only the top is wanted.
pub spec fn Selector.has_entered(self, entered: [Plant], all: [Plant]) -> Bool {
  if @top is none {
    entered == all
  } else {
    every plant in entered { all.has(plant) }
  }
}

// One piece's lines.
pub type Lines {
  pub readonly selected: Shortlist = Shortlist(),
  pub readonly others: List<u8> = [],  // In the order of the input.
  pub readonly plants: ProofOnly<List<Plant>> = proof_only([]),
}

pub spec fn Lines.are_right(self, selector: Selector) -> Bool {
  selector.has_lines(@selected, @others, @plants)
}

pub fn Selector.read_piece(self, edit piece: Piece, edit roll: Roll) -> Lines {
  spec is_new = (old roll).plants.is_empty()
  claim if succeeds and is_new {
    result.are_right(self) and @has_entered(result.plants, roll.plants)
  }

  var lines = Lines {}, batch = Batch(@gauge.layout)
  while piece.advance() {
    // The prover can find this, but only by a long search.
    invariant if is_new {
      lines.are_right(self) and @has_entered(lines.plants, roll.plants)
    }

    @read(piece.lines(), edit roll, edit batch, edit lines)
  }

  lines.others.shrink_to_fit()
  lines
}

// Reads whole lines of seedlings. If only the top is wanted, a row that isn't recommended at every
// target just has its letters checked.
simd fn Selector.read(self, text: [u8], edit roll: Roll, edit batch: Batch, edit lines: Lines) {
  require roll.tested == @gauge.layout.tested
  proved require batch.is_ready(@gauge.layout)
  spec was_right =
    (old lines).are_right(self) and @has_entered((old lines).plants, (old roll).plants)
  claim batch.is_ready(@gauge.layout) and roll.tested == (old roll).tested

  // The roll gets just the seedlings that a plain reader would, and the same bad line.
  claim roll.contents() == (old roll).outcome(text, 0)

  // Each gets the plain definition's status and line.
  claim if was_right {
    lines.are_right(self) and @has_entered(lines.plants, roll.plants)
  }

  simd512.enable()
  var at: Size = 0
  while roll.next(text, edit at) is some(line) {
    invariant roll.outcome(text, at) == (old roll).outcome(text, 0)
    invariant roll.tested == @gauge.layout.tested and batch.is_from(text, @gauge.layout)
    invariant if was_right {
      lines.are_right(self) and @has_entered(lines.plants + batch.plants(text), roll.plants)
    }

    row = text[line.seedling.row_start..]
    is_wanted = @top is none or @criteria.are_all_recommended(row)
    is_valid = if is_wanted {
      batch.add(text, line.seedling)
    } else {
      blocks.are_letters(row, roll.tested)
    }

    if not is_valid {
      roll.refuse(text, at)
      continue
    }

    roll.accept(text, edit at, line)
    if batch.is_full() { @enter_batch(text, edit batch, edit lines) }
  }

  if not batch.is_empty() { @enter_batch(text, edit batch, edit lines) }
}

simd fn Selector.enter_batch(self, text: [u8], edit batch: Batch, edit lines: Lines) {
  proved require batch.is_from(text, @gauge.layout)
  spec before = (old lines).plants
  spec plants = (old batch).plants(text)
  spec was_right = (old lines).are_right(self)
  claim batch.is_ready(@gauge.layout)
  claim lines.plants == before + plants and (if was_right { lines.are_right(self) })

  simd512.enable()
  var examiner = Examiner(@criteria), line = Sheet(0)
  for row, own in share.measure(@gauge, edit batch.scan) {
    invariant identical(examiner.criteria, @criteria)
    invariant if was_right {
      @has_lines(lines.selected, lines.others, before + plants[..row])
    }

    proof one_more_plant(@criteria.wishes(), before + plants[..row], plants[row])
    prove before + plants[..row + 1] == before + plants[..row] + [plants[row]]
    if not lines.selected.admits(own.least) { continue }
    Seedling { name_start, name_end, row_start } = batch.seedlings[row]
    letters = text[row_start..row_start + @gauge.layout.tested]
    examiner.examine(letters, batch.scan, row)
    status = examiner.status()
    if status != :selected and @top is not none { continue }
    line.clear()
    percentages = own.percentages(@gauge.genome.bases)
    write_line(edit line, text[name_start..name_end], status, percentages, examiner.findings)
    prove plants[row] == Plant { name: text[name_start..name_end], letters: batch.scan.added[row] }
    prove status == @criteria.wishes().status(plants[row].letters)
    prove @criteria.wishes().line(plants[row]) == Line { least: own.least, text: line.text() } by {
      unfold @criteria.wishes().line(plants[row])
    }

    if status == :selected {
      lines.selected.add(own.least, line.text())
    } else {
      lines.others.extend("-\t")
      lines.others.extend(line.text())
    }
  }

  lines.plants = proof_only(before + plants)
  lines.selected.trim(@top)
  batch.clear()
}

const status_cells: List<Cell<16>> = Status.all.map(each => cell_of<16>("\t{each.label}\t"))
const verdict_cells: List<Cell<16>> = Verdict.all.map(each => cell_of<16>("{each.name}\t"))
const no_drag = cell_of<4>("-\t-\t")

// This is enough for a line's status and shares, or for one target's fields.
const field_room = 96

inline fn write_line(
  edit out: Sheet,
  name: [u8],
  status: Status,
  percentages: (Int, Int),
  findings: [Finding],
) {
  spec plain = findings.map(each => each.plain())
  claim out.text() == (old out).text() + line_text(name, status, percentages, plain)

  out.write(name.size + field_room * (1 + findings.size), (edit room) => {
    var at = put(edit room, put_prefix(edit room, 0, name, name.size), status_cells[Int(status)])
    at = put_percentage(edit room, put_percentage(edit room, at, percentages.0), percentages.1)
    spec start = room[..at]
    for done, finding in findings {
      invariant at <= room.size
        and room[..at] == start + plain[..done].flat_map(each => finding_fields(each))

      at = put(edit room, at, verdict_cells[Int(finding.verdict)])
      at = if finding.drag is some(sides) {
        put_number(edit room, put_number(edit room, at, sides.left, '\t'), sides.right, '\t')
      } else {
        put(edit room, at, no_drag)
      }
    }

    room[at - 1] = '\n'
    at
  })
}

inline fn put_percentage(edit room: [u8], at: Size, hundredths: Int) -> Size {
  require hundredths >= 0
  claim is_put(old room, at, percentage_field(hundredths), room, result)

  point = put_number(edit room, at, hundredths / 100, '.')
  room[point] = u8(48 + hundredths / 10 % 10)
  room[point + 1] = u8(48 + hundredths % 10)
  room[point + 2] = '\t'
  point + 3
}

// The lines of all the pieces so far.
pub type Table {
  pub readonly selected: Shortlist = Shortlist(),
  pub readonly others: List<List<u8>> = [],
  pub readonly plants: ProofOnly<List<Plant>> = proof_only([]),
}

pub spec fn Table.is_right(self, selector: Selector) -> Bool {
  selector.has_lines(@selected, @others.flat_map(lines => lines), @plants)
}

pub fn Table.new() -> Table {
  claim result.plants == [] and every selector: Selector { result.is_right(selector) }

  Table {}
}

pub fn Table.add(edit self, selector: Selector, take lines: Lines) {
  claim @plants == old @plants + (old lines).plants
  claim if (old self).is_right(selector) and (old lines).are_right(selector) { @is_right(selector) }

  proof lines_are_joined(selector.criteria.wishes(), @plants, lines.plants)
  @plants = proof_only(@plants + lines.plants)
  @selected.append(lines.selected)
  @selected.trim(selector.top)
  if not lines.others.is_empty() { @others.push(take lines.others) }
}

pub fn Table.finish(edit self, selector: Selector) {
  spec wanted = selector.criteria.wishes().selected(old @plants)

  // No selected seedling is above one with a greater least share.
  claim is_in_order(@selected.listed()) and @others == old @others

  // Only selected seedlings are numbered, and without a `top` each of them is, once.
  claim if (old self).is_right(selector) {
    (every line in @selected.listed() { wanted.has(line) })
      and (selector.top is not none or is_permutation(@selected.listed(), wanted))
  }

  @selected.keep_best(selector.top)
}

// Returns where each section of the selected seedlings' lines starts and ends.
pub fn Table.sections(self) -> List<(Size, Size)> {
  count = @selected.size()
  List.filled_by(count.ceil_div(lines_in_section), number => {
    start = number * lines_in_section
    (start, min(start + lines_in_section, count))
  })
}
