// Makes each seedling's line of the table that `select` prints, and puts the lines in order.
import cpu/simd512
import ./blocks
import ./criteria { Criteria, Finding, Status }
import ./gauge { Gauge }
import ./pieces { Piece }
import ./ranking { Top }
import ./scan { Scan }
import ./seedlings { Roll, Seedling }
import ./share
import ./sheet { Cell, Sheet, cell_of, put, put_number, put_start }
import ./shortlist { Shortlist }
import ./verdict { Verdict }

pub fn header(targets: Size) -> Text {
  var text = "rank\tseedling\tstatus\tcultivated_min\tcultivated_max"
  for number in 1..=targets { text += "\tverdict_{number}\tleft_{number}\tright_{number}" }
  text + "\n"
}

// What's being asked for, and all that's prepared for it.
pub type Selector { criteria: read Criteria, gauge: Gauge, top: Top? }
  claim identical(@gauge.genome, @criteria.genome)

pub fn Selector.new(criteria: Criteria, top: Top?) -> Selector {
  Selector { criteria, gauge: Gauge(criteria.genome), top }
}

// One piece's lines.
pub type Lines {
  pub readonly selected: Shortlist = Shortlist(),
  pub readonly others: List<u8> = [],  // In the order of the input.
}

pub fn Selector.read_piece(self, piece: Piece, edit roll: Roll) -> Lines {
  var lines = Lines {}, scan = Scan(@gauge.layout)
  piece.read(text => @read(text, edit roll, edit scan, edit lines))

  lines.others.shrink_to_fit()
  lines
}

// Reads whole lines of seedlings. If only the top is wanted, a row that isn't recommended at every
// target just has its letters checked.
simd fn Selector.read(self, text: [u8], edit roll: Roll, edit scan: Scan, edit lines: Lines) {
  simd512.enable()
  var batch = List<Seedling>(), at: Size = 0
  while roll.next(text, edit at) is some(line) {
    row = text[line.seedling.row_start..]
    is_wanted = @top is none or @criteria.are_all_recommended(row)
    is_valid = if is_wanted { scan.add(row) } else { blocks.are_letters(row, roll.tested) }
    if not is_valid {
      roll.refuse(text, at)
      continue
    }

    roll.accept(text, edit at, line)
    if is_wanted { batch.push(line.seedling) }
    if scan.is_full() { @enter_batch(text, edit batch, edit scan, edit lines) }
  }

  if not batch.is_empty() { @enter_batch(text, edit batch, edit scan, edit lines) }
}

simd fn Selector.enter_batch(
  self,
  text: [u8],
  edit batch: List<Seedling>,
  edit scan: Scan,
  edit lines: Lines,
) {
  simd512.enable()
  genome = @gauge.genome
  var findings = List<Finding>(), line = Sheet(0)
  for row, own in share.measure(@gauge, edit scan) {
    if not lines.selected.admits(own.least) { continue }
    Seedling { name_start, name_end, row_start } = batch[row]
    @criteria.examine(text[row_start..row_start + genome.tested], scan, row, edit findings)
    status = @criteria.limits.status(findings)
    if status != :selected and @top is not none { continue }
    line.clear()
    write_line(
      edit line,
      text[name_start..name_end],
      status,
      own.percentages(genome.bases),
      findings,
    )
    if status == :selected {
      lines.selected.add(own.least, line.text())
    } else {
      lines.others.extend("-\t")
      lines.others.extend(line.text())
    }
  }

  lines.selected.trim(@top)
  batch.clear()
  scan.clear()
}

const status_cells: List<Cell<16>> = Status.all.map(each => cell_of<16>("\t{each.label}\t"))
const verdict_cells: List<Cell<16>> = Verdict.all.map(each => cell_of<16>("{each.name}\t"))
const no_drag = cell_of<4>("-\t-\t")

// This is enough for a line's status and shares, or for one target's fields.
const field_room = 96

inline fn write_line(
  edit out: Sheet,
  name: [u8],
  status: Status,
  percentages: (Int, Int),
  findings: [Finding],
) {
  out.write(name.size + field_room * (1 + findings.size), (edit room) => {
    var at = put(edit room, put_start(edit room, 0, name, name.size), status_cells[Int(status)])
    at = put_percentage(edit room, put_percentage(edit room, at, percentages.0), percentages.1)
    for finding in findings {
      at = put(edit room, at, verdict_cells[Int(finding.verdict)])
      at = if finding.drag is some(sides) {
        put_number(edit room, put_number(edit room, at, sides.left, '\t'), sides.right, '\t')
      } else {
        put(edit room, at, no_drag)
      }
    }

    room[at - 1] = '\n'
    at
  })
}

inline fn put_percentage(edit room: [u8], at: Size, hundredths: Int) -> Size {
  point = put_number(edit room, at, hundredths / 100, '.')
  room[point] = u8(48 + hundredths / 10 % 10)
  room[point + 1] = u8(48 + hundredths % 10)
  room[point + 2] = '\t'
  point + 3
}

// The lines of all the pieces so far.
pub type Table {
  pub readonly selected: Shortlist = Shortlist(),
  pub readonly others: List<List<u8>> = [],
}

pub fn Table.new() -> Table { Table {} }

pub fn Table.add(edit self, selector: Selector, take lines: Lines) {
  @selected.append(lines.selected)
  @selected.trim(selector.top)
  if not lines.others.is_empty() { @others.push(take lines.others) }
}

pub fn Table.finish(edit self, selector: Selector) { @selected.keep_best(selector.top) }
