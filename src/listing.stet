// Writes a seedling's segments, changes of parent and lone letters as lines of a table.
import ./genome { Chromosome, Genome }
import ./segments { Lone, Scan, Seedling, Segment }

pub const header = "seedling\tchromosome\tkind\tfrom\tto\tagreeing\tunknown\tlone\n"

// Writes the lines of one chromosome, from left to right.
type Lines {
  seedling: Str,
  chromosome: read Chromosome,
  lones: [Lone],  // Those that haven't been written yet.
}

pub fn write(edit out: Text, genome: Genome, seedling: Seedling) {
  for at, chromosome in genome.chromosomes {
    write_chromosome(edit out, seedling.name, chromosome, seedling.scans[at])
  }
}

fn write_chromosome(edit out: Text, seedling: Str, chromosome: Chromosome, scan: Scan) {
  var lines = Lines { seedling, chromosome, lones: scan.lones }
  var next: Size = 0  // The first letter that no line has counted yet.
  for at, segment in scan.segments {
    if at == 0 {
      lines.unknown_end(edit out, 0, segment.first)
    } else {
      // The readings at both ends of a change are counted in their segments.
      lines.stretch(edit out, "change", next - 1, segment.first, 0, segment.first - next)
    }

    next = segment.last + 1
    Segment { parent, first, last, readings } = segment
    lines.stretch(edit out, parent.name, first, last, readings, next - first)
  }

  lines.unknown_end(edit out, next, chromosome.positions.size)
}

// Writes the unknowns before a chromosome's first reading or after its last, if it has any there.
fn Lines.unknown_end(edit self, edit out: Text, start: Int, end: Int) {
  if start < end {
    @stretch(edit out, "unknown", start, end - 1, 0, end - start)
  }
}

// Writes a line that counts `size` letters, and then a line for each lone letter among them.
fn Lines.stretch(
  edit self,
  edit out: Text,
  kind: Str,
  first: Int,
  last: Int,
  agreeing: Int,
  size: Int,
) {
  lone_count = @lones.find_where(lone => lone.index > last) else @lones.size
  from = @chromosome.positions[first]
  to = @chromosome.positions[last]
  out.add("{@seedling}\t{@chromosome.name}\t{kind}\t{from}\t{to}")
  out.add("\t{agreeing}\t{size - agreeing - lone_count}\t{lone_count}\n")

  for lone in @lones[..lone_count] {
    at = @chromosome.positions[lone.index]
    out.add("{@seedling}\t{@chromosome.name}\tlone-{lone.parent.name}\t{at}\t{at}\t-\t-\t-\n")
  }

  @lones = @lones[lone_count..]
}
