// Ranks the recommended seedlings, and sets the others aside.
import cpu/simd512
import ./blocks
import ./burden { Burden, Change, Gauge }
import ./scan { Scan }
import ./seedlings { Roll }
import ./verdict { Verdict }

const header =
  "rank\tseedling\tverdict\tdrag_max\tdrag_min\telsewhere_max\tleft_change\tright_change\n"

pub type Top = Int where it >= 1

type Candidate { name: Text, burden: Burden }
type SetAside { name: Text, verdict: Verdict }

// Both lists are in the order of the input.
pub type Ranking { candidates: List<Candidate> = [], set_aside: List<SetAside> = [] }

pub fn Ranking.new() -> Ranking { Ranking {} }

// Reads whole lines of seedlings. Only those that are recommended are scanned and measured.
pub simd fn Ranking.read(edit self, gauge: Gauge, text: [u8], edit roll: Roll, edit scan: Scan) {
  simd512.enable()
  var batch = List<Text>()
  tested = gauge.layout.tested
  roll.read(text, tested, seedling => {
    row = text[seedling.row_start..]
    name = text[seedling.name_start..seedling.name_end].utf8_lossy()
    judged = verdict.judge(gauge.target.chromosome.letters(row), gauge.target)
    if judged == :recommended {
      if not scan.add(row) { return false }
      batch.push(name)
      if scan.is_full() { @add_batch(gauge, batch.take(), edit scan) }
    } else {
      if not blocks.are_letters(row, tested) { return false }
      @set_aside.push(SetAside { name, verdict: judged })
    }

    true
  })

  if not batch.is_empty() { @add_batch(gauge, batch, edit scan) }
}

fn Ranking.add_batch(edit self, gauge: Gauge, names: [Text], edit scan: Scan) {
  for at, measure in gauge.measure(edit scan) {
    @candidates.push(Candidate { name: names[at], burden: measure.burden(gauge.target) })
  }

  scan.clear()
}

// Adds the seedlings that come next in the input.
pub fn Ranking.append(edit self, take later: Ranking) {
  @candidates.append(take later.candidates)
  @set_aside.append(take later.set_aside)
}

pub fn Ranking.has_candidates(self) -> Bool { not @candidates.is_empty() }

// The worst case decides, so that a gap in the readings can't pass for a close change of parent.
fn is_better(a: Burden, b: Burden) -> Bool {
  a.drag_max < b.drag_max or (a.drag_max == b.drag_max and a.elsewhere_max < b.elsewhere_max)
}

// Ties stay in the order of the input.
fn Ranking.best_first(self) -> List<Candidate> {
  // No candidate is lost or added, and none is above one with less drag.
  claim is_permutation(result, @candidates)
  claim every i in 0..result.size {
    every j in i + 1..result.size { result[i].burden.drag_max <= result[j].burden.drag_max }
  }

  var ranked = copy @candidates
  ranked.sort_with((a, b) => is_better(a.burden, b.burden))
  ranked
}

// Returns a table of every seedling, or of just the `top` best that are recommended.
pub fn Ranking.report(self, top: Top?) -> Text {
  var out = copy header
  ranked = @best_first()
  for at, candidate in ranked.first_items(top else ranked.size) {
    Burden { drag_max, drag_min, elsewhere_max, left, right } = candidate.burden
    out.add("{at + 1}\t{candidate.name}\trecommended\t{drag_max}\t{drag_min}\t{elsewhere_max}")
    out.add("\t{change_text(left)}\t{change_text(right)}\n")
  }

  if top is none {
    for other in @set_aside {
      out.add("-\t{other.name}\t{other.verdict.name}\t-\t-\t-\t-\t-\n")
    }
  }

  out
}

fn change_text(change: Change?) -> Text {
  if change is some(known) { "{known.after}-{known.before}" } else { "-" }
}
