// Ranks the recommended seedlings, and sets the others aside.
import ./burden { Burden, Change }
import ./genome { Genome }
import ./segments { Seedling }
import ./target { Target }
import ./verdict { Verdict }

const header =
  "rank\tseedling\tverdict\tdrag_max\tdrag_min\telsewhere_max\tleft_change\tright_change\n"

pub type Top = Int where it >= 1

type Candidate { name: Text, burden: Burden }
type SetAside { name: Text, verdict: Verdict }

// Both lists are in the order of the input.
pub type Ranking { candidates: List<Candidate> = [], set_aside: List<SetAside> = [] }

pub fn Ranking.new() -> Ranking { Ranking {} }

pub fn Ranking.add(edit self, genome: Genome, target: Target, seedling: Seedling) {
  // A seedling becomes a candidate if it's recommended, and only then.
  claim if verdict.judge(target.chromosome.letters(seedling.row), target) == :recommended {
    @candidates.size == old @candidates.size + 1
      and @candidates[..@candidates.size - 1] == old @candidates
      and @candidates[@candidates.size - 1].name == seedling.name
  } else {
    @candidates == old @candidates
  }

  judged = verdict.judge(target.chromosome.letters(seedling.row), target)
  if judged == :recommended {
    measured = burden.measure(genome, seedling, target)
    @candidates.push(Candidate { name: seedling.name, burden: measured })
  } else {
    @set_aside.push(SetAside { name: seedling.name, verdict: judged })
  }
}

// Adds the seedlings that come next in the input.
pub fn Ranking.append(edit self, take later: Ranking) {
  @candidates.append(take later.candidates)
  @set_aside.append(take later.set_aside)
}

pub fn Ranking.has_candidates(self) -> Bool { not @candidates.is_empty() }

// The worst case decides, so that a gap in the readings can't pass for a close change of parent.
fn is_better(a: Burden, b: Burden) -> Bool {
  a.drag_max < b.drag_max or (a.drag_max == b.drag_max and a.elsewhere_max < b.elsewhere_max)
}

// Ties stay in the order of the input.
fn Ranking.best_first(self) -> List<Candidate> {
  // No candidate is lost or added, and none is above one with less drag.
  claim is_permutation(result, @candidates)
  claim every i in 0..result.size {
    every j in i + 1..result.size { result[i].burden.drag_max <= result[j].burden.drag_max }
  }

  var ranked = copy @candidates
  ranked.sort_with((a, b) => is_better(a.burden, b.burden))
  ranked
}

// Returns a table of every seedling, or of just the `top` best that are recommended.
pub fn Ranking.report(self, top: Top?) -> Text {
  var out = copy header
  ranked = @best_first()
  for at, candidate in ranked.first_items(top else ranked.size) {
    Burden { drag_max, drag_min, elsewhere_max, left, right } = candidate.burden
    out.add("{at + 1}\t{candidate.name}\trecommended\t{drag_max}\t{drag_min}\t{elsewhere_max}")
    out.add("\t{change_text(left)}\t{change_text(right)}\n")
  }

  if top is none {
    for other in @set_aside {
      out.add("-\t{other.name}\t{other.verdict.name}\t-\t-\t-\t-\t-\n")
    }
  }

  out
}

fn change_text(change: Change?) -> Text {
  if change is some(known) { "{known.after}-{known.before}" } else { "-" }
}
