// Tries every project, and every pair that the budget allows.
import parallel
import ./grid { cut }
import ./projects { Project, plan_name, stream_after }
import ./ranking { Score, is_affordable, metres_changed }
import ./study { Outcome, Study }

// Two projects that can't both be done.
pub data Clash { name: Text, reason: Text }

pub data Comparison { singles: List<Score>, pairs: List<Score>, clashes: List<Clash> }

fn score_of(study: Study, plan: [Project], today: Outcome) -> Score {
  after = study.run(plan)

  // No project can change a length, so both outcomes have the same cells.
  Score {
    name: plan_name(plan),
    cost: plan.sum(project => project.cost),
    gained: metres_changed(today.cells, today.lows, after.lows, study.limit),
    lost: metres_changed(today.cells, after.lows, today.lows, study.limit),
    lowest: after.lowest(),
  }
}

fn why_not_both(study: Study, first: Project, second: Project) -> Text? {
  if first.clash_with(second) is some(label) { return "both set {label}" }
  stream = stream_after(study.stream, [first, second])
  dry = try cut(stream, study.longest_cell).first_where(cell => cell.flow == 0)
  "together they leave {stream.reaches[dry.reach].name} dry"
}

// A pair is simulated as one plan, since two projects may rescue the same water, or may rescue
// together what neither does alone.
pub fn compare(study: Study, today: Outcome) -> Comparison {
  var pairs = List<List<Project>>(), clashes = List<Clash>()
  for at, first in study.projects {
    for second in study.projects[at + 1..] {
      if not is_affordable(first.cost + second.cost, study.budget) { continue }
      pair: List<Project> = [copy first, second]
      if why_not_both(study, first, second) is some(reason) {
        clashes.push(Clash { name: plan_name(pair), reason })
      } else {
        pairs.push(pair)
      }
    }
  }

  Comparison {
    singles: parallel.map(study.projects, project => score_of(study, [project], today)),
    pairs: parallel.map(pairs, pair => score_of(study, pair, today)),
    clashes,
  }
}
