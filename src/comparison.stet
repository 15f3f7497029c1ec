// Tries every project, and every pair that the budget allows.
part proofs/comparison

import parallel
import ./grid { cut, have_same_places, same_lengths_same_places }
import ./lows { Level }
import ./outcome { Outcome }
import ./projects { Project, plan_name }
import ./ranking { Score, is_affordable, metres_changed, metres_worsened }
import ./study { Study, is_cut_for }

// Two projects that can't both be done.
pub data Clash { name: Text, reason: Text }

pub data Comparison { singles: List<Score>, pairs: List<Score>, clashes: List<Clash> }

// The metres whose daily low is below the limit.
spec fn metres_failing(outcome: Outcome, limit: Level) -> Int {
  range_list(0, outcome.cells.size)
    .sum(at => if fails_at(outcome, at, limit) { Int(outcome.cells[at].length) } else { 0 })
}

spec fn metres_failing_only_in(outcome: Outcome, other: Outcome, limit: Level) -> Int {
  range_list(0, outcome.cells.size)
    .sum(at => if fails_at(outcome, at, limit) and not fails_at(other, at, limit) {
      Int(outcome.cells[at].length)
    } else {
      0
    })
}

spec fn fails_at(outcome: Outcome, at: Int, limit: Level) -> Bool {
  outcome.lows.get(at) is some(lows) and lows.daily < limit
}

// The metres that fail today, and whose daily low the plan lowers by 0.5 mg/L or more.
spec fn metres_made_worse(today: Outcome, after: Outcome, limit: Level) -> Int {
  range_list(0, today.cells.size)
    .sum(at => if fails_at(today, at, limit) and fall_at(today, after, at) >= 500 {
      Int(today.cells[at].length)
    } else {
      0
    })
}

spec fn fall_at(today: Outcome, after: Outcome, at: Int) -> Int {
  if today.lows.get(at) is some(was) and after.lows.get(at) is some(now) {
    was.daily - now.daily
  } else {
    0
  }
}

// The score compares the stream after the plan with the same cells today, at the study's limit.
pub spec fn is_score_of(score: Score, plan: [Project], study: Study, today: Outcome) -> Bool {
  opaque
  study.run_under(study.conditions[0], plan) returns after
    and have_same_places(after.cells, today.cells)
    and plan_name(plan) returns _
    and score.name == plan_name(plan)
    and score.cost == plan.sum(project => project.cost)
    and score.gained == metres_failing_only_in(today, after, study.limit)
    and score.lost == metres_failing_only_in(after, today, study.limit)
    and score.worsened == metres_made_worse(today, after, study.limit)
    and after.lowest() returns _
    and score.lowest == after.lowest()
}

fn score_of(study: Study, plan: [Project], today: Outcome) -> Score {
  proved require is_cut_for(today, study)
  claim if succeeds { is_score_of(result, plan, study, today) }

  // A plan is credited with just the metres by which the failing stream would shrink.
  claim if succeeds and study.run_under(study.conditions[0], plan) returns after {
    result.rescued() == metres_failing(today, study.limit) - metres_failing(after, study.limit)
  }

  after = study.run_under(study.conditions[0], plan)

  // No project can change a length, so both outcomes have the same cells.
  proof same_lengths_same_places(
    after.cells, after.stream.reaches, today.cells, today.stream.reaches, study.longest_cell,
  )
  gained = metres_changed(today.cells, today.lows, after.lows, study.limit)
  lost = metres_changed(today.cells, after.lows, today.lows, study.limit)
  worsened = metres_worsened(today.cells, today.lows, after.lows, study.limit)
  proof changes_add_up(today, after, study.limit)
  Score {
    name: plan_name(plan),
    cost: plan.sum(project => project.cost),
    gained,
    lost,
    worsened,
    lowest: after.lowest(),
  }
}

fn why_not_both(study: Study, first: Project, second: Project) -> Text? {
  claim (result is not none)
    == (first.clash_with(second) is not none or any condition in study.conditions {
      any cell in cut(study.stream_under(condition, [first, second]), study.longest_cell) {
        cell.flow == 0
      }
    })

  if first.clash_with(second) is some(label) { return "both set {label}" }
  pair: List<Project> = [first, second]
  for condition in study.conditions {
    stream = study.stream_under(condition, pair)
    dry = cut(stream, study.longest_cell).first_where(cell => cell.flow == 0) else continue
    under = if condition.is_base() { "" } else { " under {condition.name}" }
    return "together they leave {stream.reaches[dry.reach].name} dry{under}"
  }

  none
}

// The budget covers both, and nothing else rules them out.
pub spec fn can_pair(study: Study, first: Project, second: Project) -> Bool {
  opaque
  not (study.budget is some(most) and first.cost + second.cost > most)
    and why_not_both(study, first, second) is none
}

// Returns the pairs within the budget that can be done together, and those that can't.
fn affordable_pairs(study: Study) -> (List<List<Project>>, List<Clash>) {
  spec projects = study.projects
  claim every i, first in projects {
    every j in i + 1..projects.size {
      if can_pair(study, first, projects[j]) {
        any pair in result.0 { identical(pair, [first, projects[j]]) }
      }
    }
  }

  claim every pair in result.0 {
    any i, first in projects {
      any j in i + 1..projects.size {
        can_pair(study, first, projects[j]) and identical(pair, [first, projects[j]])
      }
    }
  }

  var pairs = List<List<Project>>(), clashes = List<Clash>()
  for at, first in study.projects {
    for second in study.projects[at + 1..] {
      if not is_affordable(first.cost + second.cost, study.budget) { continue }
      pair: List<Project> = [copy first, second]
      if why_not_both(study, first, second) is some(reason) {
        clashes.push(Clash { name: plan_name(pair), reason })
      } else {
        pairs.push(pair)
      }
    }
  }

  (pairs, clashes)
}

// Every plan that a comparison simulates, beginning with the one that changes nothing.
pub fn plans_compared(study: Study) -> List<List<Project>> {
  var plans: List<List<Project>> = [[]]
  for project in study.projects { plans.push([project]) }
  plans + affordable_pairs(study).0
}

// A pair is simulated as one plan, since two projects may rescue the same water, or may rescue
// together what neither does alone.
pub fn compare(study: Study, today: Outcome) -> Comparison {
  proved require is_cut_for(today, study)
  proved require study.run_under(study.conditions[0], []) returns unchanged
    and identical(today, unchanged)

  // Every project is scored, and so is every pair that could be bought.
  spec projects = study.projects
  claim if succeeds {
    result.singles.size == projects.size
      and every at, score in result.singles { is_score_of(score, [projects[at]], study, today) }
  }

  claim if succeeds {
    every i, first in projects {
      every j in i + 1..projects.size {
        if can_pair(study, first, projects[j]) {
          any score in result.pairs { is_score_of(score, [first, projects[j]], study, today) }
        }
      }
    }
  }

  // No other pair is scored, so none that can't be done is ever picked.
  claim if succeeds {
    every score in result.pairs {
      any i, first in projects {
        any j in i + 1..projects.size {
          can_pair(study, first, projects[j])
            and is_score_of(score, [first, projects[j]], study, today)
        }
      }
    }
  }

  (pairs, clashes) = affordable_pairs(study)
  Comparison {
    singles: parallel.map(study.projects, project => score_of(study, [project], today)),
    pairs: parallel.map(pairs, pair => score_of(study, pair, today)),
    clashes,
  }
}
