// Tries every project, and every pair that the budget allows.
import parallel
import ./conditions { Condition }
import ./grid { cut, have_same_places, same_lengths_same_places }
import ./money { is_affordable }
import ./outcome { Outcome }
import ./projects { Project, plan_name }
import ./runs { is_cut_for, run }
import ./scoring { Scorecard, is_card_for, scorecard }
import ./study { Study }

// Two projects that can't both be done.
pub data Clash { name: Text, reason: Text }

// A project that undoes part of a condition. `label` is the first key where it does.
pub data Override { project: Text, condition: Text, label: Text }

pub data Comparison {
  singles: List<Scorecard>,
  pairs: List<Scorecard>,
  clashes: List<Clash>,
  conditions: List<Text> = [],  // their names, in the order of each scorecard's `alone`
  overrides: List<Override> = [],
}

// The scorecard compares the stream after the plan with the same cells today, under every condition
// and at the study's limit.
pub spec fn is_score_of(card: Scorecard, plan: [Project], study: Study, today: [Outcome]) -> Bool {
  opaque
  run(study, plan) returns after
    and (every a in after {
      every b in today { have_same_places(a.cells, b.cells) }
    })
    and is_card_for(card, plan, today, after, study.limit)
}

fn score_of(study: Study, plan: [Project], today: [Outcome]) -> Scorecard {
  proved require every outcome in today { is_cut_for(outcome, study) }
  claim if succeeds { is_score_of(result, plan, study, today) }

  after = run(study, plan)

  // No condition or project can change a length, so all the outcomes have the same cells.
  prove every a in after {
    every b in today { have_same_places(a.cells, b.cells) }
  } by {
    same_lengths_same_places(
      a.cells, a.stream.reaches, b.cells, b.stream.reaches, study.longest_cell,
    )
  }

  scorecard(plan, today, after, study.limit)
}

// Returns the name of the first reach that the plan leaves dry under this condition.
fn dry_reach(study: Study, condition: Condition, plan: [Project]) -> Text? {
  claim (result is not none)
    == any cell in cut(study.stream_under(condition, plan), study.longest_cell) { cell.flow == 0 }

  stream = study.stream_under(condition, plan)
  dry = try cut(stream, study.longest_cell).first_where(cell => cell.flow == 0)
  stream.reaches[dry.reach].name
}

fn why_not_both(study: Study, first: Project, second: Project) -> Text? {
  claim (result is not none)
    == (first.clash_with(second.changes) is not none or any condition in study.conditions {
      dry_reach(study, condition, [first, second]) is not none
    })

  if first.clash_with(second.changes) is some(label) { return "both set {label}" }
  pair: List<Project> = [first, second]
  for condition in study.conditions {
    reach = dry_reach(study, condition, pair) else continue

    // Under one condition alone, the reason reads as if the file described no other day.
    is_named = study.conditions.size > 1 and not condition.is_base()
    under = if is_named { " under {condition.name}" } else { "" }
    return "together they leave {reach} dry{under}"
  }

  none
}

// The budget covers both, and nothing else rules them out.
pub spec fn can_pair(study: Study, first: Project, second: Project) -> Bool {
  opaque
  not (study.budget is some(most) and first.cost + second.cost > most)
    and why_not_both(study, first, second) is none
}

// Returns the pairs within the budget that can be done together, and those that can't.
fn affordable_pairs(study: Study) -> (List<List<Project>>, List<Clash>) {
  spec projects = study.projects
  claim every i, first in projects {
    every j in i + 1..projects.size {
      if can_pair(study, first, projects[j]) {
        any pair in result.0 { identical(pair, [first, projects[j]]) }
      }
    }
  }

  claim every pair in result.0 {
    any i, first in projects {
      any j in i + 1..projects.size {
        can_pair(study, first, projects[j]) and identical(pair, [first, projects[j]])
      }
    }
  }

  var pairs = List<List<Project>>(), clashes = List<Clash>()
  for at, first in study.projects {
    for second in study.projects[at + 1..] {
      if not is_affordable(first.cost + second.cost, study.budget) { continue }
      pair: List<Project> = [copy first, second]
      if why_not_both(study, first, second) is some(reason) {
        clashes.push(Clash { name: plan_name(pair), reason })
      } else {
        pairs.push(pair)
      }
    }
  }

  (pairs, clashes)
}

pub spec fn names_every_override(overrides: [Override], study: Study) -> Bool {
  every project in study.projects {
    every condition in study.conditions {
      if project.clash_with(condition.changes) is not none {
        any found in overrides {
          found.project == project.name and found.condition == condition.name
        }
      }
    }
  }
}

fn overrides_in(study: Study) -> List<Override> {
  claim names_every_override(result, study)

  var overrides = List<Override>()
  for project in study.projects {
    for condition in study.conditions {
      label = project.clash_with(condition.changes) else continue
      overrides.push(Override { project: project.name, condition: condition.name, label })
    }
  }

  overrides
}

// Every plan that a comparison simulates, beginning with the one that changes nothing.
pub fn plans_compared(study: Study) -> List<List<Project>> {
  var plans: List<List<Project>> = [[]]
  for project in study.projects { plans.push([project]) }
  plans + affordable_pairs(study).0
}

// A pair is simulated as one plan, since two projects may rescue the same water, or may rescue
// together what neither does alone.
pub fn compare(study: Study, today: [Outcome]) -> Comparison {
  proved require every outcome in today { is_cut_for(outcome, study) }
  proved require run(study, []) returns unchanged and identical(today, unchanged)

  // Every project is scored, and so is every pair that could be bought.
  spec projects = study.projects
  claim if succeeds {
    result.singles.size == projects.size
      and every at, card in result.singles { is_score_of(card, [projects[at]], study, today) }
  }

  claim if succeeds {
    every i, first in projects {
      every j in i + 1..projects.size {
        if can_pair(study, first, projects[j]) {
          any card in result.pairs { is_score_of(card, [first, projects[j]], study, today) }
        }
      }
    }
  }

  // No other pair is scored, so none that can't be done is ever picked.
  claim if succeeds {
    every card in result.pairs {
      any i, first in projects {
        any j in i + 1..projects.size {
          can_pair(study, first, projects[j])
            and is_score_of(card, [first, projects[j]], study, today)
        }
      }
    }
  }

  // However many conditions there are, each project that overrides one of them is named.
  claim if succeeds { names_every_override(result.overrides, study) }

  (pairs, clashes) = affordable_pairs(study)
  Comparison {
    singles: parallel.map(study.projects, project => score_of(study, [project], today)),
    pairs: parallel.map(pairs, pair => score_of(study, pair, today)),
    clashes,
    conditions: study.conditions.map(condition => condition.name),
    overrides: overrides_in(study),
  }
}
