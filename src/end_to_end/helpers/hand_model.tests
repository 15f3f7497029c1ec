// Works out a report's advice by hand. It shares nothing with the code that it checks.

// Drawn values are small, so that they often tie.
pub type Milligrams = Int where 1 <= it <= 9
pub type Price = Int where 0 <= it <= 9
pub type Notch = Int where 1 <= it <= 9

// What a plan does to a stream, in metres. `rescued` is net of what's `lost`.
pub data Effect { rescued: Int, lost: Int, worse: Int }

// A plan as it's worked out by hand. `projects` are positions in the file.
pub data Tally { projects: List<Int>, cost: Int, effect: Effect }

pub fn Tally.name(self) -> Text { @projects.map(at => "P{at}").join(" + ") }

// Each project alone and then each pair, in the file's order.
pub fn plans_among(count: Int) -> List<List<Int>> {
  var plans = List.filled_by(count, at => List.filled(1, at))
  for first in 0..count {
    for second in first + 1..count { plans.push([first, second]) }
  }

  plans
}

// Works from the length and the level of each part of a stream, under one condition.
pub fn rescue_and_harm(lengths: [Int], today: [Int], after: [Int], limit: Int) -> Effect {
  var rescued = 0, lost = 0, worse = 0
  for at, metres in lengths {
    if today[at] < limit { rescued += metres }
    if after[at] < limit { rescued -= metres }
    if after[at] < limit <= today[at] { lost += metres }
    if today[at] < limit and after[at] + 500 <= today[at] { worse += metres }
  }

  Effect { rescued, lost, worse }
}

// All the harm that a plan does, with `separator` between its kinds.
fn harm_text(effect: Effect, separator: Str) -> Text {
  kinds = [(effect.lost, "fail that passes now"), (effect.worse, "worse that fails now")]
  kinds
    .filter(((metres, _)) => metres > 0)
    .map(((metres, what)) => "makes {metres.with_commas()} m {what}")
    .join(separator)
}

fn affordable(plans: [Tally], budget: Price?) -> List<Tally> {
  plans.filter(plan => not (budget is some(most) and plan.cost > most))
}

pub fn pick_among(plans: [Tally], budget: Price?) -> Tally? {
  affordable(plans, budget)
    .filter(plan => plan.effect.rescued > plan.effect.worse)
    .sorted_by(plan => (plan.effect.worse - plan.effect.rescued, plan.cost))
    .first()
}

fn last_line_for(plans: [Tally], budget: Price?) -> Text {
  within_budget = if budget is some(most) { " within the budget of {most}" } else { "" }
  if affordable(plans, budget).all(plan => plan.effect.rescued <= 0) {
    return "No project or pair{within_budget} leaves less of the stream failing."
  }

  best = pick_among(plans, budget)
    else return "No project or pair{within_budget} rescues more stream than it makes worse."
  harm = harm_text(best.effect, " and ")
  "Helps most{within_budget}: {best.name()}, which rescues {best.effect.rescued.with_commas()} m "
    + if harm.is_empty() { "for {best.cost}." } else { "for {best.cost}, but {harm}." }
}

// Every project is listed, every row owns up to its harm, and the last line names the best plan and
// all of its harm.
pub fn expect_sound_advice(report: Str, plans: [Tally], budget: Price?) {
  lines = report.lines()
  for plan in plans {
    row = lines.first_where(line => line.contains("  {plan.name()}  ")) else {
      expect plan.projects.size == 2
      continue
    }

    harm = harm_text(plan.effect, "; ")
    expect row.ends_with(harm) and row.count("makes") == harm.count("makes")
  }

  expect report.ends_with("\n{last_line_for(plans, budget)}\n")
}
