// Works out what a plan does to the stream, by each cell's daily low.
//
// A list of outcomes has one for each condition, and `at` is the position of a cell.
part proofs/scoring

import ./grid { Cell }
import ./lows { Level }
import ./money { Money }
import ./outcome { Outcome }
import ./projects { Project, plan_name }

// A smaller fall in the daily low doesn't count as making a failing cell worse.
const harmful_fall: Level = 500

// One project or two, and what they do to the stream.
pub data Score {
  name: Text,
  cost: Money,
  gained: Size,    // metres that failed, and now pass all day under every condition
  lost: Size,      // metres that passed, and now fail under some condition
  worsened: Size,  // metres that failed, and are now harmed under some condition
  lowest: Level,
}

pub fn Score.rescued(self) -> Int { @gained - @lost }

// What the pick is judged by. The tables go by the rescue alone.
pub fn Score.benefit(self) -> Int { @rescued() - @worsened }

// A plan's score under all the conditions together, and under each as if that were the only one.
pub data Scorecard { overall: Score, alone: List<Score> }

spec fn daily_low(outcome: Outcome, at: Int) -> Int { outcome.lows.get(at)?.daily else 0 }

spec fn fails_at(outcomes: [Outcome], at: Int, limit: Level) -> Bool {
  any outcome in outcomes { daily_low(outcome, at) < limit }
}

// Under some one condition, the cell passed and now fails, or failed and has fallen by 0.5 mg/L.
spec fn is_harmed_at(today: [Outcome], after: [Outcome], at: Int, limit: Level) -> Bool {
  any condition in 0..min(today.size, after.size) {
    daily_low(after[condition], at) < limit <= daily_low(today[condition], at)
      or daily_low(after[condition], at) + 500 <= daily_low(today[condition], at) < limit
  }
}

// The metres whose daily low is below the limit under any condition.
spec fn metres_failing(cells: [Cell], outcomes: [Outcome], limit: Level) -> Int {
  range_list(0, cells.size)
    .sum(at => if fails_at(outcomes, at, limit) { Int(cells[at].length) } else { 0 })
}

spec fn metres_failing_only_in(
  cells: [Cell],
  outcomes: [Outcome],
  others: [Outcome],
  limit: Level,
) -> Int {
  range_list(0, cells.size)
    .sum(at => if fails_at(outcomes, at, limit) and not fails_at(others, at, limit) {
      Int(cells[at].length)
    } else {
      0
    })
}

// The metres that fail today, and that the plan harms under any one condition.
spec fn metres_made_worse(cells: [Cell], today: [Outcome], after: [Outcome], limit: Level) -> Int {
  range_list(0, cells.size)
    .sum(at => if fails_at(today, at, limit) and is_harmed_at(today, after, at, limit) {
      Int(cells[at].length)
    } else {
      0
    })
}

// The score compares these outcomes of the plan with today's, cell for cell.
spec fn compares(
  score: Score,
  plan: [Project],
  today: [Outcome],
  after: [Outcome],
  limit: Level,
) -> Bool {
  opaque
  today.first() is some(first)
    and plan_name(plan) returns _
    and score.name == plan_name(plan)
    and score.cost == plan.sum(project => project.cost)
    and score.gained == metres_failing_only_in(first.cells, today, after, limit)
    and score.lost == metres_failing_only_in(first.cells, after, today, limit)
    and score.worsened == metres_made_worse(first.cells, today, after, limit)
    and (every outcome in after {
      every lows in outcome.lows { score.lowest <= lows.daily }
    })
    and any outcome in after {
      any lows in outcome.lows { score.lowest == lows.daily }
    }
}

fn fails_under_any(outcomes: [Outcome], at: Size, limit: Level) -> Bool {
  claim result == fails_at(outcomes, at, limit)

  outcomes.any(outcome => outcome.lows[at].daily < limit)
}

// Each condition is compared with itself, since a cell's worst day could hide harm on another.
fn is_harmed_under_any(today: [Outcome], after: [Outcome], at: Size, limit: Level) -> Bool {
  require today.size == after.size
  claim result == is_harmed_at(today, after, at, limit)

  for condition, outcome in today {
    (was, now) = (outcome.lows[at].daily, after[condition].lows[at].daily)
    is_harm = if was < limit { was - now >= harmful_fall } else { now < limit }
    if is_harm { return true }
  }

  false
}

// How a cell counts in a plan's score. Score's fields say what each case means.
type Fate = gained | lost | worsened | not_counted

fn fate_of(today: [Outcome], after: [Outcome], at: Size, limit: Level) -> Fate {
  require today.size == after.size
  claim (result is :gained) == (fails_at(today, at, limit) and not fails_at(after, at, limit))
  claim (result is :lost) == (fails_at(after, at, limit) and not fails_at(today, at, limit))
  claim (result is :worsened)
    == (fails_at(today, at, limit) and is_harmed_at(today, after, at, limit))

  match (fails_under_any(today, at, limit), fails_under_any(after, at, limit)) {
    (true, false) => :gained
    (false, true) => :lost
    (true, true) if is_harmed_under_any(today, after, at, limit) => :worsened
    else => :not_counted
  }
}

// Judges a plan by some conditions. `today` and `after` have an outcome for each.
fn score_between(plan: [Project], today: [Outcome], after: [Outcome], limit: Level) -> Score {
  require today.size > 0, today.size == after.size
  spec cells = today[0].cells
  claim compares(result, plan, today, after, limit)

  // A plan is credited with just the metres by which the failing stream would shrink.
  claim result.rescued()
    == metres_failing(cells, today, limit) - metres_failing(cells, after, limit)

  // All the stream that's harmed under any one condition counts against the plan, and just once.
  claim result.lost + result.worsened
    == range_list(0, cells.size)
      .sum(at => if is_harmed_at(today, after, at, limit) { Int(cells[at].length) } else { 0 })

  // Stream that still fails under any one condition is never counted as rescued.
  claim every outcome in after {
    result.gained
      <= range_list(0, cells.size)
        .sum(at => if outcome.lows.get(at) is some(lows) and lows.daily >= limit {
          Int(cells[at].length)
        } else {
          0
        })
  }

  var gained = 0, lost = 0, worsened = 0
  for at, cell in today[0].cells {
    match fate_of(today, after, at, limit) {
      :gained => gained += cell.length
      :lost => lost += cell.length
      :worsened => worsened += cell.length
      :not_counted => {}
    }
  }

  proof changes_add_up(cells, today, after, limit)
  Score {
    name: plan_name(plan),
    cost: plan.sum(project => project.cost),
    gained,
    lost,
    worsened,
    lowest: after.map(outcome => outcome.lowest()).min() else panic("there is a condition"),
  }
}

// Each score under one condition alone compares just that condition's outcomes.
pub spec fn is_card_for(
  card: Scorecard,
  plan: [Project],
  today: [Outcome],
  after: [Outcome],
  limit: Level,
) -> Bool {
  compares(card.overall, plan, today, after, limit)
    and after.size == today.size
    and card.alone.size == today.size
    and every condition, own in card.alone {
      compares(own, plan, today[condition..condition + 1], after[condition..condition + 1], limit)
    }
}

pub fn scorecard(plan: [Project], today: [Outcome], after: [Outcome], limit: Level) -> Scorecard {
  require today.size > 0, today.size == after.size
  claim is_card_for(result, plan, today, after, limit)

  Scorecard {
    overall: score_between(plan, today, after, limit),
    alone: List.filled_by(today.size, condition => {
      score_between(plan, today[condition..condition + 1], after[condition..condition + 1], limit)
    }),
  }
}
