// Judges plans by the daily low, and puts them in order.
import ./grid { Cell }
import ./lows { Level }
import ./outcome { Outcome }

pub type Money = Size

// A smaller fall in the daily low doesn't count as making a failing cell worse.
const harmful_fall: Level = 500

// One project or two, and what they do to the stream.
pub data Score {
  name: Text,
  cost: Money,
  gained: Size,    // metres that failed, and now pass all day under every condition
  lost: Size,      // metres that passed, and now fail under some condition
  worsened: Size,  // metres that failed, and are now harmed under some condition
  lowest: Level,

  // If there are several conditions, the plan's score under each as if that were the only one.
  alone: List<Score> = [],
}

pub fn Score.rescued(self) -> Int { @gained - @lost }

// What the pick is judged by. The tables go by the rescue alone.
fn Score.benefit(self) -> Int { @rescued() - @worsened }

// In what follows, a list of outcomes has one for each condition, and `at` is a cell.

spec fn daily_low(outcome: Outcome, at: Int) -> Int { outcome.lows.get(at)?.daily else 0 }

pub spec fn fails_at(outcomes: [Outcome], at: Int, limit: Level) -> Bool {
  any outcome in outcomes { daily_low(outcome, at) < limit }
}

// Under some one condition, the cell passed and now fails, or failed and has fallen by 0.5 mg/L.
pub spec fn is_harmed_at(today: [Outcome], after: [Outcome], at: Int, limit: Level) -> Bool {
  any day in 0..min(today.size, after.size) {
    daily_low(after[day], at) < limit <= daily_low(today[day], at)
      or daily_low(after[day], at) + 500 <= daily_low(today[day], at) < limit
  }
}

fn fails_under_any(outcomes: [Outcome], at: Size, limit: Level) -> Bool {
  claim result == fails_at(outcomes, at, limit)

  outcomes.any(outcome => outcome.lows[at].daily < limit)
}

// Each condition is compared with itself, since a cell's worst day could hide harm on another.
fn is_harmed_under_any(today: [Outcome], after: [Outcome], at: Size, limit: Level) -> Bool {
  require today.size == after.size
  claim result == is_harmed_at(today, after, at, limit)

  for day, outcome in today {
    (was, now) = (outcome.lows[at].daily, after[day].lows[at].daily)
    is_harm = if was < limit { was - now >= harmful_fall } else { now < limit }
    if is_harm { return true }
  }

  false
}

// Returns the metres of the cells that fail at some time in `failing`, and at no time in `passing`.
pub fn metres_changed(cells: [Cell], failing: [Outcome], passing: [Outcome], limit: Level) -> Size {
  claim result == range_list(0, cells.size).sum(at => {
    if fails_at(failing, at, limit) and not fails_at(passing, at, limit) {
      Int(cells[at].length)
    } else {
      0
    }
  })

  // A stream whose every cell still has a bad moment, on any day, has gained nothing.
  claim if (every at in 0..cells.size { fails_at(passing, at, limit) }) { result == 0 }

  var metres = 0
  for at, cell in cells {
    if fails_under_any(failing, at, limit) and not fails_under_any(passing, at, limit) {
      metres += cell.length
    }
  }

  metres
}

// Returns the metres of the cells that fail `today`, and are harmed `after`.
pub fn metres_worsened(cells: [Cell], today: [Outcome], after: [Outcome], limit: Level) -> Size {
  require today.size == after.size
  claim result == range_list(0, cells.size).sum(at => {
    if fails_at(today, at, limit) and is_harmed_at(today, after, at, limit) {
      Int(cells[at].length)
    } else {
      0
    }
  })

  // No gain elsewhere, or on another day, hides the harm to a cell.
  claim every at, cell in cells {
    if fails_at(today, at, limit) and is_harmed_at(today, after, at, limit) {
      result >= cell.length
    }
  }

  var metres = 0
  for at, cell in cells {
    if fails_under_any(today, at, limit) and is_harmed_under_any(today, after, at, limit) {
      metres += cell.length
    }
  }

  metres
}

// Whether `a` rescues more than `b`, or as much for less.
fn rescues_more(a: Score, b: Score) -> Bool {
  a.rescued() > b.rescued() or (a.rescued() == b.rescued() and a.cost < b.cost)
}

// The ratios are compared by cross-multiplying, which is exact, and puts a free project first. A
// ratio says nothing about a project that rescues nothing, where a higher cost would only hide
// harm.
fn is_better_value(a: Score, b: Score) -> Bool {
  if a.rescued() <= 0 or b.rescued() <= 0 { return rescues_more(a, b) }
  a_value = i128(a.rescued()) * i128(b.cost)
  b_value = i128(b.rescued()) * i128(a.cost)
  a_value > b_value or (a_value == b_value and rescues_more(a, b))
}

// `a` rescues more than `b`, or as much for no more money.
spec fn rescues_no_less(a: Score, b: Score) -> Bool {
  (a.gained - a.lost, -a.cost) >= (b.gained - b.lost, -b.cost)
}

// Returns the scores with the most rescued for the money first.
pub fn by_value(scores: [Score]) -> List<Score> {
  claim is_permutation(result, scores)
  claim every i in 0..result.size {
    every j in i + 1..result.size {
      if result[j].rescued() > 0 {
        result[i].rescued() > 0
          and result[i].rescued() * result[j].cost >= result[j].rescued() * result[i].cost
      }
    }
  }

  // Of two with the same value the larger rescue is first. Of two that rescue nothing the less
  // harmful is, and then the cheaper.
  claim every i, above in result {
    every below in result[i + 1..] {
      if above.rescued() <= 0 or above.rescued() * below.cost == below.rescued() * above.cost {
        rescues_no_less(above, below)
      }
    }
  }

  var ranked = copy scores
  ranked.sort_with(is_better_value)
  ranked
}

// Returns the scores with the most rescued first, and the cheaper first where they tie.
pub fn by_rescue(scores: [Score]) -> List<Score> {
  claim is_permutation(result, scores)
  claim every i, above in result {
    every below in result[i + 1..] { rescues_no_less(above, below) }
  }

  scores.sorted_by(score => (-score.rescued(), score.cost))
}

pub fn is_affordable(cost: Money, budget: Money?) -> Bool {
  if budget is some(most) { cost <= most } else { true }
}

// Whether `a` has more benefit than `b`, or as much for less.
fn helps_more(a: Score, b: Score) -> Bool {
  a.benefit() > b.benefit() or (a.benefit() == b.benefit() and a.cost < b.cost)
}

spec fn is_within(score: Score, budget: Money?) -> Bool {
  not (budget is some(most) and score.cost > most)
}

// The metres rescued less the metres made worse.
spec fn net_metres(score: Score) -> Int { score.gained - score.lost - score.worsened }

// Returns the affordable plan with the most benefit, or none if no such plan has any.
pub fn best_buy(scores: [Score], budget: Money?) -> Score? {
  claim (result is not none)
    == any score in scores { is_within(score, budget) and net_metres(score) > 0 }

  // We're never told to buy what we can't afford, or what harms as much stream as it helps.
  claim if result is some(best) {
    scores.has(best) and is_within(best, budget) and best.lost + best.worsened < best.gained
  }

  // No affordable plan does better, or as well for less.
  claim if result is some(best) {
    every other in scores {
      if is_within(other, budget) {
        net_metres(other) <= net_metres(best)
          and if net_metres(other) == net_metres(best) { best.cost <= other.cost }
      }
    }
  }

  var best: Score? = none
  for score in scores {
    if score.benefit() <= 0 or not is_affordable(score.cost, budget) { continue }
    if best is some(leader) and not helps_more(score, leader) { continue }
    best = score
  }

  best
}
