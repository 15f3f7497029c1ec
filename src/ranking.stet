// Puts scored plans in order, and picks the one to buy.
import ./money { Money, is_affordable }
import ./scoring { Score }

// Whether `a` rescues more than `b`, or as much for less.
fn rescues_more(a: Score, b: Score) -> Bool {
  a.rescued() > b.rescued() or (a.rescued() == b.rescued() and a.cost < b.cost)
}

// The ratios are compared by cross-multiplying, which is exact, and puts a free project first. A
// ratio says nothing about a project that rescues nothing, where a higher cost would only hide
// harm.
fn is_better_value(a: Score, b: Score) -> Bool {
  if a.rescued() <= 0 or b.rescued() <= 0 { return rescues_more(a, b) }
  a_value = i128(a.rescued()) * i128(b.cost)
  b_value = i128(b.rescued()) * i128(a.cost)
  a_value > b_value or (a_value == b_value and rescues_more(a, b))
}

// `a` rescues more than `b`, or as much for no more money.
spec fn rescues_no_less(a: Score, b: Score) -> Bool {
  (a.gained - a.lost, -a.cost) >= (b.gained - b.lost, -b.cost)
}

// Returns the scores with the most rescued for the money first.
pub fn by_value(scores: [Score]) -> List<Score> {
  claim is_permutation(result, scores)
  claim every i in 0..result.size {
    every j in i + 1..result.size {
      if result[j].rescued() > 0 {
        result[i].rescued() > 0
          and result[i].rescued() * result[j].cost >= result[j].rescued() * result[i].cost
      }
    }
  }

  // Of two with the same value the larger rescue is first. Of two that rescue nothing the less
  // harmful is, and then the cheaper.
  claim every i, above in result {
    every below in result[i + 1..] {
      if above.rescued() <= 0 or above.rescued() * below.cost == below.rescued() * above.cost {
        rescues_no_less(above, below)
      }
    }
  }

  var ranked = copy scores
  ranked.sort_with(is_better_value)
  ranked
}

// Returns the scores with the most rescued first, and the cheaper first where they tie.
pub fn by_rescue(scores: [Score]) -> List<Score> {
  claim is_permutation(result, scores)
  claim every i, above in result {
    every below in result[i + 1..] { rescues_no_less(above, below) }
  }

  scores.sorted_by(score => (-score.rescued(), score.cost))
}

// Whether `a` has more benefit than `b`, or as much for less.
fn helps_more(a: Score, b: Score) -> Bool {
  a.benefit() > b.benefit() or (a.benefit() == b.benefit() and a.cost < b.cost)
}

spec fn is_within(score: Score, budget: Money?) -> Bool {
  not (budget is some(most) and score.cost > most)
}

// The metres rescued less the metres made worse.
spec fn net_metres(score: Score) -> Int { score.gained - score.lost - score.worsened }

// Returns the position of the affordable plan with the most benefit, if one has any.
pub fn find_best_buy(scores: [Score], budget: Money?) -> Size? {
  claim (result is not none)
    == any score in scores { is_within(score, budget) and net_metres(score) > 0 }

  // We're never told to buy what we can't afford, or what harms as much stream as it helps.
  claim if result is some(at) {
    scores.get(at) is some(best)
      and is_within(best, budget)
      and best.lost + best.worsened < best.gained
  }

  // No affordable plan does better, or as well for less.
  claim if result is some(at) and scores.get(at) is some(best) {
    every other in scores {
      if is_within(other, budget) {
        net_metres(other) <= net_metres(best)
          and if net_metres(other) == net_metres(best) { best.cost <= other.cost }
      }
    }
  }

  var best: Size? = none
  for at, score in scores {
    if score.benefit() <= 0 or not is_affordable(score.cost, budget) { continue }
    if best is some(leader) and not helps_more(score, scores[leader]) { continue }
    best = at
  }

  best
}
