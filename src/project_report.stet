// Says which projects are the best value, and what to buy.
import unicode
import ./comparison { Comparison }
import ./figures { level_text, metres_text }
import ./money { Money, is_affordable }
import ./ranking { by_rescue, by_value, find_best_buy }
import ./scoring { Score, Scorecard }

// Pairs far outnumber projects, so only the best are listed.
const pairs_shown = 5

const alignments: List<unicode.Align> = [:right, :left, :right, :right, :right, :right]

fn value_text(score: Score) -> Text {
  if score.rescued() <= 0 { return "-" }
  if score.cost == 0 { return "free" }
  (F64(score.rescued()) * 1000.0 / F64(score.cost)).to_fixed(1).with_commas()
}

// Each kind of harm that the plan does, for its row and for the last line.
fn harms(score: Score) -> List<Text> {
  var parts = List<Text>()
  if score.lost > 0 {
    parts.push("makes {metres_text(score.lost)} fail that passes now")
  }

  if score.worsened > 0 {
    parts.push("makes {metres_text(score.worsened)} worse that fails now")
  }

  parts
}

fn remarks(score: Score, budget: Money?) -> Text {
  var parts = harms(score)
  if not is_affordable(score.cost, budget) { parts.insert(0, "over budget") }
  parts.join("; ")
}

fn score_table(scores: [Score], budget: Money?) -> Text {
  var rows: List<List<Text>> = [["", "Project", "Cost", "Rescued", "m per 1,000", "Lowest mg/L"]]
  for at, score in scores {
    var row: List<Text> = [
      "{at + 1}",
      score.name,
      score.cost.with_commas(),
      metres_text(score.rescued()),
      value_text(score),
      level_text(score.lowest),
    ]

    remark = remarks(score, budget)
    if not remark.is_empty() { row.push(remark) }
    rows.push(row)
  }

  unicode.format_table(rows, alignments)
}

// Says what the pick does under each condition, and what that condition alone would have picked.
fn condition_table(conditions: [Text], plans: [Scorecard], pick: Size?, budget: Money?) -> Text {
  var rows: List<List<Text>> = [["Condition", "Pick rescues", "Own pick"]]
  for condition, name in conditions {
    scores = plans.map(plan => plan.alone[condition])
    rescued = if pick is some(at) { metres_text(scores[at].rescued()) } else { "-" }
    own_pick = if find_best_buy(scores, budget) is some(at) { scores[at].name } else { "none" }
    rows.push([name, rescued, own_pick])
  }

  unicode.format_table(rows, [:left, :right])
}

// The last line of the report. `pick` is a position in `plans`.
fn verdict(plans: [Score], pick: Size?, budget: Money?) -> Text {
  within_budget = if budget is some(most) {
    " within the budget of {most.with_commas()}"
  } else {
    ""
  }

  at = pick else {
    if plans.any(plan => plan.rescued() > 0 and is_affordable(plan.cost, budget)) {
      return "No project or pair{within_budget} rescues more stream than it makes worse.\n"
    }

    return "No project or pair{within_budget} leaves less of the stream failing.\n"
  }

  best = plans[at]
  harm = harms(best).join(" and ")
  caveat = if harm.is_empty() { "" } else { ", but {harm}" }
  "Helps most{within_budget}: {best.name}, "
    + "which rescues {metres_text(best.rescued())} for {best.cost.with_commas()}{caveat}.\n"
}

fn overall_scores(plans: [Scorecard]) -> List<Score> {
  claim result.size == plans.size and every at, score in result { score == plans[at].overall }

  plans.map(plan => plan.overall)
}

pub fn project_report(comparison: Comparison, budget: Money?) -> Text {
  // Every project is ranked.
  claim any by_value(ranked) returned _ { identical(ranked, overall_scores(comparison.singles)) }

  // The verdict gives the pick, which is made from every plan, listed or not.
  claim verdict called
  claim before verdict(judged, named, most) {
    identical(judged, overall_scores(comparison.singles + comparison.pairs))
      and named == find_best_buy(judged, budget)
      and most == budget
  }

  plans = comparison.singles + comparison.pairs
  scores = overall_scores(plans)
  pick = find_best_buy(scores, budget)

  var report = "Projects, by stream rescued for the money (judged by the daily low)\n"
  report += score_table(by_value(overall_scores(comparison.singles)), budget)
  if not comparison.pairs.is_empty() {
    shown = min(pairs_shown, comparison.pairs.size)
    report += "\nPairs, by stream rescued (best {shown} of {comparison.pairs.size} tried)\n"
    report += score_table(by_rescue(overall_scores(comparison.pairs))[..shown], budget)
  }

  if comparison.conditions.size > 1 {
    report += "\nEach condition alone\n"
    report += condition_table(comparison.conditions, plans, pick, budget)
  }

  report += "\n"
  for found in comparison.overrides {
    report += "{found.project} overrides {found.condition} on {found.label}.\n"
  }

  for clash in comparison.clashes { report += "{clash.name} wasn't tried, as {clash.reason}.\n" }
  report + verdict(scores, pick, budget)
}
