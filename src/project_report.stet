// Says which projects are the best value, and what to buy.
import unicode
import ./comparison { Comparison }
import ./ranking { Money, best_buy, by_rescue, by_value, is_affordable }
import ./scoring { Score }
import ./stream_report { level_text, metres_text }

// Pairs far outnumber projects, so only the best are listed.
const pairs_shown = 5

const alignments: List<unicode.Align> = [:right, :left, :right, :right, :right, :right]

fn value_text(score: Score) -> Text {
  if score.rescued() <= 0 { return "-" }
  if score.cost == 0 { return "free" }
  (F64(score.rescued()) * 1000.0 / F64(score.cost)).to_fixed(1).with_commas()
}

// Each kind of harm that the plan does, for its row and for the last line.
fn harms(score: Score) -> List<Text> {
  var parts = List<Text>()
  if score.lost > 0 {
    parts.push("makes {metres_text(score.lost)} fail that passes now")
  }

  if score.worsened > 0 {
    parts.push("makes {metres_text(score.worsened)} worse that fails now")
  }

  parts
}

fn remarks(score: Score, budget: Money?) -> Text {
  var parts = harms(score)
  if not is_affordable(score.cost, budget) { parts.insert(0, "over budget") }
  parts.join("; ")
}

fn score_table(scores: [Score], budget: Money?) -> Text {
  var rows: List<List<Text>> = [["", "Project", "Cost", "Rescued", "m per 1,000", "Lowest mg/L"]]
  for at, score in scores {
    var row: List<Text> = [
      "{at + 1}",
      score.name,
      score.cost.with_commas(),
      metres_text(score.rescued()),
      value_text(score),
      level_text(score.lowest),
    ]

    remark = remarks(score, budget)
    if not remark.is_empty() { row.push(remark) }
    rows.push(row)
  }

  unicode.format_table(rows, alignments)
}

// Says what the pick does under each condition, and what that condition alone would have picked.
fn condition_table(comparison: Comparison, budget: Money?) -> Text {
  plans = comparison.singles + comparison.pairs
  pick = best_buy(plans, budget)
  var rows: List<List<Text>> = [["Condition", "Pick rescues", "Own pick"]]
  for day, name in comparison.conditions {
    rescued = if pick is some(best) { metres_text(best.alone[day].rescued()) } else { "-" }
    own_pick = best_buy(plans.map(plan => plan.alone[day]), budget)
    rows.push([name, rescued, own_pick?.name else "none"])
  }

  unicode.format_table(rows, [:left, :right])
}

fn verdict(comparison: Comparison, budget: Money?) -> Text {
  // The pick is made from every plan, listed or not.
  claim best_buy called
  claim before best_buy(plans, most) {
    identical(plans, comparison.singles + comparison.pairs) and most == budget
  }

  within_budget = if budget is some(most) {
    " within the budget of {most.with_commas()}"
  } else {
    ""
  }

  plans = comparison.singles + comparison.pairs
  best = best_buy(plans, budget) else {
    if plans.any(plan => plan.rescued() > 0 and is_affordable(plan.cost, budget)) {
      return "No project or pair{within_budget} rescues more stream than it makes worse.\n"
    }

    return "No project or pair{within_budget} leaves less of the stream failing.\n"
  }

  harm = harms(best).join(" and ")
  caveat = if harm.is_empty() { "" } else { ", but {harm}" }
  "Helps most{within_budget}: {best.name}, "
    + "which rescues {metres_text(best.rescued())} for {best.cost.with_commas()}{caveat}.\n"
}

pub fn project_report(comparison: Comparison, budget: Money?) -> Text {
  // Every project is ranked, and the verdict is on the whole comparison.
  claim any by_value(ranked) returned _ { identical(ranked, comparison.singles) }
  claim verdict called
  claim before verdict(judged, most) { identical(judged, comparison) and most == budget }

  var report = "Projects, by stream rescued for the money (judged by the daily low)\n"
  report += score_table(by_value(comparison.singles), budget)
  if not comparison.pairs.is_empty() {
    shown = min(pairs_shown, comparison.pairs.size)
    report += "\nPairs, by stream rescued (best {shown} of {comparison.pairs.size} tried)\n"
    report += score_table(by_rescue(comparison.pairs)[..shown], budget)
  }

  if comparison.conditions.size > 1 {
    report += "\nEach condition alone\n{condition_table(comparison, budget)}"
  }

  report += "\n"
  for found in comparison.overrides {
    report += "{found.project} overrides {found.condition} on {found.label}.\n"
  }

  for clash in comparison.clashes { report += "{clash.name} wasn't tried, as {clash.reason}.\n" }
  report + verdict(comparison, budget)
}
