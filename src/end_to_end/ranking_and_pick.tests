// How projects and pairs are ranked, and which is picked. harm.tests has the plans that do harm.
import server/scenarios { CommandResult }
import ../hours { Hour }
import ../main { report_on, with_tool }
import ../samples { ditch_file, drained_file }
import ./helpers/command { all_day, run_on }
import ./helpers/files { arm, clean_inflow, day_and_study, inert_reach }
import ./helpers/hand_model {
  Milligrams, Price, Tally, expect_sound_advice, plans_among, rescue_and_harm,
}

// The drain takes the ditch's last 2,000 m to 4.5 mg/L. Each project lifts that to the level in its
// name, but Swap also takes the first 4,000 m from 9 mg/L down to 6.
fn report_at_limit(limit: Str) -> Text {
  run_on(
    drained_file + """
      oxygen_limit_mg_l = {limit}
      budget = 30
      [project To 6]
      cost = 20
      Drain: oxygen_mg_l = 3
      [project To 8]
      cost = 30
      Drain: oxygen_mg_l = 7
      [project Swap to 7]
      cost = 25
      Spring: oxygen_mg_l = 6
      Drain: oxygen_mg_l = 8
      """
  ).stdout
}

// Four inflows feed a ditch in which only mixing changes the oxygen. Each doubles the flow, so the
// level below it is the plain mean of its own and the level above.
const inflow_names: List<Text> = ["Spring", "Drain1", "Drain2", "Drain3"]
const metres_below = [1000, 2000, 2500, 500]
const oxygen_today = [9, 3, 2, 3]

type Source = Int where 0 <= it < 4
data Offer { source: Source, oxygen: Milligrams, cost: Price }

fn offers_file(offers: [Offer], limit: Milligrams, budget: Price?) -> Text {
  var text = ditch_file + "bed_demand_g_m2_day = 0\ndecay_per_day = 0\nreaeration_per_day = 0\n"
  for at in 1..4 {
    text += "[inflow Drain{at}]\nreach = Ditch\nat_m = {metres_below[..at].sum()}\n"
      + "flow_l_s = {50 << at}\ntemperature_c = 18\noxygen_mg_l = {oxygen_today[at]}\n"
      + "waste_mg_l = 0\n"
  }

  text += "[study]\ncell_m = 500\nstep_s = 600\noxygen_limit_mg_l = {limit}\n"
  if budget is some(most) { text += "budget = {most}\n" }
  for at, offer in offers {
    text += "[project P{at}]\ncost = {offer.cost}\n"
      + "{inflow_names[offer.source]}: oxygen_mg_l = {offer.oxygen}\n"
  }

  text
}

// The level below each inflow, in µg/L.
fn ditch_levels(plan: [Offer]) -> List<Int> {
  var levels = List<Int>()
  for at, today in oxygen_today {
    entering = 1000 * (plan.first_where(offer => offer.source == at)?.oxygen else today)
    levels.push(if at == 0 { entering } else { (levels[at - 1] + entering) / 2 })
  }

  levels
}

fn expect_best_plan(offers: [Offer], limit: Milligrams, budget: Price?) {
  var plans = List<Tally>()
  for projects in plans_among(offers.size) {
    plan = projects.map(at => offers[at])
    if plan is [a, b] and a.source == b.source and a.oxygen != b.oxygen { continue }
    effect = rescue_and_harm(metres_below, ditch_levels([]), ditch_levels(plan), 1000 * limit)
    plans.push(Tally { projects, cost: plan.sum(offer => offer.cost), effect })
  }

  expect_sound_advice(report_on(offers_file(offers, limit, budget), []), plans, budget)
}

test "the ranking follows the hours" with scenarios {
  with_tool(() => {
    weedy = ditch_file + "weeds_percent = 100\n"
    hours = run_on(weedy).stdout
    result =
      run_on(weedy + "[study]\nbudget = 300\n[project Cut]\ncost = 200\nDitch: weeds_percent = 0")
    expect result == CommandResult {
      stdout: hours + """

        Projects, by stream rescued for the money (judged by the daily low)
           Project  Cost  Rescued  m per 1,000  Lowest mg/L
        1  Cut       200  1,000 m      5,000.0         7.81

        Helps most within the budget of 300: Cut, which rescues 1,000 m for 200.

        """,
    }
  })
}

test "the file's limit decides what fails, and what's rescued or lost" with scenarios {
  with_tool(() => {
    expect report_at_limit("6.5").ends_with("""

      Projects, by stream rescued for the money (judged by the daily low)
         Project    Cost   Rescued  m per 1,000  Lowest mg/L
      1  To 8         30   2,000 m     66,666.7         8.00
      2  To 6         20       0 m            -         6.00
      3  Swap to 7    25  -2,000 m            -         6.00  makes 4,000 m fail that passes now

      Helps most within the budget of 30: To 8, which rescues 2,000 m for 30.

      """)
    expect report_at_limit("6").ends_with(": To 6, which rescues 2,000 m for 20.\n")

    lenient = report_at_limit("4.5")
    expect lenient.starts_with("None of the 6,000 m falls below 4.5 mg/L.\n")
    expect lenient.ends_with("leaves less of the stream failing.\n")

    strict = report_at_limit("9.001")
    expect strict.starts_with("6,000 m of 6,000 m falls below 9.001 mg/L at some time of day.\n")
    expect strict.contains("\nDitch  6,000 m  6,000 m         4.50  00:00")
    expect strict.count("6,000 m         4.50  Ditch 0-6,000 m\n") == 24
  })
}

test "the pick is the best of every project and pair" (
  offers: [Offer; 6],
  limit: Milligrams,
  budget: Price?,
) {
  expect_best_plan(offers, limit, budget)
}

// The rest change nothing, and neither of the two rescues all 3,000 m alone.
test "the best pair is picked wherever its projects are in the file" {
  first = each(0..7)
  var offers = List.filled(7, Offer { source: 0, oxygen: 9, cost: 1 })
  offers[first] = Offer { source: 2, oxygen: 4, cost: 4 }
  for second in first + 1..7 {
    var both = copy offers
    both[second] = Offer { source: 3, oxygen: 5, cost: 5 }
    expect report_on(offers_file(both, 5, 9), [])
      .ends_with(": P{first} + P{second}, which rescues 3,000 m for 9.\n")
  }
}

test "free comes first and harm last, and only the best five pairs are listed" with scenarios {
  with_tool(() => {
    stream = day_and_study(5000).replace("step_s = 600", "step_s = 300")
      + inert_reach("Main", 100)
      + clean_inflow("River", "Main", 400, "9")
      + arm("Ash", 100, "4")
      + arm("Birch", 200, "4")
      + arm("Cedar", 400, "4")
      + arm("Elm", 900, "4")
      + arm("Fir", 300, "8")
    projects = """
      [project Spoil]
      cost = 100
      Fir spring: oxygen_mg_l = 3
      [project Idle]
      cost = 200
      River: oxygen_mg_l = 9.5
      [project Small]
      cost = 1000
      Birch spring: oxygen_mg_l = 6
      [project Large]
      cost = 2000
      Cedar spring: oxygen_mg_l = 6
      [project Dear]
      cost = 6000
      Elm spring: oxygen_mg_l = 6
      [project Volunteers]
      cost = 0
      Ash spring: oxygen_mg_l = 6
      """
    stretches: List<Text> = [
      "100 m         4.00  Ash 0-100 m",
      "200 m         4.00  Birch 0-200 m",
      "400 m         4.00  Cedar 0-400 m",
      "900 m         4.00  Elm 0-900 m",
    ]

    expect run_on(stream + projects) == CommandResult {
      stdout: """
        1,600 m of 2,000 m falls below 5 mg/L at some time of day.

        Reach  Length  Failing  Lowest mg/L   Hour  Warmest °C
        Ash     100 m    100 m         4.00  00:00        18.7
        Birch   200 m    200 m         4.00  00:00        19.0
        Cedar   400 m    400 m         4.00  00:00        19.2
        Elm     900 m    900 m         4.00  00:00        19.4
        Fir     300 m      0 m         8.00  00:00        19.1
        Main    100 m      0 m         8.53  00:00        18.1

        {all_day(stretches)}
        Projects, by stream rescued for the money (judged by the daily low)
           Project      Cost  Rescued  m per 1,000  Lowest mg/L
        1  Volunteers      0    100 m         free         4.00
        2  Large       2,000    400 m        200.0         4.00
        3  Small       1,000    200 m        200.0         4.00
        4  Dear        6,000    900 m        150.0         4.00  over budget
        5  Idle          200      0 m            -         4.00
        6  Spoil         100   -300 m            -         3.00  makes 300 m fail that passes now

        Pairs, by stream rescued (best 5 of 10 tried)
           Project              Cost  Rescued  m per 1,000  Lowest mg/L
        1  Small + Large       3,000    600 m        200.0         4.00
        2  Large + Volunteers  2,000    500 m        250.0         4.00
        3  Idle + Large        2,200    400 m        181.8         4.00
        4  Small + Volunteers  1,000    300 m        300.0         4.00
        5  Idle + Small        1,200    200 m        166.7         4.00

        Helps most within the budget of 5,000: Small + Large, which rescues 600 m for 3,000.

        """,
    }
  })
}
