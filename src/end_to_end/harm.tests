// The harm that a plan does under one condition: how it's shown, and how it's weighed.
import server/scenarios
import ../main { report_on, with_tool }
import ./helpers/command { expect_ranking }
import ./helpers/files { arm, clean_inflow, day_and_study, inert_reach, river }
import ./helpers/hand_model { Price, Tally, expect_sound_advice, plans_among, rescue_and_harm }

// Big rescues 1,000 m and makes West worse. Small rescues 700 m and does no harm.
fn expect_big_or_small(west_metres: Int, last_line: Str) {
  arms = arm("East", 1000, "4") + arm("West", west_metres, "4.5") + arm("North", 700, "4")
  projects = """
    [project Big]
    cost = 5000
    East spring: oxygen_mg_l = 6
    West spring: oxygen_mg_l = 3
    [project Small]
    cost = 4000
    North spring: oxygen_mg_l = 6
    """
  ranking = """
       Project   Cost  Rescued  m per 1,000  Lowest mg/L
    1  Big      5,000  1,000 m        200.0         3.00  makes {west_metres} m worse that fails now
    2  Small    4,000    700 m        175.0         4.00

    Helps most within the budget of 5,000: {last_line}
    """
  expect_ranking(river(5000) + arms, projects, ranking)
}

// These lie on each side of the limit of 5 mg/L, and of a fall of 0.5.
table Spring  | level: Int | oxygen: Str {
  dead        | 300        | "0.3"
  poor        | 4000       | "4"
  less_poor   | 4001       | "4.001"
  half_short  | 4500       | "4.5"
  just_short  | 4999       | "4.999"
  just_enough | 5000       | "5"
  good        | 6000       | "6"
}

type Fifties = Int where 1 <= it <= 6
data Arm { fifties: Fifties, spring: Spring }

// A project that may help some arms at the expense of others.
data Trade { springs: [Spring?; 4], cost: Price }

fn Trade.clashes_with(self, other: Trade) -> Bool {
  for at, spring in @springs {
    if spring is some(mine) and other.springs[at] is some(theirs) and mine != theirs { return true }
  }

  false
}

fn trades_file(arms: [Arm], trades: [Trade], budget: Price?) -> Text {
  var text = river(budget)
  for at, drawn in arms {
    text += arm("Arm{at}", 50 * drawn.fifties, drawn.spring.oxygen)
  }

  for number, trade in trades {
    // The river's line changes nothing, but a project has to have one.
    text += "[project P{number}]\ncost = {trade.cost}\nRiver: oxygen_mg_l = 9\n"
    for at, spring in trade.springs {
      if spring is some(new) { text += "Arm{at} spring: oxygen_mg_l = {new.oxygen}\n" }
    }
  }

  text
}

test "a project that lifts 100 m and ruins 4,900 m is marked, and isn't picked" with scenarios {
  with_tool(() => {
    stream = day_and_study(none)
      + inert_reach("Brook", 100, into: "Main")
      + inert_reach("Main", 4900)
      + clean_inflow("Spring", "Brook", 10, "4.9")
      + clean_inflow("Outfall", "Main", 190, "4.9")
    projects = "[project Swap]\ncost = 1000\nSpring: oxygen_mg_l = 6\nOutfall: oxygen_mg_l = 0"
    ranking = """
         Project   Cost  Rescued  m per 1,000  Lowest mg/L
      1  Swap     1,000    100 m        100.0         0.30  makes 4,900 m worse that fails now

      No project or pair rescues more stream than it makes worse.
      """
    expect_ranking(stream, projects, ranking)
  })
}

test "a fall of 0.5 mg/L is marked, but not a smaller one or one in healthy water" with scenarios {
  with_tool(() => {
    stream = river(1000) + arm("East", 500, "4") + arm("West", 200, "4.5") + arm("North", 300, "8")
    projects = """
      [project Half]
      cost = 900
      East spring: oxygen_mg_l = 6
      West spring: oxygen_mg_l = 4
      [project Just under]
      cost = 1000
      East spring: oxygen_mg_l = 6
      West spring: oxygen_mg_l = 4.001
      North spring: oxygen_mg_l = 5
      """
    ranking = """
         Project      Cost  Rescued  m per 1,000  Lowest mg/L
      1  Half          900    500 m        555.6         4.00  makes 200 m worse that fails now
      2  Just under  1,000    500 m        500.0         4.00

      Helps most within the budget of 1,000: Just under, which rescues 500 m for 1,000.
      """
    expect_ranking(stream, projects, ranking)
  })
}

test "a pick that does harm says so, and a tie goes to the cheaper plan" with scenarios {
  with_tool(() => {
    expect_big_or_small(
      200,
      "Big, which rescues 1,000 m for 5,000, but makes 200 m worse that fails now.",
    )
    expect_big_or_small(300, "Small, which rescues 700 m for 4,000.")
  })
}

test "harm that equals the rescue isn't picked, and is the last remark" with scenarios {
  with_tool(() => {
    stream = river(2000) + arm("East", 400, "4") + arm("West", 400, "4.5") + arm("North", 100, "8")
    projects = """
      [project Even]
      cost = 2000
      East spring: oxygen_mg_l = 6
      West spring: oxygen_mg_l = 3
      [project Dear]
      cost = 9000
      East spring: oxygen_mg_l = 6
      West spring: oxygen_mg_l = 2
      North spring: oxygen_mg_l = 4
      """
    remarks = "over budget; makes 100 m fail that passes now; makes 400 m worse that fails now"
    ranking = """
         Project   Cost  Rescued  m per 1,000  Lowest mg/L
      1  Even     2,000    400 m        200.0         3.00  makes 400 m worse that fails now
      2  Dear     9,000    300 m         33.3         2.00  {remarks}

      No project or pair within the budget of 2,000 rescues more stream than it makes worse.
      """
    expect_ranking(stream, projects, ranking)
  })
}

test "a pick that ruins healthy stream says so in the last line" with scenarios {
  with_tool(() => {
    stream = river(none) + arm("East", 1100, "4.9") + arm("West", 1000, "9")
    projects = """
      [project Swap]
      cost = 1000
      East spring: oxygen_mg_l = 5
      West spring: oxygen_mg_l = 0
      """
    ranking = """
         Project   Cost  Rescued  m per 1,000  Lowest mg/L
      1  Swap     1,000    100 m        100.0         0.00  makes 1,000 m fail that passes now

      Helps most: Swap, which rescues 100 m for 1,000, but makes 1,000 m fail that passes now.
      """
    expect_ranking(stream, projects, ranking)
  })
}

test "a pick that does both kinds of harm gives both in the last line" with scenarios {
  with_tool(() => {
    arms = arm("East", 1000, "4")
      + arm("West", 300, "9")
      + arm("North", 200, "4")
      + arm("South", 600, "4")
    projects = """
      [project Divert]
      cost = 3000
      East spring: oxygen_mg_l = 6
      West spring: oxygen_mg_l = 4
      [project Dredge]
      cost = 2000
      South spring: oxygen_mg_l = 6
      North spring: oxygen_mg_l = 3
      """
    (lost, worse) = ("makes 300 m fail that passes now", "makes 200 m worse that fails now")
    pick = "Divert + Dredge, which rescues 1,300 m for 5,000"
    ranking = """
         Project   Cost  Rescued  m per 1,000  Lowest mg/L
      1  Dredge   2,000    600 m        300.0         3.00  {worse}
      2  Divert   3,000    700 m        233.3         4.00  {lost}

      Pairs, by stream rescued (best 1 of 1 tried)
         Project           Cost  Rescued  m per 1,000  Lowest mg/L
      1  Divert + Dredge  5,000  1,300 m        260.0         3.00  {lost}; {worse}

      Helps most within the budget of 5,000: {pick}, but {lost} and {worse}.
      """
    expect_ranking(river(5000) + arms, projects, ranking)
  })
}

test "a pair can make water worse that neither project does alone" with scenarios {
  with_tool(() => {
    stream = river(none)
      + arm("East", 300, "4")
      + arm("North", 200, "4")
      + inert_reach("West", 600, into: "Main")
      + clean_inflow("Left", "West", 10, "4.5")
      + clean_inflow("Right", "West", 10, "4.5")
    projects = """
      [project A]
      cost = 1000
      East spring: oxygen_mg_l = 6
      Left: oxygen_mg_l = 3.9
      [project B]
      cost = 1000
      North spring: oxygen_mg_l = 6
      Right: oxygen_mg_l = 3.9
      """
    ranking = """
         Project   Cost  Rescued  m per 1,000  Lowest mg/L
      1  A        1,000    300 m        300.0         4.00
      2  B        1,000    200 m        200.0         4.00

      Pairs, by stream rescued (best 1 of 1 tried)
         Project   Cost  Rescued  m per 1,000  Lowest mg/L
      1  A + B    2,000    500 m        250.0         3.90  makes 600 m worse that fails now

      Helps most: A, which rescues 300 m for 1,000.
      """
    expect_ranking(stream, projects, ranking)
  })
}

test "harm of both kinds is always shown, and weighed against the rescue" (
  arms: [Arm; 4],
  trades: [Trade; 4],
  budget: Price?,
) {
  lengths = arms.map(drawn => 50 * drawn.fifties)
  today = arms.map(drawn => drawn.spring.level)
  var plans = List<Tally>()
  for projects in plans_among(trades.size) {
    plan = projects.map(at => trades[at])
    if plan is [a, b] and a.clashes_with(b) { continue }
    after = List.filled_by(arms.size, at => {
      plan.filter_map(trade => trade.springs[at]).first()?.level else today[at]
    })

    effect = rescue_and_harm(lengths, today, after, 5000)
    plans.push(Tally { projects, cost: plan.sum(trade => trade.cost), effect })
  }

  expect_sound_advice(report_on(trades_file(arms, trades, budget), []), plans, budget)
}
