// A stream and its plans, judged under several conditions at once.
import server/scenarios { CommandResult, run_command }
import ../hours { Hour }
import ../main { report_on, with_tool }
import ./helpers/command { all_day, has_row, refused, run_on }
import ./helpers/files {
  arm, brook, clean_inflow, day_and_study, drained_brook, drought, inert_reach, river, three_arms,
}
import ./helpers/hand_model {
  Effect, Milligrams, Price, Tally, expect_sound_advice, pick_among, plans_among, rescue_and_harm,
}
import ./helpers/twins { Remedy, Tweak, oxygen_set, twin_metres, twins_file }

// Each arm's level under Base and then under each other condition.
fn twin_levels(base: [Milligrams], days: [[Tweak; 2]], plan: [Remedy]) -> List<List<Int>> {
  List.filled_by(days.size + 1, condition => {
    var oxygen = copy base
    if condition > 0 {
      for tweak in days[condition - 1] { oxygen[tweak.inflow] = tweak.oxygen }
    }

    for remedy in plan {
      for tweak in remedy.tweaks { oxygen[tweak.inflow] = tweak.oxygen }
    }

    List.filled_by(3, at => 500 * (oxygen[2 * at] + oxygen[2 * at + 1]))
  })
}

fn twin_metres_failing(levels: [List<Int>]) -> Int {
  var failing = 0
  for at, metres in twin_metres {
    if levels.any(day => day[at] < 5000) { failing += metres }
  }

  failing
}

fn twin_metres_lost(today: [List<Int>], after: [List<Int>]) -> Int {
  var lost = 0
  for at, metres in twin_metres {
    if today.all(day => day[at] >= 5000) and after.any(day => day[at] < 5000) { lost += metres }
  }

  lost
}

// Harm is what any one condition alone would count as lost or as made worse.
fn twin_metres_worse(today: [List<Int>], after: [List<Int>]) -> Int {
  var worse = 0
  for at, metres in twin_metres {
    alone = List.filled_by(today.size, condition => {
      rescue_and_harm([metres], [today[condition][at]], [after[condition][at]], 5000)
    })

    if today.any(day => day[at] < 5000) and alone.any(effect => effect.lost + effect.worse > 0) {
      worse += metres
    }
  }

  worse
}

fn twin_effect(today: [List<Int>], after: [List<Int>]) -> Effect {
  Effect {
    rescued: twin_metres_failing(today) - twin_metres_failing(after),
    lost: twin_metres_lost(today, after),
    worse: twin_metres_worse(today, after),
  }
}

test "a condition that leaves an impossible day is refused at its line" with scenarios {
  with_tool(() => {
    expect run_on(brook + "[condition Warm nights]\nair_low_c = 29")
      == refused("line 21: air_high_c must be a number from 29 to 50")
  })
}

test "cells that fail under different conditions are one stretch" with scenarios {
  with_tool(() => {
    text = day_and_study(none)
      + inert_reach("Upper", 300, into: "Lower")
      + inert_reach("Lower", 500)
      + clean_inflow("Spring", "Upper", 60, "7")
      + clean_inflow("Outfall", "Lower", 40, "7")
      + "[condition Stale spring]\nSpring: oxygen_mg_l = 4.5\n"
      + "[condition Spill]\nOutfall: oxygen_mg_l = 1\n"
    expect run_on(text) == CommandResult {
      stdout: """
        800 m of 800 m falls below 5 mg/L at some time of day.

        Reach  Length  Failing  Lowest mg/L   Hour  Warmest °C
        Upper   300 m    300 m         4.50  00:00        18.5
        Lower   500 m    500 m         4.60  00:00        18.7

        Condition     Failing  Lowest mg/L
        Base              0 m         7.00
        Stale spring    300 m         4.50
        Spill           500 m         4.60

        {all_day(["800 m         4.50  Upper 0-300 m + Lower 0-500 m"])}
        """,
    }
  })
}

test "a stream that's healthy under every condition still lists them" with scenarios {
  with_tool(() => {
    expect run_on(brook + "[condition Stale]\nSpring: oxygen_mg_l = 5").stdout.ends_with("""

      Condition  Failing  Lowest mg/L
      Base           0 m         8.00
      Stale          0 m         5.00

      """)
  })
}

test "harm on a good day counts, though the cell's worst day is no worse" with scenarios {
  with_tool(() => {
    text = river(1000, metres: 1000, oxygen: "8")
      + arm("East", 600, "5.1", flow: 20)
      + arm("West", 400, "4", flow: 20)
    swap = """
      [project Swap]
      cost = 1000
      West spring: oxygen_mg_l = 6
      East spring: oxygen_mg_l = 4.9
      [condition Drought]
      East spring: oxygen_mg_l = 4.9
      """
    stretches: List<Text> = ["600 m         4.90  East 0-600 m", "400 m         4.00  West 0-400 m"]
    expect run_on(text + swap) == CommandResult {
      stdout: """
        1,000 m of 2,000 m falls below 5 mg/L at some time of day.

        Reach   Length  Failing  Lowest mg/L   Hour  Warmest °C
        East     600 m    600 m         4.90  00:00        19.2
        West     400 m    400 m         4.00  00:00        19.1
        Main   1,000 m      0 m         7.40  00:00        18.5

        Condition  Failing  Lowest mg/L
        Base         400 m         4.00
        Drought    1,000 m         4.00

        {all_day(stretches)}
        Projects, by stream rescued for the money (judged by the daily low)
           Project   Cost  Rescued  m per 1,000  Lowest mg/L
        1  Swap     1,000    400 m        400.0         4.90  makes 600 m worse that fails now

        Each condition alone
        Condition  Pick rescues  Own pick
        Base                  -  none
        Drought               -  Swap

        No project or pair within the budget of 1,000 rescues more stream than it makes worse.

        """,
    }
  })
}

test "a pair that dries a reach in a drought is no condition's own pick" with scenarios {
  with_tool(() => {
    expect run_on(drained_brook(20) + drought) == CommandResult {
      stdout: """
        400 m of 400 m falls below 5 mg/L at some time of day.

        Reach  Length  Failing  Lowest mg/L   Hour  Warmest °C
        Brook   400 m    400 m         1.00  00:00        19.1

        Condition  Failing  Lowest mg/L
        Base         400 m         4.50
        Drought      400 m         1.00

        {all_day(["400 m         1.00  Brook 0-400 m"])}
        Projects, by stream rescued for the money (judged by the daily low)
           Project   Cost  Rescued  m per 1,000  Lowest mg/L
        1  Close A  1,000      0 m            -         1.00
        2  Close B  2,000      0 m            -         1.00

        Each condition alone
        Condition  Pick rescues  Own pick
        Base                  -  Close A
        Drought               -  none

        Close A + Close B wasn't tried, as together they leave Brook dry under Drought.
        No project or pair leaves less of the stream failing.

        """,
    }
  })
}

test "the pick for all conditions needn't be Base's, and overriding one is noted" with scenarios {
  with_tool(() => {
    stretches: List<Text> = [
      "600 m         2.66  East 0-600 m",
      "400 m         4.00  West 0-400 m",
      "200 m         3.00  North 0-200 m",
    ]

    expect run_on(three_arms) == CommandResult {
      stdout: """
        1,200 m of 2,200 m falls below 5 mg/L at some time of day.

        Reach   Length  Failing  Lowest mg/L   Hour  Warmest °C
        East     600 m    600 m         2.66  00:00        19.2
        West     400 m    400 m         4.00  00:00        19.1
        North    200 m    200 m         3.00  00:00        18.8
        Main   1,000 m      0 m         7.03  00:00        18.5

        Condition  Failing  Lowest mg/L
        Base       1,000 m         4.00
        Storm      1,000 m         2.66
        Drought      800 m         3.00

        {all_day(stretches)}
        Projects, by stream rescued for the money (judged by the daily low)
           Project        Cost  Rescued  m per 1,000  Lowest mg/L
        1  Aerate west   2,500    400 m        160.0         2.66
        2  Aerate north  2,000    200 m        100.0         2.66
        3  Aerate east   2,000      0 m            -         3.00

        Each condition alone
        Condition  Pick rescues  Own pick
        Base              400 m  Aerate east
        Storm             400 m  Aerate west
        Drought             0 m  Aerate east

        Aerate west overrides Drought on West spring: oxygen_mg_l.
        Aerate north overrides Drought on North spring: oxygen_mg_l.
        Helps most within the budget of 3,000: Aerate west, which rescues 400 m for 2,500.

        """,
    }

    options = each("--under Base", "--with 'Aerate west'", "--under Drought --with 'Aerate west'")
    expect not run_command("in {options}").stdout.contains("overrides")
  })
}

test "a good day hides neither a bad one nor harm, whatever the conditions and projects" (
  base: [Milligrams; 6],
  days: [[Tweak; 2]; 2],
  remedies: [Remedy; 3],
  budget: Price?,
) {
  today = twin_levels(base, days, [])
  var plans = List<Tally>(), alone = List.filled(3, List<Tally>())
  for projects in plans_among(remedies.size) {
    plan = projects.map(at => remedies[at])
    if plan is [a, b] and a.tweaks.any(tweak => {
      oxygen_set(b.tweaks, tweak.inflow) is some(theirs)
        and oxygen_set(a.tweaks, tweak.inflow) != theirs
    }) {
      continue
    }

    after = twin_levels(base, days, plan)
    cost = plan.sum(remedy => remedy.cost)
    plans.push(Tally { projects, cost, effect: twin_effect(today, after) })
    for condition, edit own in alone {
      effect = rescue_and_harm(twin_metres, today[condition], after[condition], 5000)
      own.push(Tally { projects, cost, effect })
    }
  }

  report = report_on(twins_file(base, days, remedies, budget), [])
  failing = twin_metres_failing(today)
  expect report.starts_with(if failing == 0 { "None of the 800 m" } else { "{failing} m of 800 m" })
  for at, metres in twin_metres {
    expect report.count("Arm{at} 0-{metres} m")
      == if today.any(day => day[at] < 5000) { 24 } else { 0 }
  }

  // An own pick's name would be taken for a row of the ranking.
  (ranking, some(rest)) = report.cut_text("Each condition alone\n") else panic("no such table")
  expect_sound_advice(ranking + (rest.cut_text("\n\n").1 else ""), plans, budget)

  pick = pick_among(plans, budget)
  for condition, own in alone {
    name = if condition == 0 { "Base" } else { "C{condition}" }
    under_this = own.first_where(plan => pick is some(best) and plan.projects == best.projects)
    rescued = if under_this is some(plan) { "{plan.effect.rescued} m" } else { "-" }
    expect has_row(rest, "{name} {rescued} {pick_among(own, budget)?.name() else "none"}")
  }
}
