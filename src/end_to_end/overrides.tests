// The lines that name a project that overrides a condition.
import server/scenarios { run_command, write_file }
import ../main { report_on, with_tool }
import ./helpers/command { has_row }
import ./helpers/files { arm, brook, hard_days, mill_creek, river }
import ./helpers/hand_model { Milligrams, Price }
import ./helpers/twins { Remedy, Tweak, oxygen_set, twins_file }

// The line for a project that gives an inflow another value than a condition does, if it does.
fn override_line(project: Int, remedy: Remedy, condition: Str, day: [Tweak]) -> Text? {
  for inflow in 0..6 {
    if oxygen_set(day, inflow) is some(theirs)
        and oxygen_set(remedy.tweaks, inflow) is some(own)
        and own != theirs {
      return "P{project} overrides {condition} on In{inflow}: oxygen_mg_l."
    }
  }

  none
}

test "overrides go by project and then by condition, and name the project's first key" {
  text = brook + """
    [condition Low]
    Spring: flow_l_s = 50
    Spring: oxygen_mg_l = 6
    [condition Stale]
    Spring: oxygen_mg_l = 7
    [project Pump]
    cost = 1
    Brook: shade_percent = 90
    Spring: oxygen_mg_l = 8
    Spring: flow_l_s = 100
    [project Drip]
    cost = 1
    Spring: oxygen_mg_l = 6.0
    Spring: flow_l_s = 60
    [project Same]
    cost = 1
    Spring: flow_l_s = 50.0
    """

  expect report_on(text, []).contains("""

    Pump overrides Low on Spring: oxygen_mg_l.
    Pump overrides Stale on Spring: oxygen_mg_l.
    Drip overrides Low on Spring: flow_l_s.
    Drip overrides Stale on Spring: oxygen_mg_l.
    Pump + Drip wasn't tried,
    """)
}

test "--under says that a release wins by undoing the drought" with scenarios {
  with_tool(() => {
    release = "[project Release]\ncost = 1000\nHeadwater: flow_l_s = 120\n"
    write_file("in", mill_creek + hard_days + release)
    report = run_command("in --under Drought").stdout
    expect has_row(report, "1 Release 1,000 5,400 m 5,400.0 0.00")
    expect report.ends_with("""

      Release overrides Drought on Headwater: flow_l_s.
      Plant willows + Cut weeds wasn't tried, as both set Meadow: weeds_percent.
      Helps most within the budget of 40,000: Plant willows + Release, which rescues 7,100 m for 25,000.

      """)
  })
}

test "--under names the overrides of its own condition, and of no other" with scenarios {
  with_tool(() => {
    write_file(
      "in",
      river(none) + arm("East", 500, "6") + arm("West", 300, "6") + """
        [condition Storm]
        East spring: oxygen_mg_l = 3
        West spring: flow_l_s = 30
        [condition Drought]
        East spring: flow_l_s = 10
        East spring: oxygen_mg_l = 4
        West spring: oxygen_mg_l = 4
        [project Aerate west]
        cost = 1000
        West spring: flow_l_s = 25
        West spring: oxygen_mg_l = 7
        [project Aerate east]
        cost = 2000
        East spring: flow_l_s = 10
        East spring: oxygen_mg_l = 7
        [project Widen west]
        cost = 500
        West spring: flow_l_s = 40
        """,
    )

    untried = "Aerate west + Widen west wasn't tried, as both set West spring: flow_l_s."
    expect run_command("in --under Base").stdout
      .ends_with("\n\n{untried}\nNo project or pair leaves less of the stream failing.\n")
    expect run_command("in --under Drought --hours 05:00-07:00").stdout.ends_with("""


      Aerate west overrides Drought on West spring: oxygen_mg_l.
      Aerate east overrides Drought on East spring: oxygen_mg_l.
      {untried}
      Helps most: Aerate west + Aerate east, which rescues 800 m for 3,000.

      """)
  })
}

test "a ranking names each project that overrides a condition that it's made under" (
  base: [Milligrams; 6],
  days: [[Tweak; 2]; 2],
  remedies: [Remedy; 3],
  budget: Price?,
) {
  text = twins_file(base, days, remedies, budget)
  choices: List<Text?> = [none, "Base", "C1", "C2"]
  for under in choices {
    var expected = List<Text>()
    for project, remedy in remedies {
      for at, day in days {
        name = "C{at + 1}"
        if under is some(only) and only != name { continue }
        expected.push(override_line(project, remedy, name, day) else continue)
      }
    }

    lines = report_on(text, [], under).lines().map(line => "{line}")
    expect lines.filter(line => line.contains(" overrides ")) == expected
  }
}
