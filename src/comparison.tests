import ./reading/study_file { read_study }
import ./samples { drained_file, score, under_one_condition }

fn project(name: Str, cost: Int, change: Str) -> Text {
  "[project {name}]\ncost = {cost}\n{change}\n"
}

fn compared(text: Str) -> Comparison {
  study = read_study(text)
  compare(study, run(study, []))
}

test "two projects can rescue together what neither does alone" {
  found = compared(
    drained_file
      + project("A", 10, "Drain: oxygen_mg_l = 0.6")
      + project("B", 20, "Spring: oxygen_mg_l = 9.4")
  )
  expect found.singles
    == under_one_condition([score("A", 10, lowest: 4800), score("B", 20, lowest: 4700)])
  expect found.pairs == under_one_condition([score("A + B", 30, gained: 2000, lowest: 5000)])
}

test "water that both projects rescue is counted once" {
  found = compared(
    drained_file
      + project("A", 10, "Drain: oxygen_mg_l = 3")
      + project("B", 20, "Drain: flow_l_s = 50")
  )
  expect found.singles == under_one_condition([
    score("A", 10, gained: 2000, lowest: 6000),
    score("B", 20, gained: 2000, lowest: 6000),
  ])
  expect found.pairs == under_one_condition([score("A + B", 30, gained: 2000, lowest: 7000)])
}

test "water that a project spoils counts against it" {
  found =
    compared(drained_file + project("A", 10, "Drain: oxygen_mg_l = 9\nSpring: oxygen_mg_l = 4"))
  expect found.singles
    == under_one_condition([score("A", 10, gained: 2000, lost: 4000, lowest: 4000)])
}

test "weeds that lift every cell over the limit in the afternoon rescue nothing" {
  weeds = "Ditch: weeds_percent = 20"
  study = read_study(drained_file + project("A", 10, weeds))
  expect run(study, study.projects)[0].lows.all(lows => lows.hourly[15] >= study.limit)
  expect compare(study, run(study, [])).singles[0].overall.gained == 0
}

test "a pair is tried only if the budget covers it" {
  projects = project("A", 10, "Drain: oxygen_mg_l = 3") + project("B", 20, "Drain: flow_l_s = 50")
  expect compared("{drained_file}budget = 30\n{projects}").pairs.size == 1
  expect compared("{drained_file}budget = 29\n{projects}").pairs == []
  expect compared("{drained_file}budget = 0\n{projects}").singles.size == 2
}

test "alternatives, and projects that would dry the stream, aren't paired" {
  found = compared(
    drained_file.replace("at_m = 4000", "at_m = 0")
      + project("A", 1, "Drain: flow_l_s = 0")
      + project("B", 1, "Drain: flow_l_s = 50")
      + project("C", 1, "Spring: flow_l_s = 0")
  )

  expect found.pairs.map(pair => pair.overall.name) == ["B + C"]
  expect found.clashes == [
    Clash { name: "A + B", reason: "both set Drain: flow_l_s" },
    Clash { name: "A + C", reason: "together they leave Ditch dry" },
  ]
}

test "a step that's too long only for a pair is refused too" {
  text = drained_file
    + project("A", 1, "Drain: flow_l_s = 500")
    + project("B", 1, "Spring: flow_l_s = 500")
  _ = compared(text) catch e {
    expect e.message.starts_with("with A + B, a step of 600 s would carry water past")
    return
  }

  panic("the step was accepted")
}

test "a pair that dries the stream under any condition names the first, unless it's Base" {
  text = drained_file.replace("at_m = 4000", "at_m = 0")
    + "[inflow Seep]\nreach = Ditch\nflow_l_s = 1\ntemperature_c = 9\noxygen_mg_l = 9\nwaste_mg_l = 0\n"
    + project("A", 1, "Drain: flow_l_s = 0")
    + project("B", 1, "Spring: flow_l_s = 0")
    + "[condition Hot]\nair_high_c = 40\n"
    + "[condition Drought]\nSeep: flow_l_s = 0\n"
    + "[condition Another drought]\nSeep: flow_l_s = 0\n"

  found = compared(text)
  expect found.pairs == []
  expect found.clashes
    == [Clash { name: "A + B", reason: "together they leave Ditch dry under Drought" }]
  expect compared(text.replace("flow_l_s = 1\n", "flow_l_s = 0\n")).clashes
    == [Clash { name: "A + B", reason: "together they leave Ditch dry" }]
}

test "a project's value stands over a condition's, and the rest of the condition stays" {
  found = compared(
    drained_file
      + project("A", 10, "Drain: oxygen_mg_l = 3")
      + project("B", 20, "Drain: oxygen_mg_l = 5")
      + "[condition Stale]\nSpring: oxygen_mg_l = 6\nDrain: oxygen_mg_l = 1"
  )

  (a, b) = (score("A", 10, lowest: 4500), score("B", 20, gained: 2000, lowest: 5500))
  expect found.singles == [
    Scorecard { overall: a, alone: [score("A", 10, gained: 2000, lowest: 6000), a] },
    Scorecard { overall: b, alone: [score("B", 20, gained: 2000, lowest: 7000), b] },
  ]
}

test "healthy water that a plan spoils under just one condition is lost" {
  found = compared(
    drained_file.replace("oxygen_mg_l = 0", "oxygen_mg_l = 3")
      + project("A", 10, "Spring: oxygen_mg_l = 7")
      + "[condition Spill]\nDrain: oxygen_mg_l = 1"
  )
  spoilt = score("A", 10, lost: 2000, lowest: 4000)
  expect found.singles
    == [Scorecard { overall: spoilt, alone: [score("A", 10, lowest: 5000), spoilt] }]
}
