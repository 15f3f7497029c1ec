// Runs that are refused for a dry cell, a still one or a long step, and the step that's advised.
import server/scenarios { run_command, write_file }
import ../main { report_on, with_tool }
import ../samples { ditch_file }
import ./helpers/command { refused, run_on, too_long }
import ./helpers/files { brook, clean_inflow, drought, floods, quarry, stale_brook }
import ./helpers/hand_model { Notch, Price }

// A project that changes how fast the water crosses the ditch.
type Dimension = flow | width | depth
data Works { dimension: Dimension, notch: Notch, cost: Price }

fn Works.change(self) -> Text {
  match @dimension {
    :flow => "Spring: flow_l_s = {@notch * 50}"
    :width => "Ditch: width_m = {@notch}"
    :depth => "Ditch: depth_m = 0.{@notch}"
  }
}

// The ditch is one cell, which water crosses in 3,000 s under Base. Each of `days` is a condition.
fn works_file(all_works: [Works], days: [Works], budget: Price?, step: Int) -> Text {
  var text = ditch_file.replace("6000", "300") + "[study]\ncell_m = 300\nstep_s = {step}\n"
  if budget is some(most) { text += "budget = {most}\n" }
  for at, works in all_works {
    text += "[project P{at}]\ncost = {works.cost}\n{works.change()}\n"
  }

  for at, day in days { text += "[condition C{at}]\n{day.change()}\n" }
  text
}

fn step_advised(text: Str) -> Int? {
  _ = report_on(text, []) catch e {
    advice = e.message.cut_text("Set step_s to ").1 else panic("refused: {e.message}")
    return advice.cut(' ').0.to_int() else panic("no step in: {advice}")
  }

  none
}

fn expect_longest_step(all_works: [Works], days: [Works], budget: Price?) {
  step = step_advised(works_file(all_works, days, budget, 3600)) else panic("an hour was accepted")
  expect step_advised(works_file(all_works, days, budget, step)) is none
  for longer in step + 1..3600 {
    if 3600 % longer != 0 { continue }
    expect step_advised(works_file(all_works, days, budget, longer)) == step
  }
}

test "a project that dries the stream is refused, unless --with leaves it out" with scenarios {
  with_tool(() => {
    projects = "[project Cap]\ncost = 1\nSpring: flow_l_s = 0\n"
      + "[project Trees]\ncost = 1\nDitch: shade_percent = 50"
    expect run_on(ditch_file + projects)
      == refused("with Cap, Ditch 0-100 m is dry, as no inflow or reach feeds it")

    expect run_command("in --with Trees").exit_code == 0
  })
}

test "a condition that dries the stream is refused, by itself or with a project" with scenarios {
  with_tool(() => {
    dry = "Brook 0-100 m is dry, as no inflow or reach feeds it"
    expect run_on(brook + floods + drought) == refused("under Drought, {dry}")

    cap = clean_inflow("Drain", "Brook", 5, "1") + "[project Cap]\ncost = 1\nDrain: flow_l_s = 0"
    expect run_on(brook + drought + cap) == refused("under Drought, with Cap, {dry}")
  })
}

test "the step that a refusal advises is short enough for the projects too" with scenarios {
  with_tool(() => {
    file = ditch_file + "[project Release]\ncost = 1\nSpring: flow_l_s = 250\n[study]\n"
    expect run_on(file + "step_s = 1200")
      == refused("with Release, " + too_long(1200, "Ditch 0-100 m", 400))

    expect run_on(file + "step_s = 400").exit_code == 0
  })
}

test "a refused step names the condition that needs the shortest" with scenarios {
  with_tool(() => {
    expect run_on(brook + floods) == refused("under Flood, " + too_long(600, "Brook 0-100 m", 200))

    write_file("in", brook + floods + "[project Narrow]\ncost = 1\nBrook: width_m = 2")
    expect run_command(each("in", "in --with Narrow"))
      == refused("under Flood, with Narrow, " + too_long(600, "Brook 0-100 m", 100))

    // This condition is no quicker than Base, so it isn't blamed.
    expect run_on(brook.replace("= 600", "= 3600") + "[condition Hot]\nair_high_c = 40")
      == refused(too_long(3600, "Brook 0-100 m", 1800))
  })
}

test "the advised step is the longest that gets a report" (all_works: [Works; 4], budget: Price?) {
  expect_longest_step(all_works, [], budget)
}

test "the advised step suits every condition and plan" (all_works: [Works; 2], days: [Works; 2]) {
  expect_longest_step(all_works, days, none)
}

test "a project that dries the stream is refused, even if it's over budget" with scenarios {
  with_tool(() => {
    expect run_on(stale_brook + "[project Cap]\ncost = 9000\nSpring: flow_l_s = 0\n")
      == refused("with Cap, Brook 0-100 m is dry, as no inflow or reach feeds it")
  })
}

test "a plan that leaves water too still to settle is refused" with scenarios {
  with_tool(() => {
    abyss = quarry(metres_across: 1000, depth: 1000, bed_demand: "0.001", flow: "0.5")
    write_file("in", abyss + "[project Dam]\ncost = 1\nSeep: flow_l_s = 0.001\n")
    expect run_command("in --with Dam") == refused(
      "with Dam, Quarry 0-1,000 m is too still to settle into a daily cycle in 100 years"
    )
  })
}
