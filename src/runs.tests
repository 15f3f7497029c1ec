import ./conditions { base_condition }
import ./mistake { Mistake }
import ./projects { Changes }
import ./samples { august, channel, ditch_file, inflow, mistake_in }
import ./stream { Millimetres, Reach, Stream }

test "a step that's too long is refused with one that would do" {
  expect mistake_in(ditch_file + "[study]\nstep_s = 1200")
    == "a step of 1200 s would carry water past the whole cell at Ditch 0-100 m. "
      + "Set step_s to 900 or less in [study]"
  expect mistake_in(ditch_file + "[study]\nstep_s = 900") == "none"
  expect mistake_in(ditch_file.replace("= 100", "= 100001"))
    .ends_with("in under a second, so it needs a larger cell_m or a longer reach")
}

test "a dry reach is refused" {
  expect mistake_in(ditch_file.replace("= 100", "= 0"))
    == "Ditch 0-100 m is dry, as no inflow or reach feeds it"
}

// Without air, the pond's oxygen only changes as it's flushed, and its bed slowly uses it up.
fn pond(millilitres_per_second: Int, width: Millimetres, depth: Millimetres) -> Study {
  reach = Reach { ..channel("Pond", 100), width, depth, bed_demand: 0.001, reaeration: 0.0 }
  var spring = inflow(0, 0)
  spring.flow = millilitres_per_second
  stream = Stream { reaches: [reach], inflows: [spring] }
  Study { stream, conditions: [base_condition(august)], step: 3600 }
}

test "a pond that would take more than a century to settle is reported as it would end up" {
  // Its waste takes 1 mg/L of the 9 that come in. Its bed takes 0.0001 mg/L a day at 20 °C, for as
  // long as the water stays, which is about six years or 32.
  (flow, stay_days) = each((500, 2315.0), (100, 11_574.0))
  lows = run(pond(flow, 100_000, 10_000), [])[0].lows[0]
  bed_took = 0.0001 * stay_days * 1.065.pow(lows.warmest - 20.0)
  expect (F64(lows.daily) / 1000.0).is_near(8.0 - bed_took, 0.02 * bed_took)
}

// This is 1 km long, wide and deep. With a flow of 1 mL/s, it's too nearly still to be searched.
fn abyss(millilitres_per_second: Int) -> Study {
  var study = pond(millilitres_per_second, 1_000_000, 1_000_000)
  study.stream.reaches[0].length = 1000
  Study { ..study, longest_cell: 1000 }
}

test "water that can't be searched gets a century to settle, and then is refused by name" {
  // With nothing to use its oxygen slowly, only its warmth has to settle, which takes decades.
  var bare = abyss(1)
  bare.stream.reaches[0].bed_demand = 0.0
  expect run(bare, [])[0].lows[0].daily == 8000

  dam = Project { name: "Dam", cost: 1, changes: Map.of_pairs([("flow", :inflow(0, :flow(1)))]) }
  expect run(abyss(500), [])[0].lows.size == 1
  expect run(abyss(500), [dam]) fails Mistake {
    message: "with Dam, Pond 0-1,000 m is too still to settle into a daily cycle in 100 years",
    ..,
  }
}

test "a pond that's too still under one condition is refused by that condition's name" {
  var study = abyss(500)
  changes: Changes = Map.of_pairs([("flow", :inflow(0, :flow(1)))])
  study.conditions.push(Condition { name: "Drought", weather: august, changes })
  expect run(study, []) fails Mistake {
    message: "under Drought, Pond 0-1,000 m is too still to settle into a daily cycle in 100 years",
    ..,
  }
}
