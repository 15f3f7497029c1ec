import ./conditions { base_condition }
import ./projects { Changes }
import ./samples { august, channel, ditch_file, inflow }
import ./stream { Reach }
import ./study_file { read_study }

test "a plan of three is done in full, and any two of its projects may clash" {
  study = read_study(
    ditch_file + """
      [project Trees]
      cost = 1
      Ditch: weeds_percent = 10
      Ditch: shade_percent = 70
      [project Dig]
      cost = 1
      Ditch: depth_m = 0.8
      [project Pump]
      cost = 1
      Spring: flow_l_s = 150
      [project Shrubs]
      cost = 1
      Ditch: weeds_percent = 10
      Ditch: shade_percent = 30
      """
  )

  stream = study.run(study.plan_of(["Trees", "Dig", "Pump"]))[0].stream
  expect (stream.reaches[0].shade, stream.reaches[0].depth, stream.inflows[0].flow)
    == (70.0, 800, 150_000)
  expect study.plan_of(["Trees", "Dig", "Shrubs"]) fails Mistake {
    message: "Trees and Shrubs both set Ditch: shade_percent",
    ..,
  }
}

// Without air, the pond's oxygen only changes as it's flushed, and its bed slowly uses it up.
fn pond(millilitres_per_second: Int) -> Study {
  reach = Reach {
    ..channel("Pond", 100),
    width: 100_000,
    depth: 10_000,
    bed_demand: 0.001,
    reaeration: 0.0,
  }

  var spring = inflow(0, 0)
  spring.flow = millilitres_per_second
  stream = Stream { reaches: [reach], inflows: [spring] }
  Study { stream, conditions: [base_condition(august)], step: 3600 }
}

test "a pond gets a century to settle, and then is refused by name" {
  // This flow replaces its water in about six years, so it takes decades to settle.
  expect pond(500).run([])[0].lows.size == 1

  dam = Project { name: "Dam", cost: 1, changes: Map.of_pairs([("flow", :inflow(0, :flow(100)))]) }
  expect pond(500).run([dam]) fails Mistake {
    message: "with Dam, Pond 0-100 m is too still to settle into a daily cycle in 100 years",
    ..,
  }
}

test "a pond that's too still under one condition is refused by that condition's name" {
  var study = pond(500)
  changes: Changes = Map.of_pairs([("flow", :inflow(0, :flow(100)))])
  study.conditions.push(Condition { name: "Drought", weather: august, changes })
  expect study.run([]) fails Mistake {
    message: "under Drought, Pond 0-100 m is too still to settle into a daily cycle in 100 years",
    ..,
  }
}
