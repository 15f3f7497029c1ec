import ./reading/study_file { read_study }
import ./runs { run }
import ./samples { ditch_file }

test "a plan of three is done in full, and any two of its projects may clash" {
  study = read_study(
    ditch_file + """
      [project Trees]
      cost = 1
      Ditch: weeds_percent = 10
      Ditch: shade_percent = 70
      [project Dig]
      cost = 1
      Ditch: depth_m = 0.8
      [project Pump]
      cost = 1
      Spring: flow_l_s = 150
      [project Shrubs]
      cost = 1
      Ditch: weeds_percent = 10
      Ditch: shade_percent = 30
      """
  )

  stream = run(study, plan_of(study, ["Trees", "Dig", "Pump"]))[0].stream
  expect (stream.reaches[0].shade, stream.reaches[0].depth, stream.inflows[0].flow)
    == (70.0, 800, 150_000)
  expect plan_of(study, ["Trees", "Dig", "Shrubs"]) fails Mistake {
    message: "Trees and Shrubs both set Ditch: shade_percent",
    ..,
  }
}
