import ./reading/study_file { read_study }
import ./samples { ditch_file }

fn project(changes: Str) -> Project {
  read_study("{ditch_file}[project P]\ncost = 5\n{changes}").projects[0]
}

test "projects leave the stream as if its file had their values" {
  plan = [
    project("Ditch: shade_percent = 70\nDitch:depth_m = 0.4"),
    project("Spring : flow_l_s = 150"),
  ]
  rewritten = ditch_file.replace("= 0.5", "= 0.4").replace("= 100", "= 150") + "shade_percent = 70"
  expect stream_after(read_study(ditch_file).stream, plan) == read_study(rewritten).stream
}

test "projects clash only if they set the same thing differently" {
  willows = project("Ditch: shade_percent = 70")
  expect willows.clash_with(project("Ditch : shade_percent = 40").changes) == "Ditch: shade_percent"
  expect willows.clash_with(project("Ditch: shade_percent = 70.0").changes) is none
  expect willows.clash_with(project("Ditch: weeds_percent = 40").changes) is none
}
