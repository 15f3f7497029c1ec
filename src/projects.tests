import ./samples { ditch_file, mistake_in }
import ./study_file { read_study }

fn project(changes: Str) -> Project {
  read_study("{ditch_file}[project P]\ncost = 5\n{changes}").projects[0]
}

test "projects leave the stream as if its file had their values" {
  plan = [
    project("Ditch: shade_percent = 70\nDitch:depth_m = 0.4"),
    project("Spring : flow_l_s = 150"),
  ]
  rewritten = ditch_file.replace("= 0.5", "= 0.4").replace("= 100", "= 150") + "shade_percent = 70"
  expect stream_after(read_study(ditch_file).stream, plan) == read_study(rewritten).stream
}

test "projects clash only if they set the same thing differently" {
  willows = project("Ditch: shade_percent = 70")
  expect willows.clash_with(project("Ditch : shade_percent = 40").changes) == "Ditch: shade_percent"
  expect willows.clash_with(project("Ditch: shade_percent = 70.0").changes) is none
  expect willows.clash_with(project("Ditch: weeds_percent = 40").changes) is none
}

test "a project that makes no sense is refused" {
  expect mistake_in(ditch_file + "[project P]\ncost = 5") == "16: this [project] changes nothing"
  expect mistake_in(ditch_file + "[project P]\nDitch: depth_m = 1")
    == "16: this [project] needs cost"
  expect mistake_in(ditch_file + "[project P]\ndepth_m = 1")
    .starts_with("17: expected cost, or a change")
  expect mistake_in(ditch_file + "[project P]\nPond: depth_m = 1")
    == `17: no reach or inflow is named "Pond"`
  expect mistake_in(ditch_file + "[project P]\nDitch: length_m = 1")
    == "17: a project can't set length_m for Ditch"
  expect mistake_in(ditch_file + "[project P]\nSpring: at_m = 1")
    == "17: a project can't set at_m for Spring"
  expect mistake_in(ditch_file + "[project P]\nDitch: shade_percent = 101")
    == "17: shade_percent must be a number from 0 to 100"
  expect mistake_in(ditch_file + "[project P]\nDitch: depth_m = 1\nDitch:depth_m = 2")
    == "18: Ditch: depth_m was already given"
  expect mistake_in(ditch_file + "[project P]\n[project P]")
    == "17: the name P was already used on line 16"
  expect mistake_in(ditch_file + "[project P]\nDitch: depth_m = 1\ncost = -1")
    == "18: cost must be a whole number from 0 to 1000000000000"
}

test "a name that would turn a project's change into a comment is refused" {
  text = """
    [inflow #2 outfall]
    reach = Ditch
    flow_l_s = 5
    temperature_c = 20
    oxygen_mg_l = 1
    waste_mg_l = 450
    [project Lagoon]
    cost = 5
    #2 outfall: waste_mg_l = 60
    Ditch: shade_percent = 10
    """

  expect mistake_in(ditch_file + text)
    == "16: this name can't begin with # or [, or end with a lone #"
}

test "a project's own name may begin with #" {
  expect mistake_in(ditch_file + "[project #1 choice]\ncost = 5\nDitch: shade_percent = 10")
    == "none"
}
