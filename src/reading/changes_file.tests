import ../samples { august, ditch_file, mistake_in }
import ../weather { Weather }
import ./study_file { read_study }

fn mistake_in_condition(name: Str, entries: Str) -> Text {
  mistake_in("{ditch_file}[condition {name}]\n{entries}")
}

test "a project that makes no sense is refused" {
  expect mistake_in(ditch_file + "[project P]\ncost = 5") == "16: this [project] changes nothing"
  expect mistake_in(ditch_file + "[project P]\nDitch: depth_m = 1")
    == "16: this [project] needs cost"
  expect mistake_in(ditch_file + "[project P]\ndepth_m = 1")
    .starts_with("17: expected cost, or a change")
  expect mistake_in(ditch_file + "[project P]\nPond: depth_m = 1")
    == `17: no reach or inflow is named "Pond"`
  expect mistake_in(ditch_file + "[project P]\nDitch: length_m = 1")
    == "17: a project can't set length_m for Ditch"
  expect mistake_in(ditch_file + "[project P]\nSpring: at_m = 1")
    == "17: a project can't set at_m for Spring"
  expect mistake_in(ditch_file + "[project P]\nDitch: shade_percent = 101")
    == "17: shade_percent must be a number from 0 to 100"
  expect mistake_in(ditch_file + "[project P]\nDitch: depth_m = 1\nDitch:depth_m = 2")
    == "18: Ditch: depth_m was already given"
  expect mistake_in(ditch_file + "[project P]\n[project P]")
    == "17: the name P was already used on line 16"
  expect mistake_in(ditch_file + "[project P]\nDitch: depth_m = 1\ncost = -1")
    == "18: cost must be a whole number from 0 to 1000000000000"
}

test "a name that would turn a project's change into a comment is refused" {
  text = """
    [inflow #2 outfall]
    reach = Ditch
    flow_l_s = 5
    temperature_c = 20
    oxygen_mg_l = 1
    waste_mg_l = 450
    [project Lagoon]
    cost = 5
    #2 outfall: waste_mg_l = 60
    Ditch: shade_percent = 10
    """

  expect mistake_in(ditch_file + text)
    == "16: this name can't begin with # or [, or end with a lone #"
}

test "a project's own name may begin with #" {
  expect mistake_in(ditch_file + "[project #1 choice]\ncost = 5\nDitch: shade_percent = 10")
    == "none"
}

test "conditions follow Base in the file's order, and each starts from Base" {
  study = read_study(
    "[condition Heat wave]\nair_low_c = 33\nair_high_c = 40\nDitch: weeds_percent = 9\n"
      + ditch_file.replace("[day]", "[day]\nelevation_m = 90")
      + "[condition Drought]\nSpring : flow_l_s = 50"
  )

  base = Weather { ..august, elevation: 90.0 }
  expect study.conditions.map(condition => condition.name) == ["Base", "Heat wave", "Drought"]
  expect study.conditions.map(condition => condition.weather)
    == [base, Weather { ..base, air_low: 33.0, air_high: 40.0 }, base]
  expect study.conditions.map(condition => condition.changes.values())
    == [[], [:reach(0, :weeds(9.0))], [:inflow(0, :flow(50_000))]]
}

test "a condition needs a name of its own" {
  hot = "air_high_c = 37\n"
  expect mistake_in_condition("", hot) == "16: this [condition] needs a name"
  expect mistake_in_condition("Hot", "{hot}[condition Hot]\n{hot}")
    == "18: the name Hot was already used on line 16"
  expect mistake_in_condition("Base", hot)
    == "16: Base is the file as it's written, so choose another name"
  expect mistake_in_condition(each("base", "Ditch", "#1 storm"), hot) == "none"
}

test "a condition sets something, and only what a day or a project may" {
  expect mistake_in_condition("C", "") == "16: this [condition] sets nothing"
  expect mistake_in_condition("C", each("cost = 5", "step_s = 30", "flow_l_s = 5"))
    == "17: expected sunrise, sunset, air_low_c, air_high_c, noon_sun_w_m2, elevation_m, "
      + "or a change such as Meadow: shade_percent = 70"
  expect mistake_in_condition("C", "Ditch: length_m = 1")
    == "17: a condition can't set length_m for Ditch"
  expect mistake_in_condition("C", "Pond: depth_m = 1") == `17: no reach or inflow is named "Pond"`
  expect mistake_in_condition("C", "Ditch: depth_m = 1\nDitch:depth_m = 2")
    == "18: Ditch: depth_m was already given"
}

test "a day that [day] would refuse is blamed on the condition's own lines" {
  expect mistake_in_condition("C", "air_high_c = 14")
    == "17: air_high_c must be a number from 15 to 50"
  expect mistake_in_condition("C", "air_low_c = 31")
    == "16: air_high_c must be a number from 31 to 50"
  expect mistake_in_condition("C", "sunset = 06:00") == "17: sunset must be after sunrise"
  expect mistake_in_condition("C", "sunrise = 20:00") == "16: sunset must be after sunrise"
  expect mistake_in_condition("C", "elevation_m = 6001")
    == "17: elevation_m must be a number from -500 to 6000"
}
