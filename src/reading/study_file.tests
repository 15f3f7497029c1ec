import ../projects { stream_after }
import ../samples { august, ditch_file, mistake_in }
import ../weather { Weather }

test "the day and the options are read, or take their defaults" {
  plain = read_study(ditch_file)
  expect plain.conditions == [base_condition(august)]
  expect (plain.limit, plain.longest_cell, plain.step) == (5000, 100, 60)

  text = ditch_file.replace("[day]", "[day]\nnoon_sun_w_m2 = 700\nelevation_m = 1500")
  full = read_study(text + "[study]\noxygen_limit_mg_l = 6.5\ncell_m = 250\nstep_s = 300")
  expect full.conditions[0].weather == Weather { ..august, noon_sun: 700.0, elevation: 1500.0 }
  expect (full.limit, full.longest_cell, full.step) == (6500, 250, 300)
}

test "a day or a study that makes no sense is refused" {
  expect mistake_in("") == "0: there is no [day]"
  expect mistake_in(ditch_file + "[day]") == "16: there can be only one [day]"
  expect mistake_in(ditch_file + "[study Two]") == "16: [study] takes no name"
  expect mistake_in(ditch_file + "[river A]").starts_with("16: a heading begins with day, ")
  expect mistake_in(ditch_file + "[study]\nstep = 5") == "17: [study] has no key step"
  expect mistake_in(ditch_file.replace("[day]", "[day]\nwind = 5")) == "2: [day] has no key wind"
  expect mistake_in(ditch_file.replace("20:00", "6:00")) == "3: sunset must be after sunrise"
  expect mistake_in(ditch_file.replace("= 30", "= 14"))
    == "5: air_high_c must be a number from 15 to 50"
  expect mistake_in(ditch_file + "[study]\nstep_s = 7")
    == "17: step_s must divide an hour evenly, as 30, 60 and 300 do"
}

// A file that sets every number but `at_m`.
const full_file = ditch_file.replace("[day]", "[day]\nnoon_sun_w_m2 = 700\nelevation_m = 90") + """
  shade_percent = 11
  weeds_percent = 12
  weed_photosynthesis_g_m2_day = 13
  weed_respiration_g_m2_day = 14
  bed_demand_g_m2_day = 3
  decay_per_day = 4
  reaeration_per_day = 5
  [study]
  oxygen_limit_mg_l = 6
  budget = 7
  cell_m = 8
  step_s = 10
  """

fn file_with(key: Str, new_line: Str) -> Text {
  full_file.lines()
    .map(line => "{if line.starts_with("{key} =") { new_line } else { line }}\n")
    .join("")
}

// A number that got past its reader would break the range of its field, and panic.
test "each number is read at both ends of its range, and refused just outside it" {
  (key, under, low, high, over) = each(
    ("air_low_c", "-0.1", "0", "30", "50.1"),
    ("air_high_c", "14.9", "15", "50", "50.1"),
    ("noon_sun_w_m2", "-0.1", "0", "1200", "1200.1"),
    ("elevation_m", "-500.1", "-500", "6000", "6000.1"),
    ("flow_l_s", "-0.001", "0", "10000000", "10000000.001"),
    ("temperature_c", "-0.1", "0", "100", "100.1"),
    ("oxygen_mg_l", "-0.1", "0", "70", "70.1"),
    ("waste_mg_l", "-0.1", "0", "100000", "100000.1"),
    ("length_m", "0", "1", "1000000", "1000001"),
    ("width_m", "0", "0.001", "1000", "1000.001"),
    ("depth_m", "0", "0.001", "1000", "1000.001"),
    ("shade_percent", "-0.1", "0", "100", "100.1"),
    ("weeds_percent", "-0.1", "0", "100", "100.1"),
    ("weed_photosynthesis_g_m2_day", "-0.1", "0", "1000", "1000.1"),
    ("weed_respiration_g_m2_day", "-0.1", "0", "1000", "1000.1"),
    ("bed_demand_g_m2_day", "-0.1", "0", "1000", "1000.1"),
    ("decay_per_day", "-0.1", "0", "1000", "1000.1"),
    ("reaeration_per_day", "-0.1", "0", "1000", "1000.1"),
    ("oxygen_limit_mg_l", "0", "0.001", "70", "70.001"),
    ("budget", "-1", "0", "1000000000000", "1000000000001"),
    ("cell_m", "0", "1", "1000000", "1000001"),
    ("step_s", "0", "1", "3600", "7200"),
  )

  expect read_study(file_with(key, "{key} = {low}")) != read_study(file_with(key, "{key} = {high}"))
  expect mistake_in(file_with(key, "{key} = {each(under, over)}")).contains(": {key} must be a ")
}

test "a key with no default can't be left out" {
  key = each(
    "sunrise",
    "sunset",
    "air_low_c",
    "air_high_c",
    "reach",
    "flow_l_s",
    "temperature_c",
    "oxygen_mg_l",
    "waste_mg_l",
    "length_m",
    "width_m",
    "depth_m",
  )
  expect mistake_in(file_with(key, "")).ends_with("] needs {key}")
}

test "a budget of nothing and a scalding discharge are taken as written" {
  expect read_study(file_with("budget", "budget = 0")).budget == 0
  scalding = read_study(file_with("temperature_c", "temperature_c = 100"))
  expect scalding.stream.inflows[0].water.temperature == 100.0
}

// Pieces of a name, most of which mean something else somewhere in a file.
const name_pieces: List<Text> = ["a", "2", "é", "#", " ", "\t", "\u{a0}", "[", "]", ":", "="]

// The second reach's name is written in its heading, on line 1, and wherever a name can be used.
fn file_naming(name: Str) -> Text {
  "[reach {name}]\nlength_m = 100\nwidth_m = 2\ndepth_m = 0.5\n{ditch_file}into = {name}\n"
    + "[inflow Pipe]\nreach = {name}\nflow_l_s = 1\ntemperature_c = 9\noxygen_mg_l = 9\n"
    + "waste_mg_l = 9\n[project P]\ncost = 1\nPipe: waste_mg_l = 0\n{name}: shade_percent = 70\n"
}

test "a name is refused in its heading, or else means the same wherever it's used" {
  (first, second, third) = (each(name_pieces), each(name_pieces), each(name_pieces))
  name = first + second + third
  study = read_study(file_naming(name)) catch e {
    expect e.line == 1

    // A name between two letters or digits is refused only for an =.
    expect first is not "a" | "2" | "é" or second == "=" or third is not "a" | "2" | "é"
    return
  }

  stream = stream_after(study.stream, study.projects)
  expect (stream.reaches[0].into, stream.inflows[1].reach, stream.reaches[1].shade) == (1, 1, 70.0)
}

test "a condition may set any key of the day" {
  (key, value) = each(
    ("sunrise", "07:30"),
    ("sunset", "18:00"),
    ("air_low_c", "20"),
    ("air_high_c", "37"),
    ("noon_sun_w_m2", "300"),
    ("elevation_m", "2000"),
  )

  expect read_study("{full_file}\n[condition C]\n{key} = {value}").conditions[1].weather
    == read_study(file_with(key, "{key} = {value}")).conditions[0].weather
}
