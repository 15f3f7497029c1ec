import ./samples { august, ditch_file }

fn mistake_in(text: Str) -> Text {
  study = read_study(text) catch e { return "{e.line else 0}: {e.message}" }
  _ = study.run([]) catch e { return e.message }
  "none"
}

test "the day and the options are read, or take their defaults" {
  plain = read_study(ditch_file)
  expect (plain.weather, plain.limit, plain.longest_cell, plain.step) == (august, 5000, 100, 60)

  text = ditch_file.replace("[day]", "[day]\nnoon_sun_w_m2 = 700\nelevation_m = 1500")
  full = read_study(text + "[study]\noxygen_limit_mg_l = 6.5\ncell_m = 250\nstep_s = 300")
  expect full.weather == Weather { ..august, noon_sun: 700.0, elevation: 1500.0 }
  expect (full.limit, full.longest_cell, full.step) == (6500, 250, 300)
}

test "a day or a study that makes no sense is refused" {
  expect mistake_in("") == "0: there is no [day]"
  expect mistake_in(ditch_file + "[day]") == "16: there can be only one [day]"
  expect mistake_in(ditch_file + "[study Two]") == "16: [study] takes no name"
  expect mistake_in(ditch_file + "[river A]").starts_with("16: a heading begins with day, ")
  expect mistake_in(ditch_file + "[study]\nstep = 5") == "17: [study] has no key step"
  expect mistake_in(ditch_file.replace("[day]", "[day]\nwind = 5")) == "2: [day] has no key wind"
  expect mistake_in(ditch_file.replace("20:00", "6:00")) == "3: sunset must be after sunrise"
  expect mistake_in(ditch_file.replace("= 30", "= 14"))
    == "5: air_high_c must be a number from 15 to 50"
  expect mistake_in(ditch_file + "[study]\nstep_s = 7")
    == "17: step_s must divide an hour evenly, as 30, 60 and 300 do"
}

test "a step that's too long is refused with one that would do" {
  expect mistake_in(ditch_file + "[study]\nstep_s = 1200")
    == "a step of 1200 s would carry water past the whole cell at Ditch 0-100 m. "
      + "Set step_s to 900 or less in [study]"
  expect mistake_in(ditch_file + "[study]\nstep_s = 900") == "none"
  expect mistake_in(ditch_file.replace("= 100", "= 100001"))
    .ends_with("in under a second, so it needs a larger cell_m or a longer reach")
}

test "a dry reach is refused" {
  expect mistake_in(ditch_file.replace("= 100", "= 0"))
    == "Ditch 0-100 m is dry, as no inflow or reach feeds it"
}
