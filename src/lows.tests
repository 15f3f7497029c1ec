import ./samples { clean }

test "a dip of one step is the low of its hour and of the day" {
  dip = each(0..96)
  var day = List.filled(96, clean)
  day[dip] = Water { ..clean, oxygen: 2.5, temperature: 25.0 }
  expect Lows.of(day) == Lows {
    daily: 2500,
    hourly: List.filled_by(24, hour => if hour == dip / 4 { 2500 } else { 9000 }),
    warmest: 25.0,
  }
}

expect level_of(4.1) == 4100 and level_of(4.9994) == 4999 and level_of(70.0) == 70_000

test "a dip counts from the first step of the hours to the last, and not outside them" {
  dip = each(0..96)
  var day = List.filled(96, clean)
  day[dip] = Water { ..clean, oxygen: 2.5 }
  (lows, hours) = (Lows.of(day), Hours { start: 8, end: 10 })
  is_within = 32 <= dip < 40
  expect lows.lowest_in(hours) == if is_within { 2500 } else { 9000 }
  expect lows.worst_hour_in(hours) == if is_within { dip / 4 } else { 8 }
}
