const august = Weather { sunrise: 6 * 3600, sunset: 16 * 3600, air_low: 10.0, air_high: 30.0 }

fn at_hour(hour: Int) -> Sky { august.sky_at(hour * 3600) }

test "the sun peaks midway between sunrise and sunset, and the night is dark" {
  expect at_hour(11).sunlight == 850.0
  expect Weather { ..august, noon_sun: 1100.0 }.sky_at(11 * 3600).sunlight == 1100.0
  expect at_hour(7).sunlight.is_near(262.66, 0.01)
  expect at_hour(15).sunlight.is_near(262.66, 0.01)
  expect at_hour(each(0, 5, 6, 16, 23)).sunlight == 0.0
}

test "the air is coolest at sunrise and warmest in the afternoon" {
  expect at_hour(6).air == 10.0
  expect at_hour(13).air.is_near(30.0, 1e-9)
  expect at_hour(23).air > at_hour(0).air > at_hour(5).air > 10.0
}

test "the air is thinner on a mountain" {
  expect at_hour(0).atmospheres == 1.0
  expect Weather { ..august, elevation: 2000.0 }.sky_at(0).atmospheres.is_near(0.7846, 0.0001)
}

test "no moment is outside the day's range" (weather: Weather, time: TimeOfDay) {
  sky = weather.sky_at(time)
  expect 0.0 <= sky.sunlight <= weather.noon_sun
  expect weather.air_low <= sky.air <= weather.air_high + 1e-9
}
