import ./weather { TimeOfDay, Weather }

const night = Sky { sunlight: 0.0, air: 20.0, dew_point: 10.0, atmospheres: 1.0 }
const noon = Sky { ..night, sunlight: 800.0 }
const weedy = Reach { name: "a", length: 200, width: 2000, depth: 500, weeds: 50.0 }

// A step of 864 s is a hundredth of a day.
fn exchange_in(reach: Reach, sky: Sky, temperature: Celsius = 20.0) -> Exchange {
  Rates(reach, 125_000, 864).exchange(sky, temperature)
}

test "saturation matches the published table" {
  (temperature, published) = each((0.0, 14.62), (10.0, 11.29), (20.0, 9.09), (30.0, 7.56))
  expect saturation(temperature).is_near(published, 0.005)
  expect exchange_in(weedy, Sky { ..night, atmospheres: 0.8 }).saturation.is_near(7.274, 0.001)
}

test "weeds make oxygen only in the light, and respire day and night" {
  expect exchange_in(weedy, night).photosynthesis == 0.0
  expect exchange_in(weedy, noon).photosynthesis.is_near(0.32, 1e-9)
  expect exchange_in(weedy, each(night, noon)).respiration.is_near(0.11, 1e-9)
}

test "shade cools the water and slows the weeds" {
  shaded = exchange_in(Reach { ..weedy, shade: 75.0 }, noon)
  expect exchange_in(weedy, noon).equilibrium.is_near(39.0, 1e-9)
  expect shaded.equilibrium.is_near(21.0, 1e-9)
  expect shaded.photosynthesis.is_near(0.2, 1e-9)
}

test "reaeration is estimated unless it was measured" {
  expect exchange_in(weedy, night).aeration.is_near(0.0393, 1e-9)
  expect exchange_in(Reach { ..weedy, reaeration: 7.0 }, night).aeration.is_near(0.07, 1e-9)
  expect estimated_reaeration(0.0, 2.0) == 0.3
}

test "everything goes faster in warm water" {
  warm = exchange_in(weedy, noon, 30.0)
  expect warm.aeration.is_near(0.0393 * 1.2677, 1e-5)
  expect warm.photosynthesis.is_near(0.32 * 1.8771, 1e-4)
  expect warm.respiration.is_near(0.11 * 1.8771, 1e-4)
  expect warm.decay.is_near(0.004726, 1e-6)
}

test "any reach in any weather has an exchange that's in range" (
  reach: Reach,
  weather: Weather,
  time: TimeOfDay,
  temperature: Celsius,
  flow: Flow,
  step: Step,
) {
  possible_flow = min(flow, reach.volume(reach.length) / step)
  exchange = Rates(reach, possible_flow, step).exchange(weather.sky_at(time), temperature)
  expect exchange.equilibrium >= weather.air_low
}

test "a reach's own rates and depth are used, and not the usual ones" {
  pool = Reach {
    ..weedy,
    depth: 2000,
    weed_photosynthesis: 60.0,
    weed_respiration: 16.0,
    bed_demand: 3.0,
    decay: 25.0,
  }

  exchange = exchange_in(pool, noon)
  expect exchange.photosynthesis.is_near(0.5 * 60.0 / 2.0 / 100.0 * 0.8, 1e-9)
  expect exchange.respiration.is_near((0.5 * 16.0 + 3.0) / 2.0 / 100.0, 1e-9)
  expect exchange.decay.is_near(0.25 / 1.25, 1e-9)

  // 30 W/m² for 864 s would warm 2 m of water by 0.003096 °C.
  expect exchange.warming.is_near(0.003096 / 1.003096, 1e-6)
}
