const still = Exchange {
  equilibrium: 20.0,
  warming: 0.0,
  saturation: 9.0,
  aeration: 0.0,
  photosynthesis: 0.0,
  respiration: 0.0,
  decay: 0.0,
}

const creek = Water { temperature: 16.0, oxygen: 8.0, waste: 4.0 }

test "a quarter of sewage moves each measure a quarter of the way" {
  sewage = Water { temperature: 24.0, oxygen: 0.0, waste: 100.0 }
  expect creek.mixed_with(sewage, 0.25) == Water { temperature: 18.0, oxygen: 6.0, waste: 28.0 }
  expect creek.mixed_with(sewage, 0.0) == creek
  expect creek.mixed_with(sewage, 1.0) == sewage
}

test "each process moves the water its own way" {
  expect creek.after(still) == creek
  expect creek.after(Exchange { ..still, warming: 0.5 }) == Water { ..creek, temperature: 18.0 }
  expect creek.after(Exchange { ..still, aeration: 1.0 }) == Water { ..creek, oxygen: 8.5 }
  expect creek.after(Exchange { ..still, photosynthesis: 2.0 }) == Water { ..creek, oxygen: 10.0 }
  expect creek.after(Exchange { ..still, respiration: 3.0 }) == Water { ..creek, oxygen: 5.0 }
  expect creek.after(Exchange { ..still, decay: 0.25 })
    == Water { ..creek, oxygen: 7.0, waste: 3.0 }
}

test "waste that finds no oxygen stays in the water" {
  foul = Water { ..creek, waste: 100.0 }
  expect foul.after(Exchange { ..still, decay: 0.5, respiration: 2.0 })
    == Water { ..creek, oxygen: 0.0, waste: 94.0 }
  expect foul.after(Exchange { ..still, decay: 0.5, respiration: 50.0 })
    == Water { ..foul, oxygen: 0.0 }
}

test "oxygen that the water can't hold bubbles off" {
  expect creek.after(Exchange { ..still, photosynthesis: 500.0 }).oxygen == max_oxygen
}

test "air alone never pushes oxygen past saturation" (water: Water, aeration: Amount) {
  oxygen = water.after(Exchange { ..still, aeration }).oxygen
  expect min(water.oxygen, 9.0) - 1e-9 <= oxygen <= max(water.oxygen, 9.0) + 1e-9
}
