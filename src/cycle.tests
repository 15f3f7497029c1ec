import ./grid { cut }
import ./lows { Lows }
import ./rates { Step }
import ./samples { august, channel, clean, fork, inflow }
import ./stream { Metres, Reach }

// No sun, and air that holds the water at 20 °C.
const dark = Weather { ..august, air_low: 20.0, air_high: 20.0, noon_sun: 0.0 }

fn days_of(stream: Stream, weather: Weather, cell: Metres, step: Step) -> List<List<Water>> {
  simulate_day(stream, Grid(cut(stream, cell), step), weather, day => copy day)
}

fn inert(reach: Reach) -> Reach {
  Reach { ..reach, bed_demand: 0.0, decay: 0.0, reaeration: 0.0 }
}

test "a junction and a pipe mix by flow" {
  stream = Stream {
    reaches: fork().reaches.map(reach => inert(reach)),
    inflows: [
      inflow(0, 90, water: Water { temperature: 20.0, oxygen: 9.0, waste: 0.0 }),
      inflow(1, 30, water: Water { temperature: 20.0, oxygen: 1.0, waste: 40.0 }),
      inflow(1, 0, water: Water { temperature: 90.0, oxygen: 0.0, waste: 999.0 }),
      inflow(2, 20, at: 100, water: Water { temperature: 20.0, oxygen: 0.0, waste: 80.0 }),
    ],
  }

  days = days_of(stream, dark, 100, 600)
  expect days[5].all(water => water.oxygen.is_near(7.0, 1e-6) and water.waste.is_near(10.0, 1e-6))
  expect days[6].all(water => water.oxygen.is_near(6.0, 1e-6) and water.waste.is_near(20.0, 1e-6))
}

test "the sag below an outfall follows Streeter and Phelps's curve" {
  sewage = Water { temperature: 20.0, oxygen: 8.0, waste: 20.0 }
  reach = Reach { ..channel("a", 20_000), bed_demand: 0.0, decay: 0.5, reaeration: 1.5 }
  stream = Stream { reaches: [reach], inflows: [inflow(0, 100, water: sewage)] }
  for at, day in days_of(stream, dark, 100, each(200, 900)) {
    t = F64(at + 1) * 1000.0 / 86_400.0
    deficit = 10.0 * ((-0.5 * t).exp() - (-1.5 * t).exp()) + 1.092 * (-1.5 * t).exp()
    expect day[0].oxygen.is_near(9.092 - deficit, 0.03)
    expect day[0].waste.is_near(20.0 * (-0.5 * t).exp(), 0.03)
  }
}

test "a weedy reach is lowest around dawn, and oversaturated in the afternoon" {
  reach = Reach { ..channel("a", 8000), weeds: 80.0 }
  days = days_of(Stream { reaches: [reach], inflows: [inflow(0, 100)] }, august, 500, 600)
  day = days[days.size - 1]
  lowest = day.find_min_by(water => water.oxygen) else panic("a day has steps")
  expect 0 <= lowest / 6 <= 6

  // By hand: nine dark hours take it from about 8.5 mg/L three quarters of the way down to 4.2.
  expect day[5 * 6].oxygen.is_near(5.3, 0.2)
  expect day[13 * 6].oxygen > 9.1
  expect day[16 * 6].temperature > day[6 * 6].temperature + 3.0
}

test "a heavy load empties the oxygen, and its waste is carried on" {
  slurry = Water { ..clean, waste: 2000.0 }
  stream = Stream { reaches: [channel("a", 3000)], inflows: [inflow(0, 100, water: slurry)] }
  days = days_of(stream, dark, 100, 600)

  // In the 8 hours that this takes, the air can bring in about 11 mg/L.
  expect days[29].all(water => water.oxygen == 0.0 and 1975.0 < water.waste < 1985.0)
}

test "a pond that hasn't settled is refused, and not reported as it stands" {
  pond = Reach { ..channel("a", 100), width: 50_000, depth: 3000 }
  stream = Stream { reaches: [pond], inflows: [inflow(0, 1)] }
  grid = Grid(cut(stream, 100), 3600)
  expect simulate_day(stream, grid, august, day => day.size, 10) fails Unsettled { .. }
  expect simulate_day(stream, grid, august, day => day.size) == [24]
}

// In the dark with no air, a cell only loses oxygen to its bed and its waste, so what's missing at
// the mouth can be counted up from the description alone.
test "the oxygen that leaves is what came in, less what the bed and the waste took" {
  reaches = [
    Reach { ..inert(channel("Left", 250, 2)), bed_demand: 8.0, decay: 3.0 },
    Reach { ..inert(channel("Right", 170, 2)), width: 900, depth: 700, bed_demand: 5.0 },
    Reach { ..inert(channel("Main", 430)), width: 6000, depth: 300, bed_demand: 2.0, decay: 1.0 },
  ]

  sources = [
    (0, 0, 40, 9.0, 6.0),
    (1, 0, 30, 8.0, 0.0),
    (2, 90, 7, 1.0, 30.0),
    (2, 99, 3, 0.0, 50.0),
  ]
  inflows = sources.map(((reach, at, litres, oxygen, waste)) => {
    inflow(reach, litres, at, Water { temperature: 20.0, oxygen, waste })
  })

  days = days_of(Stream { reaches, inflows }, dark, each(60, 100, 500), each(60, 600))
  mouth = days[days.size - 1][0]

  // These are all in mg/s.
  bed_took = (8.0 * 250.0 * 2.0 + 5.0 * 170.0 * 0.9 + 2.0 * 430.0 * 6.0) * 1000.0 / 86_400.0
  waste_took = 40.0 * 6.0 + 7.0 * 30.0 + 3.0 * 50.0 - 80.0 * mouth.waste
  expect waste_took > 50.0
  expect (80.0 * mouth.oxygen).is_near(40.0 * 9.0 + 30.0 * 8.0 + 7.0 - bed_took - waste_took, 1e-3)
}

type Litres = Int where 20 <= it <= 45
type Tenths = Int where 0 <= it <= 10
data Branch { into: Size, flow: Litres, shade: Tenths, weeds: Tenths, waste: Tenths }
type Branches = List<Branch> where 1 <= it.size <= 5

// Each branch is one cell, with an inflow of its own.
fn tree_of(branches: [Branch]) -> Stream {
  var stream = Stream { reaches: [], inflows: [] }
  for at, branch in branches {
    below = branches.size - at - 1
    stream.reaches.push(Reach {
      ..channel("a", 500, if below > 0 { at + 1 + branch.into % below } else { none }),
      shade: F64(branch.shade * 10),
      weeds: F64(branch.weeds * 10),
    })

    water = Water { ..clean, waste: F64(branch.waste.pow(3)) }
    stream.inflows.push(inflow(at, branch.flow, water: water))
  }

  stream
}

// The plain way: step every cell together for ten days, moving loads and not concentrations.
// It shares the rates and `after` with the code, which have tests of their own.
fn stepped_together(stream: Stream, step: Step) -> List<List<Water>> {
  var flows = stream.inflows.map(source => source.flow)
  for at, reach in stream.reaches {
    if reach.into is some(into) { flows[into] += flows[at] }
  }

  var now = stream.reaches.map(_ => clean), days = stream.reaches.map(_ => List<Water>())
  for time in 0..10 * 86_400 by step {
    before = copy now
    for at, reach in stream.reaches {
      if time >= 9 * 86_400 { days[at].push(before[at]) }
      var parts: List<(Int, Water)> = [(500_000_000 - flows[at] * step, before[at])]
      parts.push((stream.inflows[at].flow * step, stream.inflows[at].water))
      for above in 0..at {
        if stream.reaches[above].into == at { parts.push((flows[above] * step, before[above])) }
      }

      moved = Water {
        temperature: parts.sum(part => F64(part.0) * part.1.temperature) / 5e8,
        oxygen: parts.sum(part => F64(part.0) * part.1.oxygen) / 5e8,
        waste: parts.sum(part => F64(part.0) * part.1.waste) / 5e8,
      }

      sky = august.sky_at(time % 86_400 + step / 2)
      now[at] = moved.after(Rates(reach, flows[at], step).exchange(sky, before[at].temperature))
    }
  }

  days
}

test "settling cell by cell agrees with stepping them all together" (branches: Branches) {
  stream = tree_of(branches)
  expected = stepped_together(stream, 1800)
  for at, day in days_of(stream, august, 500, 1800) {
    expect day.size == 48
    for i, water in day {
      expect water.temperature.is_near(expected[at][i].temperature, 1e-5)
      expect water.oxygen.is_near(expected[at][i].oxygen, 1e-5)
      expect water.waste.is_near(expected[at][i].waste, 1e-5)
    }
  }
}

// A pond of one cell, 100 m long and 10 m wide. The choices lie on each side of running out of
// oxygen, and of having any air, weeds or decay at all.
type Choice = Int where 0 <= it < 4
data Pond { depth: Choice, weeds: Choice, bed: Choice, decay: Choice, air: Choice, waste: Choice }

// Its inflow would take about `days` to fill it.
fn Pond.stream(self, days: Int) -> Stream {
  airs: List<F64?> = [none, 0.0, 0.01, 3.0]
  reach = Reach {
    ..channel("Pond", 100),
    width: 10_000,
    depth: [1000, 2000, 3000, 10_000][@depth],
    weeds: [0.0, 2.0, 30.0, 100.0][@weeds],
    bed_demand: [0.5, 0.01, 3.0, 20.0][@bed],
    decay: [0.3, 0.0, 0.002, 5.0][@decay],
    reaeration: airs[@air],
  }

  var source = inflow(0, 0, water: Water { ..clean, waste: [10_000.0, 1.0, 30.0, 400.0][@waste] })
  source.flow = reach.volume(100) / (days * 86_400)
  Stream { reaches: [reach], inflows: [source] }
}

// Returns the day of a pond of one cell. However still it is, finding that mustn't take more than a
// year of simulated days.
fn day_found_quickly(stream: Stream, weather: Weather, step: Step = 3600) -> List<Water> {
  (reach, source) = (stream.reaches[0], stream.inflows[0])
  skies = List.filled_by(86_400 / step, i => weather.sky_at(i * step + step / 2))
  incoming = List.filled(skies.size, source.water)
  flushed: Share = F64(source.flow * step) / F64(reach.volume(100))
  var cell = CellDays(incoming, flushed, Rates(reach, source.flow, step), skies)

  day = days_of(stream, weather, 100, step)[0]
  expect settle(edit cell, longest_wait) == day and cell.simulated <= 365
  day
}

// The plain way: fill the pond from its inflow, and repeat the day until it changes by `drift` or
// less.
fn day_after_waiting(stream: Stream, drift: F64) -> List<Water> {
  (reach, source) = (stream.reaches[0], stream.inflows[0])
  rates = Rates(reach, source.flow, 3600)
  skies = List.filled_by(24, hour => august.sky_at(hour * 3600 + 1800))
  flushed: Share = F64(source.flow * 3600) / F64(reach.volume(100))
  var day = List.filled(24, source.water), now = source.water
  loop {
    for hour, sky in skies {
      day[hour] = now
      now = now.mixed_with(source.water, flushed).after(rates.exchange(sky, now.temperature))
    }

    if is_close(day[0], now, drift) { return day }
  }
}

fn is_close(a: Water, b: Water, gap: F64) -> Bool {
  a.temperature.is_near(b.temperature, gap)
    and a.oxygen.is_near(b.oxygen, gap)
    and a.waste.is_near(b.waste, gap)
}

test "a pond's cycle is found quickly, and is the one that waiting leads to" (pond: Pond) {
  stream = pond.stream(60)
  expected = day_after_waiting(stream, 1e-8)
  for hour, water in day_found_quickly(stream, august) {
    expect is_close(water, expected[hour], 1e-5)
  }
}

test "a pond's hourly lows round just as they do after waiting" (pond: Pond) {
  stream = pond.stream(400)
  expect Lows.of(day_found_quickly(stream, august)).hourly
    == Lows.of(day_after_waiting(stream, 1e-7)).hourly
}

// In the dark at 20 °C a pond's cycle is flat, so what comes in at each step has to equal what goes
// out or is used. That gives its water with no waiting.
fn balanced_water(stream: Stream) -> Water {
  (reach, source) = (stream.reaches[0], stream.inflows[0])
  step = Rates(reach, source.flow, 3600).exchange(dark.sky_at(0), 20.0)
  flushed = F64(source.flow * 3600) / F64(reach.volume(100))
  spare = flushed * source.water.oxygen + step.aeration * step.saturation - step.respiration
  load = flushed * source.water.waste
  wanted = load * step.decay / (flushed + step.decay - flushed * step.decay)
  used = min(wanted, max(spare, 0.0))
  Water {
    temperature: 20.0,
    oxygen: max(spare - used, 0.0) / (flushed + step.aeration),
    waste: (load - used) / flushed,
  }
}

test "a pond that would take lifetimes to settle is found quickly, and in balance" (pond: Pond) {
  var stream = pond.stream(each(500, 2000, 10_000))
  stream.inflows[0].water.temperature = 20.0
  expected = balanced_water(stream)

  source = stream.inflows[0]
  flushed: Share = F64(source.flow * 3600) / F64(stream.reaches[0].volume(100))
  rates = Rates(stream.reaches[0], source.flow, 3600)
  (incoming, skies) = (List.filled(24, source.water), List.filled(24, dark.sky_at(0)))
  var cell = CellDays(incoming, flushed, rates, skies)
  expect is_close(cycle_start(edit cell, source.water), expected, 1e-5)

  // A pond that drifts by 0.0000001 a day is taken as settled. It's no further from its balance
  // than its oxygen and waste would drift in the time that it takes to fill.
  gap = 2e-7 / (24.0 * flushed)
  expect day_found_quickly(stream, dark).all(water => is_close(water, expected, gap))
}

const manure = Pond { depth: 2, weeds: 0, bed: 0, decay: 0, air: 0, waste: 0 }

test "a lagoon that waiting would never settle gets its exact cycle" {
  var stream = manure.stream(each(10_000, 30_000))
  stream.inflows[0].water.temperature = 20.0
  expect day_found_quickly(stream, dark).all(water => is_close(water, balanced_water(stream), 1e-5))
}

// Here a step's inflow changes the waste by hardly more than rounding does.
test "the strongest waste settles quickly with a short step" {
  var stream = Pond { ..manure, bed: 3 }.stream(each(2000, 30_000))
  stream.inflows[0].water.waste = 100_000.0
  expect day_found_quickly(stream, august, step: 12)[0].waste.is_near(100_000.0, 0.1)
}

test "a very still pond's cycle is found quickly in sunlight too" (pond: Pond) {
  expect day_found_quickly(pond.stream(each(500, 2000, 10_000)), august).size == 24
}
