import ./cycle { days_of, days_to_settle }
import ./lows { Lows }
import ./rates { Rates, Step }
import ./samples { august, channel, clean, dark, inflow }
import ./stream { Reach, Stream }
import ./water { Share }
import ./weather { Weather }

// A pond of one cell, 100 m long and 10 m wide. The choices lie on each side of running out of
// oxygen, and of having any air, weeds or decay at all.
type Choice = Int where 0 <= it < 4
data Pond { depth: Choice, weeds: Choice, bed: Choice, decay: Choice, air: Choice, waste: Choice }

// Its inflow would take about `days` to fill it.
fn Pond.stream(self, days: Int) -> Stream {
  airs: List<F64?> = [none, 0.0, 0.01, 3.0]
  reach = Reach {
    ..channel("Pond", 100),
    width: 10_000,
    depth: [1000, 2000, 3000, 10_000][@depth],
    weeds: [0.0, 2.0, 30.0, 100.0][@weeds],
    bed_demand: [0.5, 0.01, 3.0, 20.0][@bed],
    decay: [0.3, 0.0, 0.002, 5.0][@decay],
    reaeration: airs[@air],
  }

  var source = inflow(0, 0, water: Water { ..clean, waste: [10_000.0, 1.0, 30.0, 400.0][@waste] })
  source.flow = reach.volume(100) / (days * 86_400)
  Stream { reaches: [reach], inflows: [source] }
}

// Returns what `use` makes of the pond's cell, before any day has been simulated.
fn with_cell<T: Owned>(
  stream: Stream,
  weather: Weather,
  step: Step,
  use: fn(edit CellDays) -> T,
) -> T {
  (reach, source) = (stream.reaches[0], stream.inflows[0])
  skies = List.filled_by(86_400 / step, i => weather.sky_at(i * step + step / 2))
  incoming = List.filled(skies.size, source.water)
  flushed: Share = F64(source.flow * step) / F64(reach.volume(100))
  var cell = CellDays(incoming, flushed, Rates(reach, source.flow, step), skies)
  use(edit cell)
}

// However still the pond is, finding its cycle mustn't take more than a year of simulated days.
fn day_found_quickly(stream: Stream, weather: Weather, step: Step = 3600) -> List<Water> {
  expect with_cell(stream, weather, step, (edit cell) => days_to_settle(edit cell)) <= 365
  days_of(stream, weather, 100, step)[0]
}

// The plain way: fill the pond from its inflow, and repeat the day until it changes by `drift` or
// less.
fn day_after_waiting(stream: Stream, drift: F64) -> List<Water> {
  (reach, source) = (stream.reaches[0], stream.inflows[0])
  rates = Rates(reach, source.flow, 3600)
  skies = List.filled_by(24, hour => august.sky_at(hour * 3600 + 1800))
  flushed: Share = F64(source.flow * 3600) / F64(reach.volume(100))
  var day = List.filled(24, source.water), now = source.water
  loop {
    for hour, sky in skies {
      day[hour] = now
      now = now.mixed_with(source.water, flushed).after(rates.exchange(sky, now.temperature))
    }

    if is_close(day[0], now, drift) { return day }
  }
}

fn is_close(a: Water, b: Water, gap: F64) -> Bool {
  a.temperature.is_near(b.temperature, gap)
    and a.oxygen.is_near(b.oxygen, gap)
    and a.waste.is_near(b.waste, gap)
}

// In the dark at 20 °C a pond's cycle is flat, so what comes in at each step has to equal what goes
// out or is used. That gives its water with no waiting.
fn balanced_water(stream: Stream) -> Water {
  (reach, source) = (stream.reaches[0], stream.inflows[0])
  step = Rates(reach, source.flow, 3600).exchange(dark.sky_at(0), 20.0)
  flushed = F64(source.flow * 3600) / F64(reach.volume(100))
  spare = flushed * source.water.oxygen + step.aeration * step.saturation - step.respiration
  load = flushed * source.water.waste
  wanted = load * step.decay / (flushed + step.decay - flushed * step.decay)
  used = min(wanted, max(spare, 0.0))
  Water {
    temperature: 20.0,
    oxygen: max(spare - used, 0.0) / (flushed + step.aeration),
    waste: (load - used) / flushed,
  }
}

const manure = Pond { depth: 2, weeds: 0, bed: 0, decay: 0, air: 0, waste: 0 }

test "a pond's cycle is found quickly, and is the one that waiting leads to" (pond: Pond) {
  stream = pond.stream(60)
  expected = day_after_waiting(stream, 1e-8)
  for hour, water in day_found_quickly(stream, august) {
    expect is_close(water, expected[hour], 1e-5)
  }
}

test "a pond's hourly lows round just as they do after waiting" (pond: Pond) {
  stream = pond.stream(400)
  expect Lows.of(day_found_quickly(stream, august)).hourly
    == Lows.of(day_after_waiting(stream, 1e-7)).hourly
}

test "a pond that would take lifetimes to settle is found quickly, and in balance" (pond: Pond) {
  var stream = pond.stream(each(500, 2000, 10_000))
  stream.inflows[0].water.temperature = 20.0
  expected = balanced_water(stream)

  source = stream.inflows[0]
  exact = with_cell(stream, dark, 3600, (edit cell) => cycle_start(edit cell, source.water))
  expect is_close(exact, expected, 1e-5)

  // A pond that drifts by 0.0000001 a day is taken as settled. It's no further from its balance
  // than its oxygen and waste would drift in the time that it takes to fill.
  flushed = F64(source.flow * 3600) / F64(stream.reaches[0].volume(100))
  gap = 2e-7 / (24.0 * flushed)
  expect day_found_quickly(stream, dark).all(water => is_close(water, expected, gap))
}

test "a lagoon that waiting would never settle gets its exact cycle" {
  var stream = manure.stream(each(10_000, 30_000))
  stream.inflows[0].water.temperature = 20.0
  expect day_found_quickly(stream, dark).all(water => is_close(water, balanced_water(stream), 1e-5))
}

// Here a step's inflow changes the waste by hardly more than rounding does.
test "the strongest waste settles quickly with a short step" {
  var stream = Pond { ..manure, bed: 3 }.stream(each(2000, 30_000))
  stream.inflows[0].water.waste = 100_000.0
  expect day_found_quickly(stream, august, step: 12)[0].waste.is_near(100_000.0, 0.1)
}

test "a very still pond's cycle is found quickly in sunlight too" (pond: Pond) {
  expect day_found_quickly(pond.stream(each(500, 2000, 10_000)), august).size == 24
}
