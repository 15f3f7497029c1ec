import ./grid { cut }
import ./rates { Step }
import ./samples { august, channel, clean, dark, fork, inflow }
import ./stream { Metres, Reach }

pub fn days_of(stream: Stream, weather: Weather, cell: Metres, step: Step) -> List<List<Water>> {
  simulate_day(stream, Grid(cut(stream, cell), step), weather, day => copy day)
}

// How many days are simulated before the cell settles.
pub fn days_to_settle(edit cell: CellDays) -> Int {
  expect settle(edit cell, longest_wait) is not none
  cell.simulated
}

fn inert(reach: Reach) -> Reach {
  Reach { ..reach, bed_demand: 0.0, decay: 0.0, reaeration: 0.0 }
}

test "a junction and a pipe mix by flow" {
  stream = Stream {
    reaches: fork().reaches.map(reach => inert(reach)),
    inflows: [
      inflow(0, 90, water: Water { temperature: 20.0, oxygen: 9.0, waste: 0.0 }),
      inflow(1, 30, water: Water { temperature: 20.0, oxygen: 1.0, waste: 40.0 }),
      inflow(1, 0, water: Water { temperature: 90.0, oxygen: 0.0, waste: 999.0 }),
      inflow(2, 20, at: 100, water: Water { temperature: 20.0, oxygen: 0.0, waste: 80.0 }),
    ],
  }

  days = days_of(stream, dark, 100, 600)
  expect days[5].all(water => water.oxygen.is_near(7.0, 1e-6) and water.waste.is_near(10.0, 1e-6))
  expect days[6].all(water => water.oxygen.is_near(6.0, 1e-6) and water.waste.is_near(20.0, 1e-6))
}

test "the sag below an outfall follows Streeter and Phelps's curve" {
  sewage = Water { temperature: 20.0, oxygen: 8.0, waste: 20.0 }
  reach = Reach { ..channel("a", 20_000), bed_demand: 0.0, decay: 0.5, reaeration: 1.5 }
  stream = Stream { reaches: [reach], inflows: [inflow(0, 100, water: sewage)] }
  for at, day in days_of(stream, dark, 100, each(200, 900)) {
    t = F64(at + 1) * 1000.0 / 86_400.0
    deficit = 10.0 * ((-0.5 * t).exp() - (-1.5 * t).exp()) + 1.092 * (-1.5 * t).exp()
    expect day[0].oxygen.is_near(9.092 - deficit, 0.03)
    expect day[0].waste.is_near(20.0 * (-0.5 * t).exp(), 0.03)
  }
}

test "a weedy reach is lowest around dawn, and oversaturated in the afternoon" {
  reach = Reach { ..channel("a", 8000), weeds: 80.0 }
  days = days_of(Stream { reaches: [reach], inflows: [inflow(0, 100)] }, august, 500, 600)
  day = days[days.size - 1]
  lowest = day.find_min_by(water => water.oxygen) else panic("a day has steps")
  expect 0 <= lowest / 6 <= 6

  // By hand: nine dark hours take it from about 8.5 mg/L three quarters of the way down to 4.2.
  expect day[5 * 6].oxygen.is_near(5.3, 0.2)
  expect day[13 * 6].oxygen > 9.1
  expect day[16 * 6].temperature > day[6 * 6].temperature + 3.0
}

test "a heavy load empties the oxygen, and its waste is carried on" {
  slurry = Water { ..clean, waste: 2000.0 }
  stream = Stream { reaches: [channel("a", 3000)], inflows: [inflow(0, 100, water: slurry)] }
  days = days_of(stream, dark, 100, 600)

  // In the 8 hours that this takes, the air can bring in about 11 mg/L.
  expect days[29].all(water => water.oxygen == 0.0 and 1975.0 < water.waste < 1985.0)
}

test "a pond that hasn't settled is refused, and not reported as it stands" {
  pond = Reach { ..channel("a", 100), width: 50_000, depth: 3000 }
  stream = Stream { reaches: [pond], inflows: [inflow(0, 1)] }
  grid = Grid(cut(stream, 100), 3600)
  expect simulate_day(stream, grid, august, day => day.size, 10) fails Unsettled { .. }
  expect simulate_day(stream, grid, august, day => day.size) == [24]
}

// In the dark with no air, a cell only loses oxygen to its bed and its waste, so what's missing at
// the mouth can be counted up from the description alone.
test "the oxygen that leaves is what came in, less what the bed and the waste took" {
  reaches = [
    Reach { ..inert(channel("Left", 250, 2)), bed_demand: 8.0, decay: 3.0 },
    Reach { ..inert(channel("Right", 170, 2)), width: 900, depth: 700, bed_demand: 5.0 },
    Reach { ..inert(channel("Main", 430)), width: 6000, depth: 300, bed_demand: 2.0, decay: 1.0 },
  ]

  sources = [
    (0, 0, 40, 9.0, 6.0),
    (1, 0, 30, 8.0, 0.0),
    (2, 90, 7, 1.0, 30.0),
    (2, 99, 3, 0.0, 50.0),
  ]
  inflows = sources.map(((reach, at, litres, oxygen, waste)) => {
    inflow(reach, litres, at, Water { temperature: 20.0, oxygen, waste })
  })

  days = days_of(Stream { reaches, inflows }, dark, each(60, 100, 500), each(60, 600))
  mouth = days[days.size - 1][0]

  // These are all in mg/s.
  bed_took = (8.0 * 250.0 * 2.0 + 5.0 * 170.0 * 0.9 + 2.0 * 430.0 * 6.0) * 1000.0 / 86_400.0
  waste_took = 40.0 * 6.0 + 7.0 * 30.0 + 3.0 * 50.0 - 80.0 * mouth.waste
  expect waste_took > 50.0
  expect (80.0 * mouth.oxygen).is_near(40.0 * 9.0 + 30.0 * 8.0 + 7.0 - bed_took - waste_took, 1e-3)
}

type Litres = Int where 20 <= it <= 45
type Tenths = Int where 0 <= it <= 10
data Branch { into: Size, flow: Litres, shade: Tenths, weeds: Tenths, waste: Tenths }
type Branches = List<Branch> where 1 <= it.size <= 5

// Each branch is one cell, with an inflow of its own.
fn tree_of(branches: [Branch]) -> Stream {
  var stream = Stream { reaches: [], inflows: [] }
  for at, branch in branches {
    below = branches.size - at - 1
    stream.reaches.push(Reach {
      ..channel("a", 500, if below > 0 { at + 1 + branch.into % below } else { none }),
      shade: F64(branch.shade * 10),
      weeds: F64(branch.weeds * 10),
    })

    water = Water { ..clean, waste: F64(branch.waste.pow(3)) }
    stream.inflows.push(inflow(at, branch.flow, water: water))
  }

  stream
}

// The plain way: step every cell together for ten days, moving loads and not concentrations.
// It shares the rates and `after` with the code, which have tests of their own.
fn stepped_together(stream: Stream, step: Step) -> List<List<Water>> {
  var flows = stream.inflows.map(source => source.flow)
  for at, reach in stream.reaches {
    if reach.into is some(into) { flows[into] += flows[at] }
  }

  var now = stream.reaches.map(_ => clean), days = stream.reaches.map(_ => List<Water>())
  for time in 0..10 * 86_400 by step {
    before = copy now
    for at, reach in stream.reaches {
      if time >= 9 * 86_400 { days[at].push(before[at]) }
      var parts: List<(Int, Water)> = [(500_000_000 - flows[at] * step, before[at])]
      parts.push((stream.inflows[at].flow * step, stream.inflows[at].water))
      for above in 0..at {
        if stream.reaches[above].into == at { parts.push((flows[above] * step, before[above])) }
      }

      moved = Water {
        temperature: parts.sum(part => F64(part.0) * part.1.temperature) / 5e8,
        oxygen: parts.sum(part => F64(part.0) * part.1.oxygen) / 5e8,
        waste: parts.sum(part => F64(part.0) * part.1.waste) / 5e8,
      }

      sky = august.sky_at(time % 86_400 + step / 2)
      now[at] = moved.after(Rates(reach, flows[at], step).exchange(sky, before[at].temperature))
    }
  }

  days
}

test "settling cell by cell agrees with stepping them all together" (branches: Branches) {
  stream = tree_of(branches)
  expected = stepped_together(stream, 1800)
  for at, day in days_of(stream, august, 500, 1800) {
    expect day.size == 48
    for i, water in day {
      expect water.temperature.is_near(expected[at][i].temperature, 1e-5)
      expect water.oxygen.is_near(expected[at][i].oxygen, 1e-5)
      expect water.waste.is_near(expected[at][i].waste, 1e-5)
    }
  }
}
