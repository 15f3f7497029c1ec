// Samples and helpers that several modules' tests share.
import ./lows { Level, Lows }
import ./money { Money }
import ./reading/study_file { read_study }
import ./runs { run }
import ./scoring { Score, Scorecard }
import ./stream { Flow, Inflow, Metres, Reach, Stream }
import ./water { Water }
import ./weather { Weather }

pub const august = Weather { sunrise: 6 * 3600, sunset: 20 * 3600, air_low: 15.0, air_high: 30.0 }

// No sun, and air that holds the water at 20 °C.
pub const dark = Weather { ..august, air_low: 20.0, air_high: 20.0, noon_sun: 0.0 }

pub const clean = Water { temperature: 18.0, oxygen: 9.0, waste: 1.0 }

// A reach with a cross-section of one square metre.
pub fn channel(name: Str, length: Metres, into: Size? = none) -> Reach {
  Reach { name, into, length, width: 2000, depth: 500 }
}

pub fn inflow(reach: Size, litres_per_second: Int, at: Size = 0, water: Water = clean) -> Inflow {
  Inflow { name: "inflow", reach, at, flow: litres_per_second * 1000, water }
}

// Two arms that join, with a pipe halfway down the main stem. In cells of 100 m, the left arm is
// cells 0 to 2, the right arm 3 and 4, and the main stem 5 and 6.
pub fn fork() -> Stream {
  Stream {
    reaches: [channel("Left", 250, 2), channel("Right", 200, 2), channel("Main", 200)],
    inflows: [inflow(0, 100), inflow(1, 50), inflow(2, 10, at: 100)],
  }
}

// The first 15 lines of a file. The ditch's water takes 1,000 s to cross each 100 m.
pub const ditch_file = """
  [day]
  sunrise = 06:00
  sunset = 20:00
  air_low_c = 15
  air_high_c = 30
  [inflow Spring]
  reach = Ditch
  flow_l_s = 100
  temperature_c = 18
  oxygen_mg_l = 9
  waste_mg_l = 1
  [reach Ditch]
  length_m = 6000
  width_m = 2
  depth_m = 0.5

  """

// Nothing adds or takes oxygen in this ditch, so the results can be worked out by hand. The drain
// takes its last 2,000 m to (9 + 0) / 2 = 4.5 mg/L. The file ends inside its [study].
pub const drained_file = ditch_file + """
  bed_demand_g_m2_day = 0
  decay_per_day = 0
  reaeration_per_day = 0
  [inflow Drain]
  reach = Ditch
  at_m = 4000
  flow_l_s = 100
  temperature_c = 18
  oxygen_mg_l = 0
  waste_mg_l = 0
  [study]
  cell_m = 500
  step_s = 600

  """

// A cell at 9 mg/L, apart from one hour.
pub fn dipping(hour: Int, level: Level, warmest: F64 = 20.0) -> Lows {
  hourly = List<Level>.filled_by(24, each_hour => if each_hour == hour { level } else { 9000 })
  Lows { daily: level, hourly, warmest }
}

pub fn score(
  name: Str,
  cost: Money,
  gained: Size = 0,
  lost: Size = 0,
  worsened: Size = 0,
  lowest: Level = 4250,
) -> Score {
  Score { name, cost, gained, lost, worsened, lowest }
}

// Under just one condition, a plan's score there is its score overall.
pub fn under_one_condition(scores: [Score]) -> List<Scorecard> {
  scores.map(overall => Scorecard { overall, alone: [overall] })
}

// Returns why a file is refused, or "none". A mistake in reading it comes after its line, or 0.
pub fn mistake_in(text: Str) -> Text {
  study = read_study(text) catch e { return "{e.line else 0}: {e.message}" }
  _ = run(study, []) catch e { return e.message }
  "none"
}
