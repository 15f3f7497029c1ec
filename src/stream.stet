// A stream as the volunteers describe it.
import ./water { Celsius, Oxygen, Waste, Water }

// Sizes and flows are whole numbers, so that whether a step fits in a cell is decided exactly.
pub type Metres = Int where 1 <= it <= 1_000_000
pub type Millimetres = Int where 1 <= it <= 1_000_000
pub type Flow = Int where 0 <= it <= 1 << 56  // mL/s
pub type Percent = F64 where 0.0 <= it <= 100.0
pub type Rate = F64 where 0.0 <= it <= 1000.0  // for one day at 20 °C

// A length of channel that's much the same from end to end.
pub data Reach {
  name: Text,
  into: Size? = none,  // the reach whose top this one flows into, or none at the mouth
  length: Metres,
  width: Millimetres,
  depth: Millimetres,
  shade: Percent = 0.0,
  weeds: Percent = 0.0,              // how much of the bed they cover
  weed_photosynthesis: Rate = 40.0,  // g/m² of weeds, in unlimited light
  weed_respiration: Rate = 10.0,     // g/m² of weeds
  bed_demand: Rate = 0.5,            // g/m² of bed
  decay: Rate = 0.3,
  reaeration: Rate? = none,  // none to estimate it from the depth and the speed
}

// A headwater, a spring, a ditch or a pipe. `at` is in metres from the top of its reach.
pub data Inflow { name: Text, reach: Size, at: Size = 0, flow: Flow, water: Water }

pub data Stream { reaches: List<Reach>, inflows: List<Inflow> }

// Each reach comes before the one that it flows into, and each inflow enters somewhere on a reach.
pub fn Stream.is_well_formed(self) -> Bool {
  for at, reach in @reaches {
    if reach.into is some(into) and not (at < into < @reaches.size) { return false }
  }

  @inflows.all(inflow => inflow.reach < @reaches.size and inflow.at < @reaches[inflow.reach].length)
}

pub fn Reach.metres_per_second(self, flow: Flow) -> F64 { F64(flow) / F64(@width * @depth) }

// The millilitres that a length of the reach holds.
pub fn Reach.volume(self, length: Metres) -> Int { length * @width * @depth }

// What can be set about a reach. Its length and its place can't, since they decide the cells.
pub type ReachSetting =
  | width(Millimetres)
  | depth(Millimetres)
  | shade(Percent)
  | weeds(Percent)
  | weed_photosynthesis(Rate)
  | weed_respiration(Rate)
  | bed_demand(Rate)
  | decay(Rate)
  | reaeration(Rate)

pub fn Reach.set(edit self, setting: ReachSetting) {
  match setting {
    :width(width) => @width = width
    :depth(depth) => @depth = depth
    :shade(percent) => @shade = percent
    :weeds(percent) => @weeds = percent
    :weed_photosynthesis(rate) => @weed_photosynthesis = rate
    :weed_respiration(rate) => @weed_respiration = rate
    :bed_demand(rate) => @bed_demand = rate
    :decay(rate) => @decay = rate
    :reaeration(rate) => @reaeration = rate
  }
}

pub type InflowSetting = flow(Flow) | temperature(Celsius) | oxygen(Oxygen) | waste(Waste)

pub fn Inflow.set(edit self, setting: InflowSetting) {
  match setting {
    :flow(flow) => @flow = flow
    :temperature(temperature) => @water.temperature = temperature
    :oxygen(oxygen) => @water.oxygen = oxygen
    :waste(waste) => @water.waste = waste
  }
}
