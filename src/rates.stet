// How fast a reach's water warms, takes in air, and gains and loses oxygen.
import ./stream { Flow, Reach }
import ./water { Celsius, Exchange }
import ./weather { Sky, seconds_per_day, seconds_per_hour }

pub type Step = Int where 1 <= it <= seconds_per_hour  // seconds

const surface_heat_transfer = 30.0  // W/m² for each °C from equilibrium
const heat_capacity = 4.186e6       // J/m³ for each °C
const absorbed_sunlight = 0.9       // The rest is reflected.
const half_growth_light = 200.0     // W/m² at which weeds photosynthesize at half their best
const calm_transfer = 0.6           // m/day of oxygen transfer that even still water gets

// Logarithms of the factors by which each rate grows for each °C above 20.
const aeration_per_degree = 1.024.ln()
const decay_per_degree = 1.047.ln()
const life_per_degree = 1.065.ln()

// The mg/L of oxygen in fresh water that's in balance with the air at sea level, by Benson and
// Krause's formula.
fn saturation(temperature: Celsius) -> F64 {
  x = 1.0 / (temperature + 273.15)
  (-139.34411 + x * (1.575701e5 + x * (-6.642308e7 + x * (1.2438e10 - x * 8.621949e11)))).exp()
}

// O'Connor and Dobbins's estimate of the reaeration rate, per day at 20 °C.
fn estimated_reaeration(metres_per_second: F64, depth: F64) -> F64 {
  max(3.93 * (metres_per_second / depth).sqrt(), calm_transfer) / depth
}

// A cell's rates for one step at 20 °C. Those of oxygen are in mg/L.
pub type Rates {
  unshaded: F64,
  warming: F64,
  aeration: F64,
  photosynthesis: F64,
  respiration: F64,
  decay: F64,
}

pub fn Rates.new(reach: Reach, flow: Flow, step: Step) -> Rates {
  require flow <= reach.volume(reach.length) / step  // A longer step is refused before this.

  depth = F64(reach.depth) / 1000.0
  days = F64(step) / F64(seconds_per_day)
  weeds = reach.weeds / 100.0
  reaeration = reach.reaeration else estimated_reaeration(reach.metres_per_second(flow), depth)
  Rates {
    unshaded: 1.0 - reach.shade / 100.0,
    warming: implicit_share(surface_heat_transfer * F64(step) / (heat_capacity * depth)),
    aeration: reaeration * days,
    photosynthesis: weeds * reach.weed_photosynthesis / depth * days,
    respiration: (weeds * reach.weed_respiration + reach.bed_demand) / depth * days,
    decay: reach.decay * days,
  }
}

// The share of a gap that closes in one implicit Euler step, given the rate times the step. With
// this form, where a steady stream ends up doesn't depend on the step.
fn implicit_share(rate: F64) -> F64 { rate / (1.0 + rate) }

pub inline fn Rates.exchange(self, sky: Sky, temperature: Celsius) -> Exchange {
  light = sky.sunlight * @unshaded
  degrees = temperature - 20.0
  life = (life_per_degree * degrees).exp()

  // Evaporation holds shaded water between the air and its dew point.
  in_shade = (sky.air + sky.dew_point) / 2.0
  Exchange {
    equilibrium: in_shade + absorbed_sunlight * light / surface_heat_transfer,
    warming: @warming,
    saturation: saturation(temperature) * sky.atmospheres,
    aeration: @aeration * (aeration_per_degree * degrees).exp(),
    photosynthesis: @photosynthesis * life * light / (light + half_growth_light),
    respiration: @respiration * life,
    decay: implicit_share(@decay * (decay_per_degree * degrees).exp()),
  }
}
