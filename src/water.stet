// A parcel of water, and the two things that happen to it: it mixes with other water, and it
// trades warmth and oxygen with its surroundings.

// Even ice-cold water under pure oxygen sheds any more than this as bubbles.
pub const max_oxygen = 70.0

pub const max_celsius = 100.0
pub const max_waste = 100_000.0

pub type Celsius = F64 where 0.0 <= it <= max_celsius
pub type Oxygen = F64 where 0.0 <= it <= max_oxygen  // mg/L
pub type Waste = F64 where 0.0 <= it <= max_waste    // mg/L of oxygen that it takes to decay fully
pub type Share = F64 where 0.0 <= it <= 1.0
pub type Amount = F64 where 0.0 <= it <= 1e9

pub data Water { temperature: Celsius, oxygen: Oxygen, waste: Waste }

// What the surroundings do to the water in one step.
pub data Exchange {
  equilibrium: Celsius,    // the temperature that the air and the sun pull toward
  warming: Share,          // how much of the way there the water gets
  saturation: Oxygen,      // the oxygen that the air pulls toward
  aeration: Amount,        // the reaeration rate times the step
  photosynthesis: Amount,  // mg/L made by weeds
  respiration: Amount,     // mg/L wanted by weeds and the bed
  decay: Share,            // how much of the waste decays, given enough oxygen
}

// This blends warmth, oxygen or waste, and waste has the widest range of the three.
fn blend(from: F64, to: F64, share: Share) -> F64 {
  proved require 0.0 <= from <= max_waste, 0.0 <= to <= max_waste
  claim min(from, to) <= result <= max(from, to)
  claim (result - ((1.0 - share) * from + share * to)).abs() <= 1e-9

  // Only rounding can overshoot an end.
  (from + share * (to - from)).clamp(min(from, to), max(from, to))
}

pub spec fn is_weighted_mean(mean: F64, a: F64, b: F64, share_of_b: F64) -> Bool {
  min(a, b) <= mean <= max(a, b)
    and (mean - ((1.0 - share_of_b) * a + share_of_b * b)).abs() <= 1e-9
}

// Returns a mixture in which `other` makes up `share` of the whole.
pub fn Water.mixed_with(self, other: Water, share: Share) -> Water {
  claim never panics
  claim is_weighted_mean(result.temperature, @temperature, other.temperature, share)
  claim is_weighted_mean(result.oxygen, @oxygen, other.oxygen, share)
  claim is_weighted_mean(result.waste, @waste, other.waste, share)

  Water {
    temperature: blend(@temperature, other.temperature, share),
    oxygen: blend(@oxygen, other.oxygen, share),
    waste: blend(@waste, other.waste, share),
  }
}

// Returns the water one step later. Reaeration is worked out from the oxygen at the end of the
// step (implicit Euler), so it can't overshoot saturation however long the step is.
pub fn Water.after(self, exchange: Exchange) -> Water {
  // No range above is ever broken, so oxygen never goes negative.
  claim never panics
  claim result.waste <= @waste

  // No more waste decays than there was oxygen for.
  claim @waste - result.waste
    <= @oxygen + exchange.photosynthesis + exchange.aeration * exchange.saturation + 1e-8

  // Nor does it decay on oxygen that respiration used. Short of that, it decays at its full rate.
  spec available = @oxygen + exchange.photosynthesis + exchange.aeration * exchange.saturation
  spec spare = max(available - exchange.respiration, 0.0)
  spec rounding = 1e-8 + 1e-14 * available
  spec used = @waste - result.waste
  claim (used - min(@waste * exchange.decay, spare)).abs() <= rounding

  // The oxygen that the waste used is gone, and no other is lost unless it bubbles off. The air
  // brings less than it could to water that ends the step with some.
  spec not_brought = exchange.aeration * result.oxygen
  claim result.oxygen + not_brought <= spare - used + rounding
  claim result.oxygen + not_brought >= spare - used - rounding or result.oxygen == max_oxygen

  claim is_weighted_mean(result.temperature, @temperature, exchange.equilibrium, exchange.warming)

  temperature = blend(@temperature, exchange.equilibrium, exchange.warming)
  supply = @oxygen + exchange.photosynthesis + exchange.aeration * exchange.saturation
  decaying = @waste * exchange.decay
  demand = decaying + exchange.respiration
  if demand <= supply {
    oxygen = (supply - demand) / (1.0 + exchange.aeration)

    // The supply covers the demand, so what's left can't be negative.
    prove supply - demand >= 0.0 and oxygen >= 0.0
    return Water {
      temperature,
      oxygen: min(oxygen, max_oxygen),
      waste: blend(@waste, 0.0, exchange.decay),
    }
  }

  // The oxygen runs out. Respiration is served first, and the waste that goes without is carried
  // on, to take its oxygen further down.
  decayed = max(supply - exchange.respiration, 0.0)
  Water { temperature, oxygen: 0.0, waste: max(@waste - decayed, 0.0) }
}
