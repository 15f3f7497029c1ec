// Searches for the daily cycle of a pond or a lagoon, which could take decades to settle by itself.
import ./balance { balance_point }
import ./cell_days { CellDays, is_settled, tolerance }
import ./water { Water, max_celsius, max_oxygen, max_waste }

// A search for a cell's cycle costs about this many days, so it isn't begun any sooner.
const days_before_search = 50

// If a step replaces less of a cell than this, rounding hides so much of what flows in that a
// search could end far from the cycle. Such a cell can only be waited for.
const least_searched_share = 1e-11

// The end of a wait is only estimated, so the water gets this many more days to settle from there.
const max_days_past_estimate = 50

// Whether the cell has just been waited for long enough to try a search, and can be searched.
pub fn is_due_for_search(cell: CellDays) -> Bool {
  cell.simulated == days_before_search and cell.flushed >= least_searched_share
}

// Returns the settled water at midnight that waiting from `start` leads to. Waiting stops a hair
// short of the exact cycle, which is enough to tip a rounded figure, so this stops there too. It
// returns the exact cycle if the wait would be over `max_days`, or if its end can't be estimated.
pub fn skip_waiting(edit cell: CellDays, start: Water, max_days: Int) -> Water {
  cycle = cycle_start(edit cell, start)
  var water = end_of_waiting(edit cell, start, cycle, max_days) else return cycle
  for _ in 0..max_days_past_estimate {
    next = cell.day_after(water)
    if is_settled(water, next) { return water }
    water = next
  }

  cycle
}

// Returns the water at midnight that a day leaves as it was, beginning the search at `start`.
//
// A day draws any two waters closer, so there's just one. Warmth depends on nothing else, and is
// found first. Oxygen and waste depend on each other, so each waste that's tried gets the oxygen
// that's in balance with it.
fn cycle_start(edit cell: CellDays, start: Water) -> Water {
  temperature = balance_point(start.temperature, max_celsius, tried => {
    cell.day_after(Water { ..start, temperature: tried }).temperature - tried
  })

  warmed = Water { ..start, temperature }
  waste = balance_point(start.waste, max_waste, tried => {
    balanced = with_balanced_oxygen(edit cell, Water { ..warmed, waste: tried })
    cell.day_after(balanced).waste - tried
  })

  with_balanced_oxygen(edit cell, Water { ..warmed, waste })
}

fn with_balanced_oxygen(edit cell: CellDays, water: Water) -> Water {
  oxygen = balance_point(water.oxygen, max_oxygen, tried => {
    cell.day_after(Water { ..water, oxygen: tried }).oxygen - tried
  })

  Water { ..water, oxygen }
}

// How far some water is from another.
data Gap { temperature: F64 = 0.0, oxygen: F64 = 0.0, waste: F64 = 0.0 }

fn gap_between(a: Water, b: Water) -> Gap {
  Gap {
    temperature: a.temperature - b.temperature,
    oxygen: a.oxygen - b.oxygen,
    waste: a.waste - b.waste,
  }
}

fn Gap.plus(self, other: Gap) -> Gap {
  Gap {
    temperature: @temperature + other.temperature,
    oxygen: @oxygen + other.oxygen,
    waste: @waste + other.waste,
  }
}

fn Gap.times(self, factor: F64) -> Gap {
  Gap { temperature: @temperature * factor, oxygen: @oxygen * factor, waste: @waste * factor }
}

fn Gap.divided_by(self, divisor: F64) -> Gap {
  Gap { temperature: @temperature / divisor, oxygen: @oxygen / divisor, waste: @waste / divisor }
}

// Whether a day that changes the gap to `next` would count as settled.
fn Gap.has_settled(self, next: Gap) -> Bool {
  (next.temperature - @temperature).abs() <= tolerance
    and (next.oxygen - @oxygen).abs() <= tolerance
    and (next.waste - @waste).abs() <= tolerance
}

// No water lies beyond these ranges, though a gap that's only estimated may.
fn moved(water: Water, gap: Gap) -> Water {
  Water {
    temperature: (water.temperature + gap.temperature).clamp(0.0, max_celsius),
    oxygen: (water.oxygen + gap.oxygen).clamp(0.0, max_oxygen),
    waste: (water.waste + gap.waste).clamp(0.0, max_waste),
  }
}

// The gap from the cycle that a day leaves, if it began with a gap of 1 in just one part.
data Effects { of_temperature: Gap, of_oxygen: Gap, of_waste: Gap }

// A nudge is large enough to outweigh rounding, and keeps the value in range.
fn nudge_for(value: F64) -> F64 {
  if value > 1.0 { -1e-4 * value } else { 1e-4 }
}

fn effects_near(edit cell: CellDays, cycle: Water) -> Effects {
  unmoved = cell.day_after(cycle)
  temperature = nudge_for(cycle.temperature)
  oxygen = nudge_for(cycle.oxygen)
  waste = nudge_for(cycle.waste)
  after_temperature = cell.day_after(moved(cycle, Gap { temperature }))
  after_oxygen = cell.day_after(moved(cycle, Gap { oxygen }))
  after_waste = cell.day_after(moved(cycle, Gap { waste }))
  Effects {
    of_temperature: gap_between(after_temperature, unmoved).divided_by(temperature),
    of_oxygen: gap_between(after_oxygen, unmoved).divided_by(oxygen),
    of_waste: gap_between(after_waste, unmoved).divided_by(waste),
  }
}

// The gap a day later, if the day acts in proportion to each of its parts.
fn Effects.day_after(self, gap: Gap) -> Gap {
  @of_temperature.times(gap.temperature)
    .plus(@of_oxygen.times(gap.oxygen))
    .plus(@of_waste.times(gap.waste))
}

// Estimates where repeating the day from `start` would settle, or returns none if that would take
// more than `max_days`. `cycle` is the exact one.
fn end_of_waiting(edit cell: CellDays, start: Water, cycle: Water, max_days: Int) -> Water? {
  effects = effects_near(edit cell, cycle)
  var gap = gap_between(start, cycle)
  for _ in 0..max_days {
    next = effects.day_after(gap)
    if gap.has_settled(next) { return moved(cycle, gap) }
    gap = next
  }

  none
}
