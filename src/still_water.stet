// Searches for the daily cycle of a pond or a lagoon, which could take decades to settle by itself.
import ./balance { balance_point }
import ./cell_days { CellDays, is_settled, tolerance }
import ./water { Water, max_celsius, max_oxygen, max_waste }

// A search for a cell's cycle costs about this many days, so it isn't begun any sooner.
const days_before_search = 50

// If a step replaces less of a cell than this, rounding hides so much of what flows in that a
// search could end far from the cycle. Such a cell can only be waited for.
const least_searched_share = 1e-11

// The end of a wait is only estimated, so the water gets this many more days to settle from there.
const max_days_past_estimate = 50

// Whether the cell has just been waited for long enough to try a search, and can be searched.
pub fn is_due_for_search(cell: CellDays) -> Bool {
  cell.simulated == days_before_search and cell.flushed >= least_searched_share
}

// Returns the settled water at midnight that waiting from `start` leads to. Waiting stops a hair
// short of the exact cycle, which is enough to tip a rounded figure, so this stops there too. It
// returns the exact cycle if the wait would be over `max_days`, or if its end can't be estimated.
pub fn skip_waiting(edit cell: CellDays, start: Water, max_days: Int) -> Water {
  cycle = cycle_start(edit cell, start)
  var water = end_of_waiting(edit cell, start, cycle, max_days) else return cycle
  for _ in 0..max_days_past_estimate {
    next = cell.day_after(water)
    if is_settled(water, next) { return water }
    water = next
  }

  cycle
}

// Returns the water at midnight that a day leaves as it was, beginning the search at `start`.
//
// A day draws any two waters closer, so there's just one. Warmth depends on nothing else, and is
// found first. Oxygen and waste depend on each other, so each waste that's tried gets the oxygen
// that's in balance with it.
fn cycle_start(edit cell: CellDays, start: Water) -> Water {
  temperature = balance_point(start.temperature, max_celsius, tried => {
    cell.day_after(Water { ..start, temperature: tried }).temperature - tried
  })

  warmed = Water { ..start, temperature }
  waste = balance_point(start.waste, max_waste, tried => {
    balanced = with_balanced_oxygen(edit cell, Water { ..warmed, waste: tried })
    cell.day_after(balanced).waste - tried
  })

  with_balanced_oxygen(edit cell, Water { ..warmed, waste })
}

fn with_balanced_oxygen(edit cell: CellDays, water: Water) -> Water {
  oxygen = balance_point(water.oxygen, max_oxygen, tried => {
    cell.day_after(Water { ..water, oxygen: tried }).oxygen - tried
  })

  Water { ..water, oxygen }
}

// How far some water's warmth, oxygen and waste are from another's.
type Gap = [F64; 3]

fn gap_between(a: Water, b: Water) -> Gap {
  [a.temperature - b.temperature, a.oxygen - b.oxygen, a.waste - b.waste]
}

// No water lies beyond these ranges, though a gap that's only estimated may.
fn moved(water: Water, gap: Gap) -> Water {
  Water {
    temperature: (water.temperature + gap[0]).clamp(0.0, max_celsius),
    oxygen: (water.oxygen + gap[1]).clamp(0.0, max_oxygen),
    waste: (water.waste + gap[2]).clamp(0.0, max_waste),
  }
}

// Estimates where repeating the day from `start` would settle, or returns none if that would take
// more than `max_days`. Each day is taken to act in proportion to the gap from the exact `cycle`.
fn end_of_waiting(edit cell: CellDays, start: Water, cycle: Water, max_days: Int) -> Water? {
  // What a day makes of a gap of 1 in each part. A nudge is large enough to outweigh rounding, and
  // stays in range.
  unmoved = cell.day_after(cycle)
  var effects = List<List<F64>>()
  for part, value in [cycle.temperature, cycle.oxygen, cycle.waste] {
    var nudge = [0.0; 3]
    nudge[part] = if value > 1.0 { -1e-4 * value } else { 1e-4 }
    left = gap_between(cell.day_after(moved(cycle, nudge)), unmoved)
    effects.push(left.map(amount => amount / nudge[part]))
  }

  var gap = gap_between(start, cycle)
  for _ in 0..max_days {
    var next = [0.0; 3]
    for part, effect in effects {
      for i in 0..3 { next[i] += gap[part] * effect[i] }
    }

    if [0, 1, 2].all(i => (next[i] - gap[i]).abs() <= tolerance) { return moved(cycle, gap) }
    gap = next
  }

  none
}
