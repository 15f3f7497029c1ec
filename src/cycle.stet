// Finds the daily cycle that a stream settles into when the same day repeats.
//
// Nothing moves upstream, so each cell is settled in turn from the top, given the whole day of
// water that reaches it. That's the cycle that stepping all the cells together would end up in, but
// it takes about two days for each cell, however long water takes to travel the stream. A pond or a
// lagoon could take decades, so the start of its cycle is searched for.
import ./balance { balance_point }
import ./cell_days { CellDays, is_settled, tolerance }
import ./grid { Cell, Grid, flow_into, flows_add_up }
import ./rates { Rates }
import ./stream { Flow, Stream }
import ./water { Share, Water, is_weighted_mean, max_celsius, max_oxygen, max_waste }
import ./weather { Weather, seconds_per_day }

// A search for a cell's cycle costs about this many days, so it isn't begun any sooner.
const days_before_search = 50

// If a step replaces less of a cell than this, rounding hides so much of what flows in that a
// search could end far from the cycle. Such a cell can only be waited for.
const least_searched_share = 1e-11

// The end of a wait is only estimated, so the water gets this many more days to settle from there.
const max_days_past_estimate = 50

pub const max_years = 100
const longest_wait = max_years * 365  // days

// A cell whose water is too nearly still to search, and is changing after `max_years`.
pub data Unsettled { cell: Cell }

// A steady flow, and its water at the start of each step of the day.
data Supply { flow: Flow, day: List<Water> }

spec fn is_mixture(mixed: Water, a: Water, b: Water, share_of_b: F64) -> Bool {
  is_weighted_mean(mixed.temperature, a.temperature, b.temperature, share_of_b)
    and is_weighted_mean(mixed.oxygen, a.oxygen, b.oxygen, share_of_b)
    and is_weighted_mean(mixed.waste, a.waste, b.waste, share_of_b)
}

fn Supply.joined(self, other: Supply) -> Supply {
  require @day.size == other.day.size, other.flow > 0
  claim result.flow == @flow + other.flow and result.day.size == @day.size
  claim every i, mixed in result.day {
    is_mixture(mixed, @day[i], other.day[i], F64(other.flow) / F64(result.flow))
  }

  flow: Flow = @flow + other.flow
  share: Share = F64(other.flow) / F64(flow)
  Supply { flow, day: List.filled_by(@day.size, i => @day[i].mixed_with(other.day[i], share)) }
}

spec fn flow_arriving(arriving: Map<Size, Supply>, cell: Size) -> Int {
  if arriving.get(cell) is some(supply) { supply.flow } else { 0 }
}

fn add_supply(edit arriving: Map<Size, Supply>, cell: Size, take supply: Supply) {
  claim every at: Size {
    flow_arriving(arriving, at)
      == flow_arriving(old arriving, at) + if at == cell { (old supply).flow } else { 0 }
  }

  arriving[cell] = if arriving.get(cell) is some(earlier) { earlier.joined(supply) } else { supply }
}

spec fn is_within(a: Water, b: Water, gap: F64) -> Bool {
  (a.temperature - b.temperature).abs() <= gap
    and (a.oxygen - b.oxygen).abs() <= gap
    and (a.waste - b.waste).abs() <= gap
}

// Returns the water at midnight that a day leaves as it was, beginning the search at `start`.
//
// A day draws any two waters closer, so there's just one. Warmth depends on nothing else, and is
// found first. Oxygen and waste depend on each other, so each waste that's tried gets the oxygen
// that's in balance with it.
fn cycle_start(edit cell: CellDays, start: Water) -> Water {
  temperature = balance_point(start.temperature, max_celsius, tried => {
    cell.day_after(Water { ..start, temperature: tried }).temperature - tried
  })

  warmed = Water { ..start, temperature }
  waste = balance_point(start.waste, max_waste, tried => {
    balanced = with_balanced_oxygen(edit cell, Water { ..warmed, waste: tried })
    cell.day_after(balanced).waste - tried
  })

  with_balanced_oxygen(edit cell, Water { ..warmed, waste })
}

fn with_balanced_oxygen(edit cell: CellDays, water: Water) -> Water {
  oxygen = balance_point(water.oxygen, max_oxygen, tried => {
    cell.day_after(Water { ..water, oxygen: tried }).oxygen - tried
  })

  Water { ..water, oxygen }
}

// How far some water's warmth, oxygen and waste are from another's.
type Gap = [F64; 3]

fn gap_between(a: Water, b: Water) -> Gap {
  [a.temperature - b.temperature, a.oxygen - b.oxygen, a.waste - b.waste]
}

// No water lies beyond these ranges, though a gap that's only estimated may.
fn moved(water: Water, gap: Gap) -> Water {
  Water {
    temperature: (water.temperature + gap[0]).clamp(0.0, max_celsius),
    oxygen: (water.oxygen + gap[1]).clamp(0.0, max_oxygen),
    waste: (water.waste + gap[2]).clamp(0.0, max_waste),
  }
}

// Estimates where repeating the day from `start` would settle, or returns none if that would take
// more than `max_days`. Each day is taken to act in proportion to the gap from the exact `cycle`.
fn end_of_waiting(edit cell: CellDays, start: Water, cycle: Water, max_days: Int) -> Water? {
  // What a day makes of a gap of 1 in each part. A nudge is large enough to outweigh rounding, and
  // stays in range.
  unmoved = cell.day_after(cycle)
  var effects = List<List<F64>>()
  for part, value in [cycle.temperature, cycle.oxygen, cycle.waste] {
    var nudge = [0.0; 3]
    nudge[part] = if value > 1.0 { -1e-4 * value } else { 1e-4 }
    left = gap_between(cell.day_after(moved(cycle, nudge)), unmoved)
    effects.push(left.map(amount => amount / nudge[part]))
  }

  var gap = gap_between(start, cycle)
  for _ in 0..max_days {
    var next = [0.0; 3]
    for part, effect in effects {
      for i in 0..3 { next[i] += gap[part] * effect[i] }
    }

    if [0, 1, 2].all(i => (next[i] - gap[i]).abs() <= tolerance) { return moved(cycle, gap) }
    gap = next
  }

  none
}

// Returns the settled water at midnight that waiting from `start` leads to. Waiting stops a hair
// short of the exact cycle, which is enough to tip a rounded figure, so this stops there too. It
// returns the exact cycle if the wait would be over `max_days`, or if its end can't be estimated.
fn skip_waiting(edit cell: CellDays, start: Water, max_days: Int) -> Water {
  cycle = cycle_start(edit cell, start)
  var water = end_of_waiting(edit cell, start, cycle, max_days) else return cycle
  for _ in 0..max_days_past_estimate {
    next = cell.day_after(water)
    if is_settled(water, next) { return water }
    water = next
  }

  cycle
}

// Returns a cell's water at the start of each step, or none if it hasn't settled once `max_days`
// have been simulated.
fn settle(edit cell: CellDays, max_days: Int) -> List<Water>? {
  // Each step leads to the next, and the last leads back to the first.
  spec given = old cell
  claim if result is some(day) {
    day.size == given.skies.size and every i, water in day {
      next = water.mixed_with(given.incoming[i], given.flushed)
        .after(given.rates.exchange(given.skies[i], water.temperature))
      if i + 1 < day.size { identical(next, day[i + 1]) } else { is_within(next, day[0], 1e-7) }
    }
  }

  var start = cell.incoming[0]
  while cell.simulated < max_days {
    end = cell.day_after(start)
    if is_settled(start, end) { return replace(edit cell.latest, []) }
    start = end

    // The search only proposes a start. The next day has to settle like any other.
    if cell.simulated == days_before_search and cell.flushed >= least_searched_share {
      start = skip_waiting(edit cell, start, max_days)
    }
  }

  none
}

// Returns what `summarize` makes of each cell's day, which is its water at the start of each step
// from midnight on. `grid` has to be cut from `stream`.
pub fn simulate_day<T: Owned>(
  stream: Stream,
  grid: Grid,
  weather: Weather,
  summarize: fn([Water]) -> T,
  max_days: Int = longest_wait,
) -> List<T> {
  require seconds_per_day % grid.step == 0
  proved require flows_add_up(grid.cells)
  claim if succeeds { result.size == grid.cells.size }

  step = grid.step
  skies = List.filled_by(seconds_per_day / step, i => weather.sky_at(i * step + step / 2))
  var summaries = List<T>(), arriving = Map<Size, Supply>()
  for at, cell in grid.cells {
    invariant every k in at..grid.cells.size {
      flow_arriving(arriving, k) == flow_into(k, grid.cells[..at])
    }

    for i, inflow in cell.inflows {
      invariant every k in at + 1..grid.cells.size {
        flow_arriving(arriving, k) == flow_into(k, grid.cells[..at])
      }

      invariant flow_arriving(arriving, at)
        == flow_into(at, grid.cells[..at]) + cell.inflows[..i].sum(entering => entering.flow)

      if inflow.flow == 0 { continue }
      steady = Supply { flow: inflow.flow, day: List.filled(skies.size, inflow.water) }
      add_supply(edit arriving, at, steady)
    }

    supply = arriving.swap_remove(at) else panic("a grid has no dry cell")

    // All of the cell's flow has been mixed in, and no more.
    prove supply.flow == cell.flow
    flushed: Share = F64(cell.flow * step) / F64(cell.volume)
    rates = Rates(stream.reaches[cell.reach], cell.flow, step)
    var days = CellDays(supply.day, flushed, rates, skies)
    day = settle(edit days, max_days) else fail Unsettled { cell }
    summaries.push(summarize(day))
    if cell.next is some(next) {
      add_supply(edit arriving, next, Supply { flow: cell.flow, day })
    }
  }

  summaries
}
