// Finds the daily cycle that a stream settles into when the same day repeats.
//
// Nothing moves upstream, so each cell is settled in turn from the top, given the whole day of
// water that reaches it. That's the cycle that stepping all the cells together would end up in, but
// it takes about two days for each cell, however long water takes to travel the stream. A pond or a
// lagoon could take decades, so still_water.stet searches for the start of its cycle.
import ./cell_days { CellDays, is_settled }
import ./grid { Cell, Grid, flow_into, flows_add_up }
import ./rates { Rates }
import ./still_water { is_due_for_search, skip_waiting }
import ./stream { Flow, Stream }
import ./water { Share, Water, is_weighted_mean }
import ./weather { Weather, seconds_per_day }

pub const max_years = 100
const longest_wait = max_years * 365  // days

// A cell whose water is too nearly still to search, and is changing after `max_years`.
pub data Unsettled { cell: Cell }

// A steady flow, and its water at the start of each step of the day.
data Supply { flow: Flow, day: List<Water> }

spec fn is_mixture(mixed: Water, a: Water, b: Water, share_of_b: F64) -> Bool {
  is_weighted_mean(mixed.temperature, a.temperature, b.temperature, share_of_b)
    and is_weighted_mean(mixed.oxygen, a.oxygen, b.oxygen, share_of_b)
    and is_weighted_mean(mixed.waste, a.waste, b.waste, share_of_b)
}

fn Supply.joined(self, other: Supply) -> Supply {
  require @day.size == other.day.size, other.flow > 0
  claim result.flow == @flow + other.flow and result.day.size == @day.size
  claim every i, mixed in result.day {
    is_mixture(mixed, @day[i], other.day[i], F64(other.flow) / F64(result.flow))
  }

  flow: Flow = @flow + other.flow
  share: Share = F64(other.flow) / F64(flow)
  Supply { flow, day: List.filled_by(@day.size, i => @day[i].mixed_with(other.day[i], share)) }
}

spec fn flow_arriving(arriving: Map<Size, Supply>, cell: Size) -> Int {
  if arriving.get(cell) is some(supply) { supply.flow } else { 0 }
}

fn add_supply(edit arriving: Map<Size, Supply>, cell: Size, take supply: Supply) {
  claim every at: Size {
    flow_arriving(arriving, at)
      == flow_arriving(old arriving, at) + if at == cell { (old supply).flow } else { 0 }
  }

  arriving[cell] = if arriving.get(cell) is some(earlier) { earlier.joined(supply) } else { supply }
}

spec fn is_within(a: Water, b: Water, gap: F64) -> Bool {
  (a.temperature - b.temperature).abs() <= gap
    and (a.oxygen - b.oxygen).abs() <= gap
    and (a.waste - b.waste).abs() <= gap
}

// Returns a cell's water at the start of each step, or none if it hasn't settled once `max_days`
// have been simulated.
fn settle(edit cell: CellDays, max_days: Int) -> List<Water>? {
  // Each step leads to the next, and the last leads back to the first.
  spec given = old cell
  claim if result is some(day) {
    day.size == given.skies.size and every i, water in day {
      next = water.mixed_with(given.incoming[i], given.flushed)
        .after(given.rates.exchange(given.skies[i], water.temperature))
      if i + 1 < day.size { identical(next, day[i + 1]) } else { is_within(next, day[0], 1e-7) }
    }
  }

  var start = cell.incoming[0]
  while cell.simulated < max_days {
    end = cell.day_after(start)
    if is_settled(start, end) { return replace(edit cell.latest, []) }
    start = end

    // The search only proposes a start. The next day has to settle like any other.
    if is_due_for_search(cell) { start = skip_waiting(edit cell, start, max_days) }
  }

  none
}

// Returns what `summarize` makes of each cell's day, which is its water at the start of each step
// from midnight on. `grid` has to be cut from `stream`.
pub fn simulate_day<T: Owned>(
  stream: Stream,
  grid: Grid,
  weather: Weather,
  summarize: fn([Water]) -> T,
  max_days: Int = longest_wait,
) -> List<T> {
  require seconds_per_day % grid.step == 0
  proved require flows_add_up(grid.cells)
  claim if succeeds { result.size == grid.cells.size }

  step = grid.step
  skies = List.filled_by(seconds_per_day / step, i => weather.sky_at(i * step + step / 2))
  var summaries = List<T>(), arriving = Map<Size, Supply>()
  for at, cell in grid.cells {
    invariant every k in at..grid.cells.size {
      flow_arriving(arriving, k) == flow_into(k, grid.cells[..at])
    }

    for i, inflow in cell.inflows {
      invariant every k in at + 1..grid.cells.size {
        flow_arriving(arriving, k) == flow_into(k, grid.cells[..at])
      }

      invariant flow_arriving(arriving, at)
        == flow_into(at, grid.cells[..at]) + cell.inflows[..i].sum(entering => entering.flow)

      if inflow.flow == 0 { continue }
      steady = Supply { flow: inflow.flow, day: List.filled(skies.size, inflow.water) }
      add_supply(edit arriving, at, steady)
    }

    supply = arriving.swap_remove(at) else panic("a grid has no dry cell")

    // All of the cell's flow has been mixed in, and no more.
    prove supply.flow == cell.flow
    flushed: Share = F64(cell.flow * step) / F64(cell.volume)
    rates = Rates(stream.reaches[cell.reach], cell.flow, step)
    var days = CellDays(supply.day, flushed, rates, skies)
    day = settle(edit days, max_days) else fail Unsettled { cell }
    summaries.push(summarize(day))
    if cell.next is some(next) {
      add_supply(edit arriving, next, Supply { flow: cell.flow, day })
    }
  }

  summaries
}
