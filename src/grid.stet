// Cuts a stream into cells, and refuses a step that's too long for them.
import ./rates { Step }
import ./stream { Flow, Inflow, Metres, Reach, Stream }

pub data Cell {
  reach: Size,
  start: Size,  // metres from the top of the reach
  length: Metres,
  volume: Int,  // mL
  flow: Flow,   // all that passes through, including its inflows
  inflows: List<Inflow>,
  next: Size?,  // the cell that it flows into, or none at the mouth
}

pub fn Cell.end(self) -> Int { @start + @length }

// Returns the cells of each reach in turn, from its top. They're whole metres long, as even as they
// can be, and no longer than `longest`. Only the reaches' lengths decide where the cuts fall.
pub fn cut(stream: Stream, longest: Metres) -> List<Cell> {
  var first_cells: List<Size> = [0]
  for at, reach in stream.reaches {
    first_cells.push(first_cells[at] + reach.length.ceil_div(longest))
  }

  var cells = List<Cell>(), flows_from_above = List.filled(stream.reaches.size, 0)
  for at, reach in stream.reaches {
    count = first_cells[at + 1] - first_cells[at]
    own_inflows = stream.inflows.filter(inflow => inflow.reach == at)
    var flow = flows_from_above[at]
    for i in 0..count {
      start = reach.length * i / count
      end = reach.length * (i + 1) / count
      inflows = own_inflows.filter(inflow => start <= inflow.at < end)
      flow += inflows.sum(inflow => inflow.flow)
      cells.push(Cell {
        reach: at,
        start,
        length: end - start,
        volume: reach.volume(end - start),
        flow,
        inflows,
        next: if i + 1 < count {
          cells.size + 1
        } else {
          reach.into.map(into => first_cells[into])
        },
      })
    }

    if reach.into is some(into) { flows_from_above[into] += flow }
  }

  cells
}

// Why some cells can't be simulated. Each case holds the cell that's at fault.
pub type Refusal = dry(Cell) | step_too_long(Cell)

// Cells with a step that's safe for them, which is all that the simulation takes.
pub type Grid { pub readonly cells: List<Cell>, pub readonly step: Step }
  // Water runs through every cell, and one step never carries more than a cell holds.
  claim every cell in @cells { 0 < cell.flow and cell.flow * @step <= cell.volume }

pub fn Grid.new(take cells: List<Cell>, step: Step) -> Grid {
  claim fails == any cell in old cells { cell.flow == 0 or cell.flow * step > cell.volume }
  claim if succeeds { result.step == step and identical(result.cells, old cells) }

  if cells.first_where(cell => cell.flow == 0) is some(cell) { fail Refusal.dry(cell) }
  if cells.min_by(cell => cell.longest_step()) is some(quickest)
      and quickest.longest_step() < step {
    fail Refusal.step_too_long(quickest)
  }

  Grid { cells, step }
}

// The whole seconds that water takes to cross the cell.
pub fn Cell.longest_step(self) -> Int {
  require @flow > 0

  @volume / @flow
}
