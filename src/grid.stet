// Cuts a stream into cells, and refuses a step that's too long for them.
part proofs/grid

import ./rates { Step }
import ./stream { Flow, Inflow, Metres, Reach, Stream }

pub data Cell {
  reach: Size,
  start: Size,  // metres from the top of the reach
  length: Metres,
  volume: Int,  // mL
  flow: Flow,   // all that passes through, including its inflows
  inflows: List<Inflow>,
  next: Size?,  // the cell that it flows into, or none at the mouth
}

pub fn Cell.end(self) -> Int { @start + @length }

// The cells run down each reach in turn, from its top to its foot, with no gap and no overlap.
pub spec fn cover(cells: [Cell], reaches: [Reach]) -> Bool {
  (if reaches.size == 0 { cells.size == 0 } else { begins_at(cells, 0, 0, 0) })
    and every at in 0..cells.size { is_followed(cells, at, reaches) }
}

spec fn is_followed(cells: [Cell], at: Int, reaches: [Reach]) -> Bool {
  cell = cells.get(at) else return false
  reach = reaches.get(cell.reach) else return false
  if cell.end() < reach.length { return begins_at(cells, at + 1, cell.reach, cell.end()) }
  cell.end() == reach.length
    and if cell.reach + 1 < reaches.size {
      begins_at(cells, at + 1, cell.reach + 1, 0)
    } else {
      at + 1 == cells.size
    }
}

// No two cells share any of the stream.
pub spec fn are_apart(cells: [Cell]) -> Bool {
  every j, below in cells {
    every i in 0..j {
      cells[i].reach < below.reach
        or (cells[i].reach == below.reach and cells[i].end() <= below.start)
    }
  }
}

// A cell flows into the one below it, or from the foot of its reach into the top of another.
pub spec fn is_linked(cells: [Cell], at: Int, reaches: [Reach]) -> Bool {
  cell = cells.get(at) else return false
  reach = reaches.get(cell.reach) else return false
  if cell.end() < reach.length { return cell.next is some(next) and next == at + 1 }
  into = reach.into else return cell.next is none
  cell.next is some(next) and at < next and begins_at(cells, next, into, 0)
}

spec fn begins_at(cells: [Cell], at: Int, reach: Int, start: Int) -> Bool {
  0 <= at < cells.size and cells[at].reach == reach and cells[at].start == start
}

// The flow that some cells send into the one at `at`.
pub spec fn flow_into(at: Int, cells: [Cell]) -> Int {
  cells.sum(cell => if cell.next is some(next) and next == at { Int(cell.flow) } else { 0 })
}

// A cell holds its own length of the channel, and takes just the inflows that are beside it.
spec fn is_filled(cell: Cell, stream: Stream) -> Bool {
  reach = stream.reaches.get(cell.reach) else return false
  on_reach = stream.inflows.filter(inflow => inflow.reach == cell.reach)
  cell.volume == cell.length * reach.width * reach.depth
    and identical(cell.inflows, on_reach.filter(inflow => cell.start <= inflow.at < cell.end()))
}

// No water is made or lost: a cell carries its own inflows, and all that flows into it.
pub spec fn flows_add_up(cells: [Cell]) -> Bool {
  every at, cell in cells {
    cell.flow == cell.inflows.sum(inflow => inflow.flow) + flow_into(at, cells[..at])
  }
}

// Returns the cells of each reach in turn, from its top. They're whole metres long, as even as they
// can be, and no longer than `longest`. Only the reaches' lengths decide where the cuts fall.
pub fn cut(stream: Stream, longest: Metres) -> List<Cell> {
  require stream.is_well_formed()
  claim are_even_cuts(result, stream.reaches, longest)
  claim cover(result, stream.reaches) and are_apart(result)
  claim every at in 0..result.size { is_linked(result, at, stream.reaches) }
  claim every cell in result { cell.length <= longest and is_filled(cell, stream) }
  claim flows_add_up(result)

  var first_cells: List<Size> = [0]
  for at, reach in stream.reaches {
    invariant first_cells.size == at + 1
    invariant every r, first in first_cells { first == first_cell(stream.reaches, longest, r) }

    first_cells.push(first_cells[at] + reach.length.ceil_div(longest))
  }

  var cells = List<Cell>(), flows_from_above = List.filled(first_cells[stream.reaches.size], 0)
  for at, reach in stream.reaches {
    invariant cells.size == first_cells[at]
    invariant every k, cell in cells { is_in_place(cell, k, stream.reaches, longest) }
    invariant every k, flow in flows_from_above { flow == flow_into(k, cells) }
    invariant every cell in cells { is_filled(cell, stream) }
    invariant flows_add_up(cells)

    count = first_cells[at + 1] - first_cells[at]
    own_inflows = stream.inflows.filter(inflow => inflow.reach == at)
    for i in 0..count {
      invariant cells.size == first_cells[at] + i
      invariant every k, cell in cells { is_in_place(cell, k, stream.reaches, longest) }
      invariant every k, flow in flows_from_above { flow == flow_into(k, cells) }
      invariant every cell in cells { is_filled(cell, stream) }
      invariant flows_add_up(cells)

      start = reach.length * i / count
      end = reach.length * (i + 1) / count
      inflows = own_inflows.filter(inflow => start <= inflow.at < end)
      flow = flows_from_above[cells.size] + inflows.sum(inflow => inflow.flow)
      next: Size? = if i + 1 < count {
        cells.size + 1
      } else {
        reach.into.map(into => first_cells[into])
      }

      if next is some(below) { flows_from_above[below] += flow }
      volume = reach.volume(end - start)
      new_cell = Cell { reach: at, start, length: end - start, volume, flow, inflows, next }
      prove is_filled(new_cell, stream)
      cells.push(new_cell)
    }
  }

  proof even_cuts_cover(cells, stream, longest)
  proof covering_cells_are_apart(cells, stream.reaches, cells.size)
  cells
}

pub spec fn have_same_lengths(a: [Reach], b: [Reach]) -> Bool {
  a.size == b.size and every at, reach in a { reach.length == b[at].length }
}

pub spec fn have_same_places(a: [Cell], b: [Cell]) -> Bool {
  a.size == b.size and every at, cell in a {
    cell.reach == b[at].reach and cell.start == b[at].start and cell.length == b[at].length
  }
}

// Why some cells can't be simulated. Each case holds the cell that's at fault.
pub type Refusal = dry(Cell) | step_too_long(Cell)

// Cells with a step that's safe for them, which is all that the simulation takes.
pub type Grid { pub readonly cells: List<Cell>, pub readonly step: Step }
  // Water runs through every cell, and one step never carries more than a cell holds.
  claim every cell in @cells { 0 < cell.flow and cell.flow * @step <= cell.volume }

pub fn Grid.new(take cells: List<Cell>, step: Step) -> Grid {
  claim fails == any cell in old cells { cell.flow == 0 or cell.flow * step > cell.volume }
  claim if succeeds { result.step == step and identical(result.cells, old cells) }

  // The cell that's blamed is at fault, and a step that's short enough for it suits them all.
  claim if fails :dry(blamed) {
    blamed.flow == 0 and any cell in old cells { identical(cell, blamed) }
  }

  claim if fails :step_too_long(blamed) {
    blamed.flow > 0
      and blamed.flow * step > blamed.volume
      and (any cell in old cells { identical(cell, blamed) })
      and every cell in old cells {
        cell.flow > 0 and blamed.longest_step() <= cell.longest_step()
      }
  }

  if cells.first_where(cell => cell.flow == 0) is some(cell) { fail Refusal.dry(cell) }
  if cells.min_by(cell => cell.longest_step()) is some(quickest)
      and quickest.longest_step() < step {
    fail Refusal.step_too_long(quickest)
  }

  Grid { cells, step }
}

// The whole seconds that water takes to cross the cell.
pub fn Cell.longest_step(self) -> Int {
  require @flow > 0
  claim if @volume >= 0 { @flow * result <= @volume < @flow * (result + 1) }

  @volume / @flow
}
