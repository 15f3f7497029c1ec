import ./samples { channel, fork, inflow }

test "cells follow the branches, and flows add up" {
  cells = cut(fork(), 100)
  expect cells.map(cell => (cell.reach, cell.start, cell.end())) == [
    (0, 0, 83),
    (0, 83, 166),
    (0, 166, 250),
    (1, 0, 100),
    (1, 100, 200),
    (2, 0, 100),
    (2, 100, 200),
  ]
  expect cells.map(cell => cell.next) == [1, 2, 5, 4, 5, 6, none]
  expect cells.map(cell => cell.flow / 1000) == [100, 100, 100, 50, 50, 150, 160]
  expect cells.map(cell => cell.volume / 1_000_000) == [83, 83, 84, 100, 100, 100, 100]
}

type Short = Int where 1 <= it <= 500

test "cells cover a reach, and an inflow enters just one" (
  length: Short,
  longest: Short,
  spot: Size,
) {
  at = spot % length
  cells = cut(Stream { reaches: [channel("a", length)], inflows: [inflow(0, 1, at)] }, longest)
  expect cells[0].start == 0 and cells[cells.size - 1].end() == length
  for i in 1..cells.size { expect cells[i].start == cells[i - 1].end() }
  for cell in cells {
    expect cell.length <= longest
    expect cell.inflows.size == if cell.start <= at < cell.end() { 1 } else { 0 }
    expect cell.flow == if at < cell.end() { 1000 } else { 0 }
  }
}

test "a step may carry water exactly one cell, and no further" {
  cells = cut(fork(), 100)
  expect Grid(cells, 625).step == 625
  expect Grid(cells, 626) fails :step_too_long(Cell { reach: 2, start: 100, .. })

  // The first cell to be passed isn't the one that sets the limit.
  expect Grid(cells, 3600) fails :step_too_long(Cell { reach: 2, start: 100, .. })
}

test "a reach with no water at its top is refused" {
  stream = Stream { ..fork(), inflows: [inflow(0, 100), inflow(1, 50, at: 150)] }
  expect Grid(cut(stream, 100), 60) fails :dry(Cell { reach: 1, start: 0, .. })
}

test "cells of each shape hold their own volume, and every pipe into one cell counts" {
  pool = Reach { ..channel("Pool", 150), width: 7000, depth: 1200 }
  inflows = [inflow(0, 100), inflow(1, 1), inflow(1, 2, at: 30), inflow(1, 4, at: 74)]
  cells = cut(Stream { reaches: [channel("Brook", 40, 1), pool], inflows }, 100)
  expect cells.map(cell => (cell.volume / 1_000_000, cell.flow / 1000))
    == [(40, 100), (630, 107), (630, 107)]
}

test "a stream is well formed only if its reaches and inflows are in place" {
  expect fork().is_well_formed()
  expect not Stream { reaches: [channel("a", 9, each(0, 1))], inflows: [] }.is_well_formed()
  expect not Stream { ..fork(), inflows: [each(inflow(3, 1), inflow(1, 1, 200))] }.is_well_formed()
}
