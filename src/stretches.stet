// Joins failing cells that touch into stretches.
part proofs/stretches

import ./grid { Cell, are_apart }
import ./lows { Level }

// The part of a stretch that lies in one reach, in metres from the reach's top.
pub data Part { reach: Size, start: Int, end: Int }

// Failing cells that all touch, which may run through several reaches and up several branches.
pub data Stretch { parts: List<Part>, lowest: Level }

pub fn Stretch.length(self) -> Int {
  claim result == metres_in(self)

  @parts.sum(part => part.end - part.start)
}

pub spec fn metres_in(stretch: Stretch) -> Int { stretch.parts.sum(part => part.end - part.start) }

// The stretch names all of the cell.
pub spec fn holds(stretch: Stretch, cell: Cell) -> Bool {
  any part in stretch.parts {
    part.reach == cell.reach and part.start <= cell.start and cell.end() <= part.end
  }
}

// The stretch names none of the cell.
pub spec fn misses(stretch: Stretch, cell: Cell) -> Bool {
  every part in stretch.parts {
    part.reach != cell.reach or part.end <= cell.start or cell.end() <= part.start
  }
}

// Every part has a length, and none could have been joined to the one before it.
spec fn is_tidy(stretch: Stretch) -> Bool {
  every i, part in stretch.parts {
    part.start < part.end
      and if i > 0 {
        stretch.parts[i - 1].reach != part.reach or stretch.parts[i - 1].end != part.start
      }
  }
}

fn Stretch.add(edit self, cell: Cell, level: Level) {
  proved require is_tidy(self)
  claim is_tidy(self) and holds(self, cell)
  claim @lowest == min(old @lowest, level) and metres_in(self) == metres_in(old self) + cell.length
  claim every other: Cell {
    (if holds(old self, other) { holds(self, other) })
      and if misses(old self, other)
          and (other.reach != cell.reach
            or other.end() <= cell.start
            or cell.end() <= other.start) {
              misses(self, other)
            }
  }

  @lowest = min(@lowest, level)
  if edit @parts.last() is some(part) and part.reach == cell.reach and part.end == cell.start {
    part.end = cell.end()
  } else {
    @parts.push(Part { reach: cell.reach, start: cell.start, end: cell.end() })
  }
}

// Returns, for each cell that's below the limit, the last cell of its stretch going downstream.
fn stretch_ends(cells: [Cell], levels: [Level], limit: Level) -> List<Size?> {
  require levels.size == cells.size
  require every at, cell in cells {
    if cell.next is some(next) { at < next < cells.size }
  }

  claim result.size == cells.size
  claim every at, end in result { (end is not none) == (levels[at] < limit) }

  // Failing cells that touch are in the same stretch.
  claim every at, cell in cells {
    if cell.next is some(next) and levels[at] < limit and levels[next] < limit {
      result[at] == result[next]
    }
  }

  // A stretch never goes on past a healthy cell.
  claim every at, cell in cells {
    if levels[at] < limit and not (cell.next is some(next) and levels[next] < limit) {
      result[at] == at
    }
  }

  var ends = List<Size?>.filled(cells.size, none)
  for at, cell in reverse cells {
    if levels[at] >= limit { continue }
    ends[at] = if cell.next is some(next) and ends[next] is some(end) { end } else { at }
  }

  ends
}

// Whether a cell's water leaves the stream or enters a healthy cell.
spec fn has_no_failing_next(cell: Cell, levels: [Level], limit: Level) -> Bool {
  not (cell.next is some(next) and next < levels.size and levels[next] < limit)
}

// Returns the stretches that are below `limit`, given a level for each cell, upstream ones first.
pub fn failing_stretches(cells: [Cell], levels: [Level], limit: Level) -> List<Stretch> {
  require levels.size == cells.size
  proved require are_apart(cells)

  // Every failing cell is reported, and no part of a healthy one is.
  claim every at, cell in cells {
    if levels[at] < limit {
      any stretch in result { holds(stretch, cell) }
    } else {
      every stretch in result { misses(stretch, cell) }
    }
  }

  // Nothing is reported twice.
  claim every cell in cells {
    every i, a in result {
      every j, b in result { i == j or misses(a, cell) or misses(b, cell) }
    }
  }

  // Failing cells that touch are in the same stretch.
  claim every at, cell in cells {
    if cell.next is some(next) and levels[at] < limit and levels[next] < limit {
      every stretch in result { holds(stretch, cell) == holds(stretch, cells[next]) }
    }
  }

  // A stretch has one downstream end, so it never jumps a healthy cell or joins separate branches.
  claim every stretch in result {
    every i, a in cells {
      every j, b in cells {
        if holds(stretch, a)
            and holds(stretch, b)
            and has_no_failing_next(a, levels, limit)
            and has_no_failing_next(b, levels, limit) {
          i == j
        }
      }
    }
  }

  // Its length and its low are those of its cells.
  claim every stretch in result {
    is_tidy(stretch)
      and metres_in(stretch)
        == cells.sum(cell => if holds(stretch, cell) { Int(cell.length) } else { 0 })
      and (every at, cell in cells {
        if holds(stretch, cell) { stretch.lowest <= levels[at] }
      })
      and any at, cell in cells { holds(stretch, cell) and stretch.lowest == levels[at] }
  }

  claim result.sum(stretch => metres_in(stretch))
    == range_list(0, cells.size)
      .sum(at => if levels[at] < limit { Int(cells[at].length) } else { 0 })

  // allow(slow-guard): checking the cells' order is one more pass, beside the two that follow.
  ends = stretch_ends(cells, levels, limit)
  var by_end = Map<Size, Stretch>()
  for at, found in ends {
    invariant every end, stretch in by_end { gathers(stretch, end, cells, levels, ends, at) }
    invariant every i in 0..at {
      if ends[i] is some(end) { by_end.has(end) }
    }

    invariant by_end.values().sum(stretch => metres_in(stretch))
      == range_list(0, at).sum(i => if levels[i] < limit { Int(cells[i].length) } else { 0 })

    end = found else continue
    edit stretch = by_end.get_or_insert(end, Stretch { parts: [], lowest: levels[at] })
    stretch.add(cells[at], levels[at])
  }

  by_end.values()
}
