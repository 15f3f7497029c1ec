// Joins failing cells that touch into stretches.
import ./grid { Cell }
import ./lows { Level }

// The part of a stretch that lies in one reach, in metres from the reach's top.
pub data Part { reach: Size, start: Int, end: Int }

// Failing cells that all touch, which may run through several reaches and up several branches.
pub data Stretch { parts: List<Part>, lowest: Level }

pub fn Stretch.length(self) -> Int { @parts.sum(part => part.end - part.start) }

// Returns, for each cell that's below the limit, the last cell of its stretch going downstream.
fn stretch_ends(cells: [Cell], levels: [Level], limit: Level) -> List<Size?> {
  require levels.size == cells.size
  require every at, cell in cells {
    if cell.next is some(next) { at < next < cells.size }
  }

  claim result.size == cells.size
  claim every at, end in result { (end is not none) == (levels[at] < limit) }

  // Failing cells that touch are in the same stretch.
  claim every at, cell in cells {
    if cell.next is some(next) and levels[at] < limit and levels[next] < limit {
      result[at] == result[next]
    }
  }

  // A stretch never goes on past a healthy cell.
  claim every at, cell in cells {
    if levels[at] < limit and not (cell.next is some(next) and levels[next] < limit) {
      result[at] == at
    }
  }

  var ends = List<Size?>.filled(cells.size, none)
  for at, cell in reverse cells {
    if levels[at] >= limit { continue }
    ends[at] = if cell.next is some(next) and ends[next] is some(end) { end } else { at }
  }

  ends
}

// Returns the stretches that are below `limit`, given a level for each cell, upstream ones first.
pub fn failing_stretches(cells: [Cell], levels: [Level], limit: Level) -> List<Stretch> {
  var by_end = Map<Size, Stretch>()

  // allow(slow-guard): checking the cells' order is one more pass, beside the two that follow.
  for at, end in stretch_ends(cells, levels, limit) {
    edit stretch =
      by_end.get_or_insert(end else continue, Stretch { parts: [], lowest: levels[at] })
    stretch.lowest = min(stretch.lowest, levels[at])
    cell = cells[at]
    if edit stretch.parts.last() is some(part) and part.reach == cell.reach {
      part.end = cell.end()
    } else {
      stretch.parts.push(Part { reach: cell.reach, start: cell.start, end: cell.end() })
    }
  }

  by_end.values()
}
