// Just where `cut`'s cuts fall, and why its cells then cover the stream.
part of grid

// How many cells come before this reach's.
spec fn first_cell(reaches: [Reach], longest: Metres, reach: Int) -> Int {
  if reach <= 0 or reach > reaches.size { return 0 }
  first_cell(reaches, longest, reach - 1) + reaches[reach - 1].length.ceil_div(longest)
}

spec fn is_in_place(cell: Cell, at: Int, reaches: [Reach], longest: Metres) -> Bool {
  if cell.reach >= reaches.size { return false }
  reach = reaches[cell.reach]
  count = reach.length.ceil_div(longest)
  i = at - first_cell(reaches, longest, cell.reach)
  0 <= i < count
    and cell.start == reach.length * i / count
    and cell.end() == reach.length * (i + 1) / count
    and if i + 1 < count {
      cell.next is some(next) and next == at + 1
    } else if reach.into is some(into) {
      cell.next is some(next) and next == first_cell(reaches, longest, into)
    } else {
      cell.next is none
    }
}

pub spec fn are_even_cuts(cells: [Cell], reaches: [Reach], longest: Metres) -> Bool {
  cells.size == first_cell(reaches, longest, reaches.size)
    and every at, cell in cells { is_in_place(cell, at, reaches, longest) }
}

proof fn first_cells_rise(reaches: [Reach], longest: Metres, a: Int, b: Int) {
  require 0 <= a < b <= reaches.size
  claim first_cell(reaches, longest, a) + reaches[a].length.ceil_div(longest)
    <= first_cell(reaches, longest, b)

  if a + 1 < b { first_cells_rise(reaches, longest, a, b - 1) }
}

// The cell that's `i` cells down a reach is found where it should be.
proof fn cell_is_found(cells: [Cell], reaches: [Reach], longest: Metres, reach: Int, i: Int) {
  require are_even_cuts(cells, reaches, longest)
  require 0 <= reach < reaches.size, 0 <= i < reaches[reach].length.ceil_div(longest)

  spec at = first_cell(reaches, longest, reach) + i
  claim begins_at(
    cells,
    at,
    reach,
    reaches[reach].length * i / reaches[reach].length.ceil_div(longest),
  )

  // Each reach's cells have places of their own, so this one can't belong to another reach.
  found = cells[at].reach
  if found < reach { first_cells_rise(reaches, longest, found, reach) }
  if found > reach { first_cells_rise(reaches, longest, reach, found) }  // the other side
}

// No cell is too long, and only a reach's last cell ends at its foot.
proof fn even_cut(length: Metres, longest: Metres, i: Int) {
  spec count = length.ceil_div(longest)

  require 0 <= i < count

  claim length * (i + 1) / count - length * i / count <= longest
  claim if i + 1 < count {
    length * (i + 1) / count < length
  } else {
    length * (i + 1) / count == length
  }
}

proof fn even_cuts_cover(cells: [Cell], stream: Stream, longest: Metres) {
  spec reaches = stream.reaches

  require stream.is_well_formed(), are_even_cuts(cells, reaches, longest)

  claim cover(cells, reaches) and every at in 0..cells.size { is_linked(cells, at, reaches) }
  claim every cell in cells { cell.length <= longest }

  if reaches.size > 0 { cell_is_found(cells, reaches, longest, 0, 0) }
  prove every at, cell in cells {
    is_followed(cells, at, reaches) and is_linked(cells, at, reaches) and cell.length <= longest
  } by {
    cell_fits(cells, stream, longest, at)
  }
}

proof fn cell_fits(cells: [Cell], stream: Stream, longest: Metres, at: Int) {
  spec reaches = stream.reaches

  require stream.is_well_formed(), are_even_cuts(cells, reaches, longest), 0 <= at < cells.size

  claim is_followed(cells, at, reaches) and is_linked(cells, at, reaches)
  claim cells[at].length <= longest

  cell = cells[at]
  reach = reaches[cell.reach]
  i = at - first_cell(reaches, longest, cell.reach)
  even_cut(reach.length, longest, i)
  if i + 1 < reach.length.ceil_div(longest) {
    cell_is_found(cells, reaches, longest, cell.reach, i + 1)
  } else {
    if cell.reach + 1 < reaches.size { cell_is_found(cells, reaches, longest, cell.reach + 1, 0) }
    if reach.into is some(into) {
      cell_is_found(cells, reaches, longest, into, 0)
      first_cells_rise(reaches, longest, cell.reach, into)
    }
  }
}

proof fn covering_cells_are_apart(cells: [Cell], reaches: [Reach], count: Int) {
  require cover(cells, reaches), 0 <= count <= cells.size
  claim are_apart(cells[..count])

  if count > 1 { covering_cells_are_apart(cells, reaches, count - 1) }
}

// Only the reaches' lengths decide where the cuts fall.
pub proof fn same_lengths_same_places(
  a: [Cell],
  a_reaches: [Reach],
  b: [Cell],
  b_reaches: [Reach],
  longest: Metres,
) {
  require are_even_cuts(a, a_reaches, longest), are_even_cuts(b, b_reaches, longest)
  require have_same_lengths(a_reaches, b_reaches)
  claim have_same_places(a, b)

  prove every at, cell in a {
    cell.reach == b[at].reach and cell.start == b[at].start and cell.length == b[at].length
  } by {
    cell_is_found(
      b,
      b_reaches,
      longest,
      cell.reach,
      at - first_cell(a_reaches, longest, cell.reach),
    )
  }
}
