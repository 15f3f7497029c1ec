// What `failing_stretches` has gathered partway down the stream.
part of stretches

// The stretch is just those of the first `done` cells whose stretch ends at `end`.
spec fn gathers(
  stretch: Stretch,
  end: Size,
  cells: [Cell],
  levels: [Level],
  ends: [Size?],
  done: Int,
) -> Bool {
  levels.size == cells.size
    and ends.size == cells.size
    and 0 <= done <= cells.size
    and is_tidy(stretch)
    and (every at, cell in cells {
      if at < done and ends[at] == end {
        holds(stretch, cell) and stretch.lowest <= levels[at]
      } else {
        misses(stretch, cell)
      }
    })
    and (any at in 0..done { ends[at] == end and stretch.lowest == levels[at] })
    and metres_in(stretch)
      == range_list(0, done).sum(at => if ends[at] == end { Int(cells[at].length) } else { 0 })
}
