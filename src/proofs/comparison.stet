// Why the metres that change sides account for the whole change in the failing stream.
part of comparison

proof fn changes_add_up(today: Outcome, after: Outcome, limit: Level) {
  require have_same_places(after.cells, today.cells)
  require today.lows.size == today.cells.size, after.lows.size == today.cells.size

  spec places = range_list(0, today.cells.size)
  claim metres_failing_only_in(today, after, limit) == places.sum(at => {
    if today.lows[at].daily < limit <= after.lows[at].daily { today.cells[at].length } else { 0 }
  })

  claim metres_failing_only_in(after, today, limit) == places.sum(at => {
    if after.lows[at].daily < limit <= today.lows[at].daily { today.cells[at].length } else { 0 }
  })

  claim metres_failing_only_in(today, after, limit) - metres_failing_only_in(after, today, limit)
    == metres_failing(today, limit) - metres_failing(after, limit)
}
