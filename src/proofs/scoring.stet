// Why the metres that change sides account for the whole change in the failing stream.
part of scoring

proof fn changes_add_up(cells: [Cell], today: [Outcome], after: [Outcome], limit: Level) {
  claim metres_failing_only_in(cells, today, after, limit)
      - metres_failing_only_in(cells, after, today, limit)
    == metres_failing(cells, today, limit) - metres_failing(cells, after, limit)
}
