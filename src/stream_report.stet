// Says where and when a stream runs short of oxygen.
import unicode
import ./conditions { Condition }
import ./figures { Thousandths, level_text, metres_text, place_text }
import ./grid { Cell, are_apart }
import ./hours { Hours, hour_text, whole_day }
import ./lows { Level, Lows }
import ./outcome { Outcome, worst_of }
import ./stretches { Stretch, failing_stretches }

fn stretch_columns(outcome: Outcome, stretch: Stretch) -> List<Text> {
  places = stretch.parts.map(part => {
    place_text(outcome.stream.reaches[part.reach].name, part.start, part.end)
  })

  [metres_text(stretch.length()), level_text(stretch.lowest), places.join(" + ")]
}

spec fn fails_in(lows: Lows, limit: Level, hours: Hours) -> Bool {
  any hour, low in lows.hourly { hours.start <= hour < hours.end and low < limit }
}

fn failing_length(cells: [Cell], lows: [Lows], limit: Level, hours: Hours) -> Int {
  // All the stream that fails in any of the hours is counted, once, and no other.
  claim result
    == range_list(0, cells.size)
      .sum(at => if lows.get(at) is some(low) and fails_in(low, limit, hours) {
        Int(cells[at].length)
      } else {
        0
      })

  var failing = 0
  for at, cell in cells {
    if lows[at].lowest_in(hours) < limit { failing += cell.length }
  }

  failing
}

fn reach_table(outcome: Outcome, limit: Level, hours: Hours) -> Text {
  var rows: List<List<Text>> = [["Reach", "Length", "Failing", "Lowest mg/L", "Hour", "Warmest °C"]]
  var first = 0
  for cells in outcome.cells.chunks_by(cell => cell.reach) {
    reach = outcome.stream.reaches[cells[0].reach]
    lows = outcome.lows[first..first + cells.size]
    first += cells.size

    worst = lows.min_by(low => low.lowest_in(hours)) else panic("a reach has a cell")
    warmest = lows.max_by(low => low.warmest) else panic("a reach has a cell")
    rows.push([
      reach.name,
      metres_text(reach.length),
      metres_text(failing_length(cells, lows, limit, hours)),
      level_text(worst.lowest_in(hours)),
      hour_text(worst.worst_hour_in(hours)),
      warmest.warmest.to_fixed(1),
    ])
  }

  unicode.format_table(rows, [:left, :right, :right, :right, :right, :right])
}

fn condition_table(
  conditions: [Condition],
  outcomes: [Outcome],
  limit: Level,
  hours: Hours,
) -> Text {
  var rows: List<List<Text>> = [["Condition", "Failing", "Lowest mg/L"]]
  for at, outcome in outcomes {
    failing = failing_length(outcome.cells, outcome.lows, limit, hours)
    lowest = outcome.lows.map(low => low.lowest_in(hours)).min() else panic("a stream has a cell")
    rows.push([conditions[at].name, metres_text(failing), level_text(lowest)])
  }

  unicode.format_table(rows, [:left, :right, :right])
}

// Hours in a row that have no failing stretch share a line.
fn hour_table(outcome: Outcome, limit: Level, hours: Hours) -> Text {
  proved require are_apart(outcome.cells)

  by_hour = List.filled_by(24, hour => {
    failing_stretches(outcome.cells, outcome.lows.map(low => low.hourly[hour]), limit)
  })

  var rows: List<List<Text>> = [["Hour", "Length", "Lowest mg/L", "Stretch"]]
  var start = hours.start
  for hour in hours.start..hours.end {
    stretches = by_hour[hour]
    if stretches.is_empty() and hour + 1 < hours.end and by_hour[hour + 1].is_empty() { continue }
    span = Hours { start, end: hour + 1 }.text()
    start = hour + 1
    if stretches.is_empty() { rows.push([span, "", "", "none"]) }
    for at, stretch in stretches {
      label: List<Text> = [if at == 0 { span } else { "" }]
      rows.push(label + stretch_columns(outcome, stretch))
    }
  }

  unicode.format_table(rows, [:left, :right, :right])
}

// `outcomes` has one for each condition. The report is on the whole day unless hours are `asked`.
pub fn stream_report(
  conditions: [Condition],
  outcomes: [Outcome],
  limit: Level,
  asked: Hours? = none,
) -> Text {
  proved require outcomes.size > 0 and are_apart(outcomes[0].cells)

  // The reaches and the hours go by each cell's worst under all the conditions.
  claim before worst_of(judged) { identical(judged, outcomes) }
  claim before reach_table(shown, _, _) {
    any worst_of(_) returned worst { identical(shown, worst) }
  }

  claim before hour_table(shown, _, _) {
    any worst_of(_) returned worst { identical(shown, worst) }
  }

  // Every failing length is for the hours that were asked for, or else for all 24.
  claim before failing_length(_, _, judged_at, counted) {
    judged_at == limit and counted == (asked else Hours { start: 0, end: 24 })
  }

  // The whole stream's is worked out from each cell's worst.
  claim any failing_length(cells, lows, _, _) returned _ {
    identical(cells, outcomes[0].cells) and identical(lows, worst_of(outcomes).lows)
  }

  outcome = worst_of(outcomes)
  hours = asked else whole_day
  between = asked.map(span => " between {hour_text(span.start)} and {hour_text(span.end)}")
  limit_text = "{Thousandths.units(limit).text().without_trailing_zeros()} mg/L"
  failing = failing_length(outcome.cells, outcome.lows, limit, hours)
  whole = metres_text(outcome.cells.sum(cell => cell.length))
  var tables = reach_table(outcome, limit, hours)
  if conditions.size > 1 {
    tables += "\n{condition_table(conditions, outcomes, limit, hours)}"
  }

  if failing == 0 {
    return "None of the {whole} falls below {limit_text}{between else ""}.\n\n{tables}"
  }

  when = between else " at some time of day"
  "{metres_text(failing)} of {whole} falls below {limit_text}{when}.\n\n{tables}\n"
    + "Low-oxygen stretches by hour\n{hour_table(outcome, limit, hours)}"
}
