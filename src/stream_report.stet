// Says where and when a stream runs short of oxygen.
import unicode
import ./conditions { Condition }
import ./grid { Cell, are_apart }
import ./lows { Level, Lows }
import ./outcome { Outcome, worst_of }
import ./sections { Thousandths }
import ./stretches { Stretch, failing_stretches }
import ./study { place_text }

// Rounds down, so that 4.996 doesn't look as if it met a limit of 5.
pub fn level_text(level: Level) -> Text { "{level / 1000}.{(level % 1000 / 10).zero_pad(2)}" }

pub fn metres_text(metres: Int) -> Text { "{metres.with_commas()} m" }

fn hour_text(hour: Int) -> Text { "{hour.zero_pad(2)}:00" }

fn stretch_columns(outcome: Outcome, stretch: Stretch) -> List<Text> {
  places = stretch.parts.map(part => {
    place_text(outcome.stream.reaches[part.reach].name, part.start, part.end)
  })

  [metres_text(stretch.length()), level_text(stretch.lowest), places.join(" + ")]
}

fn failing_length(cells: [Cell], lows: [Lows], limit: Level) -> Int {
  var failing = 0
  for at, cell in cells {
    if lows[at].daily < limit { failing += cell.length }
  }

  failing
}

fn reach_table(outcome: Outcome, limit: Level) -> Text {
  var rows: List<List<Text>> = [["Reach", "Length", "Failing", "Lowest mg/L", "Hour", "Warmest °C"]]
  var first = 0
  for cells in outcome.cells.chunks_by(cell => cell.reach) {
    reach = outcome.stream.reaches[cells[0].reach]
    lows = outcome.lows[first..first + cells.size]
    first += cells.size

    worst = lows.min_by(low => low.daily) else panic("a reach has a cell")
    warmest = lows.max_by(low => low.warmest) else panic("a reach has a cell")
    hour = worst.hourly.find(worst.daily) else panic("the day's low falls in some hour")
    rows.push([
      reach.name,
      metres_text(reach.length),
      metres_text(failing_length(cells, lows, limit)),
      level_text(worst.daily),
      hour_text(hour),
      warmest.warmest.to_fixed(1),
    ])
  }

  unicode.format_table(rows, [:left, :right, :right, :right, :right, :right])
}

fn condition_table(conditions: [Condition], outcomes: [Outcome], limit: Level) -> Text {
  var rows: List<List<Text>> = [["Condition", "Failing", "Lowest mg/L"]]
  for at, outcome in outcomes {
    failing = failing_length(outcome.cells, outcome.lows, limit)
    rows.push([conditions[at].name, metres_text(failing), level_text(outcome.lowest())])
  }

  unicode.format_table(rows, [:left, :right, :right])
}

// Hours in a row that have no failing stretch share a line.
fn hour_table(outcome: Outcome, limit: Level) -> Text {
  proved require are_apart(outcome.cells)

  by_hour = List.filled_by(24, hour => {
    failing_stretches(outcome.cells, outcome.lows.map(low => low.hourly[hour]), limit)
  })

  var rows: List<List<Text>> = [["Hour", "Length", "Lowest mg/L", "Stretch"]]
  var start = 0
  for hour, stretches in by_hour {
    if stretches.is_empty() and hour < 23 and by_hour[hour + 1].is_empty() { continue }
    span = "{hour_text(start)}-{hour_text(hour + 1)}"
    start = hour + 1
    if stretches.is_empty() { rows.push([span, "", "", "none"]) }
    for at, stretch in stretches {
      label: List<Text> = [if at == 0 { span } else { "" }]
      rows.push(label + stretch_columns(outcome, stretch))
    }
  }

  unicode.format_table(rows, [:left, :right, :right])
}

// `outcomes` has one for each condition.
pub fn stream_report(conditions: [Condition], outcomes: [Outcome], limit: Level) -> Text {
  proved require outcomes.size > 0 and are_apart(outcomes[0].cells)

  // The reaches and the hours go by each cell's worst under all the conditions.
  claim before worst_of(judged) { identical(judged, outcomes) }
  claim before reach_table(shown, _) {
    any worst_of(_) returned worst { identical(shown, worst) }
  }

  claim before hour_table(shown, _) {
    any worst_of(_) returned worst { identical(shown, worst) }
  }

  outcome = worst_of(outcomes)
  limit_text = "{Thousandths.units(limit).text().without_trailing_zeros()} mg/L"
  failing = failing_stretches(outcome.cells, outcome.lows.map(low => low.daily), limit)
  whole = metres_text(outcome.cells.sum(cell => cell.length))
  var tables = reach_table(outcome, limit)
  if conditions.size > 1 { tables += "\n{condition_table(conditions, outcomes, limit)}" }
  if failing.is_empty() {
    return "None of the {whole} falls below {limit_text}.\n\n{tables}"
  }

  short = metres_text(failing.sum(stretch => stretch.length()))
  "{short} of {whole} falls below {limit_text} at some time of day.\n\n{tables}\n"
    + "Low-oxygen stretches by hour\n{hour_table(outcome, limit)}"
}
