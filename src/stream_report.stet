// Says where and when a stream runs short of oxygen.
import unicode
import ./grid { are_apart }
import ./lows { Level }
import ./sections { Thousandths }
import ./stretches { Stretch, failing_stretches }
import ./study { Outcome, place_text }

// Rounds down, so that 4.996 doesn't look as if it met a limit of 5.
pub fn level_text(level: Level) -> Text { "{level / 1000}.{(level % 1000 / 10).zero_pad(2)}" }

pub fn metres_text(metres: Int) -> Text { "{metres.with_commas()} m" }

fn hour_text(hour: Int) -> Text { "{hour.zero_pad(2)}:00" }

fn stretch_columns(outcome: Outcome, stretch: Stretch) -> List<Text> {
  places = stretch.parts.map(part => {
    place_text(outcome.stream.reaches[part.reach].name, part.start, part.end)
  })

  [metres_text(stretch.length()), level_text(stretch.lowest), places.join(" + ")]
}

fn reach_table(outcome: Outcome, limit: Level) -> Text {
  var rows: List<List<Text>> = [["Reach", "Length", "Failing", "Lowest mg/L", "Hour", "Warmest °C"]]
  var first = 0
  for cells in outcome.cells.chunks_by(cell => cell.reach) {
    reach = outcome.stream.reaches[cells[0].reach]
    lows = outcome.lows[first..first + cells.size]
    first += cells.size

    var failing = 0
    for at, cell in cells {
      if lows[at].daily < limit { failing += cell.length }
    }

    worst = lows.min_by(low => low.daily) else panic("a reach has a cell")
    warmest = lows.max_by(low => low.warmest) else panic("a reach has a cell")
    hour = worst.hourly.find(worst.daily) else panic("the day's low falls in some hour")
    rows.push([
      reach.name,
      metres_text(reach.length),
      metres_text(failing),
      level_text(worst.daily),
      hour_text(hour),
      warmest.warmest.to_fixed(1),
    ])
  }

  unicode.format_table(rows, [:left, :right, :right, :right, :right, :right])
}

// Hours in a row that have no failing stretch share a line.
fn hour_table(outcome: Outcome, limit: Level) -> Text {
  proved require are_apart(outcome.cells)

  by_hour = List.filled_by(24, hour => {
    failing_stretches(outcome.cells, outcome.lows.map(low => low.hourly[hour]), limit)
  })

  var rows: List<List<Text>> = [["Hour", "Length", "Lowest mg/L", "Stretch"]]
  var start = 0
  for hour, stretches in by_hour {
    if stretches.is_empty() and hour < 23 and by_hour[hour + 1].is_empty() { continue }
    span = "{hour_text(start)}-{hour_text(hour + 1)}"
    start = hour + 1
    if stretches.is_empty() { rows.push([span, "", "", "none"]) }
    for at, stretch in stretches {
      label: List<Text> = [if at == 0 { span } else { "" }]
      rows.push(label + stretch_columns(outcome, stretch))
    }
  }

  unicode.format_table(rows, [:left, :right, :right])
}

pub fn stream_report(outcome: Outcome, limit: Level) -> Text {
  proved require are_apart(outcome.cells)

  limit_text = "{Thousandths.units(limit).text().without_trailing_zeros()} mg/L"
  failing = failing_stretches(outcome.cells, outcome.lows.map(low => low.daily), limit)
  whole = metres_text(outcome.cells.sum(cell => cell.length))
  reaches = reach_table(outcome, limit)
  if failing.is_empty() {
    return "None of the {whole} falls below {limit_text}.\n\n{reaches}"
  }

  short = metres_text(failing.sum(stretch => stretch.length()))
  "{short} of {whole} falls below {limit_text} at some time of day.\n\n{reaches}\n"
    + "Low-oxygen stretches by hour\n{hour_table(outcome, limit)}"
}
