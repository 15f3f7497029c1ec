// What comes of simulating a stream under one condition, and the worst of several.
import ./grid { Cell }
import ./lows { Level, Lows }
import ./stream { Stream }

// A stream's cells, and the lows of each.
pub data Outcome { stream: Stream, cells: List<Cell>, lows: List<Lows> }

pub fn Outcome.lowest(self) -> Level {
  claim every lows in @lows { result <= lows.daily }
  claim any lows in @lows { result == lows.daily }

  @lows.map(lows => lows.daily).min() else panic("a stream has a cell")
}

// Gives each cell its worst under any condition. The reaches and the cells are the first outcome's,
// whose names and places are those of them all.
pub fn worst_of(outcomes: [Outcome]) -> Outcome {
  require not outcomes.is_empty()
  claim identical(result.cells, outcomes[0].cells) and result.lows.size == outcomes[0].lows.size

  // A good day never hides a bad one, and no low is made up.
  claim every at, worst in result.lows {
    (every outcome in outcomes { worst.daily <= outcome.lows[at].daily })
      and any outcome in outcomes { worst.daily == outcome.lows[at].daily }
  }

  claim every at, worst in result.lows {
    worst.hourly.size == 24 and every hour, low in worst.hourly {
      (every outcome in outcomes { low <= outcome.lows[at].hourly[hour] })
        and any outcome in outcomes { low == outcome.lows[at].hourly[hour] }
    }
  }

  claim every at, worst in result.lows {
    (every outcome in outcomes { outcome.lows[at].warmest <= worst.warmest })
      and any outcome in outcomes { outcome.lows[at].warmest == worst.warmest }
  }

  lows = List.filled_by(outcomes[0].lows.size, at => worst_lows(outcomes, at))
  Outcome { ..outcomes[0], lows }
}

fn worst_lows(outcomes: [Outcome], at: Size) -> Lows {
  by_condition = outcomes.map(outcome => outcome.lows[at])
  Lows {
    daily: lowest_of(by_condition.map(lows => lows.daily)),
    hourly: List.filled_by(24, hour => lowest_of(by_condition.map(lows => lows.hourly[hour]))),
    warmest: by_condition.max_by(lows => lows.warmest)?.warmest else panic("there is a condition"),
  }
}

fn lowest_of(levels: [Level]) -> Level { levels.min() else panic("there is a condition") }
