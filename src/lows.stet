// Boils a cell's day down to the lows that it's judged by.
import ./hours { Hour, Hours, whole_day }
import ./water { Celsius, Oxygen, Water }

pub type Level = Int where 0 <= it <= 70_000  // µg/L of oxygen

pub data Lows {
  daily: Level,
  hourly: List<Level>,  // the lowest in each hour from midnight
  warmest: Celsius,
}

pub fn level_of(oxygen: Oxygen) -> Level {
  claim (F64(result) - oxygen * 1000.0).abs() <= 0.501

  (oxygen * 1000.0).round().to_int() else panic("oxygen is a small number")
}

fn lowest_level(steps: [Water]) -> Level {
  require not steps.is_empty()
  claim every water in steps { result <= level_of(water.oxygen) }
  claim any water in steps { result == level_of(water.oxygen) }

  steps.map(water => level_of(water.oxygen)).min() else panic("there is a step")
}

spec fn is_lowest(level: Int, steps: [Water]) -> Bool {
  (every water in steps { level <= level_of(water.oxygen) })
    and any water in steps { level == level_of(water.oxygen) }
}

// `day` has the water at each step from midnight. Every step counts, so a dip between two strokes
// of the clock isn't missed.
pub fn Lows.of(day: [Water]) -> Lows {
  require not day.is_empty(), day.size % 24 == 0
  claim every water in day { result.daily <= level_of(water.oxygen) }
  claim any water in day { result.daily == level_of(water.oxygen) }

  // Each hour's low is the lowest of that hour's own steps.
  claim result.hourly.size == 24
  claim every hour, low in result.hourly {
    is_lowest(low, day[hour * (day.size / 24)..(hour + 1) * (day.size / 24)])
  }

  // So a cell fails for the day exactly when it fails in some hour.
  claim result.hourly.has(result.daily)
  claim every low in result.hourly { result.daily <= low }
  claim result.lowest_in(whole_day) == result.daily

  claim every water in day { water.temperature <= result.warmest }
  claim any water in day { water.temperature == result.warmest }

  per_hour = day.size / 24
  hourly = List.filled_by(24, hour => lowest_level(day[hour * per_hour..(hour + 1) * per_hour]))

  // Every step falls in some hour.
  prove every i, water in day { hourly[i / per_hour] <= level_of(water.oxygen) }

  Lows {
    daily: lowest_level(day),
    hourly,
    warmest: day.max_by(water => water.temperature)?.temperature else panic("there is a step"),
  }
}

pub fn Lows.lowest_in(self, hours: Hours) -> Level {
  claim every hour in hours.start..hours.end { result <= @hourly[hour] }
  claim any hour in hours.start..hours.end { result == @hourly[hour] }

  @hourly[hours.start..hours.end].min() else panic("there is an hour")
}

// The first of these hours in which the cell has its low for them.
pub fn Lows.worst_hour_in(self, hours: Hours) -> Hour {
  claim hours.start <= result < hours.end and @hourly[result] == @lowest_in(hours)
  claim every earlier in hours.start..result { @hourly[earlier] > @hourly[result] }

  at = @hourly[hours.start..hours.end].find(@lowest_in(hours))
    else panic("the low falls in one of the hours")
  hours.start + at
}
