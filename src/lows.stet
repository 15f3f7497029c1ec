// Boils a cell's day down to the lows that it's judged by.
import ./water { Celsius, Oxygen, Water }

pub type Level = Int where 0 <= it <= 70_000  // µg/L of oxygen

pub data Lows {
  daily: Level,
  hourly: List<Level>,  // the lowest in each hour from midnight
  warmest: Celsius,
}

pub fn level_of(oxygen: Oxygen) -> Level {
  claim (F64(result) - oxygen * 1000.0).abs() <= 0.501

  (oxygen * 1000.0).round().to_int() else panic("oxygen is a small number")
}

fn lowest_level(steps: [Water]) -> Level {
  require not steps.is_empty()
  claim every water in steps { result <= level_of(water.oxygen) }
  claim any water in steps { result == level_of(water.oxygen) }

  steps.map(water => level_of(water.oxygen)).min() else panic("there is a step")
}

// `day` has the water at each step from midnight. Every step counts, so a dip between two strokes
// of the clock isn't missed.
pub fn Lows.of(day: [Water]) -> Lows {
  require not day.is_empty(), day.size % 24 == 0
  claim every water in day { result.daily <= level_of(water.oxygen) }
  claim any water in day { result.daily == level_of(water.oxygen) }

  Lows {
    daily: lowest_level(day),
    hourly: day.chunks(day.size / 24).map(hour => lowest_level(hour)),
    warmest: day.max_by(water => water.temperature)?.temperature else panic("there is a step"),
  }
}
