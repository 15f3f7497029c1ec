// The days that a stream is judged under.
import ./projects { Changes }
import ./weather { Weather }

// The name of the day that the file describes as it's written.
pub const base_name = "Base"

// One day: all of its weather, and how its stream differs from Base's.
pub data Condition { name: Text, weather: Weather, changes: Changes }

pub fn base_condition(weather: Weather) -> Condition {
  Condition { name: base_name, weather, changes: Map() }
}

pub fn Condition.is_base(self) -> Bool { @name == base_name }
