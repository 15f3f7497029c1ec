// Reads the [day] section of a file as its weather.
import ../weather { Weather }
import ./sections { Section }

type DayKey = sunrise | sunset | air_low_c | air_high_c | noon_sun_w_m2 | elevation_m

pub const day_keys: List<Text> = DayKey.all.map(key => key.name)

pub fn read_weather(section: Section) -> Weather {
  sunrise = section.need("sunrise").time_of_day()
  sunset = section.need("sunset").time_of_day()
  if sunset <= sunrise {
    fail section.need("sunset").mistake("sunset must be after sunrise")
  }

  air_low = section.need("air_low_c").number(0.0, 50.0)
  air_high = section.need("air_high_c").number(air_low, 50.0)
  var weather = Weather { sunrise, sunset, air_low, air_high }
  for entry in section.entries {
    key = DayKey.from_name(entry.key) else fail entry.unknown_key("day")
    match key {
      :sunrise | :sunset | :air_low_c | :air_high_c => {}  // These were read above.
      :noon_sun_w_m2 => weather.noon_sun = entry.number(0.0, 1200.0)
      :elevation_m => weather.elevation = entry.number(-500.0, 6000.0)
    }
  }

  weather
}
