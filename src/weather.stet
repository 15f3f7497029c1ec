// The sun and the air through one day, which repeats.
import math { pi }

pub const seconds_per_hour = 3600
pub const seconds_per_day = 86_400

pub type TimeOfDay = Int where 0 <= it < seconds_per_day  // seconds since midnight
pub type AirCelsius = F64 where 0.0 <= it <= 50.0
pub type Sunlight = F64 where 0.0 <= it <= 1200.0      // W/m²
pub type Elevation = F64 where -500.0 <= it <= 6000.0  // metres

pub data Weather {
  sunrise: TimeOfDay,
  sunset: TimeOfDay,
  air_low: AirCelsius,
  air_high: AirCelsius,
  noon_sun: Sunlight = 850.0,
  elevation: Elevation = 0.0,
} where sunrise < sunset and air_low <= air_high

// The weather at one moment.
pub data Sky {
  sunlight: F64,   // W/m²
  air: F64,        // °C
  dew_point: F64,  // °C
  atmospheres: F64,
}

// The air is warmest this far through the daylight.
const warmest_at = 0.7

pub fn Weather.sky_at(self, time: TimeOfDay) -> Sky {
  since_sunrise = F64((time - @sunrise).floor_mod(seconds_per_day))
  daylight = F64(@sunset - @sunrise)
  sun_height = if since_sunrise < daylight { (pi * since_sunrise / daylight).sin() } else { 0.0 }

  // This runs from 0 at sunrise to 1 when the air is warmest, and back to 0 by the next sunrise.
  warming_time = warmest_at * daylight
  phase = if since_sunrise < warming_time {
    since_sunrise / warming_time
  } else {
    (F64(seconds_per_day) - since_sunrise) / (F64(seconds_per_day) - warming_time)
  }

  Sky {
    sunlight: @noon_sun * sun_height,
    air: @air_low + (@air_high - @air_low) * (1.0 - (pi * phase).cos()) / 2.0,
    dew_point: @air_low,  // Summer nights cool until dew forms.
    atmospheres: (1.0 - 2.25577e-5 * @elevation).pow(5.25588),  // the standard atmosphere
  }
}
