// A run of whole hours within one day, written as in 08:00-10:00.

pub type Hour = Int where 0 <= it <= 24  // hours since midnight

// The hour that begins at `end` isn't one of them.
pub data Hours { start: Hour, end: Hour } where start < end

pub const whole_day = Hours { start: 0, end: 24 }

pub const hours_rule: Literal =
  "must be two whole hours from 00:00 to 24:00, the earlier first, as in 08:00-10:00"

pub fn hour_text(hour: Hour) -> Text { "{hour.zero_pad(2)}:00" }

// Takes an hour only as it's printed.
fn read_hour(text: Str) -> Hour? {
  for hour in 0..=24 {
    if hour_text(hour) == text { return hour }
  }

  none
}

pub Hours is Shown {
  fn text(self) -> Text { "{hour_text(@start)}-{hour_text(@end)}" }
}

pub Hours is FromText {
  misfit = hours_rule

  fn read(text: Str) -> Hours? {
    (first, second) = text.cut('-')
    start = try read_hour(first)
    end = try read_hour(try second)
    if start < end { Hours { start, end } } else { none }
  }
}
