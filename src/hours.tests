expect Hours.read("08:00-10:00") == Hours { start: 8, end: 10 }
expect Hours.read("00:00-24:00") == whole_day

test "two hours are read if they're within the day and the first is earlier" {
  (start, end) = (each(0..=25), each(0..=25))
  text = "{start.zero_pad(2)}:00-{end.zero_pad(2)}:00"
  if start < end <= 24 {
    hours = Hours { start, end }
    expect Hours.read(text) == hours
    expect "{hours}" == text
  } else {
    expect Hours.read(text) is none
  }
}

test "hours that are written any other way are refused" {
  text = each(
    "",
    "-",
    "08:00",
    "08:00-",
    "-10:00",
    "08-10",
    "8:00-10:00",
    "008:00-10:00",
    "+8:00-10:00",
    "08:30-10:00",
    "08:00-10:01",
    "08:0-10:00",
    "08:00:00-10:00:00",
    "08:00 - 10:00",
    " 08:00-10:00",
    "08:00-10:00\n",
    "08:00–10:00",
    "08:00-10:00-12:00",
  )

  expect Hours.read(text) is none
}
