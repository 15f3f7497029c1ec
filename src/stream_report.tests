import ./conditions { base_condition }
import ./grid { cut }
import ./samples { august, dipping, fork }

test "stretches are listed by hour, and named by the reaches that they run through" {
  fine = dipping(0, 9000)
  lows: List<Lows> = [
    // Left
    dipping(5, 4999),
    dipping(5, 5000),
    dipping(5, 3000),
    // Right
    fine,
    dipping(23, 0),
    // Main
    dipping(5, 4050),
    fine,
  ]

  outcome = Outcome { stream: fork(), cells: cut(fork(), 100), lows }
  expect stream_report([base_condition(august)], [outcome], 5000) == """
    367 m of 650 m falls below 5 mg/L at some time of day.

    Reach  Length  Failing  Lowest mg/L   Hour  Warmest °C
    Left    250 m    167 m         3.00  05:00        20.0
    Right   200 m    100 m         0.00  23:00        20.0
    Main    200 m    100 m         4.05  05:00        20.0

    Low-oxygen stretches by hour
    Hour         Length  Lowest mg/L  Stretch
    00:00-05:00                       none
    05:00-06:00    83 m         4.99  Left 0-83 m
                  184 m         3.00  Left 166-250 m + Main 0-100 m
    06:00-23:00                       none
    23:00-24:00   100 m         0.00  Right 100-200 m

    """
}

// Left's two lowest cells tie, and the topmost has its low later. Right fails just before 08:00 and
// just after 12:00.
fn report_between(start: Int, end: Int) -> Text {
  lows: List<Lows> = [
    // Left
    dipping(10, 4000),
    dipping(5, 0),
    dipping(9, 4000),
    // Right
    dipping(7, 1000),
    dipping(12, 1000),
    // Main
    dipping(5, 0),
    dipping(11, 5000),
  ]

  outcome = Outcome { stream: fork(), cells: cut(fork(), 100), lows }
  stream_report([base_condition(august)], [outcome], 5000, Hours { start, end })
}

test "a report on some hours goes by each cell's low in them" {
  expect report_between(8, 12) == """
    167 m of 650 m falls below 5 mg/L between 08:00 and 12:00.

    Reach  Length  Failing  Lowest mg/L   Hour  Warmest °C
    Left    250 m    167 m         4.00  10:00        20.0
    Right   200 m      0 m         9.00  08:00        20.0
    Main    200 m      0 m         5.00  11:00        20.0

    Low-oxygen stretches by hour
    Hour         Length  Lowest mg/L  Stretch
    08:00-09:00                       none
    09:00-10:00    84 m         4.00  Left 166-250 m
    10:00-11:00    83 m         4.00  Left 0-83 m
    11:00-12:00                       none

    """
}

test "hours in which nothing fails have no table, though others would" {
  expect report_between(13, 24) == """
    None of the 650 m falls below 5 mg/L between 13:00 and 24:00.

    Reach  Length  Failing  Lowest mg/L   Hour  Warmest °C
    Left    250 m      0 m         9.00  13:00        20.0
    Right   200 m      0 m         9.00  13:00        20.0
    Main    200 m      0 m         9.00  13:00        20.0

    """
}
