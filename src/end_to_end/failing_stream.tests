// Where and when a stream is reported to fail.
import server/scenarios { CommandResult }
import ../hours { Hour }
import ../main { with_tool }
import ../samples { ditch_file }
import ./helpers/command { run_on }
import ./helpers/files { slough }

test "a weedy ditch fails only around dawn" with scenarios {
  with_tool(() => {
    expect run_on(ditch_file + "weeds_percent = 100") == CommandResult {
      stdout: """
        1,000 m of 6,000 m falls below 5 mg/L at some time of day.

        Reach   Length  Failing  Lowest mg/L   Hour  Warmest °C
        Ditch  6,000 m  1,000 m         4.71  06:00        27.5

        Low-oxygen stretches by hour
        Hour          Length  Lowest mg/L  Stretch
        00:00-04:00                        none
        04:00-05:00    200 m         4.95  Ditch 5,800-6,000 m
        05:00-06:00  1,000 m         4.72  Ditch 5,000-6,000 m
        06:00-07:00  1,000 m         4.71  Ditch 5,000-6,000 m
        07:00-24:00                        none

        """,
    }
  })
}

test "a healthy stream has no list of hours" with scenarios {
  with_tool(() => {
    expect run_on(ditch_file) == CommandResult {
      stdout: """
        None of the 6,000 m falls below 5 mg/L.

        Reach   Length  Failing  Lowest mg/L   Hour  Warmest °C
        Ditch  6,000 m      0 m         7.81  23:00        27.5

        """,
    }
  })
}

test "short cells find the bad dawn in a slow, weedy reach" with scenarios {
  with_tool(() => {
    expect run_on(slough.replace("cell_m = 100", "cell_m = 10")) == CommandResult {
      stdout: """
        30 m of 1,000 m falls below 5 mg/L at some time of day.

        Reach    Length  Failing  Lowest mg/L   Hour  Warmest °C
        Slough  1,000 m     30 m         4.93  06:00        28.6

        Low-oxygen stretches by hour
        Hour         Length  Lowest mg/L  Stretch
        00:00-05:00                       none
        05:00-06:00    10 m         4.98  Slough 130-140 m
        06:00-07:00    30 m         4.93  Slough 120-150 m
        07:00-24:00                       none

        """,
    }
  })
}
