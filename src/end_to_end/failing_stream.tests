// Where and when a stream is reported to fail.
import server/scenarios { CommandResult }
import ../hours { Hour }
import ../main { with_tool }
import ../samples { ditch_file }
import ./helpers/command { all_day, run_on }
import ./helpers/files { clean_inflow, day_and_study, inert_reach, quarry, slough }

test "a weedy ditch fails only around dawn" with scenarios {
  with_tool(() => {
    expect run_on(ditch_file + "weeds_percent = 100") == CommandResult {
      stdout: """
        1,000 m of 6,000 m falls below 5 mg/L at some time of day.

        Reach   Length  Failing  Lowest mg/L   Hour  Warmest °C
        Ditch  6,000 m  1,000 m         4.71  06:00        27.5

        Low-oxygen stretches by hour
        Hour          Length  Lowest mg/L  Stretch
        00:00-04:00                        none
        04:00-05:00    200 m         4.95  Ditch 5,800-6,000 m
        05:00-06:00  1,000 m         4.72  Ditch 5,000-6,000 m
        06:00-07:00  1,000 m         4.71  Ditch 5,000-6,000 m
        07:00-24:00                        none

        """,
    }
  })
}

test "a healthy stream has no list of hours" with scenarios {
  with_tool(() => {
    expect run_on(ditch_file) == CommandResult {
      stdout: """
        None of the 6,000 m falls below 5 mg/L.

        Reach   Length  Failing  Lowest mg/L   Hour  Warmest °C
        Ditch  6,000 m      0 m         7.81  23:00        27.5

        """,
    }
  })
}

test "short cells find the bad dawn in a slow, weedy reach" with scenarios {
  with_tool(() => {
    expect run_on(slough.replace("cell_m = 100", "cell_m = 10")) == CommandResult {
      stdout: """
        30 m of 1,000 m falls below 5 mg/L at some time of day.

        Reach    Length  Failing  Lowest mg/L   Hour  Warmest °C
        Slough  1,000 m     30 m         4.93  06:00        28.6

        Low-oxygen stretches by hour
        Hour         Length  Lowest mg/L  Stretch
        00:00-05:00                       none
        05:00-06:00    10 m         4.98  Slough 130-140 m
        06:00-07:00    30 m         4.93  Slough 120-150 m
        07:00-24:00                       none

        """,
    }
  })
}

test "a stretch that forks is one, and a healthy cell parts it from the next" with scenarios {
  with_tool(() => {
    text = day_and_study(none)
      + "oxygen_limit_mg_l = 6.5\n"
      + inert_reach("Main", 300)
      + inert_reach("Left", 250, into: "Main")
      + inert_reach("Right", 200, into: "Main")
      + clean_inflow("Left spring", "Left", 20, "8")
      + clean_inflow("Drain", "Left", 20, "4", at: 100)
      + clean_inflow("Right spring", "Right", 40, "6.2")
      + clean_inflow("Seep", "Main", 80, "6.9", at: 150)
      + clean_inflow("Pipe", "Main", 40, "5", at: 299)
    stretches: List<Text> = [
      "467 m         6.00  Left 83-250 m + Right 0-200 m + Main 0-100 m",
      "100 m         6.20  Main 200-300 m",
    ]

    expect run_on(text) == CommandResult {
      stdout: """
        567 m of 750 m falls below 6.5 mg/L at some time of day.

        Reach  Length  Failing  Lowest mg/L   Hour  Warmest °C
        Left    250 m    167 m         6.00  00:00        18.6
        Right   200 m    200 m         6.20  00:00        18.5
        Main    300 m    200 m         6.10  00:00        18.6

        {all_day(stretches)}
        """,
    }
  })
}

test "a quarry that would take over a century to settle is reported" with scenarios {
  with_tool(() => {
    expect run_on(quarry(metres_across: 100, depth: 10, bed_demand: "0.002", flow: "0.1"))
      == CommandResult {
        stdout: """
          None of the 100 m falls below 5 mg/L.

          Reach   Length  Failing  Lowest mg/L   Hour  Warmest °C
          Quarry   100 m      0 m         6.68  00:00        20.0

          """,
      }
  })
}
