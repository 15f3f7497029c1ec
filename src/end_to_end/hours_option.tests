// --hours, which narrows the report on the stream but not the figures for projects.
import server/scenarios { CommandResult, run_command, write_file }
import ../hours { Hour, Hours }
import ../main { report_on, with_tool }
import ../samples { ditch_file }
import ./helpers/command { run_on }
import ./helpers/files {
  brook, clean_inflow, creek_alone, day_and_study, drought, floods, hard_days, inert_reach,
  mill_creek,
}
import ./helpers/summers { Summer, Unusual, expect_condition_row, summer_file }

// The words of each row that a report lists for this hour, without the hour's label.
fn rows_for_hour(report: Str, hour: Int) -> List<List<Text>> {
  table = report.cut_text("Stretch\n").1 else return []
  var rows = List<List<Text>>(), is_listed = false
  for line in table.cut_text("\n\n").0.lines() {
    if line[..2].to_int() is some(start) and line[6..8].to_int() is some(end) {
      is_listed = start <= hour < end
    }

    if is_listed { rows.push(line[11..].words().map(word => "{word}")) }
  }

  rows
}

// How much of the ditch, in cells of 1,000 m, is in a stretch that's listed for any of these hours.
fn metres_listed(report: Str, hours: Hours) -> Int {
  var cells = Set<Int>()
  for hour in hours.start..hours.end {
    for row in rows_for_hour(report, hour) {
      [_, _, _, "Ditch", place, _] = row else continue
      ends = place.replace(",", "").split('-').filter_map(metres => metres.to_int())
      for cell in ends[0] / 1000..ends[1] / 1000 { cells.add(cell) }
    }
  }

  1000 * cells.size
}

fn expect_part_of_whole_day(text: Str, hours: Hours) {
  (whole, narrowed) = (report_on(text, []), report_on(text, [], hours: hours))
  failing = metres_listed(whole, hours)
  expect narrowed.starts_with(if failing == 0 { "None of" } else { "{failing.with_commas()} m of" })
  for hour in 0..24 {
    is_listed = failing > 0 and hours.start <= hour < hours.end
    expect rows_for_hour(narrowed, hour) == if is_listed { rows_for_hour(whole, hour) } else { [] }
  }

  projects = whole.cut_text("\nProjects, ").1 else panic("no ranking")
  expect narrowed.ends_with("\nProjects, {projects}")
}

test "--hours narrows the report to a morning" with scenarios {
  with_tool(() => {
    write_file("in", creek_alone)
    expect run_command("in --hours 07:00-10:00") == CommandResult {
      stdout: """
        600 m of 13,300 m falls below 5 mg/L between 07:00 and 10:00.

        Reach       Length  Failing  Lowest mg/L   Hour  Warmest °C
        Woods      2,500 m      0 m         9.21  09:00        19.6
        Meadow     4,000 m    100 m         4.99  07:00        27.6
        Dairy Run  1,800 m    100 m         4.93  07:00        26.6
        Town       5,000 m    400 m         4.73  07:00        27.3

        Low-oxygen stretches by hour
        Hour         Length  Lowest mg/L  Stretch
        07:00-08:00   600 m         4.73  Meadow 3,900-4,000 m + Dairy Run 1,700-1,800 m + Town 0-400 m
        08:00-10:00                       none

        """,
    }
  })
}

test "an hour after lunch has nothing failing, and keeps the day's warmest" with scenarios {
  with_tool(() => {
    write_file("in", creek_alone)
    expect run_command("in --hours 14:00-15:00") == CommandResult {
      stdout: """
        None of the 13,300 m falls below 5 mg/L between 14:00 and 15:00.

        Reach       Length  Failing  Lowest mg/L   Hour  Warmest °C
        Woods      2,500 m      0 m         9.09  14:00        19.6
        Meadow     4,000 m      0 m         9.75  14:00        27.6
        Dairy Run  1,800 m      0 m         6.78  14:00        26.6
        Town       5,000 m      0 m         6.89  14:00        27.3

        """,
    }
  })
}

test "asking for all 24 hours changes only the opening sentence" with scenarios {
  with_tool(() => {
    report = run_on(creek_alone).stdout.replace("at some time of day", "between 00:00 and 24:00")
    expect report.starts_with("2,800 m of 13,300 m falls below 5 mg/L between 00:00 and 24:00.\n")
    expect run_command("in --hours 00:00-24:00") == CommandResult { stdout: report }
  })
}

test "any hours have the whole day's stretches for them, and its advice" (
  base: Summer,
  day: Unusual,
  hours: Hours,
) {
  expect_part_of_whole_day(summer_file(base) + "[condition C]\n{day.entries()}", hours)
}

test "each hour of a day that fails only at night is as in the whole day's report" {
  start = each(0..24)
  text = summer_file(Summer { heat: 4, sun: 9, flow: 5, weeds: 9 })
  whole = report_on(text, [])
  expect metres_listed(whole, Hours { start: 5, end: 6 }) > 0
  expect metres_listed(whole, Hours { start: 13, end: 14 }) == 0
  expect_part_of_whole_day(text, Hours { start, end: start + 1 })
}

test "each condition's figures are for the hours too" with scenarios {
  with_tool(() => {
    write_file("in", creek_alone + hard_days)
    expect run_command("in --hours 21:00-24:00") == CommandResult {
      stdout: """
        4,500 m of 13,300 m falls below 5 mg/L between 21:00 and 24:00.

        Reach       Length  Failing  Lowest mg/L   Hour  Warmest °C
        Woods      2,500 m      0 m         8.63  21:00        21.8
        Meadow     4,000 m      0 m         5.92  23:00        32.1
        Dairy Run  1,800 m  1,300 m         0.00  23:00        29.6
        Town       5,000 m  3,200 m         4.60  23:00        31.6

        Condition  Failing  Lowest mg/L
        Base         500 m         4.31
        Drought    4,500 m         0.00
        Heat wave    700 m         3.63

        Low-oxygen stretches by hour
        Hour          Length  Lowest mg/L  Stretch
        21:00-22:00  1,300 m         0.00  Dairy Run 500-1,800 m
        22:00-23:00  1,300 m         0.00  Dairy Run 500-1,800 m
                     1,000 m         4.85  Town 1,900-2,900 m
        23:00-24:00  1,300 m         0.00  Dairy Run 500-1,800 m
                     3,200 m         4.60  Town 1,800-5,000 m

        """,
    }
  })
}

test "each condition's figures for some hours are those that it has alone" (
  base: Summer,
  day: Unusual,
  hours: Hours,
) {
  text = summer_file(base) + "[condition C]\n{day.entries()}"
  report = report_on(text, [], hours: hours)
  for name in ["Base", "C"] {
    expect_condition_row(report, name, report_on(text, [], name, hours))
  }
}

test "--hours works with --under and --with" with scenarios {
  with_tool(() => {
    write_file("in", mill_creek + hard_days)
    expect run_command("in --hours 01:00-04:00 --under 'Heat wave' --with 'Dairy lagoon'")
      == CommandResult {
        stdout: """
          Under Heat wave:
          With Dairy lagoon:
          3,600 m of 13,300 m falls below 5 mg/L between 01:00 and 04:00.

          Reach       Length  Failing  Lowest mg/L   Hour  Warmest °C
          Woods      2,500 m      0 m         8.98  01:00        21.8
          Meadow     4,000 m  2,700 m         3.38  03:00        32.1
          Dairy Run  1,800 m      0 m         6.04  01:00        29.6
          Town       5,000 m    900 m         4.21  03:00        31.6

          Low-oxygen stretches by hour
          Hour          Length  Lowest mg/L  Stretch
          01:00-02:00  1,500 m         4.76  Meadow 1,400-2,900 m
                         500 m         4.93  Meadow 3,500-4,000 m
          02:00-03:00  2,800 m         4.05  Meadow 1,300-4,000 m + Town 0-100 m
                         300 m         4.93  Town 4,700-5,000 m
          03:00-04:00  3,100 m         3.38  Meadow 1,300-4,000 m + Town 0-400 m
                         500 m         4.85  Town 4,500-5,000 m

          """,
      }
  })
}

test "the ranking still follows a report on some hours" with scenarios {
  with_tool(() => {
    text = day_and_study(none)
      + inert_reach("Upper", 300, into: "Lower")
      + inert_reach("Lower", 500)
      + clean_inflow("Spring", "Upper", 60, "7")
      + clean_inflow("Outfall", "Lower", 40, "1")
      + "[project Aerate the outfall]\ncost = 5000\nOutfall: oxygen_mg_l = 6\n"
    write_file("in", text)
    expect run_command("in --hours 05:00-07:00") == CommandResult {
      stdout: """
        500 m of 800 m falls below 5 mg/L between 05:00 and 07:00.

        Reach  Length  Failing  Lowest mg/L   Hour  Warmest °C
        Upper   300 m      0 m         7.00  05:00        18.5
        Lower   500 m    500 m         4.60  05:00        18.7

        Low-oxygen stretches by hour
        Hour         Length  Lowest mg/L  Stretch
        05:00-06:00   500 m         4.60  Lower 0-500 m
        06:00-07:00   500 m         4.60  Lower 0-500 m

        Projects, by stream rescued for the money (judged by the daily low)
           Project              Cost  Rescued  m per 1,000  Lowest mg/L
        1  Aerate the outfall  5,000    500 m        100.0         6.60

        Helps most: Aerate the outfall, which rescues 500 m for 5,000.

        """,
    }
  })
}

test "a good afternoon hides neither a project's rescue nor its harm at dawn" with scenarios {
  with_tool(() => {
    write_file(
      "in",
      ditch_file + """
        weeds_percent = 100
        [project Cut]
        cost = 200
        Ditch: weeds_percent = 0
        [project Feed]
        cost = 100
        Ditch: weed_photosynthesis_g_m2_day = 60
        Ditch: weed_respiration_g_m2_day = 15
        """,
    )

    afternoon = run_command("in --hours 13:00-15:00").stdout
    expect afternoon.starts_with("None of the 6,000 m falls below 5 mg/L between 13:00 and 15:00.")
    expect afternoon.contains("fail that passes now; makes 1,000 m worse that fails now\n")
    expect afternoon.ends_with("Helps most: Cut, which rescues 1,000 m for 200.\n")
  })
}

test "hours that can't be read are blamed on --hours, before the file is read" with scenarios {
  with_tool(() => {
    command = each(
      "none --hours 22:00-04:00",
      "none --hours 08:30-10:00",
      "none --hours ''",
      "none --hours 08:00 10:00",
      "none --hours 08:00 - 10:00",
      "none --hours=08:00 - 10:00",
      "--hours none",
    )

    expect run_command(command) == CommandResult {
      exit_code: 2,
      stderr: "dawn: --hours must be two whole hours from 00:00 to 24:00, the earlier first, "
        + "as in 08:00-10:00 (see --help)\n",
    }

    expect run_command("one two --hours 08:00-10:00").stderr.contains("too many arguments for FILE")
  })
}

test "--hours needs a value, and can't be given twice" with scenarios {
  with_tool(() => {
    write_file("in", brook)
    result = run_command(each("in --hours", "in --hours 08:00-10:00 --hours 08:00-10:00"))
    expect (result.exit_code, result.stdout) == (2, "")
    expect result.stderr.starts_with("dawn: --hours")
  })
}

test "--hours refuses the same files" with scenarios {
  with_tool(() => {
    mistake = each(floods, drought, "[project Cap]\ncost = 1\nSpring: flow_l_s = 0", "depth = 1")
    refusal = run_on(brook + mistake)
    expect refusal.exit_code == 1
    expect run_command("in --hours 13:00-15:00") == refusal
  })
}
