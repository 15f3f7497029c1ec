// --under, which reports on one condition as if the file described no other day.
import server/scenarios { CommandResult, run_command, write_file }
import ../hours { Hour }
import ../main { report_on, with_tool }
import ./helpers/command { all_day, refused, run_on, too_long }
import ./helpers/files { brook, drained_brook, drought, floods, three_arms }
import ./helpers/summers { Summer, Unusual, expect_condition_row, summer_file }

test "--under prints the report of a file that describes only that day" with scenarios {
  with_tool(() => {
    base = run_on(drained_brook(20)).stdout
    expect run_command("in --under Base") == CommandResult { stdout: "Under Base:\n{base}" }

    dry = run_on(drained_brook(0)).stdout
    expect dry.contains("together they leave Brook dry.\n")

    write_file("in", drained_brook(20) + drought)
    expect run_command("in --under Base") == CommandResult { stdout: "Under Base:\n{base}" }
    expect run_command("in --under Drought") == CommandResult { stdout: "Under Drought:\n{dry}" }
  })
}

test "each condition's figures are those of a file that describes only that day" (
  base: Summer,
  days: [Unusual; 2],
  is_cut: Bool,
) {
  var text = summer_file(base)
  var files: List<(Text, Text, Bool)> = [("Base", summer_file(base), false)]
  for at, day in days {
    text += "[condition C{at}]\n{day.entries()}"
    summer = Summer {
      heat: day.heat else base.heat,
      sun: day.sun else base.sun,
      flow: day.flow,
      weeds: day.weeds else base.weeds,
    }

    files.push(("C{at}", summer_file(summer), day.weeds is not none))
  }

  names: List<Text> = if is_cut { ["Cut"] } else { [] }
  report = report_on(text, names)
  for (name, file, sets_weeds) in files {
    only_day = report_on(file, names)

    // The line on an override is all that a file of one day lacks.
    var expected = only_day.lines().map(line => "{line}\n")
    if sets_weeds and not is_cut {
      expected.insert(expected.size - 1, "Cut overrides {name} on Ditch: weeds_percent.\n")
    }

    expect report_on(text, names, name) == "Under {name}:\n{expected.join("")}"
    expect_condition_row(report, name, only_day)
  }
}

test "--under works with --with" with scenarios {
  with_tool(() => {
    write_file("in", three_arms)
    expect run_command("in --under Storm --with 'Aerate east'") == CommandResult {
      stdout: """
        Under Storm:
        With Aerate east:
        1,000 m of 2,200 m falls below 5 mg/L at some time of day.

        Reach   Length  Failing  Lowest mg/L   Hour  Warmest °C
        East     600 m    600 m         4.00  00:00        19.2
        West     400 m    400 m         4.00  00:00        19.1
        North    200 m      0 m         7.00  00:00        18.8
        Main   1,000 m      0 m         7.18  00:00        18.5

        {all_day(["600 m         4.00  East 0-600 m", "400 m         4.00  West 0-400 m"])}
        """,
    }
  })
}

test "--under reads the other conditions, but checks only its own cells" with scenarios {
  with_tool(() => {
    write_file(
      "in",
      brook.replace("flow_l_s = 100", "flow_l_s = 0")
        + floods
        + drought
        + "[condition Mild]\nSpring: flow_l_s = 100",
    )
    expect run_command("in --under Mild").exit_code == 0
    expect run_command("in --under Wet")
      == refused("under Wet, " + too_long(600, "Brook 0-100 m", 450))

    write_file("in", brook + "[condition Idle]")
    expect run_command("in --under Base") == refused("line 21: this [condition] sets nothing")
  })
}

test "--under takes one name that the file has" with scenarios {
  with_tool(() => {
    write_file("in", three_arms)
    expect run_command("in --under storm") == refused(`no condition is named "storm"`)

    twice = run_command("in --under Storm --under {each("Storm", "Drought")}")
    expect (twice.exit_code, twice.stdout) == (2, "")
  })
}
