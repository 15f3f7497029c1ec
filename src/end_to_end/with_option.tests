// --with, which shows the stream as it would be after a plan.
import server/scenarios { CommandResult, run_command, write_file }
import ../hours { Hour }
import ../main { with_tool }
import ../samples { ditch_file }
import ./helpers/command { refused, run_on, too_long }
import ./helpers/files { hard_days, mill_creek, stale_brook }

test "--with shows the stream after the projects that it names" with scenarios {
  with_tool(() => {
    write_file(
      "in",
      ditch_file + """
        weeds_percent = 100
        [project Cut weeds]
        cost = 100
        Ditch: weeds_percent = 0
        [project Trim weeds]
        cost = 50
        Ditch: weeds_percent = 50
        [project Shade]
        cost = 900
        Ditch: shade_percent = 60
        [project Flood]
        cost = 900
        Spring: flow_l_s = 2000
        """,
    )

    both = run_command("in --with 'Cut weeds' --with Shade")
    expect run_command("in --with Weir") == refused(`no project is named "Weir"`)
    expect run_command("in --with 'Cut weeds' --with 'Trim weeds'")
      == refused("Cut weeds and Trim weeds both set Ditch: weeds_percent")

    expect run_command("in --with Flood")
      == refused("with Flood, " + too_long(60, "Ditch 0-100 m", 50))

    rewritten = run_on(ditch_file + "shade_percent = 60")
    expect both == CommandResult { stdout: "With Cut weeds + Shade:\n" + rewritten.stdout }
  })
}

test "--with shows a plan's worst under a drought and a heat wave" with scenarios {
  with_tool(() => {
    write_file(
      "in",
      mill_creek.replace("[study]", "[study]\ncell_m = 250\nstep_s = 600") + hard_days,
    )
    expect run_command("in --with 'Plant willows' --with 'Dairy lagoon'") == CommandResult {
      stdout: """
        With Plant willows + Dairy lagoon:
        3,200 m of 13,300 m falls below 5 mg/L at some time of day.

        Reach       Length  Failing  Lowest mg/L   Hour  Warmest °C
        Woods      2,500 m      0 m         8.66  21:00        21.7
        Meadow     4,000 m      0 m         5.69  06:00        27.0
        Dairy Run  1,800 m    450 m         4.81  05:00        29.3
        Town       5,000 m  2,750 m         4.72  06:00        30.2

        Condition  Failing  Lowest mg/L
        Base           0 m         6.02
        Drought    3,200 m         4.72
        Heat wave    750 m         4.87

        Low-oxygen stretches by hour
        Hour          Length  Lowest mg/L  Stretch
        00:00-02:00                        none
        02:00-03:00    225 m         4.91  Dairy Run 1,575-1,800 m
        03:00-04:00    450 m         4.83  Dairy Run 1,350-1,800 m
                     1,500 m         4.96  Town 3,000-4,500 m
        04:00-05:00    450 m         4.81  Dairy Run 1,350-1,800 m
                     2,500 m         4.84  Town 2,500-5,000 m
        05:00-06:00    450 m         4.81  Dairy Run 1,350-1,800 m
                     2,750 m         4.74  Town 2,250-5,000 m
        06:00-07:00    225 m         4.82  Dairy Run 1,575-1,800 m
                     2,750 m         4.72  Town 2,250-5,000 m
        07:00-08:00  2,500 m         4.78  Town 2,500-5,000 m
        08:00-09:00    250 m         4.99  Town 4,000-4,250 m
        09:00-24:00                        none

        """,
    }
  })
}

test "--with refuses three projects if the first and the last set the same key" with scenarios {
  with_tool(() => {
    projects = """
      [project Widen]
      cost = 100
      Brook: width_m = 5
      [project Cascade]
      cost = 300
      Spring: oxygen_mg_l = 7
      """
    write_file("in", stale_brook + projects)
    expect run_command("in --with Aerate --with Widen --with Cascade")
      == refused("Aerate and Cascade both set Spring: oxygen_mg_l")
  })
}
