// These tests run the real main on a simulated machine, to check what it reads and how it exits.
// Those of what it reports are in end_to_end/, which has a file for each subject.
import server/scenarios { CommandResult, run_command, start_command, write_file }
import ./end_to_end/helpers/command { expect_ranking, refused, run_on, too_long }
import ./end_to_end/helpers/files { clean_inflow, day_and_study, inert_reach }
import ./samples { ditch_file }

// Installs main on a simulated machine, and plays the scene there.
pub fn with_tool(scene: fn()) { scenarios.run(main, autostart: false, scene) }

test "a refusal prints no report, and has its own exit code" with scenarios {
  with_tool(() => {
    expect run_on(ditch_file + "shade_percent = 101")
      == refused("line 16: shade_percent must be a number from 0 to 100")

    expect run_on(ditch_file + "[study]\nstep_s = 1200")
      == refused(too_long(1200, "Ditch 0-100 m", 900))

    expect run_command("none")
      == CommandResult { exit_code: 2, stderr: "dawn: \"none\": no such file or folder\n" }
    expect run_command("").exit_code == 2
  })
}

test "a report that can't be written has its own exit code" with scenarios {
  with_tool(() => {
    write_file("in", ditch_file)
    process = start_command("in", has_piped_output: true)
    process.close_output()
    expect process.wait_for_exit(10s) == 3
    expect process.stderr().starts_with("dawn: output was lost: ")
  })
}

test "a file that's pasted from a mail is read as it looks" with scenarios {
  with_tool(() => {
    stream = "\u{a0}# Pasted from a mail.\n"
      + day_and_study(none)
      + inert_reach("Brook", 500).replace("[reach ", "[reach\u{3000}")
      + clean_inflow("Outfall\u{a0}#2", "Brook", 20, "4").replace("[inflow ", "[inflow\u{202f}")
    projects = """
      [project\u{a0}Cut weeds]
      cost = 6000\u{a0}# a guess
      Outfall\u{a0}#2: oxygen_mg_l = 6 #\u{a0}measured
      \u{3000}\u{a0}#not a key
      [project Aerate]\u{3000}#\u{3000}the dear one
      cost = 9000\u{a0}#
      Outfall\u{a0}#2: oxygen_mg_l = 7
      """
    ranking = """
         Project     Cost  Rescued  m per 1,000  Lowest mg/L
      1  Cut weeds  6,000    500 m         83.3         6.00
      2  Aerate     9,000    500 m         55.6         7.00

      Cut weeds + Aerate wasn't tried, as both set Outfall\u{a0}#2: oxygen_mg_l.
      Helps most: Cut weeds, which rescues 500 m for 6,000.
      """
    expect_ranking(stream, projects, ranking)
  })
}

test "a file may have a byte-order mark and CR LF, as Notepad saves it" with scenarios {
  with_tool(() => {
    text = """
      [day]
      sunrise = 5:30
      sunset = 20:45
      air_low_c = 12
      air_high_c = 29
      noon_sun_w_m2 = 1000
      elevation_m = 1800
      [study]
      cell_m = 500
      step_s = 900
      [reach Flats]
      length_m = 6000
      width_m = 3
      depth_m = 0.4
      weeds_percent = 50
      decay_per_day = 2
      [inflow Headwater]
      reach = Flats
      flow_l_s = 60
      temperature_c = 15
      oxygen_mg_l = 8
      waste_mg_l = 1
      [inflow Cannery]
      reach = Flats
      at_m = 1000
      flow_l_s = 5
      temperature_c = 30
      oxygen_mg_l = 0
      waste_mg_l = 600

      """
    write_file("in", "\u{feff}" + text.replace("\n", "\r\n"))
    expect run_command("in --hours 03:00-06:00") == CommandResult {
      stdout: """
        5,000 m of 6,000 m falls below 5 mg/L between 03:00 and 06:00.

        Reach   Length  Failing  Lowest mg/L   Hour  Warmest °C
        Flats  6,000 m  5,000 m         0.00  03:00        31.1

        Low-oxygen stretches by hour
        Hour          Length  Lowest mg/L  Stretch
        03:00-04:00  5,000 m         0.00  Flats 1,000-6,000 m
        04:00-05:00  5,000 m         0.00  Flats 1,000-6,000 m
        05:00-06:00  5,000 m         0.00  Flats 1,000-6,000 m

        """,
    }
  })
}
