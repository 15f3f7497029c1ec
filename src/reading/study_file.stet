// Reads a whole file as a study.
import ../conditions { base_condition }
import ../mistake { Mistake }
import ../study { Study }
import ../weather { seconds_per_hour }
import ./changes_file { read_condition, read_project }
import ./day_file { read_weather }
import ./sections { Section, check_names, find_single, read_sections }
import ./stream_file { read_stream }

fn read_options(edit study: Study, section: Section) {
  for entry in section.entries {
    match entry.key {
      "oxygen_limit_mg_l" => study.limit = entry.thousandths(0.001, 70)
      "budget" => study.budget = entry.money()
      "cell_m" => study.longest_cell = entry.whole_number(1, 1_000_000)
      "step_s" => {
        study.step = entry.whole_number(1, seconds_per_hour)
        if seconds_per_hour % study.step != 0 {
          fail entry.mistake("step_s must divide an hour evenly, as 30, 60 and 300 do")
        }
      }
      else => fail entry.unknown_key("study")
    }
  }
}

pub fn read_study(text: Str) -> Study {
  sections = read_sections(text)
  for section in sections {
    if section.kind is not "day" | "study" | "reach" | "inflow" | "project" | "condition" {
      fail section.mistake("a heading begins with day, study, reach, inflow, project or condition")
    }
  }

  day = find_single(sections, "day") else fail Mistake { line: none, message: "there is no [day]" }
  var study = Study {
    conditions: [base_condition(read_weather(day))],
    stream: read_stream(sections),
  }

  if find_single(sections, "study") is some(options) { read_options(edit study, options) }

  projects = sections.filter(section => section.kind == "project")
  check_names(projects)
  study.projects = projects.map(section => read_project(section, study.stream))

  conditions = sections.filter(section => section.kind == "condition")
  check_names(conditions)
  study.conditions += conditions.map(section => read_condition(section, day, study.stream))
  study
}
