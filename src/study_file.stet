// Reads a whole file as a study.
import ./conditions { Condition, base_condition, base_name }
import ./mistake { Mistake }
import ./projects { read_changes, read_money, read_project }
import ./sections { Entry, Section, read_sections }
import ./stream { Stream }
import ./stream_file { check_names, read_stream }
import ./study { Study }
import ./weather { Weather, seconds_per_hour }

// Returns the section of a kind that comes at most once, and has no name.
fn find_single(sections: [Section], kind: Str) -> Section? {
  found = sections.filter(section => section.kind == kind)
  if found is [_, second, ..] { fail second.mistake("there can be only one [{kind}]") }
  section = try found.first()
  if not section.name.is_empty() { fail section.mistake("[{kind}] takes no name") }
  section
}

fn read_weather(section: Section) -> Weather {
  sunrise = section.need("sunrise").time_of_day()
  sunset = section.need("sunset").time_of_day()
  if sunset <= sunrise {
    fail section.need("sunset").mistake("sunset must be after sunrise")
  }

  air_low = section.need("air_low_c").number(0.0, 50.0)
  air_high = section.need("air_high_c").number(air_low, 50.0)
  var weather = Weather { sunrise, sunset, air_low, air_high }
  for entry in section.entries {
    match entry.key {
      "sunrise" | "sunset" | "air_low_c" | "air_high_c" => {}
      "noon_sun_w_m2" => weather.noon_sun = entry.number(0.0, 1200.0)
      "elevation_m" => weather.elevation = entry.number(-500.0, 6000.0)
      else => fail entry.unknown_key("day")
    }
  }

  weather
}

const day_keys: List<Text> = [
  "sunrise", "sunset", "air_low_c", "air_high_c", "noon_sun_w_m2", "elevation_m",
]

// Returns the [day] that a condition describes. The file's own [day] is sound, so if a key that's
// kept from there no longer fits, the condition's heading is blamed.
fn day_under(condition: Section, day: Section) -> Section {
  own = condition.entries.filter(entry => day_keys.has(entry.key))
  kept = day.entries.filter(entry => condition.find(entry.key) is none)
  Section { ..condition, entries: own + kept.map(entry => Entry { ..entry, line: condition.line }) }
}

fn read_condition(section: Section, day: Section, stream: Stream) -> Condition {
  if section.name == base_name {
    fail section.mistake("{base_name} is the file as it's written, so choose another name")
  }

  if section.entries.is_empty() { fail section.mistake("this [condition] sets nothing") }
  changes = read_changes(section, day_keys, stream)
  Condition { name: section.name, weather: read_weather(day_under(section, day)), changes }
}

fn read_options(edit study: Study, section: Section) {
  for entry in section.entries {
    match entry.key {
      "oxygen_limit_mg_l" => study.limit = entry.thousandths(0.001, 70)
      "budget" => study.budget = read_money(entry)
      "cell_m" => study.longest_cell = entry.whole_number(1, 1_000_000)
      "step_s" => {
        study.step = entry.whole_number(1, seconds_per_hour)
        if seconds_per_hour % study.step != 0 {
          fail entry.mistake("step_s must divide an hour evenly, as 30, 60 and 300 do")
        }
      }
      else => fail entry.unknown_key("study")
    }
  }
}

pub fn read_study(text: Str) -> Study {
  sections = read_sections(text)
  for section in sections {
    if section.kind is not "day" | "study" | "reach" | "inflow" | "project" | "condition" {
      fail section.mistake("a heading begins with day, study, reach, inflow, project or condition")
    }
  }

  day = find_single(sections, "day") else fail Mistake { line: none, message: "there is no [day]" }
  var study = Study {
    conditions: [base_condition(read_weather(day))],
    stream: read_stream(sections),
  }

  if find_single(sections, "study") is some(options) { read_options(edit study, options) }

  projects = sections.filter(section => section.kind == "project")
  check_names(projects)
  study.projects = projects.map(section => read_project(section, study.stream))

  conditions = sections.filter(section => section.kind == "condition")
  check_names(conditions)
  study.conditions += conditions.map(section => read_condition(section, day, study.stream))
  study
}
