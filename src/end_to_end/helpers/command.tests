// Runs the command on a simulated machine, and spells out what it prints.
import server/scenarios { CommandResult, run_command, write_file }

// Leaves the file on the machine as "in", for later commands.
pub fn run_on(text: Str) -> CommandResult {
  write_file("in", text)
  run_command("in")
}

pub fn refused(message: Str) -> CommandResult {
  CommandResult { exit_code: 1, stderr: "dawn: {message}\n" }
}

pub fn too_long(step: Int, place: Str, advised: Int) -> Text {
  "a step of {step} s would carry water past the whole cell at {place}. "
    + "Set step_s to {advised} or less in [study]"
}

// The list of hours, for stretches that are the same all day.
pub fn all_day(stretches: [Text]) -> Text {
  var text = "Low-oxygen stretches by hour\nHour         Length  Lowest mg/L  Stretch\n"
  for hour in 0..24 {
    span = "{hour.zero_pad(2)}:00-{(hour + 1).zero_pad(2)}:00"
    for at, stretch in stretches {
      text += "{if at == 0 { span } else { " ".repeat(span.size) }}   {stretch}\n"
    }
  }

  text
}

// Whether some line has just these words, however they're spaced.
pub fn has_row(report: Str, row: Str) -> Bool {
  report.lines().any(line => line.words().list() == row.words().list())
}

// The projects add just `ranking`, under its title, to the report on the stream alone.
pub fn expect_ranking(stream: Str, projects: Str, ranking: Str) {
  title = "Projects, by stream rescued for the money (judged by the daily low)"
  hours = run_on(stream).stdout
  expect run_on(stream + projects) == CommandResult { stdout: "{hours}\n{title}\n{ranking}\n" }
}
