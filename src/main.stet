import cli
import io
import ./projects { plan_name }
import ./sections { Mistake }
import ./stream_report { stream_report }
import ./study_file { read_study }

// Finds where and when a stream runs short of oxygen.
data Options {
  file: cli.File,        // the stream's description
  projects: List<Text>,  // show the stream as it would be after this project
}

Options is cli.Cli { file as "FILE", projects as "--with PROJECT" }

fn report_on(text: Str, project_names: [Text]) -> Text {
  study = read_study(text)
  plan = study.plan_of(project_names)
  heading = if plan.is_empty() { "" } else { "With {plan_name(plan)}:\n" }
  heading + stream_report(study.run(plan), study.limit)
}

fn main() -> u8 {
  options = cli.read<Options>("dawn") catch e { return cli.report(e) }
  text = io.read_text(options.file.path()) catch e { return io.report(2, "dawn: {e}") }
  report = report_on(text, options.projects) catch Mistake { line, message } {
    io.print_error(if line is some(n) { "dawn: line {n}: {message}" } else { "dawn: {message}" })
    return 1
  }

  io.write_stdout(report) catch e { return io.report(3, "dawn: output was lost: {e}") }
  0
}
