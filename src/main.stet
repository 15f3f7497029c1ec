import cli
import io
import ./choices { only_under, plan_of }
import ./comparison { compare, plans_compared }
import ./hours { Hours, hours_rule }
import ./mistake { Mistake }
import ./project_report { project_report }
import ./projects { plan_name }
import ./reading/study_file { read_study }
import ./runs { check_cells, run }
import ./stream_report { stream_report }
import ./study { Study }

// Finds where and when a stream runs short of oxygen, and which projects help most.
data Options {
  file: cli.File,        // the stream's description
  projects: List<Text>,  // show the stream as it would be after this project
  condition: Text?,      // report on this condition alone
  hours: Hours?,         // show the stream in just these hours. Projects still go by the daily low
}

Options is cli.Cli {
  file as "FILE",
  projects as "--with PROJECT",
  condition as "--under CONDITION",
  hours as "--hours HH:00-HH:00"
}

fn study_report(study: Study, project_names: [Text], hours: Hours?) -> Text {
  // The conditions, the limit and the budget are the study's.
  claim before compare(compared, _) { identical(compared, study) }
  claim before stream_report(conditions, shown, limit, asked) {
    identical(conditions, study.conditions)
      and limit == study.limit
      and asked == hours
      and run(study, plan_of(study, project_names)) returns outcomes
      and identical(shown, outcomes)
  }

  claim before project_report(_, budget) { budget == study.budget }

  // Projects are judged by the whole day whatever the hours, so an afternoon can't hide a bad dawn.
  claim before project_report(comparison, _) {
    any compare(_, _) returned compared { identical(comparison, compared) }
  }

  plan = plan_of(study, project_names)
  check_cells(study, if plan.is_empty() { plans_compared(study) } else { [plan] })
  outcomes = run(study, plan)
  report = stream_report(study.conditions, outcomes, study.limit, hours)
  if not plan.is_empty() { return "With {plan_name(plan)}:\n{report}" }
  if study.projects.is_empty() { return report }
  "{report}\n{project_report(compare(study, outcomes), study.budget)}"
}

pub fn report_on(
  text: Str,
  project_names: [Text],
  condition_name: Text? = none,
  hours: Hours? = none,
) -> Text {
  // The study is the file's, and no condition is left out unless one is named.
  claim before study_report(reported, _, _) {
    any read_study(_) returned study {
      if condition_name is some(name) {
        only_under(study, name) returns narrowed and identical(reported, narrowed)
      } else {
        identical(reported, study)
      }
    }
  }

  claim before study_report(_, _, asked) { asked == hours }

  study = read_study(text)
  name = condition_name else return study_report(study, project_names, hours)
  "Under {name}:\n{study_report(only_under(study, name), project_names, hours)}"
}

// Hours with a space in them, as in `--hours 08:00 - 10:00`, would be blamed on FILE, since the
// operands are counted before any value is read.
fn report_usage(e: cli.Error) -> u8 {
  if e.reason is :too_many | :too_few and hours_given() is some(text) and Hours.read(text) is none {
    return cli.report(cli.invalid("dawn", "--hours {hours_rule}"))
  }

  cli.report(e)
}

fn hours_given() -> Text? {
  args = Env.args()
  for at, arg in args {
    if arg == "--hours" { return "{try args.get(at + 1)}" }
    if arg.strip_prefix("--hours=") is some(text) { return "{text}" }
  }

  none
}

fn main() -> u8 {
  options = cli.read<Options>("dawn", reject_repeats: true) catch e { return report_usage(e) }
  text = io.read_text(options.file.path()) catch e { return io.report(2, "dawn: {e}") }
  report = report_on(
    text, options.projects, options.condition, options.hours,
  ) catch Mistake { line, message } {
    io.print_error(if line is some(n) { "dawn: line {n}: {message}" } else { "dawn: {message}" })
    return 1
  }

  io.write_stdout(report) catch e { return io.report(3, "dawn: output was lost: {e}") }
  0
}
