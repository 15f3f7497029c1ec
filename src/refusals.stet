// Words the refusal of a run: which condition and plan it was, where, and what to do about it.
import ./conditions { Condition }
import ./cycle { max_years }
import ./figures { place_text }
import ./grid { Cell, Refusal }
import ./mistake { Mistake }
import ./projects { Project, plan_name }
import ./rates { Step }
import ./stream { Stream }
import ./weather { seconds_per_hour }

pub fn mistake_with(condition: Condition, plan: [Project], message: Str) -> Mistake {
  under = if condition.is_base() { "" } else { "under {condition.name}, " }
  after = if plan.is_empty() { "" } else { "with {plan_name(plan)}, " }
  Mistake { line: none, message: under + after + message }
}

pub fn too_still_text(stream: Stream, cell: Cell) -> Text {
  "{place_of(stream, cell)} is too still to settle into a daily cycle in {max_years} years"
}

pub fn refusal_text(stream: Stream, step: Step, refusal: Refusal) -> Text {
  match refusal {
    :dry(cell) => "{place_of(stream, cell)} is dry, as no inflow or reach feeds it"
    :step_too_long(cell) => {
      advice = if longest_even_step(cell.longest_step()) is some(shorter) {
        "Set step_s to {shorter} or less in [study]"
      } else {
        "Water crosses it in under a second, so it needs a larger cell_m or a longer reach"
      }

      "a step of {step} s would carry water past the whole cell at {place_of(stream, cell)}. {advice}"
    }
  }
}

fn place_of(stream: Stream, cell: Cell) -> Text {
  place_text(stream.reaches[cell.reach].name, cell.start, cell.end())
}

// The longest step of at most `seconds` that divides an hour.
fn longest_even_step(seconds: Int) -> Step? {
  claim (result is none) == (seconds < 1)
  claim if result is some(step) {
    step <= seconds
      and seconds_per_hour % step == 0
      and every longer in step + 1..=min(seconds, seconds_per_hour) {
        seconds_per_hour % longer != 0
      }
  }

  for step in reverse 1..=min(seconds, seconds_per_hour) {
    if seconds_per_hour % step == 0 { return step }
  }

  none
}
