// Simulates a study's stream after a plan, under each of its conditions.
import ./conditions { Condition }
import ./cycle { Unsettled, simulate_day }
import ./grid { Grid, are_apart, are_even_cuts, cut, have_same_lengths }
import ./lows { Lows }
import ./outcome { Outcome }
import ./projects { Project }
import ./refusals { mistake_with, refusal_text, too_still_text }
import ./stream { Stream }
import ./study { Study }

// Whatever condition and plan it came from, an outcome has the study's own lengths, cut in the
// study's own way.
pub spec fn is_cut_for(outcome: Outcome, study: Study) -> Bool {
  have_same_lengths(outcome.stream.reaches, study.stream.reaches)
    and are_even_cuts(outcome.cells, outcome.stream.reaches, study.longest_cell)
}

// Simulates the stream as it would be after the projects in `plan`, of which there may be none.
// There's an outcome for each condition, in their order.
pub fn run(study: Study, plan: [Project]) -> List<Outcome> {
  claim if succeeds {
    result.size == study.conditions.size and every at, outcome in result {
      run_under(study, study.conditions[at], plan) returns alone and identical(outcome, alone)
    }
  }

  study.conditions.map(condition => run_under(study, condition, plan))
}

pub fn run_under(study: Study, condition: Condition, plan: [Project]) -> Outcome {
  // What's simulated is the stream after the plan, and only with a step that fits every cell.
  claim if succeeds {
    identical(result.stream, study.stream_under(condition, plan))
      and identical(result.cells, cut(result.stream, study.longest_cell))
      and is_cut_for(result, study)
      and are_apart(result.cells)
      and result.lows.size == result.cells.size
      and every cell in result.cells { 0 < cell.flow and cell.flow * study.step <= cell.volume }
  }

  claim before simulate_day(_, _, weather, _, _) { identical(weather, condition.weather) }

  stream = study.stream_under(condition, plan)
  grid = grid_for(study, stream, condition, plan)
  weather = condition.weather
  lows = simulate_day(stream, grid, weather, day => Lows.of(day)) catch Unsettled { cell } {
    fail mistake_with(condition, plan, too_still_text(stream, cell))
  }

  Outcome { stream, cells: grid.cells, lows }
}

// Refuses the study if `run` would refuse the cells of any of these plans. It blames the condition
// and the plan that need the shortest step, so that the step it advises suits them all.
pub fn check_cells(study: Study, plans: [List<Project>]) {
  tried = study.conditions.flat_map(condition => plans.map(plan => (condition, plan)))
  (condition, plan) =
    tried.min_by(((under, after)) => longest_step(study, under, after)) else return
  _ = grid_for(study, study.stream_under(condition, plan), condition, plan)
}

// Cuts the stream that comes of this condition and plan, or refuses it in their names.
fn grid_for(study: Study, stream: Stream, condition: Condition, plan: [Project]) -> Grid {
  Grid(cut(stream, study.longest_cell), study.step) catch refusal {
    fail mistake_with(condition, plan, refusal_text(stream, study.step, refusal))
  }
}

// The most seconds that a step could last after the plan. No step suits a dry cell.
fn longest_step(study: Study, condition: Condition, plan: [Project]) -> Int {
  cells = cut(study.stream_under(condition, plan), study.longest_cell)
  cells.map(cell => if cell.flow == 0 { 0 } else { cell.longest_step() }).min()
    else panic("a stream has a cell")
}
