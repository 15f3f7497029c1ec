// All that one file describes, and what comes of simulating it.
import ./conditions { Condition }
import ./cycle { Unsettled, max_years, simulate_day }
import ./figures { place_text }
import ./grid { Cell, Grid, Refusal, are_apart, are_even_cuts, cut, have_same_lengths }
import ./lows { Level, Lows }
import ./mistake { Mistake }
import ./money { Money }
import ./outcome { Outcome }
import ./projects { Project, apply_changes, plan_name, stream_after }
import ./rates { Step }
import ./stream { Metres, Stream }
import ./weather { seconds_per_hour }

pub type Conditions = List<Condition> where it.size > 0

pub data Study {
  stream: Stream,  // as it is under Base
  conditions: Conditions,
  limit: Level = 5000,  // Fish run short below this.
  longest_cell: Metres = 100,
  step: Step = 60,
  budget: Money? = none,
  projects: List<Project> = [],
}

// Whatever condition and plan it came from, an outcome has the study's own lengths, cut in the
// study's own way.
pub spec fn is_cut_for(outcome: Outcome, study: Study) -> Bool {
  have_same_lengths(outcome.stream.reaches, study.stream.reaches)
    and are_even_cuts(outcome.cells, outcome.stream.reaches, study.longest_cell)
}

// The plan goes on top of the condition, so a project's value stands where both set a key.
pub fn Study.stream_under(self, condition: Condition, plan: [Project]) -> Stream {
  claim have_same_lengths(result.reaches, @stream.reaches)

  var stream = @stream
  apply_changes(edit stream, condition.changes)
  stream_after(stream, plan)
}

// Simulates the stream as it would be after the projects in `plan`, of which there may be none.
// There's an outcome for each condition, in their order.
pub fn Study.run(self, plan: [Project]) -> List<Outcome> {
  claim if succeeds {
    result.size == @conditions.size and every at, outcome in result {
      @run_under(@conditions[at], plan) returns alone and identical(outcome, alone)
    }
  }

  @conditions.map(condition => @run_under(condition, plan))
}

pub fn Study.run_under(self, condition: Condition, plan: [Project]) -> Outcome {
  // What's simulated is the stream after the plan, and only with a step that fits every cell.
  claim if succeeds {
    identical(result.stream, @stream_under(condition, plan))
      and identical(result.cells, cut(result.stream, @longest_cell))
      and is_cut_for(result, self)
      and are_apart(result.cells)
      and result.lows.size == result.cells.size
      and every cell in result.cells { 0 < cell.flow and cell.flow * @step <= cell.volume }
  }

  claim before simulate_day(_, _, weather, _, _) { identical(weather, condition.weather) }

  stream = @stream_under(condition, plan)
  grid = Grid(cut(stream, @longest_cell), @step) catch refusal {
    fail mistake_with(condition, plan, @explain(stream, refusal))
  }

  weather = condition.weather
  lows = simulate_day(stream, grid, weather, day => Lows.of(day)) catch Unsettled { cell } {
    message =
      "{place_of(stream, cell)} is too still to settle into a daily cycle in {max_years} years"
    fail mistake_with(condition, plan, message)
  }

  Outcome { stream, cells: grid.cells, lows }
}

// Refuses the study if `run` would refuse the cells of any of these plans. It blames the condition
// and the plan that need the shortest step, so that the step it advises suits them all.
pub fn Study.check_cells(self, plans: [List<Project>]) {
  runs = @conditions.flat_map(condition => plans.map(plan => (condition, plan)))
  (condition, plan) = runs.min_by(run => @longest_step(run.0, run.1)) else return
  stream = @stream_under(condition, plan)
  _ = Grid(cut(stream, @longest_cell), @step) catch refusal {
    fail mistake_with(condition, plan, @explain(stream, refusal))
  }
}

// The most seconds that a step could last after the plan. No step suits a dry cell.
fn Study.longest_step(self, condition: Condition, plan: [Project]) -> Int {
  cells = cut(@stream_under(condition, plan), @longest_cell)
  cells.map(cell => if cell.flow == 0 { 0 } else { cell.longest_step() }).min()
    else panic("a stream has a cell")
}

fn mistake_with(condition: Condition, plan: [Project], message: Str) -> Mistake {
  under = if condition.is_base() { "" } else { "under {condition.name}, " }
  after = if plan.is_empty() { "" } else { "with {plan_name(plan)}, " }
  Mistake { line: none, message: under + after + message }
}

// Returns the study with the condition of this name as its only one.
pub fn Study.only_under(self, name: Str) -> Study {
  claim succeeds == any condition in @conditions { condition.name == name }
  claim if succeeds {
    any condition in @conditions {
      condition.name == name and identical(result, Study { ..self, conditions: [condition] })
    }
  }

  condition = @conditions.first_where(condition => condition.name == name)
    else fail Mistake { line: none, message: "no condition is named \"{name}\"" }
  Study { ..self, conditions: [condition] }
}

// Returns the projects with these names, if they can all be done together.
pub fn Study.plan_of(self, names: [Text]) -> List<Project> {
  var plan = List<Project>()
  for name in names {
    project = @projects.first_where(project => project.name == name)
      else fail Mistake { line: none, message: "no project is named \"{name}\"" }
    for earlier in plan {
      if earlier.clash_with(project.changes) is some(label) {
        fail Mistake { line: none, message: "{earlier.name} and {name} both set {label}" }
      }
    }

    plan.push(project)
  }

  plan
}

fn place_of(stream: Stream, cell: Cell) -> Text {
  place_text(stream.reaches[cell.reach].name, cell.start, cell.end())
}

fn Study.explain(self, stream: Stream, refusal: Refusal) -> Text {
  match refusal {
    :dry(cell) => "{place_of(stream, cell)} is dry, as no inflow or reach feeds it"
    :step_too_long(cell) => {
      advice = if longest_even_step(cell.longest_step()) is some(step) {
        "Set step_s to {step} or less in [study]"
      } else {
        "Water crosses it in under a second, so it needs a larger cell_m or a longer reach"
      }

      "a step of {@step} s would carry water past the whole cell at {place_of(stream, cell)}. {advice}"
    }
  }
}

// The longest step of at most `seconds` that divides an hour.
fn longest_even_step(seconds: Int) -> Step? {
  claim (result is none) == (seconds < 1)
  claim if result is some(step) {
    step <= seconds
      and seconds_per_hour % step == 0
      and every longer in step + 1..=min(seconds, seconds_per_hour) {
        seconds_per_hour % longer != 0
      }
  }

  for step in reverse 1..=min(seconds, seconds_per_hour) {
    if seconds_per_hour % step == 0 { return step }
  }

  none
}
