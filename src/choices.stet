// Looks up what --under and --with name.
import ./mistake { Mistake }
import ./projects { Project }
import ./study { Study }

// Returns the study with the condition of this name as its only one.
pub fn only_under(study: Study, name: Str) -> Study {
  claim succeeds == any condition in study.conditions { condition.name == name }
  claim if succeeds {
    any condition in study.conditions {
      condition.name == name and identical(result, Study { ..study, conditions: [condition] })
    }
  }

  condition = study.conditions.first_where(condition => condition.name == name)
    else fail Mistake { line: none, message: "no condition is named \"{name}\"" }
  Study { ..study, conditions: [condition] }
}

// Returns the projects with these names, if they can all be done together.
pub fn plan_of(study: Study, names: [Text]) -> List<Project> {
  var plan = List<Project>()
  for name in names {
    project = study.projects.first_where(project => project.name == name)
      else fail Mistake { line: none, message: "no project is named \"{name}\"" }
    for earlier in plan {
      if earlier.clash_with(project.changes) is some(label) {
        fail Mistake { line: none, message: "{earlier.name} and {name} both set {label}" }
      }
    }

    plan.push(project)
  }

  plan
}
