// Restoration projects, each of which sets some of a stream's values anew.
import ./grid { have_same_lengths }
import ./money { Money }
import ./stream { InflowSetting, ReachSetting, Stream }

pub type Change = reach(Size, ReachSetting) | inflow(Size, InflowSetting)

// These are keyed by what they set, such as "Meadow: shade_percent".
pub type Changes = Map<Text, Change>

pub data Project { name: Text, cost: Money, changes: Changes }

// Returns the first thing that the project sets to a different value than `others` do.
pub fn Project.clash_with(self, others: Changes) -> Text? {
  claim (result is none) == every label, change in @changes {
    if others.get(label) is some(theirs) { theirs == change }
  }

  for label, change in @changes {
    if others.get(label) is some(theirs) and theirs != change { return label }
  }

  none
}

pub fn apply_changes(edit stream: Stream, changes: Changes) {
  claim have_same_lengths(stream.reaches, (old stream).reaches)

  for _, change in changes {
    match change {
      :reach(at, setting) => stream.reaches[at].set(setting)
      :inflow(at, setting) => stream.inflows[at].set(setting)
    }
  }
}

pub fn stream_after(take stream: Stream, projects: [Project]) -> Stream {
  claim have_same_lengths(result.reaches, (old stream).reaches)

  for project in projects { apply_changes(edit stream, project.changes) }
  stream
}

pub fn plan_name(projects: [Project]) -> Text { projects.map(project => project.name).join(" + ") }
