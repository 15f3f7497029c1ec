// Restoration projects, each of which sets some of a stream's values anew.
import unicode
import ./grid { have_same_lengths }
import ./money { Money }
import ./sections { Entry, Section }
import ./stream { InflowSetting, ReachSetting, Stream }
import ./stream_file { inflow_setting, reach_setting }

pub type Change = reach(Size, ReachSetting) | inflow(Size, InflowSetting)

// These are keyed by what they set, such as "Meadow: shade_percent".
pub type Changes = Map<Text, Change>

pub data Project { name: Text, cost: Money, changes: Changes }

pub fn read_money(entry: Entry) -> Money { entry.whole_number(0, 1_000_000_000_000) }

// `setting` has the key alone, without the name of the `target` that it's for.
fn read_change(kind: Str, target: Str, setting: Entry, stream: Stream) -> Change {
  refusal = setting.mistake("a {kind} can't set {setting.key} for {target}")
  if stream.reaches.find_where(reach => reach.name == target) is some(at) {
    return :reach(at, reach_setting(setting) else fail refusal)
  }

  at = stream.inflows.find_where(inflow => inflow.name == target)
    else fail setting.mistake("no reach or inflow is named \"{target}\"")
  :inflow(at, inflow_setting(setting) else fail refusal)
}

// Reads the changes that a section makes. Each of its other entries has to be one of `own_keys`.
pub fn read_changes(section: Section, own_keys: [Text], stream: Stream) -> Changes {
  var changes = Map<Text, Change>()
  for entry in section.entries {
    if own_keys.has(entry.key) { continue }
    (before, some(after)) = entry.key.cut_last(':') else fail entry.mistake(
      "expected {own_keys.join(", ")}, or a change such as Meadow: shade_percent = 70"
    )
    (target, key) = (unicode.trim(before), unicode.trim(after))
    label = "{target}: {key}"
    if changes.has(label) { fail entry.mistake("{label} was already given") }
    changes[label] = read_change(section.kind, target, Entry { ..entry, key }, stream)
  }

  changes
}

pub fn read_project(section: Section, stream: Stream) -> Project {
  changes = read_changes(section, ["cost"], stream)
  if changes.is_empty() { fail section.mistake("this [project] changes nothing") }
  Project { name: section.name, cost: read_money(section.need("cost")), changes }
}

// Returns the first thing that the project sets to a different value than `others` do.
pub fn Project.clash_with(self, others: Changes) -> Text? {
  claim (result is none) == every label, change in @changes {
    if others.get(label) is some(theirs) { theirs == change }
  }

  for label, change in @changes {
    if others.get(label) is some(theirs) and theirs != change { return label }
  }

  none
}

pub fn apply_changes(edit stream: Stream, changes: Changes) {
  claim have_same_lengths(stream.reaches, (old stream).reaches)

  for _, change in changes {
    match change {
      :reach(at, setting) => stream.reaches[at].set(setting)
      :inflow(at, setting) => stream.inflows[at].set(setting)
    }
  }
}

pub fn stream_after(take stream: Stream, projects: [Project]) -> Stream {
  claim have_same_lengths(result.reaches, (old stream).reaches)

  for project in projects { apply_changes(edit stream, project.changes) }
  stream
}

pub fn plan_name(projects: [Project]) -> Text { projects.map(project => project.name).join(" + ") }
