// Reads the [project] and [condition] sections of a file, which both set values anew.
import unicode
import ../conditions { Condition, base_name }
import ../projects { Change, Changes, Project }
import ../stream { Stream }
import ./day_file { day_keys, read_weather }
import ./sections { Entry, Section }
import ./stream_file { inflow_setting, reach_setting }

// `setting` has the key alone, without the name of the `target` that it's for.
fn read_change(kind: Str, target: Str, setting: Entry, stream: Stream) -> Change {
  refusal = setting.mistake("a {kind} can't set {setting.key} for {target}")
  if stream.reaches.find_where(reach => reach.name == target) is some(at) {
    return :reach(at, reach_setting(setting) else fail refusal)
  }

  at = stream.inflows.find_where(inflow => inflow.name == target)
    else fail setting.mistake("no reach or inflow is named \"{target}\"")
  :inflow(at, inflow_setting(setting) else fail refusal)
}

// Reads the changes that a section makes. Each of its other entries has to be one of `own_keys`.
fn read_changes(section: Section, own_keys: [Text], stream: Stream) -> Changes {
  var changes = Map<Text, Change>()
  for entry in section.entries {
    if own_keys.has(entry.key) { continue }
    (before, some(after)) = entry.key.cut_last(':') else fail entry.mistake(
      "expected {own_keys.join(", ")}, or a change such as Meadow: shade_percent = 70"
    )
    (target, key) = (unicode.trim(before), unicode.trim(after))
    label = "{target}: {key}"
    if changes.has(label) { fail entry.mistake("{label} was already given") }
    changes[label] = read_change(section.kind, target, Entry { ..entry, key }, stream)
  }

  changes
}

pub fn read_project(section: Section, stream: Stream) -> Project {
  changes = read_changes(section, ["cost"], stream)
  if changes.is_empty() { fail section.mistake("this [project] changes nothing") }
  Project { name: section.name, cost: section.need("cost").money(), changes }
}

// Returns the [day] that a condition describes. The file's own [day] is sound, so if a key that's
// kept from there no longer fits, the condition's heading is blamed.
fn day_under(condition: Section, day: Section) -> Section {
  own = condition.entries.filter(entry => day_keys.has(entry.key))
  kept = day.entries.filter(entry => condition.find(entry.key) is none)
  Section { ..condition, entries: own + kept.map(entry => Entry { ..entry, line: condition.line }) }
}

pub fn read_condition(section: Section, day: Section, stream: Stream) -> Condition {
  if section.name == base_name {
    fail section.mistake("{base_name} is the file as it's written, so choose another name")
  }

  if section.entries.is_empty() { fail section.mistake("this [condition] sets nothing") }
  changes = read_changes(section, day_keys, stream)
  Condition { name: section.name, weather: read_weather(day_under(section, day)), changes }
}
