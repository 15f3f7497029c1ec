// Reads the [reach] and [inflow] sections of a file as a stream.
import ../mistake { Mistake }
import ../stream { Inflow, InflowSetting, Reach, ReachSetting, Stream }
import ../water { Water, max_celsius, max_oxygen, max_waste }
import ./sections { Entry, Section, check_names }

pub fn reach_setting(entry: Entry) -> ReachSetting? {
  match entry.key {
    "width_m" => :width(entry.thousandths(0.001, 1000))
    "depth_m" => :depth(entry.thousandths(0.001, 1000))
    "shade_percent" => :shade(entry.number(0.0, 100.0))
    "weeds_percent" => :weeds(entry.number(0.0, 100.0))
    "weed_photosynthesis_g_m2_day" => :weed_photosynthesis(entry.number(0.0, 1000.0))
    "weed_respiration_g_m2_day" => :weed_respiration(entry.number(0.0, 1000.0))
    "bed_demand_g_m2_day" => :bed_demand(entry.number(0.0, 1000.0))
    "decay_per_day" => :decay(entry.number(0.0, 1000.0))
    "reaeration_per_day" => :reaeration(entry.number(0.0, 1000.0))
    else => none
  }
}

pub fn inflow_setting(entry: Entry) -> InflowSetting? {
  match entry.key {
    "flow_l_s" => :flow(entry.thousandths(0, 10_000_000))
    "temperature_c" => :temperature(entry.number(0.0, max_celsius))
    "oxygen_mg_l" => :oxygen(entry.number(0.0, max_oxygen))
    "waste_mg_l" => :waste(entry.number(0.0, max_waste))
    else => none
  }
}

fn find_reach(reaches: [Section], entry: Entry) -> Size {
  reaches.find_where(reach => reach.name == entry.value)
    else fail entry.mistake("no reach is named \"{entry.value}\"")
}

fn find_into(reaches: [Section], reach: Section) -> Size? {
  find_reach(reaches, try reach.find("into"))
}

// Puts each reach after all that flow into it, and otherwise keeps the file's order.
fn upstream_first(reaches: [Section]) -> List<Section> {
  intos = reaches.map(reach => find_into(reaches, reach))
  var unplaced_above = List.filled(reaches.size, 0)
  for into in intos { unplaced_above[into else continue] += 1 }

  var ordered = List<Section>()
  for latest in 0..reaches.size {
    var at = latest
    while at <= latest and unplaced_above[at] == 0 {
      ordered.push(reaches[at])
      at = intos[at] else break
      unplaced_above[at] -= 1
    }
  }

  if unplaced_above.find_where(count => count > 0) is some(at) {
    fail reaches[at].mistake("the water from {reaches[at].name} flows back into it")
  }

  ordered
}

fn read_reach(section: Section, reaches: [Section]) -> Reach {
  var reach = Reach {
    name: section.name,
    into: find_into(reaches, section),
    length: section.need("length_m").whole_number(1, 1_000_000),
    width: 1,
    depth: 1,
  }

  // These replace the stand-ins above.
  for key in ["width_m", "depth_m"] { _ = section.need(key) }
  for entry in section.entries {
    if entry.key is "into" | "length_m" { continue }
    reach.set(reach_setting(entry) else fail entry.unknown_key("reach"))
  }

  reach
}

fn read_inflow(section: Section, reach_sections: [Section], reaches: [Reach]) -> Inflow {
  reach = find_reach(reach_sections, section.need("reach"))
  water = Water { temperature: 0.0, oxygen: 0.0, waste: 0.0 }
  var inflow = Inflow { name: section.name, reach, flow: 0, water }

  // These replace the stand-ins above.
  for key in ["flow_l_s", "temperature_c", "oxygen_mg_l", "waste_mg_l"] { _ = section.need(key) }
  for entry in section.entries {
    match entry.key {
      "reach" => {}
      "at_m" => inflow.at = entry.whole_number(0, reaches[reach].length - 1)
      else => inflow.set(inflow_setting(entry) else fail entry.unknown_key("inflow"))
    }
  }

  inflow
}

pub fn read_stream(sections: [Section]) -> Stream {
  check_names(sections.filter(section => section.kind is "reach" | "inflow"))
  reach_sections = upstream_first(sections.filter(section => section.kind == "reach"))
  if reach_sections.is_empty() { fail Mistake { line: none, message: "there is no [reach]" } }

  reaches = reach_sections.map(section => read_reach(section, reach_sections))
  if reach_sections.filter(section => section.find("into") is none) is [first, second, ..] {
    fail first.mistake("{first.name} and {second.name} both lack into, but a stream has one mouth")
  }

  inflows = sections.filter(section => section.kind == "inflow")
  Stream { reaches, inflows: inflows.map(section => read_inflow(section, reach_sections, reaches)) }
}
