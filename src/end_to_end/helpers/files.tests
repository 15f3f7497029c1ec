// Stream files, and pieces to build them from.

pub const mill_creek: Str = embed "../../../examples/mill-creek.txt"
pub const hard_days: Str = embed "../../../examples/hard-days.txt"
pub const slough: Str = embed "../../../examples/slough.txt"

// Mill Creek without its projects.
pub const creek_alone: Text = mill_creek.cut_text("[project ").0

// A file begins with this, which ends inside its [study].
pub fn day_and_study(budget: Int?) -> Text {
  "[day]\nsunrise = 06:00\nsunset = 20:00\nair_low_c = 16\nair_high_c = 28\n[study]\nstep_s = 600\n"
    + if budget is some(most) { "budget = {most}\n" } else { "" }
}

// A shaded reach in which only mixing changes the oxygen.
pub fn inert_reach(name: Str, metres: Int, into: Str? = none) -> Text {
  "[reach {name}]\nlength_m = {metres}\nwidth_m = 4\ndepth_m = 0.5\nshade_percent = 100\n"
    + "bed_demand_g_m2_day = 0\nreaeration_per_day = 0\n"
    + if into is some(below) { "into = {below}\n" } else { "" }
}

pub fn clean_inflow(name: Str, reach: Str, flow: Int, oxygen: Str, at: Int? = none) -> Text {
  "[inflow {name}]\nreach = {reach}\nflow_l_s = {flow}\ntemperature_c = 18\n"
    + "oxygen_mg_l = {oxygen}\nwaste_mg_l = 0\n"
    + if at is some(metres) { "at_m = {metres}\n" } else { "" }
}

// Arms flow into a river that's too large for them to make it fail.
pub fn river(budget: Int?, metres: Int = 100, oxygen: Str = "9") -> Text {
  day_and_study(budget) + inert_reach("Main", metres) + clean_inflow("River", "Main", 200, oxygen)
}

pub fn arm(name: Str, metres: Int, oxygen: Str, flow: Int = 10) -> Text {
  inert_reach(name, metres, into: "Main") + clean_inflow("{name} spring", name, flow, oxygen)
}

pub const brook =
  day_and_study(none) + inert_reach("Brook", 400) + clean_inflow("Spring", "Brook", 100, "8")

// Conditions for the brook.
pub const drought = "[condition Drought]\nSpring: flow_l_s = 0\n"

pub const floods =
  "[condition Wet]\nSpring: flow_l_s = 400\n[condition Flood]\nSpring: flow_l_s = 1000\n"

pub const three_arms = river(3000, metres: 1000, oxygen: "8")
  + arm("East", 600, "4", flow: 20)
  + arm("West", 400, "4", flow: 20)
  + arm("North", 200, "7", flow: 20)
  + clean_inflow("East drain", "East", 0, "0")
  + """
    [project Aerate east]
    cost = 2000
    East spring: oxygen_mg_l = 6
    [project Aerate west]
    cost = 2500
    West spring: oxygen_mg_l = 6
    [project Aerate north]
    cost = 2000
    North spring: oxygen_mg_l = 9
    [condition Storm]
    East drain: flow_l_s = 10
    [condition Drought]
    North spring: oxygen_mg_l = 3
    West spring: oxygen_mg_l = 5
    """

// The brook runs dry if both drains are closed while the spring has no flow.
pub fn drained_brook(spring_flow: Int) -> Text {
  day_and_study(none)
    + inert_reach("Brook", 400)
    + clean_inflow("Drain A", "Brook", 10, "1")
    + clean_inflow("Drain B", "Brook", 10, "1")
    + clean_inflow("Spring", "Brook", spring_flow, "8")
    + "[project Close A]\ncost = 1000\nDrain A: flow_l_s = 0\n"
    + "[project Close B]\ncost = 2000\nDrain B: flow_l_s = 0\n"
}

// All of this brook fails, and its one project rescues it.
pub const stale_brook = day_and_study(500)
  + inert_reach("Brook", 400)
  + clean_inflow("Spring", "Brook", 100, "4")
  + "[project Aerate]\ncost = 400\nSpring: oxygen_mg_l = 6\n"

// A square pit of one cell at a steady 20 °C, with no air. Only its bed uses its oxygen.
pub fn quarry(metres_across: Int, depth: Int, bed_demand: Str, flow: Str) -> Text {
  """
    [day]
    sunrise = 06:00
    sunset = 20:00
    air_low_c = 20
    air_high_c = 20
    [study]
    cell_m = 1000
    step_s = 3600
    [reach Quarry]
    length_m = {metres_across}
    width_m = {metres_across}
    depth_m = {depth}
    shade_percent = 100
    bed_demand_g_m2_day = {bed_demand}
    reaeration_per_day = 0
    [inflow Seep]
    reach = Quarry
    flow_l_s = {flow}
    temperature_c = 20
    oxygen_mg_l = 9
    waste_mg_l = 0

    """
}
