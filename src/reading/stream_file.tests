import ../samples { mistake_in }
import ./sections { read_sections }

// Five lines, or four at the mouth.
fn reach(name: Str, into: Str = "") -> Text {
  last_line = if into.is_empty() { "" } else { "into = {into}\n" }
  "[reach {name}]\nlength_m = 900\nwidth_m = 2.5\ndepth_m = 0.3\n{last_line}"
}

const pipe = "[inflow Pipe]\nflow_l_s = 1.5\ntemperature_c = 21\noxygen_mg_l = 2\nwaste_mg_l = 80\n"

// This goes last in a file, so that the stream's lines are counted from 1.
const day = "\n[day]\nsunrise = 06:00\nsunset = 20:00\nair_low_c = 15\nair_high_c = 30\n"

fn stream_of(text: Str) -> Stream { read_stream(read_sections(text)) }

test "every key lands in its own field" {
  text = reach("A")
    + "shade_percent = 1\nweeds_percent = 2\nweed_photosynthesis_g_m2_day = 3\n"
    + "weed_respiration_g_m2_day = 4\nbed_demand_g_m2_day = 5\ndecay_per_day = 6\n"
    + "reaeration_per_day = 7\n{pipe}reach = A\nat_m = 899"
  stream = stream_of(text)
  expect stream.reaches == [
    Reach {
      name: "A",
      length: 900,
      width: 2500,
      depth: 300,
      shade: 1.0,
      weeds: 2.0,
      weed_photosynthesis: 3.0,
      weed_respiration: 4.0,
      bed_demand: 5.0,
      decay: 6.0,
      reaeration: 7.0,
    },
  ]

  water = Water { temperature: 21.0, oxygen: 2.0, waste: 80.0 }
  expect stream.inflows == [Inflow { name: "Pipe", reach: 0, at: 899, flow: 1500, water }]
}

test "reaches may be listed in any order" (order: [u8; 5]) {
  links = [("A", "C"), ("B", "C"), ("C", "E"), ("D", "E"), ("E", "")]
  listed = List.filled_by(5, i => i).sorted_by(i => order[i])
  stream = stream_of(listed.map(i => reach(links[i].0, links[i].1)).join("") + "{pipe}reach = D")
  expect stream.reaches.map(found => found.name).sorted().join("") == "ABCDE"
  expect stream.reaches[stream.inflows[0].reach].name == "D"
  for at, found in stream.reaches {
    into = found.into else continue
    expect into > at
      and links.any(link => link.0 == found.name and link.1 == stream.reaches[into].name)
  }
}

test "a stream that doesn't hang together is refused" {
  expect mistake_in(day) == "0: there is no [reach]"
  expect mistake_in(reach("A", "Z") + day) == `5: no reach is named "Z"`
  expect mistake_in(reach("A", "A") + day) == "1: the water from A flows back into it"
  expect mistake_in(reach("A", "B") + reach("B", "C") + reach("C", "B") + reach("D") + day)
    == "6: the water from B flows back into it"
  expect mistake_in(reach("A") + reach("B") + day)
    == "1: A and B both lack into, but a stream has one mouth"
  expect mistake_in(reach("Pipe") + pipe + day) == "5: the name Pipe was already used on line 1"
  expect mistake_in(reach("") + day) == "1: this [reach] needs a name"
}

test "a missing, misspelled or misplaced value is refused" {
  expect mistake_in("[reach A]\nlength_m = 5\nwidth_m = 1" + day) == "1: this [reach] needs depth_m"
  expect mistake_in(reach("A") + "shade = 5" + day) == "5: [reach] has no key shade"
  expect mistake_in(reach("A") + "[inflow B]\nreach = A" + day) == "5: this [inflow] needs flow_l_s"
  expect mistake_in(reach("A") + "{pipe}reach = A\nbod = 5" + day) == "11: [inflow] has no key bod"
  expect mistake_in(reach("A") + "{pipe}reach = A\nat_m = 900" + day)
    == "11: at_m must be a whole number from 0 to 899"
}
