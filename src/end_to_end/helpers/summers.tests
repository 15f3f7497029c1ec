// Days in a weedy ditch, on which the weather and the flow do matter.
import ../../samples { ditch_file }
import ./command { has_row }
import ./hand_model { Notch }

pub data Summer { heat: Notch, sun: Notch, flow: Notch, weeds: Notch }

// A condition changes only the keys that it has.
pub data Unusual { heat: Notch?, sun: Notch?, flow: Notch, weeds: Notch? }

pub fn summer_file(summer: Summer) -> Text {
  ditch_file
      .replace(
        "air_high_c = 30",
        "air_high_c = {20 + 3 * summer.heat}\nnoon_sun_w_m2 = {summer.sun}00",
      )
      .replace("flow_l_s = 100", "flow_l_s = {summer.flow * 20}")
    + "weeds_percent = {summer.weeds + 1}0\nbed_demand_g_m2_day = 4\n[study]\ncell_m = 1000\nstep_s = 1800\n"
    + "[project Cut]\ncost = 2\nDitch: weeds_percent = 10\n"
    + "[project Shade]\ncost = 3\nDitch: shade_percent = 60\n"
}

pub fn Unusual.entries(self) -> Text {
  var text = "Spring: flow_l_s = {@flow * 20}\n"
  if @heat is some(heat) { text += "air_high_c = {20 + 3 * heat}\n" }
  if @sun is some(sun) { text += "noon_sun_w_m2 = {sun}00\n" }
  if @weeds is some(weeds) { text += "Ditch: weeds_percent = {weeds + 1}0\n" }
  text
}

pub fn expect_condition_row(report: Str, name: Str, only_day: Str) {
  // The ditch is the whole stream, so its row has the day's failing length and its low.
  row = only_day.lines().first_where(line => line.starts_with("Ditch ")) else panic("no ditch")
  [_, _, _, failing, _, lowest, ..] = row.words().list() else panic("a short row")
  expect has_row(report, "{name} {failing} m {lowest}")
}
