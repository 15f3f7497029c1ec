// Three arms each have two inflows of the same flow, so an arm's level is the mean of their oxygen.
// Projects and conditions may both set any of the six.
import ./files { clean_inflow, inert_reach, river }
import ./hand_model { Milligrams, Price }

pub const twin_metres = [100, 200, 400]
pub data Tweak { inflow: Twin, oxygen: Milligrams }
pub type Twin = Int where 0 <= it < 6
pub data Remedy { tweaks: [Tweak; 2], cost: Price }

// A key may be given only once, so the last tweak of an inflow stands.
pub fn oxygen_set(tweaks: [Tweak], inflow: Int) -> Milligrams? {
  tweaks.last_where(tweak => tweak.inflow == inflow)?.oxygen
}

fn tweak_lines(tweaks: [Tweak]) -> Text {
  var text = ""
  for inflow in 0..6 {
    text += "In{inflow}: oxygen_mg_l = {oxygen_set(tweaks, inflow) else continue}\n"
  }

  text
}

pub fn twins_file(
  base: [Milligrams],
  days: [[Tweak; 2]],
  remedies: [Remedy],
  budget: Price?,
) -> Text {
  var text = river(budget)
  for at, metres in twin_metres { text += inert_reach("Arm{at}", metres, into: "Main") }
  for at, oxygen in base {
    text += clean_inflow("In{at}", "Arm{at / 2}", 10, "{oxygen}")
  }

  for at, day in days { text += "[condition C{at + 1}]\n{tweak_lines(day)}" }
  for at, remedy in remedies {
    text += "[project P{at}]\ncost = {remedy.cost}\n{tweak_lines(remedy.tweaks)}"
  }

  text
}
