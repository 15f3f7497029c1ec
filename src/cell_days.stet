// Takes one cell through the same day, again and again.
import ./rates { Rates }
import ./water { Share, Water }
import ./weather { Sky }

// A cell has settled when a whole day changes it by no more than this, in °C and mg/L.
pub const tolerance = 1e-7

pub fn is_settled(before: Water, after: Water) -> Bool {
  (after.temperature - before.temperature).abs() <= tolerance
    and (after.oxygen - before.oxygen).abs() <= tolerance
    and (after.waste - before.waste).abs() <= tolerance
}

// A cell, and what acts on it at each step from midnight.
pub data CellDays {
  incoming: [Water],
  flushed: Share,  // how much of the cell each step replaces with incoming water
  rates: Rates,
  skies: [Sky],
  latest: List<Water>,  // the water at the start of each step, on the day that was simulated last
  simulated: Size,      // how many days have been, whether in waiting or in a search
}

pub fn CellDays.new(incoming: [Water], flushed: Share, rates: Rates, skies: [Sky]) -> CellDays {
  CellDays { incoming, flushed, rates, skies, latest: copy incoming, simulated: 0 }
}

// Simulates a day that begins with `start`, and returns the water at its end. Nearly all of a run
// is spent here, so this and `Rates.exchange` are inlined.
pub inline fn CellDays.day_after(edit self, start: Water) -> Water {
  require @incoming.size == @skies.size, @latest.size == @skies.size, not @skies.is_empty()

  // Each step leads to the next.
  claim @latest.size == @skies.size and identical(@latest[0], start)
  claim every i, water in @latest {
    identical(
      water.mixed_with(@incoming[i], @flushed).after(@rates.exchange(@skies[i], water.temperature)),
      if i + 1 < @latest.size { @latest[i + 1] } else { result },
    )
  }

  var now = start
  for i, sky in @skies {
    invariant identical(if i == 0 { now } else { @latest[0] }, start)
    invariant every k in 0..i {
      identical(
        @latest[k].mixed_with(@incoming[k], @flushed)
          .after(@rates.exchange(@skies[k], @latest[k].temperature)),
        if k + 1 < i { @latest[k + 1] } else { now },
      )
    }

    @latest[i] = now
    now = now.mixed_with(@incoming[i], @flushed).after(@rates.exchange(sky, now.temperature))
  }

  @simulated += 1
  now
}
