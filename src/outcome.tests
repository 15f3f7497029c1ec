import ./grid { cut }
import ./samples { channel, inflow }

// A stream of one cell that's at 9 mg/L, apart from one hour.
fn dipping(hour: Int, level: Level, warmest: F64) -> Outcome {
  stream = Stream { reaches: [channel("Ditch", 100)], inflows: [inflow(0, 10)] }
  hourly = List<Level>.filled_by(24, each_hour => if each_hour == hour { level } else { 9000 })
  Outcome { stream, cells: cut(stream, 100), lows: [Lows { daily: level, hourly, warmest }] }
}

test "each low, and the warmest, may come from a different condition" {
  outcomes = [dipping(5, 4000, 20.0), dipping(23, 3000, 19.0), dipping(5, 4500, 25.0)]
  var hourly = List<Level>.filled(24, 9000)
  hourly[5] = 4000
  hourly[23] = 3000
  expect worst_of(outcomes).lows == [Lows { daily: 3000, hourly, warmest: 25.0 }]
  expect worst_of(outcomes[..1]) == outcomes[0]
}
