import ./grid { cut }
import ./samples { channel, dipping, inflow }

fn one_cell(lows: Lows) -> Outcome {
  stream = Stream { reaches: [channel("Ditch", 100)], inflows: [inflow(0, 10)] }
  Outcome { stream, cells: cut(stream, 100), lows: [lows] }
}

test "each low, and the warmest, may come from a different condition" {
  outcomes = [dipping(5, 4000, 20.0), dipping(23, 3000, 19.0), dipping(5, 4500, 25.0)].map(
    lows => one_cell(lows)
  )
  var hourly = List<Level>.filled(24, 9000)
  hourly[5] = 4000
  hourly[23] = 3000
  expect worst_of(outcomes).lows == [Lows { daily: 3000, hourly, warmest: 25.0 }]
  expect worst_of(outcomes[..1]) == outcomes[0]
}
