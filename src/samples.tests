// Streams that several modules' tests share.
import ./stream { Flow, Inflow, Metres, Reach, Stream }
import ./water { Water }
import ./weather { Weather }

pub const august = Weather { sunrise: 6 * 3600, sunset: 20 * 3600, air_low: 15.0, air_high: 30.0 }
pub const clean = Water { temperature: 18.0, oxygen: 9.0, waste: 1.0 }

// A reach with a cross-section of one square metre.
pub fn channel(name: Str, length: Metres, into: Size? = none) -> Reach {
  Reach { name, into, length, width: 2000, depth: 500 }
}

pub fn inflow(reach: Size, litres_per_second: Int, at: Size = 0, water: Water = clean) -> Inflow {
  Inflow { name: "inflow", reach, at, flow: litres_per_second * 1000, water }
}

// Two arms that join, with a pipe halfway down the main stem. In cells of 100 m, the left arm is
// cells 0 to 2, the right arm 3 and 4, and the main stem 5 and 6.
pub fn fork() -> Stream {
  Stream {
    reaches: [channel("Left", 250, 2), channel("Right", 200, 2), channel("Main", 200)],
    inflows: [inflow(0, 100), inflow(1, 50), inflow(2, 10, at: 100)],
  }
}
