// Finds the value at which something stops drifting, in few trials.

data Trial { value: F64, drift: F64 }

// Where the straight line through two trials has no drift. It's not finite if the line is level.
fn crossing(a: Trial, b: Trial) -> F64 {
  a.value - a.drift * (a.value - b.value) / (a.drift - b.drift)
}

// Returns the value from 0 to `most` that has no drift, to about 12 digits. The drift has to be
// upward below that value, and downward above it.
//
// The value is closed in from both sides. A small drift is never taken to mean that it's near,
// since nearly still water drifts very little however far it has to go.
pub fn balance_point(start: F64, most: F64, drift_at: fn(F64) -> F64) -> F64 {
  var earlier = Trial { value: start, drift: drift_at(start) }
  if earlier.drift == 0.0 { return start }

  end = if earlier.drift > 0.0 { most } else { 0.0 }
  var latest = Trial { value: end, drift: drift_at(end) }
  var low = min(start, end), high = max(start, end)
  var last_move = F64.infinity(), move_before = F64.infinity()
  while latest.drift != 0.0 {
    // Follow the line through the last two trials while that closes in fast, and otherwise halve
    // the gap, as Brent's method does.
    line = crossing(latest, earlier)
    is_closing = low <= line <= high and (line - latest.value).abs() < move_before / 2.0
    guess = if is_closing { line } else { (low + high) / 2.0 }
    margin = 1e-12 * guess + 1e-18
    if high - low <= 3.0 * margin { return guess }

    // Keeping clear of the gap's ends steps just past a value that's right, which closes the gap.
    value = guess.clamp(low + margin, high - margin)
    move_before = replace(edit last_move, (value - latest.value).abs())
    earlier = replace(edit latest, Trial { value, drift: drift_at(value) })
    if latest.drift > 0.0 { low = value } else { high = value }
  }

  latest.value
}
