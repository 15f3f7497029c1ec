test "a steady pull is balanced in a few trials, from either side" {
  (start, pull) = (each(0.0, 3.0, 7.25, 70.0), each(1.0, 1e-3, 1e-9))
  var trials = 0
  found = balance_point(start, 70.0, value => {
    trials += 1
    pull * (7.25 - value)
  })

  expect found.is_near(7.25, 1e-10) and trials <= 5
}

test "the balance may be at either end" {
  end = each(0.0, 70.0)
  expect balance_point(9.0, 70.0, value => end - value) == end
}

test "a value that nothing moves is left as it is" {
  expect balance_point(9.0, 70.0, _ => 0.0) == 9.0
}

type Power = Int where 0 <= it <= 9

// Waste drifts like this, as its pull weakens sharply once the oxygen has run out.
test "a pull that changes at a bend is balanced, however weak it is on either side" (
  places: [Power; 3],
  pulls: [Power; 2],
) {
  (start, bend) = (1e5 * 0.1.powi(places[0]), 1e5 * 0.1.powi(places[1]))
  target = 7e4 * 0.1.powi(places[2])
  var trials = 0
  found = balance_point(start, 1e5, value => {
    trials += 1
    0.1.powi(pulls[0]) * (min(target, bend) - min(value, bend))
      + 0.1.powi(pulls[1]) * (max(target, bend) - max(value, bend))
  })

  expect found.is_near(target, 1e-11 * target) and trials <= 100
}
