import ./grid { cut }
import ./lows { Lows }
import ./samples { clean, fork, score }
import ./water { Water }

fn names(scores: [Score]) -> Text { scores.map(found => found.name).join(" ") }

// One condition, under which seven cells each have `dawn` mg/L at five, and `otherwise` for the
// rest.
fn days(dawn: F64, otherwise: F64) -> List<Outcome> {
  day = List.filled_by(24, hour => Water {
    ..clean,
    oxygen: if hour == 5 { dawn } else { otherwise },
  })

  [Outcome { stream: fork(), cells: cut(fork(), 100), lows: List.filled(7, Lows.of(day)) }]
}

// A condition for each of these lows.
fn dawns(lows: [F64]) -> List<Outcome> { lows.flat_map(low => days(low, 9.0)) }

test "a good afternoon doesn't hide a bad dawn" {
  cells = cut(fork(), 100)
  expect metres_changed(cells, days(4.0, 4.0), days(4.9, 14.0), 5000) == 0
  expect metres_changed(cells, days(4.0, 4.0), days(5.0, 5.0), 5000) == 650
  expect metres_changed(cells, days(5.0, 5.0), days(9.0, 9.0), 5000) == 0
}

test "only a fall of 0.5 in the daily low of a failing cell makes it worse" {
  cells = cut(fork(), 100)
  expect metres_worsened(cells, days(4.5, 9.0), days(4.0, 14.0), 5000) == 650
  expect metres_worsened(cells, days(4.5, 9.0), days(4.001, 9.0), 5000) == 0
  expect metres_worsened(cells, days(5.0, 9.0), days(0.0, 9.0), 5000) == 0
  expect metres_worsened(cells, days(0.499, 9.0), days(0.0, 9.0), 5000) == 0

  // Each low is rounded before they're compared.
  expect metres_worsened(cells, days(4.4996, 9.0), days(4.0004, 9.0), 5000) == 650

  // A fall in another hour counts only once that hour has the day's low.
  expect metres_worsened(cells, days(3.0, 4.9), days(3.0, 3.1), 5000) == 0
  expect metres_worsened(cells, days(3.0, 4.9), days(9.0, 2.5), 5000) == 650
}

test "a cell is rescued only if it passes under every condition" {
  cells = cut(fork(), 100)
  expect metres_changed(cells, dawns([4.0, 4.0]), dawns([9.0, 4.999]), 5000) == 0
  expect metres_changed(cells, dawns([4.0, 9.0]), dawns([9.0, 4.0]), 5000) == 0
  expect metres_changed(cells, dawns([9.0, 4.0]), dawns([5.0, 5.0]), 5000) == 650
}

test "harm under any one condition makes a failing cell worse, and counts once" {
  cells = cut(fork(), 100)

  // The worst day is no worse in these, and in the last it's better.
  expect metres_worsened(cells, dawns([5.0, 1.0]), dawns([4.999, 1.0]), 5000) == 650
  expect metres_worsened(cells, dawns([1.0, 4.5]), dawns([1.0, 4.0]), 5000) == 650
  expect metres_worsened(cells, dawns([1.0, 4.5]), dawns([9.0, 4.0]), 5000) == 650

  expect metres_worsened(cells, dawns([4.0, 6.0]), dawns([3.0, 3.0]), 5000) == 650
  expect metres_worsened(cells, dawns([9.0, 4.5]), dawns([5.0, 4.001]), 5000) == 0

  // This cell passes today, so it's lost and not made worse.
  expect metres_worsened(cells, dawns([6.0, 6.0]), dawns([6.0, 1.0]), 5000) == 0
}

test "free comes first, a tie goes to the larger rescue, and harm comes last" {
  scores = [
    score("harmful", 1_000_000, lost: 900),
    score("idle", 5),
    score("small", 1000, gained: 100),
    score("large", 2000, gained: 200),
    score("thrifty", 100, gained: 50),
    score("free", 0, gained: 1),
    score("careless", 0, lost: 10),
    score("twin", 1000, gained: 100),
  ]

  expect names(by_value(scores)) == "free thrifty large small twin idle careless harmful"
  expect names(by_rescue(scores)) == "large small twin thrifty free idle careless harmful"
  expect by_value([]) == []
}

test "the best buy is the largest rescue that the budget reaches" {
  scores = [
    score("dear", 101, gained: 900),
    score("padded", 100, gained: 500),
    score("lean", 90, gained: 500),
    score("idle", 1),
  ]
  expect best_buy(scores, none)?.name == "dear"
  expect best_buy(scores, 100)?.name == "lean"
  expect best_buy(scores, 90)?.name == "lean"
  expect best_buy(scores, 89) is none
}

test "water that's made worse changes the pick, but not the order" {
  scores = [score("rough", 10, gained: 900, worsened: 401), score("gentle", 10, gained: 500)]
  expect best_buy(scores, none)?.name == "gentle"
  expect names(by_value(scores)) == "rough gentle"
  expect names(by_rescue(scores)) == "rough gentle"
}

test "of plans with the same benefit and cost, the first is picked" {
  scores = [score("small", 10, gained: 500), score("large", 10, gained: 900, worsened: 400)]
  expect best_buy(scores, none)?.name == "small"
  expect best_buy(scores.reversed(), none)?.name == "large"
}
