import ./samples { score }

fn names(scores: [Score]) -> Text { scores.map(found => found.name).join(" ") }

test "free comes first, a tie goes to the larger rescue, and harm comes last" {
  scores = [
    score("harmful", 1_000_000, lost: 900),
    score("idle", 5),
    score("small", 1000, gained: 100),
    score("large", 2000, gained: 200),
    score("thrifty", 100, gained: 50),
    score("free", 0, gained: 1),
    score("careless", 0, lost: 10),
    score("twin", 1000, gained: 100),
  ]

  expect names(by_value(scores)) == "free thrifty large small twin idle careless harmful"
  expect names(by_rescue(scores)) == "large small twin thrifty free idle careless harmful"
  expect by_value([]) == []
}

test "the best buy is the largest rescue that the budget reaches" {
  scores = [
    score("dear", 101, gained: 900),
    score("padded", 100, gained: 500),
    score("lean", 90, gained: 500),
    score("idle", 1),
  ]
  expect best_buy(scores, none)?.name == "dear"
  expect best_buy(scores, 100)?.name == "lean"
  expect best_buy(scores, 90)?.name == "lean"
  expect best_buy(scores, 89) is none
}

test "water that's made worse changes the pick, but not the order" {
  scores = [score("rough", 10, gained: 900, worsened: 401), score("gentle", 10, gained: 500)]
  expect best_buy(scores, none)?.name == "gentle"
  expect names(by_value(scores)) == "rough gentle"
  expect names(by_rescue(scores)) == "rough gentle"
}

test "of plans with the same benefit and cost, the first is picked" {
  scores = [score("small", 10, gained: 500), score("large", 10, gained: 900, worsened: 400)]
  expect best_buy(scores, none)?.name == "small"
  expect best_buy(scores.reversed(), none)?.name == "large"
}
