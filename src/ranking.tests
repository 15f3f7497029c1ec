import ./samples { score }

fn names(scores: [Score]) -> Text { scores.map(found => found.name).join(" ") }

fn pick(scores: [Score], budget: Money?) -> Text? { scores[try find_best_buy(scores, budget)].name }

test "free comes first, a tie goes to the larger rescue, and harm comes last" {
  scores = [
    score("harmful", 1_000_000, lost: 900),
    score("idle", 5),
    score("small", 1000, gained: 100),
    score("large", 2000, gained: 200),
    score("thrifty", 100, gained: 50),
    score("free", 0, gained: 1),
    score("careless", 0, lost: 10),
    score("twin", 1000, gained: 100),
  ]

  expect names(by_value(scores)) == "free thrifty large small twin idle careless harmful"
  expect names(by_rescue(scores)) == "large small twin thrifty free idle careless harmful"
  expect by_value([]) == []
}

test "the best buy is the largest rescue that the budget reaches" {
  scores = [
    score("dear", 101, gained: 900),
    score("padded", 100, gained: 500),
    score("lean", 90, gained: 500),
    score("idle", 1),
  ]
  expect pick(scores, none) == "dear"
  expect pick(scores, 100) == "lean"
  expect pick(scores, 90) == "lean"
  expect pick(scores, 89) is none
}

test "water that's made worse changes the pick, but not the order" {
  scores = [score("rough", 10, gained: 900, worsened: 401), score("gentle", 10, gained: 500)]
  expect pick(scores, none) == "gentle"
  expect names(by_value(scores)) == "rough gentle"
  expect names(by_rescue(scores)) == "rough gentle"
}

test "of plans with the same benefit and cost, the first is picked" {
  scores = [score("small", 10, gained: 500), score("large", 10, gained: 900, worsened: 400)]
  expect pick(scores, none) == "small"
  expect pick(scores.reversed(), none) == "large"
}
