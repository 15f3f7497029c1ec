import ./comparison { Clash }
import ./samples { score, under_one_condition }

fn comparison_of(singles: [Score] = [], pairs: [Score] = [], clashes: [Clash] = []) -> Comparison {
  Comparison { singles: under_one_condition(singles), pairs: under_one_condition(pairs), clashes }
}

test "projects are ranked, and the best that the budget reaches is named" {
  comparison = comparison_of(
    singles: [
      score("Weir", 500, 100, 300),
      score("Trees", 4000, 1500),
      score("Works", 9000, 9900),
      score("Rake", 0, 50),
    ],
    pairs: [score("Weir + Rake", 500, 150, 150), score("Trees + Rake", 4000, 1600)],
    clashes: [Clash { name: "Weir + Trees", reason: "both set A: depth_m" }],
  )

  expect project_report(comparison, 5000) == """
    Projects, by stream rescued for the money (judged by the daily low)
       Project   Cost  Rescued  m per 1,000  Lowest mg/L
    1  Rake         0     50 m         free         4.25
    2  Works    9,000  9,900 m      1,100.0         4.25  over budget
    3  Trees    4,000  1,500 m        375.0         4.25
    4  Weir       500   -200 m            -         4.25  makes 300 m fail that passes now

    Pairs, by stream rescued (best 2 of 2 tried)
       Project        Cost  Rescued  m per 1,000  Lowest mg/L
    1  Trees + Rake  4,000  1,600 m        400.0         4.25
    2  Weir + Rake     500      0 m            -         4.25  makes 150 m fail that passes now

    Weir + Trees wasn't tried, as both set A: depth_m.
    Helps most within the budget of 5,000: Trees + Rake, which rescues 1,600 m for 4,000.

    """
  expect project_report(comparison, none)
    .ends_with("\nHelps most: Works, which rescues 9,900 m for 9,000.\n")
}

test "nothing is recommended when nothing affordable helps" {
  singles: List<Score> = [score("Weir", 500, 100, 100), score("Works", 9000, 9900)]
  expect project_report(comparison_of(singles), 500)
    .ends_with("\nNo project or pair within the budget of 500 leaves less of the stream failing.\n")
}

test "only the best five pairs are listed" {
  pairs = List.filled_by(7, i => score("pair{i}", 10, i))
  report = project_report(comparison_of(pairs: pairs), none)
  expect report.contains("best 5 of 7")
    and report.contains("5  pair2")
    and not report.contains("pair1")
}

test "pairs are listed by what they rescue, and harm is shown even beside a gain" {
  pairs: List<Score> = [score("Thrifty", 10, 100), score("Mixed", 9000, 900, 200)]
  report = project_report(comparison_of(pairs: pairs), none)
  expect report.contains(
    "\n1  Mixed    9,000    700 m         77.8         4.25  makes 200 m fail "
  )
  expect report.contains("\n2  Thrifty ")
}

test "a pair that isn't listed can be picked, and its line gives its harm" {
  var pairs = List.filled(5, score("Rough", 10, 900, worsened: 800))
  pairs.push(score("Gentle", 10, 500, worsened: 100))
  report = project_report(comparison_of(pairs: pairs), none)
  expect report.count("Gentle") == 1
  expect report.ends_with(
    "Helps most: Gentle, which rescues 500 m for 10, but makes 100 m worse that fails now.\n"
  )
}

test "a pick may lose stream under one condition, and is told from a plan of the same name" {
  single = Scorecard {
    overall: score("A + B", 10, 0),
    alone: [score("A + B", 10, 700), score("A + B", 10, 0)],
  }

  pair = Scorecard {
    overall: score("A + B", 10, 1500, worsened: 200),
    alone: [score("A + B", 10, 0, 200), score("A + B", 10, 1500)],
  }

  comparison = Comparison {
    singles: [single],
    pairs: [pair],
    clashes: [],
    conditions: ["Base", "Hot"],
  }

  expect project_report(comparison, none).contains("""

    Each condition alone
    Condition  Pick rescues  Own pick
    Base             -200 m  A + B
    Hot             1,500 m  A + B


    """)
}
