import ./grid { cut }
import ./lows { Lows }
import ./samples { clean, fork }
import ./water { Water }

// One condition, under which seven cells each have `dawn` mg/L at five, and `otherwise` for the
// rest.
fn one_day(dawn: F64, otherwise: F64) -> List<Outcome> {
  day = List.filled_by(24, hour => Water {
    ..clean,
    oxygen: if hour == 5 { dawn } else { otherwise },
  })

  [Outcome { stream: fork(), cells: cut(fork(), 100), lows: List.filled(7, Lows.of(day)) }]
}

// A condition for each of these lows.
fn dawns(lows: [F64]) -> List<Outcome> { lows.flat_map(low => one_day(low, 9.0)) }

fn scored(today: [Outcome], after: [Outcome]) -> Score { score_between([], today, after, 5000) }

test "a good afternoon doesn't hide a bad dawn" {
  expect scored(one_day(4.0, 4.0), one_day(4.9, 14.0)).gained == 0
  expect scored(one_day(4.0, 4.0), one_day(5.0, 5.0)).gained == 650
  expect scored(one_day(5.0, 5.0), one_day(9.0, 9.0)).gained == 0
}

test "only a fall of 0.5 in the daily low of a failing cell makes it worse" {
  expect scored(one_day(4.5, 9.0), one_day(4.0, 14.0)).worsened == 650
  expect scored(one_day(4.5, 9.0), one_day(4.001, 9.0)).worsened == 0
  expect scored(one_day(5.0, 9.0), one_day(0.0, 9.0)).worsened == 0
  expect scored(one_day(0.499, 9.0), one_day(0.0, 9.0)).worsened == 0

  // Each low is rounded before they're compared.
  expect scored(one_day(4.4996, 9.0), one_day(4.0004, 9.0)).worsened == 650

  // A fall in another hour counts only once that hour has the day's low.
  expect scored(one_day(3.0, 4.9), one_day(3.0, 3.1)).worsened == 0
  expect scored(one_day(3.0, 4.9), one_day(9.0, 2.5)).worsened == 650
}

test "a cell is rescued only if it passes under every condition" {
  expect scored(dawns([4.0, 4.0]), dawns([9.0, 4.999])).gained == 0
  expect scored(dawns([4.0, 9.0]), dawns([9.0, 4.0])).gained == 0
  expect scored(dawns([9.0, 4.0]), dawns([5.0, 5.0])).gained == 650
}

test "harm under any one condition makes a failing cell worse, and counts once" {
  // The worst day is no worse in these, and in the last it's better.
  expect scored(dawns([5.0, 1.0]), dawns([4.999, 1.0])).worsened == 650
  expect scored(dawns([1.0, 4.5]), dawns([1.0, 4.0])).worsened == 650
  expect scored(dawns([1.0, 4.5]), dawns([9.0, 4.0])).worsened == 650

  expect scored(dawns([4.0, 6.0]), dawns([3.0, 3.0])).worsened == 650
  expect scored(dawns([9.0, 4.5]), dawns([5.0, 4.001])).worsened == 0

  // This cell passes today, so it's lost and not made worse.
  spoilt = scored(dawns([6.0, 6.0]), dawns([6.0, 1.0]))
  expect (spoilt.lost, spoilt.worsened) == (650, 0)
}
