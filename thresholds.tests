import ./helpers { at_least, desk, examples_of, fraud, honest, payments }

test "a fit has round cuts, and each band's counts and cost" {
  fitted = fit(payments(), desk())
  expect fitted.table.cuts == [0.3, 0.6]
  expect fitted.table.action_for(0.45) == "review"
  expect fitted.cost == 4
  expect fitted.bands == [
    Band { action: "accept", size: 2, outcome_counts: [2, 0], cost: 0 },
    Band { action: "review", size: 2, outcome_counts: [1, 1], cost: 4 },
    Band { action: "reject", size: 2, outcome_counts: [0, 2], cost: 0 },
  ]
}

test "no new score gets an action that no example got" {
  expect fit(examples_of([(0.2, honest), (0.8, fraud)]), desk()).table.cuts == [0.5, 0.5]

  all_reviewed = fit(examples_of([(0.5, honest), (0.5, fraud)]), desk())
  expect all_reviewed.table.cuts == [-F64.infinity(), F64.infinity()]
}

test "a quality score takes its actions in the other order" {
  parts = examples_of([(31.0, fraud), (47.0, honest), (58.0, fraud), (66.0, honest)])
  fitted = fit(parts, desk().reversed())
  expect fitted.table.cuts == [40.0, 60.0] and fitted.table.action_for(90.0) == "accept"
}

test "limits that can't be met aren't relaxed" {
  expect fit(payments(), desk(at_least(2), at_least(2), at_least(2))) succeeds
  expect fit(payments(), desk(at_least(2), at_least(2), at_least(3))) fails :band_too_small(
    Shortfall { available: 2, .. }
  )
}

test "the largest scores and costs are handled exactly" {
  (most, least) = (Int.max_value(), Int.min_value())
  actions = [
    Action { name: "low", costs: [least, most] },
    Action { name: "high", costs: [most, least] },
  ]

  extremes =
    examples_of([(-F64.max_value(), honest), (F64.max_value(), fraud), (F64.max_value(), fraud)])
  fitted = fit(extremes, actions)
  expect fitted.table.cuts == [0.0] and fitted.cost == i128(least) * 3
}

test "a shift's cost may be too large for an Int" {
  actions = [
    Action { name: "low", costs: [Int.min_value()] },
    Action { name: "high", costs: [Int.max_value()] },
  ]

  fitted = fit(examples_of([(1.0, honest), (1.0, honest)]), actions)
  expect fitted.shifts[0].down?.extra_cost == (i128(Int.max_value()) - Int.min_value()) * 2
}

test "the largest minimum size is a shortfall like any other" {
  most = Size.largest()
  actions = desk(at_least(1), at_least(most), at_least(most))
  expect fit(payments(), actions) fails :band_too_small(shortfall)
    and shortfall == Shortfall { position: 1, action: "review", min_size: most, available: 5 }
}

fn refusal(actions: [Action]) -> Problem? {
  _ = fit(payments(), actions) catch problem { return problem }
  none
}

test "a shortfall says which of two actions with the same name fell short" {
  var too_few_low = desk(accept: at_least(7)), too_few_high = desk(reject: at_least(7))
  too_few_low[0].name = "reject"
  too_few_high[0].name = "reject"

  expect refusal(too_few_low) is some(low)
    and refusal(too_few_high) is some(high)
    and low != high
    and "{low}" != "{high}"
}
