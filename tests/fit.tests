// Worked examples of fits with no size limits and no step, and of refusals, as a caller sees them.

import thresholds { Action, Shift, fit }
import ../helpers { at_least, desk, examples_of, fraud, honest, payments }

test "there may be more than two outcomes" {
  actions = [
    Action { name: "accept", costs: [0, 5, 20] },
    Action { name: "review", costs: [2, 1, 6] },
    Action { name: "reject", costs: [9, 4, 0] },
  ]

  fitted = fit(examples_of([(0.12, 0), (0.34, 1), (0.34, 0), (0.57, 1), (0.81, 2)]), actions)
  expect fitted.table.cuts == [0.2, 0.7] and fitted.cost == 4
  expect fitted.bands.map(band => band.outcome_counts) == [[1, 0, 0], [1, 2, 0], [0, 0, 1]]
  expect fitted.shifts[0].up == Shift { to: 0.5, moved: 2, extra_cost: 2, is_permitted: true }
}

test "a rounder cut that would move examples isn't taken, even at no cost" {
  actions = [Action { name: "accept", costs: [0, 1] }, Action { name: "reject", costs: [1, 0] }]
  examples = examples_of([(0.371, honest), (0.372, fraud), (0.373, honest), (0.9, fraud)])
  fitted = fit(examples, actions)
  expect fitted.table.cuts == [0.372] and fitted.cost == 1
}

test "an unused last action doesn't get the scores beyond the examples" {
  fitted = fit(examples_of([(0.1, honest), (0.4, fraud), (0.5, honest)]), desk())
  expect fitted.table.cuts == [0.3, F64.infinity()] and fitted.table.action_for(0.99) == "review"
  expect fitted.shifts[1].up is none
  expect fitted.shifts[1].down == Shift { to: 0.5, moved: 1, extra_cost: 5, is_permitted: true }
  expect fitted.sheet() == """
    accept: below 0.30, size 1, cost 0
    review: 0.30 and above, size 2, cost 4
    reject: unused
    total: size 3, cost 4
    """
}

test "two actions may have the same name" {
  actions = [desk()[2], desk()[0], desk()[2]]
  fitted = fit(examples_of([(-4.0, fraud), (-1.0, honest), (2.0, honest), (8.0, fraud)]), actions)
  expect fitted.table.action_for(-9.0) == "reject" and fitted.table.band_of(-9.0) == 0
  expect fitted.table.action_for(9.0) == "reject" and fitted.table.band_of(9.0) == 2
  expect fitted.sheet() == """
    reject: below -2.00, size 1, cost 0
    accept: -2.00 to below 5.00, size 2, cost 0
    reject: 5.00 and above, size 1, cost 0
    total: size 4, cost 0
    """
}

test "of equally cheap cuts the lowest wins, so a doubtful quality score is accepted" {
  actions = [Action { name: "reject", costs: [1, 0] }, Action { name: "accept", costs: [0, 1] }]
  fitted = fit(examples_of([(20.0, fraud), (40.0, honest), (40.0, fraud), (90.0, honest)]), actions)
  expect fitted.table.cuts == [30.0] and fitted.cost == 1
  expect fitted.table.action_for(40.0) == "accept"
  expect fitted.shifts[0].up == Shift { to: 50.0, moved: 2, extra_cost: 0, is_permitted: true }
}

test "no actions is reported before no examples, then uneven costs, and then a bad example" {
  expect fit([], []) fails :no_actions

  var actions = desk()
  actions[2].costs = [7]
  expect fit([], actions) fails :no_examples
  expect fit(examples_of([(F64.nan(), honest)]), actions) fails :uneven_costs(2)
}

test "the first bad example is reported, for its score before its outcome" {
  expect fit(examples_of([(0.5, 2), (F64.nan(), 0)]), desk()) fails :unknown_outcome(0)
  expect fit(examples_of([(0.5, 0), (F64.nan(), 2)]), desk()) fails :score_not_finite(1)
}

test "a refusal prints an action's name as it was given, even with a line break" {
  var actions = desk(review: at_least(7))
  actions[1].name = "re\nview"
  expect fit(payments(), actions) fails problem
    and "{problem}" == "action 1 (re\nview) needs a band of at least 7, but can get at most 6"
}
