// Worked examples of a desk's limits, as a caller sees them.

import thresholds { Example, Fit, Misfit, Shift, Shifts, fit }
import ../helpers {
  accept_or_reject, at_least, at_most, desk, examples_of, fraud, honest, payments,
}

const infinity = F64.infinity()

fn sizes(fitted: Fit) -> List<Int> { fitted.bands.map(band => band.size) }

test "a maximum can leave an action unused, as one of 0 always does" {
  fitted = fit(payments(), desk(review: at_most(Size(each(0, 1)))))
  expect fitted.table.cuts == [0.3, 0.3] and sizes(fitted) == [2, 0, 4] and fitted.cost == 7
}

test "a shift past a maximum shows what the limit costs" {
  fitted = fit(payments(), desk(reject: at_most(1)))
  expect fitted.table.cuts == [0.3, 0.8] and fitted.cost == 6
  expect fitted.shifts[1].down == Shift { to: 0.6, moved: 1, extra_cost: -2, is_permitted: false }
}

test "the largest maximum changes nothing" {
  most = Size.largest()
  expect fit(payments(), desk(at_most(most), at_most(most), at_most(most)))
    == fit(payments(), desk())
}

test "maximums that leave examples over are refused at the last action" {
  expect fit(payments(), desk(at_most(2), at_most(1), at_most(2))) fails :no_size_fits(misfit)
    and misfit
      == Misfit { position: 2, action: "reject", min_size: 0, max_size: 2, below: none, above: 3 }
}

test "limits that would split a tie are refused with the nearest size on each side" {
  outcome = each(honest, fraud)
  examples = [0.1, 0.5, 0.5, 0.5, 0.9].map(score => Example { score, outcome })
  var actions = desk(review: at_most(2))
  actions[1].min_size = 2
  expect fit(examples, actions) fails :no_size_fits(misfit)
    and misfit
      == Misfit { position: 1, action: "review", min_size: 2, max_size: 2, below: 1, above: 3 }
}

test "the first maximum that's below its minimum is bad input" {
  var actions = desk(review: at_most(1), reject: at_most(1))
  actions[1].min_size = 2
  actions[2].min_size = each(0, 2)
  expect fit(payments(), actions) fails problem
    and problem == :max_below_min(1)
    and "{problem}" == "action 1 has a maximum size that's below its minimum"
}

fn permitted(to: F64, moved: Int, extra_cost: i128) -> Shift {
  Shift { to, moved, extra_cost, is_permitted: true }
}

test "cuts and shifts skip the gaps that hold no multiple of the step" {
  fitted = fit(payments(), desk(), step: 0.25)
  expect fitted.table.cuts == [0.25, 0.75] and sizes(fitted) == [1, 4, 1] and fitted.cost == 8
  expect fitted.shifts == [
    Shifts { down: permitted(-infinity, 1, 2), up: permitted(0.5, 2, 6) },
    Shifts { down: permitted(0.5, 2, 3), up: permitted(infinity, 1, 2) },
  ]
}

test "a step and a maximum are met together" {
  fitted = fit(payments(), desk(review: at_most(3)), step: 0.25)
  expect fitted.table.cuts == [0.25, 0.5] and sizes(fitted) == [1, 2, 3] and fitted.cost == 11
  expect fitted.shifts[1].up == Shift { to: 0.75, moved: 2, extra_cost: -3, is_permitted: false }
}

test "a round cut is kept only if it's on the step" {
  kept = fit(payments(), desk(), step: 0.01)
  expect "{kept.table.cuts}" == "[0.3, 0.6]" and kept.cost == 4

  moved = fit(payments(), desk(), step: 0.04)
  expect "{moved.table.cuts}" == "[0.32, 0.6]" and moved.cost == 4
  expect moved.shifts[0].down?.to == 0.16 and moved.shifts[0].up?.to == 0.48
}

// Fits only accept and reject, to one honest payment and one fraud.
fn fit_pair(honest_score: F64, fraud_score: F64, step: F64) -> Fit {
  fit(examples_of([(honest_score, honest), (fraud_score, fraud)]), accept_or_reject(), step)
}

test "scores and steps count as the decimals that they print as" {
  (low, high, cut, cost) =
    each((0.29, 0.3, 0.3, 0), (-0.31, -0.3, -0.3, 0), (0.31, 0.39, -infinity, 7))
  fitted = fit_pair(low, high, 0.1)
  expect fitted.table.cuts == [cut] and fitted.cost == cost
}

test "a step that leaves an action too few examples gives a shortfall" {
  actions = desk(at_least(1), at_least(1), at_least(1))
  expect fit(payments(), actions, step: 0.5) fails problem
    and problem is :band_too_small(_)
    and "{problem}" == "action 2 (reject) needs a band of at least 1, but can get at most 0"
}

test "a step has to be a number from 1e-15 to 1e15" {
  expect fit(payments(), desk(), step: 1e-15).table.cuts == [0.3, 0.6]
  expect fit_pair(1.0, 1.5e15, 1e15).table.cuts == [1e15]

  step = each(0.0, -0.1, F64.nan(), infinity, (1e-15).nextafter(0.0), (1e15).nextafter(infinity))
  expect fit(payments(), desk(), step) fails problem
    and problem == :step_out_of_range
    and "{problem}" == "the step isn't a number from 1e-15 to 1e15"
}

test "a step is too fine if it, or any score, is 10^15 of its units from 0" {
  expect fit(payments(), desk(), step: 0.30000000000000004) fails problem
    and problem == :step_too_fine
    and "{problem}"
      == "the step is too fine to be exact: it or a score is 10^15 or more units "
        + "from 0, where a unit is the place of the step's last nonzero digit"

  expect fit_pair(0.0, 1e13, each(0.01, 0.25)) fails :step_too_fine
  expect fit_pair(-1e16, 0.0, 20.0) fails :step_too_fine
  expect fit_pair(-9.99e15, 0.0, 20.0) succeeds

  fitted = fit_pair(0.0, 9e12, 0.01)
  expect fitted.table.cuts == [5e12] and fitted.cost == 0
}

test "bad examples are reported before a bad maximum, and that before a bad step" {
  var actions = desk(review: at_most(1))
  actions[1].min_size = 2
  expect fit(examples_of([(0.5, 2)]), actions, step: 0.0) fails :unknown_outcome(0)
  expect fit(payments(), actions, step: 0.0) fails :max_below_min(1)
}
