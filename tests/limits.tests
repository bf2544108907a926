// Worked examples of a desk's limits, as a caller sees them.

import thresholds { Action, Example, Fit, Misfit, Shift, fit }

const honest = 0
const fraud = 1

fn examples_of(pairs: [(F64, Int)]) -> List<Example> {
  pairs.map(((score, outcome)) => Example { score, outcome })
}

fn payments() -> List<Example> {
  examples_of([
    (0.04, honest),
    (0.27, honest),
    (0.36, fraud),
    (0.58, honest),
    (0.64, fraud),
    (0.93, fraud),
  ])
}

// Accept, review and reject, with these maximum sizes.
fn desk(accept: Size? = none, review: Size? = none, reject: Size? = none) -> List<Action> {
  [
    Action { name: "accept", costs: [0, 10], max_size: accept },
    Action { name: "review", costs: [2, 2], max_size: review },
    Action { name: "reject", costs: [7, 0], max_size: reject },
  ]
}

fn sizes(fitted: Fit) -> List<Int> { fitted.bands.map(band => band.size) }

test "a maximum can leave an action unused, as one of 0 always does" {
  fitted = fit(payments(), desk(review: Size(each(0, 1))))
  expect fitted.table.cuts == [0.3, 0.3] and sizes(fitted) == [2, 0, 4] and fitted.cost == 7
}

test "a shift past a maximum shows what the limit costs" {
  fitted = fit(payments(), desk(reject: 1))
  expect fitted.table.cuts == [0.3, 0.8] and fitted.cost == 6
  expect fitted.shifts[1].down == Shift { to: 0.6, moved: 1, extra_cost: -2, is_permitted: false }
}

test "the largest maximum changes nothing" {
  most = Size.largest()
  expect fit(payments(), desk(most, most, most)) == fit(payments(), desk())
}

test "maximums that leave examples over are refused at the last action" {
  expect fit(payments(), desk(2, 1, 2)) fails :no_size_fits(misfit)
    and misfit
      == Misfit { position: 2, action: "reject", min_size: 0, max_size: 2, below: none, above: 3 }
}

test "limits that would split a tie are refused with the nearest size on each side" {
  outcome = each(honest, fraud)
  examples = [0.1, 0.5, 0.5, 0.5, 0.9].map(score => Example { score, outcome })
  var actions = desk(review: 2)
  actions[1].min_size = 2
  expect fit(examples, actions) fails :no_size_fits(misfit)
    and misfit
      == Misfit { position: 1, action: "review", min_size: 2, max_size: 2, below: 1, above: 3 }
}

test "the first maximum that's below its minimum is bad input" {
  var actions = desk(review: 1, reject: 1)
  actions[1].min_size = 2
  actions[2].min_size = each(0, 2)
  expect fit(payments(), actions) fails problem
    and problem == :max_below_min(1)
    and "{problem}" == "action 1 has a maximum size that's below its minimum"
}
