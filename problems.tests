test "a problem says what's wrong, and where" {
  expect "{Problem.no_actions}" == "there are no actions to choose from"
  expect "{Problem.no_examples}" == "there are no examples to fit"
  expect "{Problem.uneven_costs(2)}" == "action 2 doesn't have the same number of costs as action 0"
  expect "{Problem.score_not_finite(4)}" == "example 4 has a score that isn't finite"
  expect "{Problem.unknown_outcome(4)}" == "example 4 has an outcome that no cost is given for"

  problem =
    Problem.band_too_small(Shortfall { position: 1, action: "review", min_size: 5, available: 3 })
  expect "{problem}" == "action 1 (review) needs a band of at least 5, but can get at most 3"
}

test "a misfit gives the action's limits, and each nearest size that there is" {
  between = Misfit { position: 1, action: "review", min_size: 2, max_size: 3, below: 1, above: 4 }
  limits = "action 1 (review) needs a band of at least 2 and at most 3"
  expect "{Problem.no_size_fits(between)}"
    == "{limits}, but the nearest sizes that it can get are 1 and 4"

  only_above = Misfit { ..between, below: none }
  expect "{Problem.no_size_fits(only_above)}"
    == "{limits}, but the nearest size that it can get is 4"
}
