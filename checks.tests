import ./helpers { desk, examples_of, fraud, honest }

fn check(pairs: [(F64, Int)], actions: [Action]) { check_input(examples_of(pairs), actions, none) }

test "there has to be something to fit" {
  expect check([], desk()) fails :no_examples
  expect check([(0.5, honest)], []) fails :no_actions
}

test "a bad example is named by its position in the caller's list" {
  score = each(F64.nan(), F64.infinity(), -F64.infinity())
  expect check([(0.5, honest), (score, fraud)], desk()) fails :score_not_finite(1)
  expect check([(0.5, honest), (0.1, each(-1, 2))], desk()) fails :unknown_outcome(1)
}

test "every action needs a cost for every outcome" {
  var actions = desk()
  actions[2].costs = [7]
  expect check([(0.5, honest)], actions) fails :uneven_costs(2)
}
