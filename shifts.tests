import ./edges { find_edges }
import ./helpers { bad, examples_of, good, triage }

fn payments() -> List<Example> {
  examples_of([(0.05, good), (0.15, good), (0.15, good), (0.45, bad), (0.55, good), (0.95, bad)])
}

fn payment_shifts(actions: [Action], edges: [Int], cut: Int) -> Shifts {
  shifts_of(payments(), none, find_edges(payments(), none), actions, edges, cut)
}

test "a cut moves past all the examples that have the nearest score" {
  expect payment_shifts(triage(), [0, 3, 5, 6], 0) == Shifts {
    down: Shift { to: 0.1, moved: 2, extra_cost: 4, is_permitted: true },
    up: Shift { to: 0.5, moved: 1, extra_cost: 8, is_permitted: true },
  }
}

test "a shift that breaks a limit shows what the limit costs" {
  expect payment_shifts(triage(review: 3), [0, 1, 5, 6], 0).up
    == Shift { to: 0.3, moved: 2, extra_cost: -4, is_permitted: false }
}

test "a cut beside an empty band takes the other cut along" {
  expect payment_shifts(triage(), [0, 3, 3, 6], 1).down
    == Shift { to: 0.1, moved: 2, extra_cost: 14, is_permitted: true }
}

test "a cut that's beyond all the examples can't go further" {
  expect payment_shifts(triage(), [0, 0, 6, 6], 0).down is none
  expect payment_shifts(triage(), [0, 0, 6, 6], 1).up is none
}
