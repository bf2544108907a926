import ./edges { find_edges }
import ./helpers { at_least, desk, examples_of, fraud, honest }

fn ranked_with_tie() -> List<Example> {
  examples_of([
    (0.05, honest),
    (0.15, honest),
    (0.15, honest),
    (0.45, fraud),
    (0.55, honest),
    (0.95, fraud),
  ])
}

fn shifts_at(actions: [Action], edges: [Int], cut: Int) -> Shifts {
  shifts_of(ranked_with_tie(), none, find_edges(ranked_with_tie(), none), actions, edges, cut)
}

test "a cut moves past all the examples that have the nearest score" {
  expect shifts_at(desk(), [0, 3, 5, 6], 0) == Shifts {
    down: Shift { to: 0.1, moved: 2, extra_cost: 4, is_permitted: true },
    up: Shift { to: 0.5, moved: 1, extra_cost: 8, is_permitted: true },
  }
}

test "a shift that breaks a limit shows what the limit costs" {
  expect shifts_at(desk(review: at_least(3)), [0, 1, 5, 6], 0).up
    == Shift { to: 0.3, moved: 2, extra_cost: -4, is_permitted: false }
}

test "a cut beside an empty band takes the other cut along" {
  expect shifts_at(desk(), [0, 3, 3, 6], 1).down
    == Shift { to: 0.1, moved: 2, extra_cost: 14, is_permitted: true }
}

test "a cut that's beyond all the examples can't go further" {
  expect shifts_at(desk(), [0, 0, 6, 6], 0).down is none
  expect shifts_at(desk(), [0, 0, 6, 6], 1).up is none
}
