import ./helpers { at_least, desk, examples_of, honest }
import ./inputs { Action, Shortfall }
import ./reach { reachable_edges }

fn scored(scores: [F64]) -> List<Example> { examples_of(scores.map(score => (score, honest))) }

// The lowest edge that each band can reach.
fn lowest_edges(ranked: [Example], actions: [Action]) -> List<Int> {
  can_cut = find_edges(ranked, none)
  positions = List.filled_by(can_cut.size, at => at)
  reachable_edges(can_cut, actions)
    .filter_map(ends => positions.find_where(at => ends.has(can_cut, at)))
}

test "each action takes its minimum, and any examples that tie with those" {
  expect lowest_edges(scored([1.0, 2.0, 3.0, 4.0]), desk(accept: at_least(1), reject: at_least(3)))
    == [0, 1, 1, 4]
  expect lowest_edges(scored([1.0, 1.0, 2.0, 3.0]), desk(accept: at_least(1), review: at_least(1)))
    == [0, 2, 3, 3]
  expect lowest_edges(scored([-0.0, 0.0, 1.0]), desk(accept: at_least(1))) == [0, 2, 2, 2]
}

test "limits that ask for more examples than there are can't be met" {
  expect lowest_edges(
    scored([1.0, 2.0, 3.0]),
    desk(accept: at_least(1), review: at_least(3)),
  ) fails :band_too_small(Shortfall { position: 1, action: "review", min_size: 3, available: 2 })
}

test "limits that would split a tie can't be met" {
  expect lowest_edges(
    scored([1.0, 2.0, 2.0, 3.0]),
    desk(at_least(1), at_least(1), at_least(2)),
  ) fails :band_too_small(Shortfall { position: 2, action: "reject", min_size: 2, available: 1 })
}
