import ./helpers { examples_of, gaps, honest }

fn edges_among(scores: [F64]) -> List<Bool> {
  find_edges(examples_of(scores.map(score => (score, honest))), none)
}

test "there's an edge at each end, and between any two scores that differ" {
  expect edges_among([1.0, 2.0, 3.0]) == gaps("||||")
  expect edges_among([1.0, 2.0, 3.0, 4.0]) == gaps("|||||")
}

test "there's no edge between equal scores" {
  expect edges_among([1.0, 1.0, 2.0, 3.0]) == gaps("|.|||")
  expect edges_among([1.0, 2.0, 2.0, 3.0]) == gaps("||.||")
  expect edges_among([-0.0, 0.0, 1.0]) == gaps("|.||")
}
