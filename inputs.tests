import ./helpers { examples_of, fraud, honest }

test "examples are ranked by score" {
  ranked = rank(examples_of([(0.9, fraud), (-2.0, honest), (0.4, fraud)]))
  expect ranked == examples_of([(-2.0, honest), (0.4, fraud), (0.9, fraud)])
}
