import ./edges { find_edges }
import ./helpers { at_least, at_most, desk, examples_of, fraud, honest, payments }
import ./inputs { rank }

// Each example gets its own score.
fn in_order(outcomes: [Int]) -> List<Example> {
  List.filled_by(outcomes.size, at => Example { score: F64(at), outcome: outcomes[at] })
}

fn cheapest(examples: [Example], actions: [Action]) -> List<Int> {
  ranked = rank(examples)
  cheapest_edges(ranked, find_edges(ranked, none), actions)
}

test "the doubtful examples go to review" { expect cheapest(payments(), desk()) == [0, 2, 4, 6] }

test "a minimum size widens a band" {
  expect cheapest(payments(), desk(accept: at_least(3))) == [0, 4, 4, 6]
  expect cheapest(payments(), desk(reject: at_least(3))) == [0, 2, 2, 6]
  expect cheapest(payments(), desk(accept: at_least(2), review: at_least(3))) == [0, 2, 5, 6]
}

test "an action that doesn't pay gets no examples" {
  expect cheapest(in_order([honest, fraud]), desk()) == [0, 1, 1, 2]
  expect cheapest(in_order([honest, honest]), desk()) == [0, 2, 2, 2]
}

test "actions keep their order even if another would be cheaper" {
  expect cheapest(in_order([fraud, fraud, honest, honest]), desk()) == [0, 0, 4, 4]
}

test "equal scores stay together even if parting them would be cheaper" {
  ranked = examples_of([(1.0, honest), (2.0, honest), (2.0, fraud), (3.0, fraud)])
  expect cheapest(ranked, desk()) == [0, 1, 3, 4]
}

test "the lowest of the cheapest edges are chosen" {
  expect cheapest(payments(), desk(review: at_least(3))) == [0, 1, 4, 6]
}

test "a single action takes everything" { expect cheapest(payments(), desk()[..1]) == [0, 6] }

test "a maximum size narrows a band" {
  expect cheapest(payments(), desk(accept: at_most(1))) == [0, 1, 4, 6]
}
