import ./edges { find_edges }
import ./helpers { bad, examples_of, good, triage }

// Each example gets its own score.
fn in_order(outcomes: [Int]) -> List<Example> {
  List.filled_by(outcomes.size, at => Example { score: F64(at), outcome: outcomes[at] })
}

fn cheapest(ranked: [Example], actions: [Action]) -> List<Int> {
  cheapest_edges(ranked, find_edges(ranked, none), actions)
}

const mixed_middle = [good, good, bad, good, bad, bad]

test "the doubtful examples go to review" {
  expect cheapest(in_order(mixed_middle), triage()) == [0, 2, 4, 6]
}

test "a minimum size widens a band" {
  expect cheapest(in_order(mixed_middle), triage(accept: 3)) == [0, 4, 4, 6]
  expect cheapest(in_order(mixed_middle), triage(reject: 3)) == [0, 2, 2, 6]
  expect cheapest(in_order(mixed_middle), triage(2, 3, 0)) == [0, 2, 5, 6]
}

test "an action that doesn't pay gets no examples" {
  expect cheapest(in_order([good, bad]), triage()) == [0, 1, 1, 2]
  expect cheapest(in_order([good, good]), triage()) == [0, 2, 2, 2]
}

test "actions keep their order even if another would be cheaper" {
  expect cheapest(in_order([bad, bad, good, good]), triage()) == [0, 0, 4, 4]
}

test "equal scores stay together even if parting them would be cheaper" {
  ranked = examples_of([(1.0, good), (2.0, good), (2.0, bad), (3.0, bad)])
  expect cheapest(ranked, triage()) == [0, 1, 3, 4]
}

test "the lowest of the cheapest edges are chosen" {
  expect cheapest(in_order(mixed_middle), triage(review: 3)) == [0, 1, 4, 6]
}

test "a single action takes everything" {
  expect cheapest(in_order(mixed_middle), triage()[..1]) == [0, 6]
}

test "a maximum size narrows a band" {
  var actions = triage()
  actions[0].max_size = 1
  expect cheapest(in_order(mixed_middle), actions) == [0, 1, 4, 6]
}
