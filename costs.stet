// Adds up what actions cost on examples.

import ./inputs { Action, Example }

pub fn cost_on(action: Action, examples: [Example]) -> i128 {
  proved require has_costs(action, examples)
  claim result == examples.sum(example => price(action, example))
  claim is_bounded(result, examples.size)

  // The prover can find this by itaction, but only after a long search.
  proof sum_bounds(examples, example => price(action, example), Int.min_value(), Int.max_value())
  examples.sum(example => i128(action.costs[example.outcome]))
}

pub spec fn has_costs(action: Action, examples: [Example]) -> Bool {
  every example in examples { 0 <= example.outcome < action.costs.size }
}

// Valid input has a cost for every outcome. The 0 only gives this a value for all other input.
pub spec fn price(action: Action, example: Example) -> Int {
  action.costs.get(example.outcome) else 0
}

// This many Ints could add up to the cost. For the size of any list, that's well inside an i128.
pub spec fn is_bounded(cost: Int, count: Int) -> Bool {
  count * Int.min_value() <= cost <= count * Int.max_value()
}

// The cost of taking an action on all the examples before an edge.
pub spec fn cost_before(ranked: [Example], action: Action, edge: Int) -> Int {
  if 0 <= edge <= ranked.size { ranked[..edge].sum(example => price(action, example)) } else { 0 }
}

pub spec fn cost_between(ranked: [Example], action: Action, start: Int, end: Int) -> Int {
  cost_before(ranked, action, end) - cost_before(ranked, action, start)
}

// What the first few bands cost with these edges.
pub spec fn cost_of_bands(ranked: [Example], actions: [Action], edges: [Int], bands: Int) -> Int {
  if bands <= 0 or bands > actions.size or bands >= edges.size { return 0 }
  cost_of_bands(ranked, actions, edges, bands - 1)
    + cost_before(ranked, actions[bands - 1], edges[bands])
    - cost_before(ranked, actions[bands - 1], edges[bands - 1])
}
