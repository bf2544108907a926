// Finds the cheapest edges by dynamic programming, in a few passes over the examples for each
// action.

import ./costs { cost_before, cost_of_bands, has_costs, is_bounded }
import ./edges { EdgeChoice, has_ends, is_split }
import ./inputs { Action, Example, is_within }
import ./nearest { refusal, runs_out }
import ./problems { Problem }
import ./reach { Reach, are_reaches, can_end, edge_is_reached, is_in, reachable_edges }
import ./window { cheapest_starts, is_start }

part proofs/search

// The cheapest ways to fill the bands so far. If the latest band ends at `end`, they cost
// costs[end] in all, and that band starts at best_starts[end]. Ends that can't be reached within
// the limits are never chosen.
type Stage { costs: List<i128>, best_starts: List<Int> }

// Returns the cheapest edges that meet the size limits. If several tie, it returns the lowest.
pub fn cheapest_edges(ranked: [Example], can_cut: [Bool], actions: [Action]) -> List<Int>
    fails Problem {
  require not actions.is_empty()
  proved require every action in actions { has_costs(action, ranked) }
  proved require can_cut.size == ranked.size + 1, has_ends(can_cut)
  proved require every action in actions { is_within(action, action.min_size) }
  claim if succeeds { is_split(can_cut, actions, result) }
  claim if fails problem { runs_out(can_cut, actions, problem) }
  claim if succeeds { is_unbeaten(ranked, can_cut, actions, result) }

  reaches = reachable_edges(can_cut, actions)
  if reaches.size <= actions.size { fail refusal(can_cut, actions, reaches) }

  // The trail has each stage's best_starts. It begins with the second band's, since the first band
  // always starts at 0.
  var costs = running_costs(ranked, actions[0]), trail = List<List<Int>>()
  for band in 1..actions.size {
    invariant costs.size == ranked.size + 1 and trail.size == band - 1 and are_bounded(costs)

    // Every start that's recorded makes a permitted band, following them back gives these costs,
    // and no other edges get to the same end for less.
    invariant every at in 0..trail.size {
      are_starts(can_cut, reaches[at + 1], actions[at + 1], trail[at])
    }

    invariant every end in 0..costs.size { costs[end] == traced_cost(ranked, actions, trail, end) }

    invariant every choice: EdgeChoice {
      if is_split(can_cut, actions, choice.edges) {
        costs[choice.edges[band]] <= cost_of_bands(ranked, actions, choice.edges, band)
      }
    }

    prove every choice: EdgeChoice {
      if is_split(can_cut, actions, choice.edges) {
        is_start(can_cut, reaches[band], actions[band], choice.edges[band + 1], choice.edges[band])
      }
    } by {
      edge_is_reached(can_cut, actions, reaches, choice.edges, actions.size, band)
    }

    stage = add_band(ranked, can_cut, reaches[band], actions[band], costs)
    costs = stage.costs
    trail.push(stage.best_starts)
  }

  edges = trace_back(trail, ranked.size)
  proof trace_has_its_cost(ranked, actions, trail, edges, trail.size)
  proof trace_is_split(can_cut, actions, reaches, trail, edges)
  edges
}

// Adds an action's band after the earlier ones, which cost earlier[at] if they end at `at`.
fn add_band(
  ranked: [Example],
  can_cut: [Bool],
  starts: Reach,
  action: Action,
  take earlier: List<i128>,
) -> Stage {
  proved require earlier.size == ranked.size + 1, can_cut.size == earlier.size
  proved require has_costs(action, ranked), are_bounded(earlier), is_within(action, action.min_size)
  claim are_bounded(result.costs) and are_positions(result.best_starts, ranked.size)
  claim result.costs.size == can_cut.size
    and are_starts(can_cut, starts, action, result.best_starts)
  claim every end in 0..can_cut.size {
    result.costs[end] == cost_through(ranked, action, old earlier, result.best_starts[end], end)
  }

  claim every end in 0..can_cut.size {
    every start in 0..can_cut.size {
      if is_start(can_cut, starts, action, end, start) {
        result.costs[end] <= cost_through(ranked, action, old earlier, start, end)
      }
    }
  }

  // A band costs its action's running total at its end, less that at its start. So which of two
  // starts is cheaper doesn't depend on the end.
  var costs = running_costs(ranked, action), start_costs = earlier
  for start in 0..costs.size { start_costs[start] -= costs[start] }
  best_starts = cheapest_starts(can_cut, starts, action, start_costs)
  for end, start in best_starts { costs[end] += start_costs[start] }
  prove every end, cost in costs { is_bounded(cost, end) } by {
    cost_is_bounded(ranked, action, best_starts[end], end)
  }

  Stage { costs, best_starts }
}

// Item n is the cost of taking the action on the first n examples. No sum of Ints overflows an
// i128.
fn running_costs(ranked: [Example], action: Action) -> List<i128> {
  proved require has_costs(action, ranked)
  claim result.size == ranked.size + 1 and are_bounded(result)
  claim every edge, cost in result { cost == cost_before(ranked, action, edge) }

  var running = List.filled(ranked.size + 1, i128(0))
  for at, example in ranked {
    running[at + 1] = running[at] + action.costs[example.outcome]
  }

  running
}

// Each band ends where the next one starts.
fn trace_back(trail: [List<Int>], last_edge: Int) -> List<Int> {
  proved require 0 <= last_edge,
    every best_starts in trail { are_positions(best_starts, last_edge) }
  claim is_trace(trail, result) and result[trail.size + 1] == last_edge

  var edges = List.filled(trail.size + 2, 0)
  edges[trail.size + 1] = last_edge
  for at in reverse 0..trail.size { edges[at + 1] = trail[at][edges[at + 2]] }
  edges
}

// No other edges that meet the limits cost less.
pub spec fn is_unbeaten(
  ranked: [Example],
  can_cut: [Bool],
  actions: [Action],
  edges: [Int],
) -> Bool {
  every choice: EdgeChoice {
    if is_split(can_cut, actions, choice.edges) {
      cost_of_bands(ranked, actions, edges, actions.size)
        <= cost_of_bands(ranked, actions, choice.edges, actions.size)
    }
  }
}
