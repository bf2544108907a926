// Finds the cheapest edges by dynamic programming, in one pass over the examples for each action.

import ./edges { Rival, is_edge, lowest_edges, meets_limits, runs_out }
import ./inputs { Action, Example, Problem, has_costs, is_bounded, price }

part proofs/search

// The cheapest ways to fill the bands so far. If the latest band ends at `end`, they cost
// costs[end] in all, and that band starts at starts[end]. Ends too low to meet the limits are never
// read.
type Stage { costs: List<i128>, starts: List<Int> }

// Returns the cheapest edges that meet the size limits. If several tie, it returns the lowest.
pub fn cheapest_edges(ranked: [Example], actions: [Action]) -> List<Int> fails Problem {
  require not actions.is_empty()
  proved require every action in actions { has_costs(action, ranked) }
  claim if succeeds { is_split(ranked, actions, result) } else { fails :band_too_small(_) }
  claim if fails :band_too_small(shortfall) { runs_out(ranked, actions, shortfall) }
  claim every rival: Rival {
    if is_split(ranked, actions, rival.edges) {
      succeeds
        and cost_of_bands(ranked, actions, result, actions.size)
          <= cost_of_bands(ranked, actions, rival.edges, actions.size)
    }
  }

  lowest = lowest_edges(ranked, actions)

  var costs = running_costs(ranked, actions[0]), starts = List<List<Int>>()
  for band in 1..actions.size {
    invariant costs.size == ranked.size + 1 and starts.size == band - 1 and are_bounded(costs)

    // Every start that's recorded makes a permitted band, following them back gives these costs,
    // and no other edges get to the same end for less.
    invariant every at in 0..starts.size {
      are_starts(ranked, actions[at + 1], starts[at], lowest[at + 1])
    }

    invariant every end in lowest[band]..costs.size {
      costs[end] == traced_cost(ranked, actions, starts, end)
    }

    invariant every rival: Rival {
      if is_split(ranked, actions, rival.edges) {
        costs[rival.edges[band]] <= cost_of_bands(ranked, actions, rival.edges, band)
      }
    }

    stage = add_band(ranked, actions[band], costs, lowest[band])
    costs = stage.costs
    starts.push(stage.starts)
  }

  edges = trace_back(starts, ranked.size)
  proof trace_has_its_cost(ranked, actions, starts, edges, starts.size)
  prove every band in 1..edges.size {
    lowest[band] <= edges[band] <= ranked.size
      and is_edge(ranked, edges[band])
      and if band < actions.size { edges[band] + actions[band].min_size <= edges[band + 1] }
  } by {
    trace_stays_above(ranked, actions, starts, lowest, edges, band)
  }

  edges
}

// Adds an action's band after the earlier ones, which cost earlier[at] if they end at `at`.
fn add_band(ranked: [Example], action: Action, earlier: [i128], lowest_start: Int) -> Stage {
  require earlier.size == ranked.size + 1, 0 <= lowest_start <= ranked.size - action.min_size
  require is_edge(ranked, lowest_start)
  proved require has_costs(action, ranked), are_bounded(earlier)
  claim are_bounded(result.costs) and are_positions(result.starts, ranked.size)
  claim result.costs.size == earlier.size
    and are_starts(ranked, action, result.starts, lowest_start)
  claim every end in lowest_start + action.min_size..earlier.size {
    result.costs[end] == cost_through(ranked, action, earlier, result.starts[end], end)
  }

  claim every end in 0..earlier.size {
    every start in lowest_start..end - action.min_size + 1 {
      if is_edge(ranked, start) {
        result.costs[end] <= cost_through(ranked, action, earlier, start, end)
      }
    }
  }

  running = running_costs(ranked, action)
  var costs = List.filled(ranked.size + 1, i128(0)), starts = List.filled(ranked.size + 1, 0)

  // Which of two starts is cheaper doesn't depend on the end. So each end only has to compare the
  // best start so far with the one start that has just come far enough behind it.
  var best = lowest_start
  for end in lowest_start + action.min_size..ranked.size + 1 {
    invariant lowest_start <= best <= max(lowest_start, end - action.min_size - 1)
      and is_edge(ranked, best)
    invariant every other in lowest_start..end - action.min_size {
      if is_edge(ranked, other) {
        earlier[best] - running[best] <= earlier[other] - running[other]
      }
    }

    invariant every done in lowest_start + action.min_size..end {
      lowest_start <= starts[done] <= done - action.min_size
        and is_edge(ranked, starts[done])
        and costs[done] == earlier[starts[done]] + running[done] - running[starts[done]]
    }

    invariant every done in 0..end {
      every other in lowest_start..done - action.min_size + 1 {
        if is_edge(ranked, other) {
          costs[done] <= earlier[other] + running[done] - running[other]
        }
      }
    }

    start = end - action.min_size
    if is_edge(ranked, start) and earlier[start] - running[start] < earlier[best] - running[best] {
      best = start
    }

    proof cost_is_bounded(ranked, action, best, end)
    costs[end] = earlier[best] + running[end] - running[best]
    starts[end] = best
  }

  Stage { costs, starts }
}

// Item n is the cost of taking the action on the first n examples. No sum of Ints overflows an
// i128.
fn running_costs(ranked: [Example], action: Action) -> List<i128> {
  proved require has_costs(action, ranked)
  claim result.size == ranked.size + 1 and are_bounded(result)
  claim every edge, cost in result { cost == cost_before(ranked, action, edge) }

  var running = List.filled(ranked.size + 1, i128(0))
  for at, example in ranked {
    running[at + 1] = running[at] + action.costs[example.outcome]
  }

  running
}

// Each band ends where the next one starts. The first starts at 0, so starts[0] is for the second.
fn trace_back(starts: [List<Int>], last_edge: Int) -> List<Int> {
  proved require 0 <= last_edge, every row in starts { are_positions(row, last_edge) }
  claim is_trace(starts, result) and result[starts.size + 1] == last_edge

  var edges = List.filled(starts.size + 2, 0)
  edges[starts.size + 1] = last_edge
  for at in reverse 0..starts.size { edges[at + 1] = starts[at][edges[at + 2]] }
  edges
}

// The cost of taking an action on all the examples before an edge.
pub spec fn cost_before(ranked: [Example], action: Action, edge: Int) -> Int {
  if 0 <= edge <= ranked.size { ranked[..edge].sum(example => price(action, example)) } else { 0 }
}

// What the first few bands cost with these edges.
pub spec fn cost_of_bands(ranked: [Example], actions: [Action], edges: [Int], bands: Int) -> Int {
  if bands <= 0 or bands > actions.size or bands >= edges.size { return 0 }
  cost_of_bands(ranked, actions, edges, bands - 1)
    + cost_before(ranked, actions[bands - 1], edges[bands])
    - cost_before(ranked, actions[bands - 1], edges[bands - 1])
}

pub spec fn is_split(ranked: [Example], actions: [Action], edges: [Int]) -> Bool {
  meets_limits(ranked, actions, edges) and edges[actions.size] == ranked.size
}
