// Finds the cheapest edges by dynamic programming, in one pass over the examples for each action.

import ./edges { is_edge, lowest_edges }
import ./inputs { Action, Example, Problem }

// The cheapest ways to fill the bands so far. If the latest band ends at `end`, they cost
// costs[end] in all, and that band starts at starts[end]. Ends too low to meet the limits are never
// read.
type Stage { costs: List<i128>, starts: List<Int> }

// Returns the cheapest edges that meet the size limits. If several tie, it returns the lowest.
pub fn cheapest_edges(ranked: [Example], actions: [Action]) -> List<Int> fails Problem {
  lowest = lowest_edges(ranked, actions)

  var costs = running_costs(ranked, actions[0]), starts = List<List<Int>>()
  for band in 1..actions.size {
    stage = add_band(ranked, actions[band], costs, lowest[band])
    costs = stage.costs
    starts.push(stage.starts)
  }

  trace_back(starts, ranked.size)
}

// Adds an action's band after the earlier ones, which cost earlier[at] if they end at `at`.
fn add_band(ranked: [Example], action: Action, earlier: [i128], lowest_start: Int) -> Stage {
  running = running_costs(ranked, action)
  var costs = List.filled(ranked.size + 1, i128(0)), starts = List.filled(ranked.size + 1, 0)

  // Which of two starts is cheaper doesn't depend on the end. So each end only has to compare the
  // best start so far with the one start that has just come far enough behind it.
  var best = lowest_start
  for end in lowest_start + action.min_size..ranked.size + 1 {
    start = end - action.min_size
    if is_edge(ranked, start) and earlier[start] - running[start] < earlier[best] - running[best] {
      best = start
    }

    costs[end] = earlier[best] + running[end] - running[best]
    starts[end] = best
  }

  Stage { costs, starts }
}

// Item n is the cost of taking the action on the first n examples. No sum of Ints overflows an
// i128.
fn running_costs(ranked: [Example], action: Action) -> List<i128> {
  var running = List.filled(ranked.size + 1, i128(0))
  for at, example in ranked {
    running[at + 1] = running[at] + action.costs[example.outcome]
  }

  running
}

// Each band ends where the next one starts. The first starts at 0, so starts[0] is for the second.
fn trace_back(starts: [List<Int>], last_edge: Int) -> List<Int> {
  var edges = List.filled(starts.size + 2, 0)
  edges[starts.size + 1] = last_edge
  for at in reverse 0..starts.size { edges[at + 1] = starts[at][edges[at + 2]] }
  edges
}
