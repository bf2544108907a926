// Where bands may begin and end. An edge is a position in the ranked examples, and band i holds
// ranked[edges[i]..edges[i + 1]]. Throughout the package, can_cut[at] says whether position `at` is
// an edge.

import ./inputs { Action, Example, is_ranked, is_within }
import ./rounding { roundest_between }
import ./steps { holds_multiple, is_on_step, middle_multiple, multiple_between }

// Says for each position whether it's an edge.
pub fn find_edges(ranked: [Example], step: F64?) -> List<Bool> {
  claim are_edges(ranked, step, result)

  var can_cut = List.filled(ranked.size + 1, true)
  for at in 1..ranked.size {
    can_cut[at] = can_part(ranked[at - 1].score, ranked[at].score, step)
  }

  can_cut
}

fn can_part(low: F64, high: F64, step: F64?) -> Bool {
  claim result == holds_cut(low, high, step)

  low < high and not (step is some(given_step) and middle_multiple(low, high, given_step) is none)
}

pub fn edge_at_or_above(can_cut: [Bool], from: Int) -> Int {
  proved require has_ends(can_cut), 0 <= from < can_cut.size
  claim from <= result < can_cut.size and can_cut[result]
  claim every at in from..result { not can_cut[at] }

  for at in from..can_cut.size - 1 {
    if can_cut[at] { return at }
  }

  can_cut.size - 1
}

pub fn edge_at_or_below(can_cut: [Bool], from: Int) -> Int {
  proved require has_ends(can_cut), 0 <= from < can_cut.size
  claim 0 <= result <= from and can_cut[result]
  claim every at in result + 1..from + 1 { not can_cut[at] }

  for at in reverse 1..from + 1 {
    if can_cut[at] { return at }
  }

  0
}

// Returns a cut that parts the examples at an edge. If they're all on one side, the cut is
// infinite, so that no new score gets an action that none of the examples got.
pub fn cut_at(ranked: [Example], step: F64?, edge: Int) -> F64 {
  proved require is_ranked(ranked), is_edge(ranked, step, edge)
  claim parts_at(ranked, result, edge) and is_on_step(result, step)
  claim if edge == 0 { result == -F64.infinity() }
  claim if 0 < edge == ranked.size { result == F64.infinity() }

  if edge == 0 { return -F64.infinity() }
  if edge == ranked.size { return F64.infinity() }
  (low, high) = (ranked[edge - 1].score, ranked[edge].score)
  given_step = step else return roundest_between(low, high)
  multiple_between(low, high, given_step) else never
}

pub spec fn are_edges(ranked: [Example], step: F64?, can_cut: [Bool]) -> Bool {
  can_cut.size == ranked.size + 1
    and every at in 0..can_cut.size { can_cut[at] == is_edge(ranked, step, at) }
}

pub spec fn is_edge(ranked: [Example], step: F64?, at: Int) -> Bool {
  at == 0
    or at == ranked.size
    or (0 < at < ranked.size and holds_cut(ranked[at - 1].score, ranked[at].score, step))
}

// An edge never falls between two equal scores, or two with no multiple of the step to part them.
pub spec fn holds_cut(low: F64, high: F64, step: F64?) -> Bool {
  low < high and if step is some(given_step) { holds_multiple(low, high, given_step) }
}

// The examples before the edge are below the cut, and the rest aren't.
pub spec fn parts_at(ranked: [Example], cut: F64, edge: Int) -> Bool {
  not cut.is_nan() and every at, example in ranked { (example.score < cut) == (at < edge) }
}

// A band may always begin before the first example, and end after the last.
pub spec fn has_ends(can_cut: [Bool]) -> Bool {
  can_cut.size > 0 and can_cut[0] and can_cut[can_cut.size - 1]
}

// These edges part all the examples, and the first `count` bands are within their limits.
pub spec fn meets_limits(can_cut: [Bool], actions: [Action], edges: [Int], count: Int) -> Bool {
  edges.size == actions.size + 1
    and edges[0] == 0
    and edges[actions.size] == can_cut.size - 1
    and (every edge in edges { 0 <= edge < can_cut.size and can_cut[edge] })
    and every band, action in actions {
      edges[band] <= edges[band + 1]
        and if band < count { is_within(action, edges[band + 1] - edges[band]) }
    }
}

// The same, for every band.
pub spec fn is_split(can_cut: [Bool], actions: [Action], edges: [Int]) -> Bool {
  meets_limits(can_cut, actions, edges, actions.size)
}

// Any choice of edges. Unlike a List in code, it has no limit on its size.
pub spec data EdgeChoice { edges: List<Int> }
