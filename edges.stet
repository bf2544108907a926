// Where bands may begin and end. An edge is a position in the ranked examples, and band i holds
// ranked[edges[i]..edges[i + 1]].

import ./inputs { Action, Example, Problem, Shortfall, is_ranked }
import ./rounding { roundest_between }

// An edge never falls between two equal scores.
pub fn is_edge(ranked: [Example], at: Int) -> Bool {
  at == 0 or at == ranked.size or (0 < at < ranked.size and ranked[at - 1].score < ranked[at].score)
}

// Returns the edges that result if each action in turn takes as few examples as it can. No edges
// that meet the size limits are lower, so if the examples run out, the limits can't be met.
pub fn lowest_edges(ranked: [Example], actions: [Action]) -> List<Int> fails Problem {
  claim if succeeds { meets_limits(ranked, actions, result) } else { fails :band_too_small(_) }
  claim if fails :band_too_small(shortfall) { runs_out(ranked, actions, shortfall) }
  claim every rival: Rival {
    if meets_limits(ranked, actions, rival.edges) {
      succeeds and every at in 0..result.size { result[at] <= rival.edges[at] }
    }
  }

  var edges: List<Int> = [0]
  for band, action in actions {
    invariant every rival: Rival {
      if meets_limits(ranked, actions, rival.edges) {
        every at in 0..band + 1 { edges[at] <= rival.edges[at] }
      }
    }

    invariant every rival: Rival {
      if meets_limits(ranked, actions[..band], rival.edges) { edges[band] <= rival.edges[band] }
    }

    available = ranked.size - edges[band]
    if available < action.min_size {
      fail :band_too_small(Shortfall {
        position: band,
        action: action.name,
        min_size: action.min_size,
        available,
      })
    }

    prove every rival: Rival {
      if meets_limits(ranked, actions[..band + 1], rival.edges) { edges[band] <= rival.edges[band] }
    } by {
      shorter = Rival { edges: rival.edges[..band + 1] }
      prove meets_limits(ranked, actions[..band], shorter.edges)
    }

    edges.push(edge_at_or_above(ranked, edges[band] + action.min_size))
  }

  edges
}

pub fn edge_at_or_above(ranked: [Example], from: Int) -> Int {
  require 0 <= from <= ranked.size
  claim from <= result <= ranked.size and is_edge(ranked, result)
  claim every at in from..result { not is_edge(ranked, at) }

  for at in from..ranked.size {
    if is_edge(ranked, at) { return at }
  }

  ranked.size
}

pub fn edge_at_or_below(ranked: [Example], from: Int) -> Int {
  require 0 <= from <= ranked.size
  claim 0 <= result <= from and is_edge(ranked, result)
  claim every at in result + 1..from + 1 { not is_edge(ranked, at) }

  for at in reverse 1..from + 1 {
    if is_edge(ranked, at) { return at }
  }

  0
}

// Returns a cut that parts the examples at an edge. If they're all on one side, the cut is
// infinite, so that no new score gets an action that none of the examples got.
pub fn cut_at(ranked: [Example], edge: Int) -> F64 {
  proved require is_ranked(ranked), is_edge(ranked, edge)
  claim parts_at(ranked, result, edge)
  claim if edge == 0 { result == -F64.infinity() }
  claim if 0 < edge == ranked.size { result == F64.infinity() }

  if edge == 0 { return -F64.infinity() }
  if edge == ranked.size { return F64.infinity() }
  roundest_between(ranked[edge - 1].score, ranked[edge].score)
}

// Each action has a band of at least its minimum size, though examples may be left over at the end.
pub spec fn meets_limits(ranked: [Example], actions: [Action], edges: [Int]) -> Bool {
  edges.size == actions.size + 1
    and edges[0] == 0
    and (every edge in edges { 0 <= edge <= ranked.size and is_edge(ranked, edge) })
    and every band in 0..actions.size { edges[band] + actions[band].min_size <= edges[band + 1] }
}

// These actions' bands can meet their limits and end here, but not any lower.
pub spec fn is_lowest_end(ranked: [Example], actions: [Action], end: Int) -> Bool {
  (any rival: Rival {
    meets_limits(ranked, actions, rival.edges) and rival.edges[actions.size] == end
  })
    and every rival: Rival {
      if meets_limits(ranked, actions, rival.edges) { end <= rival.edges[actions.size] }
    }
}

// The action at its position needs more examples than lie beyond the earlier bands' lowest end.
pub spec fn runs_out(ranked: [Example], actions: [Action], shortfall: Shortfall) -> Bool {
  action = actions.get(shortfall.position) else return false
  shortfall.action == action.name
    and shortfall.min_size == action.min_size
    and shortfall.available < shortfall.min_size
    and is_lowest_end(ranked, actions[..shortfall.position], ranked.size - shortfall.available)
}

// The examples before the edge are below the cut, and the rest aren't.
pub spec fn parts_at(ranked: [Example], cut: F64, edge: Int) -> Bool {
  not cut.is_nan() and every at, example in ranked { (example.score < cut) == (at < edge) }
}

// Any other choice of edges. Unlike a List in code, it has no limit on its size.
pub spec data Rival { edges: List<Int> }
