// Where bands may begin and end. An edge is a position in the ranked examples, and band i holds
// ranked[edges[i]..edges[i + 1]].

import ./inputs { Example, is_ranked }
import ./rounding { roundest_between }

// An edge never falls between two equal scores.
pub fn is_edge(ranked: [Example], at: Int) -> Bool {
  at == 0 or at == ranked.size or (0 < at < ranked.size and ranked[at - 1].score < ranked[at].score)
}

// Says for each position whether it's an edge.
pub fn find_edges(ranked: [Example]) -> List<Bool> {
  List.filled_by(ranked.size + 1, at => is_edge(ranked, at))
}

pub fn edge_at_or_above(ranked: [Example], from: Int) -> Int {
  require 0 <= from <= ranked.size
  claim from <= result <= ranked.size and is_edge(ranked, result)
  claim every at in from..result { not is_edge(ranked, at) }

  for at in from..ranked.size {
    if is_edge(ranked, at) { return at }
  }

  ranked.size
}

pub fn edge_at_or_below(ranked: [Example], from: Int) -> Int {
  require 0 <= from <= ranked.size
  claim 0 <= result <= from and is_edge(ranked, result)
  claim every at in result + 1..from + 1 { not is_edge(ranked, at) }

  for at in reverse 1..from + 1 {
    if is_edge(ranked, at) { return at }
  }

  0
}

// Returns a cut that parts the examples at an edge. If they're all on one side, the cut is
// infinite, so that no new score gets an action that none of the examples got.
pub fn cut_at(ranked: [Example], edge: Int) -> F64 {
  proved require is_ranked(ranked), is_edge(ranked, edge)
  claim parts_at(ranked, result, edge)
  claim if edge == 0 { result == -F64.infinity() }
  claim if 0 < edge == ranked.size { result == F64.infinity() }

  if edge == 0 { return -F64.infinity() }
  if edge == ranked.size { return F64.infinity() }
  roundest_between(ranked[edge - 1].score, ranked[edge].score)
}

// The examples before the edge are below the cut, and the rest aren't.
pub spec fn parts_at(ranked: [Example], cut: F64, edge: Int) -> Bool {
  not cut.is_nan() and every at, example in ranked { (example.score < cut) == (at < edge) }
}
