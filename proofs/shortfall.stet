// Why running out of ranked examples means that no cuts could leave an action any more of them.

import ../edges { Rival, is_lowest_end, meets_limits, runs_out }
import ../inputs { Action, Example, Shortfall, is_ranked }
import ../lookup { are_in_order }
import ../rules { Choice, band_size, is_most_left, is_shortfall, satisfy }
import ./cuts { edges_of, sizes_agree }

pub proof fn running_out_is_a_shortfall(
  examples: [Example],
  ranked: [Example],
  actions: [Action],
  shortfall: Shortfall,
) {
  require is_permutation(ranked, examples), is_ranked(ranked), runs_out(ranked, actions, shortfall)
  claim is_shortfall(examples, actions, shortfall)

  lowest_end_leaves_most(examples, ranked, actions[..shortfall.position], shortfall.available)
}

proof fn lowest_end_leaves_most(
  examples: [Example],
  ranked: [Example],
  earlier: [Action],
  count: Int,
) {
  require is_permutation(ranked, examples), is_ranked(ranked)
  require is_lowest_end(ranked, earlier, ranked.size - count)
  claim is_most_left(examples, earlier, count)

  prove every choice: Choice {
    if satisfy(examples, earlier, choice.cuts) {
      band_size(examples, choice.cuts, earlier.size) <= count
    }
  } by {
    edges = edges_of(ranked, choice.cuts)
    sizes_agree(examples, ranked, choice.cuts, edges)
    rival = Rival { edges: edges[..earlier.size + 1] }
    prove meets_limits(ranked, earlier, rival.edges)
  }

  prove every rival: Rival {
    if meets_limits(ranked, earlier, rival.edges)
        and rival.edges[earlier.size] == ranked.size - count {
      any choice: Choice {
        satisfy(examples, earlier, choice.cuts)
          and band_size(examples, choice.cuts, earlier.size) == count
      }
    }
  } by {
    found = Choice { cuts: rival.edges[1..].map(edge => score_at(ranked, edge)) }
    sizes_agree(examples, ranked, found.cuts, rival.edges + [ranked.size])
    prove are_in_order(found.cuts)
  }
}

// The highest cut that parts the examples at an edge.
spec fn score_at(ranked: [Example], edge: Int) -> F64 {
  if 0 <= edge < ranked.size { ranked[edge].score } else { F64.infinity() }
}
