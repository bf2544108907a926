// Why a refusal that's true of the edges is true of all cuts: both give a band the same sizes.

import ../edges { EdgeChoice, are_edges, is_edge, meets_limits, parts_at }
import ../inputs { Action, Example, is_ranked }
import ../lookup { are_in_order }
import ../nearest { are_nearest_by_edges, edges_give_size, runs_out }
import ../problems { Problem }
import ../rules {
  CutChoice, are_nearest_by_cuts, are_permitted, band_size, cuts_give_size, is_misfit, is_shortfall,
  misses_no_multiple, satisfy,
}
import ../steps { is_on_step, middle_multiple }
import ./cuts { cuts_meet_limits, edges_of, sizes_agree }

// The problem is a true account of limits that no cuts can meet.
pub spec fn is_explained(
  examples: [Example],
  actions: [Action],
  step: F64?,
  problem: Problem,
) -> Bool {
  is_true = match problem {
    :band_too_small(shortfall) => is_shortfall(examples, actions, step, shortfall)
    :no_size_fits(misfit) => is_misfit(examples, actions, step, misfit)
    else => false
  }

  is_true and permits_nothing(examples, actions, step)
}

spec fn permits_nothing(examples: [Example], actions: [Action], step: F64?) -> Bool {
  every cuts: List<F64> {
    if misses_no_multiple(examples, step) { not are_permitted(examples, actions, step, cuts) }
  }
}

pub proof fn running_out_is_explained(
  examples: [Example],
  ranked: [Example],
  step: F64?,
  can_cut: [Bool],
  actions: [Action],
  problem: Problem,
) {
  require is_permutation(ranked, examples), is_ranked(ranked), are_edges(ranked, step, can_cut)
  require runs_out(can_cut, actions, problem)
  claim is_explained(examples, actions, step, problem)

  if problem is :band_too_small(shortfall) {
    nearest_agree(
      examples, ranked, step, can_cut, actions, shortfall.position, shortfall.available, none,
    )
    nothing_is_permitted(examples, actions, step, shortfall.position, shortfall.available, none)
  }

  if problem is :no_size_fits(misfit) {
    nearest_agree(
      examples, ranked, step, can_cut, actions, misfit.position, misfit.below, misfit.above,
    )
    nothing_is_permitted(examples, actions, step, misfit.position, misfit.below, misfit.above)
  }
}

proof fn nothing_is_permitted(
  examples: [Example],
  actions: [Action],
  step: F64?,
  band: Int,
  below: Int?,
  above: Int?,
) {
  require 0 <= band < actions.size, are_nearest_by_cuts(examples, actions, step, band, below, above)
  require if below is some(size) { size < actions[band].min_size }
  require if above is some(size) { actions[band].max_size is some(most) and most < size }
  claim permits_nothing(examples, actions, step)

  prove every cuts: List<F64> {
    if are_permitted(examples, actions, step, cuts) { not misses_no_multiple(examples, step) }
  } by {
    prove cuts_give_size(examples, actions, step, band, band_size(examples, cuts, band))
  }
}

proof fn nearest_agree(
  examples: [Example],
  ranked: [Example],
  step: F64?,
  can_cut: [Bool],
  actions: [Action],
  band: Int,
  below: Int?,
  above: Int?,
) {
  require is_permutation(ranked, examples), is_ranked(ranked), are_edges(ranked, step, can_cut)
  require 0 <= band < actions.size, are_nearest_by_edges(can_cut, actions, band, below, above)
  claim are_nearest_by_cuts(examples, actions, step, band, below, above)

  prove every choice: CutChoice {
    if misses_no_multiple(examples, step) and satisfy(examples, actions, step, choice.cuts, band) {
      edges_give_size(can_cut, actions, band, band_size(examples, choice.cuts, band))
    }
  } by {
    parted = EdgeChoice { edges: edges_of(ranked, choice.cuts) }
    cuts_meet_limits(examples, ranked, step, can_cut, actions, choice.cuts, band)
    sizes_agree(examples, ranked, choice.cuts, parted.edges)
  }

  prove every choice: EdgeChoice {
    if meets_limits(can_cut, actions, choice.edges, band) {
      cuts_give_size(examples, actions, step, band, choice.edges[band + 1] - choice.edges[band])
    }
  } by {
    edges_have_cuts(examples, ranked, step, can_cut, actions, choice.edges, band)
  }
}

proof fn edges_have_cuts(
  examples: [Example],
  ranked: [Example],
  step: F64?,
  can_cut: [Bool],
  actions: [Action],
  edges: [Int],
  band: Int,
) {
  require is_permutation(ranked, examples), is_ranked(ranked), are_edges(ranked, step, can_cut)
  require 0 <= band < actions.size, meets_limits(can_cut, actions, edges, band)
  claim cuts_give_size(examples, actions, step, band, edges[band + 1] - edges[band])

  found = CutChoice {
    cuts: range_list(0, actions.size - 1).map(at => some_cut(ranked, step, edges[at + 1])),
  }

  sizes_agree(examples, ranked, found.cuts, edges)
  prove every j in 0..edges.size {
    every i in 0..j { edges[i] <= edges[j] }
  }

  prove are_in_order(found.cuts)
}

spec fn some_cut(ranked: [Example], step: F64?, edge: Int) -> F64 {
  opaque

  claim if is_ranked(ranked) and is_edge(ranked, step, edge) {
    parts_at(ranked, result, edge) and is_on_step(result, step)
  }

  if edge <= 0 { return -F64.infinity() }
  if edge >= ranked.size { return F64.infinity() }
  given_step = step else return ranked[edge].score
  middle_multiple(ranked[edge - 1].score, ranked[edge].score, given_step) else F64.nan()
}
