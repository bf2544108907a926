// The lemmas that `fit` uses. It works with edges, and these carry what's true of those over to
// cuts, which its claims are about.

import ../bands { Band, is_tally }
import ../edges { are_edges, is_split }
import ../inputs { Action, Example, is_ranked }
import ../lookup { are_in_order }
import ../nearest { runs_out }
import ../problems { Problem }
import ../rules {
  are_outcome_counts, are_permitted, are_shifts, band_cost, band_size, is_missed_saving,
  misses_no_multiple, total_cost,
}
import ../search { is_unbeaten }
import ../shifts { Shifts, are_moves }
import ../steps { is_on_step }
import ./cuts { agree, band_agrees, is_searched, outcomes_agree, permitted_cuts_are_searched }
import ./refusal { is_explained, running_out_is_explained }
import ./shifts as shift_proofs { moves_are_shifts }

// Searching the edges leaves out no permitted cuts, whether it ends in a table or a refusal.
pub proof fn edges_stand_for_cuts(
  examples: [Example],
  ranked: [Example],
  step: F64?,
  can_cut: [Bool],
  actions: [Action],
) {
  require is_permutation(ranked, examples), is_ranked(ranked), are_edges(ranked, step, can_cut)
  claim every problem: Problem {
    if runs_out(can_cut, actions, problem) { is_explained(examples, actions, step, problem) }
  } by {
    running_out_is_explained(examples, ranked, step, can_cut, actions, problem)
  }

  claim every other: List<F64> {
    if misses_no_multiple(examples, step) and are_permitted(examples, actions, step, other) {
      is_searched(ranked, can_cut, actions, total_cost(examples, actions, other))
    }
  } by {
    permitted_cuts_are_searched(examples, ranked, step, can_cut, actions, other)
  }
}

pub proof fn tallies_agree(
  examples: [Example],
  ranked: [Example],
  actions: [Action],
  cuts: [F64],
  edges: [Int],
  bands: [Band],
) {
  require is_permutation(ranked, examples), is_ranked(ranked), agree(ranked, cuts, edges)
  require bands.size == actions.size == cuts.size + 1
  require every at, band in bands {
    is_tally(ranked[edges[at]..edges[at + 1]], actions[at], band)
  }

  claim every at, band in bands {
    band.size == band_size(examples, cuts, at)
      and band.cost == band_cost(examples, actions[at], cuts, at)
      and are_outcome_counts(examples, cuts, at, band.outcome_counts)
  } by {
    outcomes_agree(examples, ranked, cuts, edges, at, band.outcome_counts)
    band_agrees(examples, ranked, actions[at], cuts, edges, at)
  }
}

pub proof fn shifts_agree(
  examples: [Example],
  ranked: [Example],
  step: F64?,
  can_cut: [Bool],
  actions: [Action],
  cuts: [F64],
  edges: [Int],
  cut_shifts: [Shifts],
) {
  require is_permutation(ranked, examples), is_ranked(ranked), is_split(can_cut, actions, edges)
  require agree(ranked, cuts, edges), are_in_order(cuts), cut_shifts.size == cuts.size
  require are_edges(ranked, step, can_cut), every cut in cuts { is_on_step(cut, step) }
  require is_unbeaten(ranked, can_cut, actions, edges)
  require every at, reported in cut_shifts {
    are_moves(ranked, step, can_cut, actions, edges, at, reported)
  }

  claim every at, reported in cut_shifts {
    are_shifts(examples, actions, step, cuts, at, reported)
      and not is_missed_saving(reported.down)
      and not is_missed_saving(reported.up)
  } by {
    moves_are_shifts(examples, ranked, step, can_cut, actions, cuts, edges, at, reported)
  }
}
