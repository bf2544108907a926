// Chooses the cuts that turn a score into ordered actions, at the lowest cost on past examples.

pub module

must not panic
must terminate

import ./bands { tally, total_fits }
import ./checks { check_input, is_flaw, is_valid }
import ./edges { cut_at, find_edges, is_edge }
import ./inputs { is_ranked, rank }
import ./line_breaks { is_one_line, lines_read_back }
import ./lookup { are_in_order, is_in_band }
import ./problems
import ./proofs/cuts { agree, totals_agree }
import ./proofs/fit { edges_stand_for_cuts, shifts_agree, tallies_agree }
import ./rules {
  are_outcome_counts, are_permitted, are_shifts, band_cost, band_size, is_misfit, is_missed_saving,
  is_shortfall, misses_no_multiple, total_cost,
}
import ./search { cheapest_edges }
import ./sheet { lines_of }
import ./shifts { shifts_of }
import ./steps { is_on_step }

pub type Action = inputs.Action
pub type Band = bands.Band
pub type Example = inputs.Example
pub type Misfit = problems.Misfit
pub type Problem = problems.Problem
pub type SheetProblem = sheet.SheetProblem
pub type Shift = shifts.Shift
pub type Shifts = shifts.Shifts
pub type Shortfall = problems.Shortfall
pub type Table = lookup.Table

// Only `fit` makes one, and callers can't change it, so its figures are always those of its cuts.
pub type Fit {
  pub readonly table: Table,
  pub readonly cost: i128,            // The total over all the examples.
  pub readonly bands: List<Band>,     // One for each action.
  pub readonly shifts: List<Shifts>,  // One for each cut.
}
  claim @bands.size == @table.actions.size
  claim every at, band in @bands { band.action == @table.actions[at] }
  claim every band in @bands {
    if band.size == 0 { band.cost == 0 }
  }
  claim @cost == @bands.sum(band => band.cost)

Fit is Equal

// Finds the cheapest table that keeps each action's band within its size limits. List the actions
// from the lowest scores to the highest. The examples may be in any order. With a step, every
// finite cut is a whole multiple of it.
pub fn fit(examples: [Example], actions: [Action], step: F64? = none) -> Fit fails Problem {
  // The table has the declared actions in their order, no band is too small or too large, and every
  // finite cut is on the step.
  claim if succeeds { result.table.actions == actions.map(action => action.name) }
  claim if succeeds { are_permitted(examples, actions, step, result.table.cuts) }

  // No other permitted cuts cost less.
  claim every other: List<F64> {
    if succeeds
        and misses_no_multiple(examples, step)
        and are_permitted(examples, actions, step, other) {
      result.cost <= total_cost(examples, actions, other)
    }
  }

  // The counts and costs are those that the table gives on the examples.
  claim if succeeds {
    result.cost == total_cost(examples, actions, result.table.cuts)
  }

  claim if succeeds {
    result.bands.size == actions.size and every at, band in result.bands {
      band.action == actions[at].name
        and band.outcome_counts.size == actions[at].costs.size
        and are_outcome_counts(examples, result.table.cuts, at, band.outcome_counts)
        and band.size == band_size(examples, result.table.cuts, at)
        and band.cost == band_cost(examples, actions[at], result.table.cuts, at)
    }
  }

  // So are each shift's, with its cut moved to the next gap that can hold one.
  claim if succeeds {
    result.shifts.size == result.table.cuts.size and every at, reported in result.shifts {
      are_shifts(examples, actions, step, result.table.cuts, at, reported)
    }
  }

  // Nobody is shown a permitted shift that would beat the table that they were given.
  claim if succeeds {
    every reported in result.shifts {
      not is_missed_saving(reported.down) and not is_missed_saving(reported.up)
    }
  }

  // No new score gets an action that none of the examples got.
  claim every score: F64 {
    if succeeds and result.table.band_of(score) is some(at) { result.bands[at].size > 0 }
  }

  // Valid input is only refused for its size limits, and only if no cuts meet them.
  claim is_valid(examples, actions, step)
    == (succeeds or fails :band_too_small(_) | :no_size_fits(_))
  claim every other: List<F64> {
    if misses_no_multiple(examples, step) and fails :band_too_small(_) | :no_size_fits(_) {
      not are_permitted(examples, actions, step, other)
    }
  }

  // A refusal names the first action whose limits can't be met, and the nearest sizes it could get.
  claim if fails :band_too_small(reported) { is_shortfall(examples, actions, step, reported) }
  claim if fails :no_size_fits(reported) { is_misfit(examples, actions, step, reported) }

  // Any other problem points at something that's wrong with the input.
  claim if fails problem {
    problem is :band_too_small(_) | :no_size_fits(_) or is_flaw(examples, actions, step, problem)
  }

  check_input(examples, actions, step)
  ranked = rank(examples)
  can_cut = find_edges(ranked, step)
  proof edges_stand_for_cuts(examples, ranked, step, can_cut, actions)

  edges = cheapest_edges(ranked, can_cut, actions)
  cuts = cuts_at(ranked, step, edges)
  bands = List.filled_by(actions.size, at => tally(ranked[edges[at]..edges[at + 1]], actions[at]))
  cut_shifts =
    List.filled_by(actions.size - 1, at => shifts_of(ranked, step, can_cut, actions, edges, at))

  proof totals_agree(examples, ranked, actions, cuts, edges)
  proof tallies_agree(examples, ranked, actions, cuts, edges, bands)
  proof shifts_agree(examples, ranked, step, can_cut, actions, cuts, edges, cut_shifts)
  proof total_fits(bands, edges)
  Fit {
    table: Table.of(actions.map(action => action.name), cuts) else never,
    cost: bands.sum(band => band.cost),
    bands,
    shifts: cut_shifts,
  }
}

// Returns a line for each action and then the total, with no newline after the last. Cuts are
// written to `places` decimal places, which may be from 0 to 15. A cut is never rounded, so if one
// needs more places than that, they all get as many. There's no sheet if a name has a line break.
pub fn Fit.sheet(self, places: Int = 2) -> Text fails SheetProblem {
  claim succeeds == (0 <= places <= 15 and every name in @table.actions { is_one_line(name) })
  claim (fails :places_out_of_range) == not (0 <= places <= 15)
  claim if fails :line_break_in_name(at) {
    @table.actions.find_where(name => not is_one_line(name)) == at
  }

  // The desk sees one line for each action, in order, and one for the total, whatever the names
  // are.
  claim if succeeds {
    spec seen = result.bytes.parts('\n')
    seen.size == @table.actions.size + 1 and every line in seen { is_one_line(line) }
  }

  claim if succeeds {
    spec seen = result.bytes.parts('\n')
    every at, name in @table.actions { seen[at].starts_with("{name}: ") }
  }

  // Each line shows its band's size and cost, or that it's empty. The total shows their sums.
  claim if succeeds {
    spec seen = result.bytes.parts('\n')
    every at, band in @bands {
      if band.size == 0 {
        seen[at] == "{band.action}: unused"
      } else {
        seen[at].ends_with(", size {i128(band.size)}, cost {band.cost}")
      }
    }
  }

  claim if succeeds {
    spec size = i128(@bands.sum(band => band.size))
    spec cost = i128(@bands.sum(band => band.cost))
    result.bytes.parts('\n')[@bands.size] == "total: size {size}, cost {cost}"
  }

  lines = lines_of(@table, @bands, @cost, places)
  proof lines_read_back(lines)
  lines.join("\n")
}

fn cuts_at(ranked: [Example], step: F64?, edges: [Int]) -> List<F64> {
  proved require is_ranked(ranked),
    edges.size >= 2,
    edges[0] == 0,
    edges[edges.size - 1] == ranked.size > 0
  proved require every at in 0..edges.size - 1 { 0 <= edges[at] <= edges[at + 1] <= ranked.size }
  proved require every edge in edges { is_edge(ranked, step, edge) }
  claim agree(ranked, result, edges) and are_in_order(result)
  claim every cut in result { is_on_step(cut, step) }
  claim every score: F64 {
    every band in 0..edges.size - 1 {
      if score.is_finite() and is_in_band(score, result, band) { edges[band] < edges[band + 1] }
    }
  }

  List.filled_by(edges.size - 2, at => cut_at(ranked, step, edges[at + 1]))
}
