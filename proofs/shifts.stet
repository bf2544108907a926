// Why a shift's figures are those of the shifted cuts. Moving an edge to the next one takes a run
// of examples from one band to another. Any bands between those two are empty, and stay so.

import ../costs { cost_between, cost_of_bands }
import ../edges { EdgeChoice, are_edges, is_split, parts_at }
import ../inputs { Action, Example, is_ranked }
import ../lookup { are_in_order }
import ../rules {
  are_neighbors, are_permitted, are_shifts, changes_band, has_example, is_missed_saving, is_shift,
  misses_no_multiple, shifted,
}
import ../search { is_unbeaten }
import ../shifts { Shift, Shifts, are_moves, can_grow, is_move }
import ../steps { is_on_step }
import ./cuts { agree, count_is_in_slice, cut_is_at_an_edge, edge_of, sizes_agree, totals_agree }

pub proof fn moves_are_shifts(
  examples: [Example],
  ranked: [Example],
  step: F64?,
  can_cut: [Bool],
  actions: [Action],
  cuts: [F64],
  edges: [Int],
  at: Int,
  reported: Shifts,
) {
  require is_permutation(ranked, examples), is_ranked(ranked), is_split(can_cut, actions, edges)
  require agree(ranked, cuts, edges), are_in_order(cuts), 0 <= at < cuts.size
  require are_edges(ranked, step, can_cut), every cut in cuts { is_on_step(cut, step) }
  require are_moves(ranked, step, can_cut, actions, edges, at, reported)
  require is_unbeaten(ranked, can_cut, actions, edges)
  claim are_shifts(examples, actions, step, cuts, at, reported)
  claim not is_missed_saving(reported.down) and not is_missed_saving(reported.up)

  edge = edges[at + 1]
  if reported.down is some(down) {
    run_cannot_be_parted(
      examples,
      ranked,
      step,
      can_cut,
      down.to,
      cuts[at],
      edge - down.moved,
      edge,
    )
    move_is_shift(
      examples,
      ranked,
      step,
      can_cut,
      actions,
      cuts,
      edges,
      at,
      edge - down.moved,
      down,
    )
  }

  if reported.up is some(up) {
    run_cannot_be_parted(examples, ranked, step, can_cut, cuts[at], up.to, edge, edge + up.moved)
    move_is_shift(examples, ranked, step, can_cut, actions, cuts, edges, at, edge + up.moved, up)
  }
}

proof fn run_cannot_be_parted(
  examples: [Example],
  ranked: [Example],
  step: F64?,
  can_cut: [Bool],
  low: F64,
  high: F64,
  start: Int,
  end: Int,
) {
  require is_permutation(ranked, examples), is_ranked(ranked), 0 <= start < end <= ranked.size
  require parts_at(ranked, low, start), parts_at(ranked, high, end)
  require are_edges(ranked, step, can_cut), every at in start + 1..end { not can_cut[at] }
  claim are_neighbors(examples, step, low, high)

  prove has_example(ranked, low, high)
  prove every cut: F64 {
    if misses_no_multiple(examples, step)
        and is_on_step(cut, step)
        and has_example(examples, low, cut) {
      not has_example(examples, cut, high)
    }
  } by {
    cut_is_at_an_edge(examples, ranked, step, cut, edge_of(ranked, cut))
  }
}

// The ranked examples from start to end go from one band to another.
spec data Transfer { start: Int, end: Int, loser: Int, gainer: Int }

// How one band's edges change in a transfer.
spec fn band_follows(transfer: Transfer, before: [Int], after: [Int], band: Int) -> Bool {
  require 0 <= band < before.size - 1, after.size == before.size

  (was, now) = ((before[band], before[band + 1]), (after[band], after[band + 1]))
  if band == transfer.gainer { return grows(transfer, was, now) }
  if band == transfer.loser { return grows(transfer, now, was) }
  now == was or (was.0 == was.1 and now.0 == now.1)
}

// The large range is the small one, with the transferred examples added at either end.
spec fn grows(transfer: Transfer, small: (Int, Int), large: (Int, Int)) -> Bool {
  small.0 <= small.1
    and ((small.0 == transfer.end and large == (transfer.start, small.1))
      or (small.1 == transfer.start and large == (small.0, transfer.end)))
}

spec fn edges_follow(transfer: Transfer, before: [Int], after: [Int]) -> Bool {
  after.size == before.size
    and transfer.start < transfer.end
    and 0 <= transfer.loser < before.size - 1
    and 0 <= transfer.gainer < before.size - 1
    and transfer.loser != transfer.gainer
    and every band in 0..before.size - 1 { band_follows(transfer, before, after, band) }
}

spec fn shifted_edges(edges: [Int], at: Int, to: Int) -> [Int] {
  claim result.size == edges.size
  claim every other in 0..edges.size {
    result[other]
      == if other < at {
        min(edges[other], to)
      } else if other > at {
        max(edges[other], to)
      } else {
        to
      }
  }

  range_list(0, edges.size).map(other => {
    if other < at { min(edges[other], to) } else if other > at { max(edges[other], to) } else { to }
  })
}

proof fn move_is_shift(
  examples: [Example],
  ranked: [Example],
  step: F64?,
  can_cut: [Bool],
  actions: [Action],
  cuts: [F64],
  edges: [Int],
  at: Int,
  new_edge: Int,
  shift: Shift,
) {
  require is_permutation(ranked, examples), is_ranked(ranked), is_split(can_cut, actions, edges)
  require agree(ranked, cuts, edges), are_in_order(cuts), 0 <= at < cuts.size
  require every cut in cuts { is_on_step(cut, step) }
  require is_move(ranked, step, can_cut, actions, edges, at, new_edge, shift)
  require is_unbeaten(ranked, can_cut, actions, edges)
  claim is_shift(examples, actions, step, cuts, at, shift)
  claim not is_missed_saving(shift)

  new_cuts = shifted(cuts, at, shift.to)
  new_edges = shifted_edges(edges, at + 1, new_edge)
  shifted_cuts_agree(ranked, cuts, edges, at, shift.to, new_edge)
  totals_agree(examples, ranked, actions, cuts, edges)

  // The shifted cuts cost what their edges do too, so the two totals can be compared band by band.
  totals_agree(examples, ranked, actions, new_cuts, new_edges)

  (start, end) = (min(edges[at + 1], new_edge), max(edges[at + 1], new_edge))
  gainer = if new_edge < edges[at + 1] { at + 1 } else { at }
  prove every loser in 0..actions.size {
    if edges[loser] <= start < edges[loser + 1] {
      examples.count(example => changes_band(example.score, cuts, new_cuts)) == end - start
        and cost_of_bands(ranked, actions, new_edges, actions.size)
            - cost_of_bands(ranked, actions, edges, actions.size)
          == cost_between(ranked, actions[gainer], start, end)
            - cost_between(ranked, actions[loser], start, end)
        and are_permitted(examples, actions, step, new_cuts)
          == (can_grow(actions, edges, loser, start - end)
            and can_grow(actions, edges, gainer, end - start))
    }
  } by {
    transfer = Transfer { start, end, loser, gainer }

    // No edge falls among the moved examples, so they all come from the one band.
    prove end <= edges[loser + 1]
    shift_is_transfer(edges, at, new_edge, transfer)
    transfer_moves(examples, ranked, cuts, edges, new_cuts, new_edges, transfer)
    transfer_costs(ranked, actions, edges, new_edges, transfer, actions.size)
    transfer_is_permitted(
      examples, ranked, step, can_cut, actions, edges, new_cuts, new_edges, transfer,
    )
  }

  // The search has already considered any shift that's permitted.
  choice = EdgeChoice { edges: new_edges }
  prove if are_permitted(examples, actions, step, new_cuts) {
    is_split(can_cut, actions, choice.edges)
  } by {
    sizes_agree(examples, ranked, new_cuts, new_edges)
  }
}

proof fn shifted_cuts_agree(
  ranked: [Example],
  cuts: [F64],
  edges: [Int],
  at: Int,
  to: F64,
  new_edge: Int,
) {
  require is_ranked(ranked), agree(ranked, cuts, edges), are_in_order(cuts), 0 <= at < cuts.size
  require 0 <= new_edge <= ranked.size, parts_at(ranked, to, new_edge)
  claim are_in_order(shifted(cuts, at, to))
  claim agree(ranked, shifted(cuts, at, to), shifted_edges(edges, at + 1, new_edge))
}

proof fn shift_is_transfer(edges: [Int], at: Int, new_edge: Int, transfer: Transfer) {
  require every band in 0..edges.size - 1 { edges[band] <= edges[band + 1] }
  require 0 <= at < edges.size - 2, 0 <= transfer.loser < edges.size - 1
  require transfer.start == min(edges[at + 1], new_edge),
    transfer.end == max(edges[at + 1], new_edge)
  require transfer.gainer == if new_edge < edges[at + 1] { at + 1 } else { at }
  require edges[transfer.loser] <= transfer.start < transfer.end <= edges[transfer.loser + 1]
  claim edges_follow(transfer, edges, shifted_edges(edges, at + 1, new_edge))

  prove every j in 0..edges.size {
    every i in 0..j { edges[i] <= edges[j] }
  }
}

proof fn transfer_moves(
  examples: [Example],
  ranked: [Example],
  cuts: [F64],
  edges: [Int],
  new_cuts: [F64],
  new_edges: [Int],
  transfer: Transfer,
) {
  require is_permutation(ranked, examples),
    is_ranked(ranked),
    edges_follow(transfer, edges, new_edges)
  require agree(ranked, cuts, edges), agree(ranked, new_cuts, new_edges)
  claim examples.count(example => changes_band(example.score, cuts, new_cuts))
    == transfer.end - transfer.start

  prove band_follows(transfer, edges, new_edges, transfer.gainer)

  count_is_in_slice(
    ranked,
    transfer.start,
    transfer.end,
    example => changes_band(example.score, cuts, new_cuts),
    _ => true,
  )
}

proof fn transfer_costs(
  ranked: [Example],
  actions: [Action],
  edges: [Int],
  new_edges: [Int],
  transfer: Transfer,
  bands: Int,
) {
  require edges.size == actions.size + 1,
    edges_follow(transfer, edges, new_edges),
    0 <= bands <= actions.size

  spec gained = cost_between(ranked, actions[transfer.gainer], transfer.start, transfer.end)
  spec lost = cost_between(ranked, actions[transfer.loser], transfer.start, transfer.end)
  claim cost_of_bands(ranked, actions, new_edges, bands)
      - cost_of_bands(ranked, actions, edges, bands)
    == (if transfer.gainer < bands { gained } else { 0 })
      - (if transfer.loser < bands { lost } else { 0 })

  if bands > 0 {
    transfer_costs(ranked, actions, edges, new_edges, transfer, bands - 1)
  }
}

proof fn transfer_is_permitted(
  examples: [Example],
  ranked: [Example],
  step: F64?,
  can_cut: [Bool],
  actions: [Action],
  edges: [Int],
  new_cuts: [F64],
  new_edges: [Int],
  transfer: Transfer,
) {
  require is_permutation(ranked, examples), is_ranked(ranked), is_split(can_cut, actions, edges)
  require edges_follow(transfer, edges, new_edges),
    agree(ranked, new_cuts, new_edges),
    are_in_order(new_cuts)
  require every cut in new_cuts { is_on_step(cut, step) }

  spec moved = transfer.end - transfer.start
  claim are_permitted(examples, actions, step, new_cuts)
    == (can_grow(actions, edges, transfer.loser, -moved)
      and can_grow(actions, edges, transfer.gainer, moved))

  sizes_agree(examples, ranked, new_cuts, new_edges)
}
