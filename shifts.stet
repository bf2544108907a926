// Works out what it would cost to move a cut.

import ./costs { cost_between, cost_on, has_costs }
import ./edges { are_edges, cut_at, edge_at_or_above, edge_at_or_below, is_split, parts_at }
import ./inputs { Action, Example, is_ranked, is_within }
import ./steps { is_on_step }

// The smallest move in each direction that changes an example's action. It's none if there are no
// examples on that side of the cut.
pub data Shifts { down: Shift?, up: Shift? }

// A move of one cut to the next gap that can hold one. Any cut that's in its way goes along too.
pub data Shift {
  to: F64,             // The cut's new value.
  moved: Int,          // How many examples get another action.
  extra_cost: i128,    // This is only negative if the move isn't permitted.
  is_permitted: Bool,  // Whether every band is still within its size limits.
}

// Cut n lies between bands n and n + 1.
pub fn shifts_of(
  ranked: [Example],
  step: F64?,
  can_cut: [Bool],
  actions: [Action],
  edges: [Int],
  cut: Int,
) -> Shifts {
  proved require is_ranked(ranked),
    are_edges(ranked, step, can_cut),
    is_split(can_cut, actions, edges),
    0 <= cut < actions.size - 1
  proved require every action in actions { has_costs(action, ranked) }
  claim are_moves(ranked, step, can_cut, actions, edges, cut, result)

  edge = edges[cut + 1]
  var shifts = Shifts { down: none, up: none }
  if edge > 0 {
    shifts.down =
      shift(ranked, step, can_cut, actions, edges, cut, edge_at_or_below(can_cut, edge - 1))
  }

  if edge < ranked.size {
    shifts.up =
      shift(ranked, step, can_cut, actions, edges, cut, edge_at_or_above(can_cut, edge + 1))
  }

  shifts
}

fn shift(
  ranked: [Example],
  step: F64?,
  can_cut: [Bool],
  actions: [Action],
  edges: [Int],
  cut: Int,
  new_edge: Int,
) -> Shift {
  proved require is_ranked(ranked),
    are_edges(ranked, step, can_cut),
    is_split(can_cut, actions, edges),
    0 <= cut < actions.size - 1
  proved require is_next_edge(can_cut, edges[cut + 1], new_edge)
  proved require every action in actions { has_costs(action, ranked) }
  claim is_move(ranked, step, can_cut, actions, edges, cut, new_edge, result)

  edge = edges[cut + 1]
  first_moved = min(edge, new_edge)
  moved = ranked[first_moved..max(edge, new_edge)]

  // The band beside the cut may be empty, so the examples can come from one that's further off.
  loser = edges.partition_point(start => start <= first_moved) - 1
  gainer = if new_edge < edge { cut + 1 } else { cut }

  Shift {
    to: cut_at(ranked, step, new_edge),
    moved: moved.size,
    extra_cost: cost_on(actions[gainer], moved) - cost_on(actions[loser], moved),
    is_permitted: edges[loser + 1] - edges[loser] - moved.size >= actions[loser].min_size
      and actions[gainer].has_room_for(edges[gainer + 1] - edges[gainer] + moved.size),
  }
}

// The cut's edge moves to the next one on each side that has any examples.
pub spec fn are_moves(
  ranked: [Example],
  step: F64?,
  can_cut: [Bool],
  actions: [Action],
  edges: [Int],
  cut: Int,
  shifts: Shifts,
) -> Bool {
  require edges.size == actions.size + 1, 0 <= cut < actions.size - 1

  edge = edges[cut + 1]
  is_down_right = if shifts.down is some(down) {
    is_move(ranked, step, can_cut, actions, edges, cut, edge - down.moved, down)
  } else {
    edge == 0
  }

  is_up_right = if shifts.up is some(up) {
    is_move(ranked, step, can_cut, actions, edges, cut, edge + up.moved, up)
  } else {
    edge == ranked.size
  }

  is_down_right and is_up_right
}

// The examples between the cut's edge and the new one leave the band that they were in.
pub spec fn is_move(
  ranked: [Example],
  step: F64?,
  can_cut: [Bool],
  actions: [Action],
  edges: [Int],
  cut: Int,
  new_edge: Int,
  reported: Shift,
) -> Bool {
  require edges.size == actions.size + 1, 0 <= cut < actions.size - 1

  edge = edges[cut + 1]
  (start, end) = (min(edge, new_edge), max(edge, new_edge))
  gainer = if new_edge < edge { cut + 1 } else { cut }
  is_next_edge(can_cut, edge, new_edge)
    and parts_at(ranked, reported.to, new_edge)
    and is_on_step(reported.to, step)
    and reported.moved == end - start
    and any loser in 0..actions.size {
      edges[loser] <= start < edges[loser + 1]
        and reported.extra_cost
          == cost_between(ranked, actions[gainer], start, end)
            - cost_between(ranked, actions[loser], start, end)
        and reported.is_permitted
          == (can_grow(actions, edges, loser, -reported.moved)
            and can_grow(actions, edges, gainer, reported.moved))
    }
}

// The band would be within its limits with this many more examples, or fewer if it's negative.
pub spec fn can_grow(actions: [Action], edges: [Int], band: Int, count: Int) -> Bool {
  require edges.size == actions.size + 1, 0 <= band < actions.size

  is_within(actions[band], edges[band + 1] - edges[band] + count)
}

// There's no other edge between the two.
spec fn is_next_edge(can_cut: [Bool], edge: Int, next: Int) -> Bool {
  0 <= min(edge, next) < max(edge, next) < can_cut.size
    and can_cut[next]
    and every at in min(edge, next) + 1..max(edge, next) { not can_cut[at] }
}
