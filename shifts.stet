// Works out what it would cost to move a cut.

import ./edges { cut_at, edge_at_or_above, edge_at_or_below }
import ./inputs { Action, Example }

// The smallest move in each direction that changes an example's action. It's none if there are no
// examples on that side of the cut.
pub data Shifts { down: Shift?, up: Shift? }

// A move of one cut past the nearest score. Any cut that's in its way goes along with it.
pub data Shift {
  to: F64,             // The cut's new value.
  moved: Int,          // How many examples get another action.
  extra_cost: i128,    // This is only negative if the move isn't permitted.
  is_permitted: Bool,  // Whether every band still has its minimum size.
}

// Cut n lies between bands n and n + 1.
pub fn shifts_of(ranked: [Example], actions: [Action], edges: [Int], cut: Int) -> Shifts {
  edge = edges[cut + 1]
  var shifts = Shifts { down: none, up: none }
  if edge > 0 {
    shifts.down = shift(ranked, actions, edges, cut, edge_at_or_below(ranked, edge - 1))
  }

  if edge < ranked.size {
    shifts.up = shift(ranked, actions, edges, cut, edge_at_or_above(ranked, edge + 1))
  }

  shifts
}

fn shift(ranked: [Example], actions: [Action], edges: [Int], cut: Int, new_edge: Int) -> Shift {
  edge = edges[cut + 1]
  first_moved = min(edge, new_edge)
  moved = ranked[first_moved..max(edge, new_edge)]

  // The band beside the cut may be empty, so the examples can come from one that's further off.
  loser = edges.partition_point(start => start <= first_moved) - 1
  gainer = if new_edge < edge { cut + 1 } else { cut }

  Shift {
    to: cut_at(ranked, new_edge),
    moved: moved.size,
    extra_cost: actions[gainer].cost_on(moved) - actions[loser].cost_on(moved),
    is_permitted: edges[loser + 1] - edges[loser] - moved.size >= actions[loser].min_size,
  }
}
