// Why the sizes that a band can have from its starts are just those that some whole choice of edges
// gives it.

part of nearest

// A band can run from this start to this end, if its own limits are ignored.
spec fn is_band(can_cut: [Bool], starts: Reach, lowest_end: Int, start: Int, end: Int) -> Bool {
  0 <= start <= end < can_cut.size
    and is_in(can_cut, starts, start)
    and lowest_end <= end
    and can_cut[end]
}

spec fn has_size(can_cut: [Bool], starts: Reach, lowest_end: Int, size: Int) -> Bool {
  any start in 0..can_cut.size {
    any end in 0..can_cut.size {
      is_band(can_cut, starts, lowest_end, start, end) and end - start == size
    }
  }
}

// These are the edges of the first few bands, which are within their limits.
spec fn is_path(can_cut: [Bool], actions: [Action], edges: [Int], bands: Int, end: Int) -> Bool {
  0 <= bands <= actions.size
    and edges.size == bands + 1
    and edges[0] == 0
    and edges[bands] == end
    and (every edge in edges { 0 <= edge < can_cut.size and can_cut[edge] })
    and every band in 0..bands { is_within(actions[band], edges[band + 1] - edges[band]) }
}

spec fn has_path(can_cut: [Bool], actions: [Action], bands: Int, end: Int) -> Bool {
  any path: EdgeChoice { is_path(can_cut, actions, path.edges, bands, end) }
}

proof fn reached_has_path(
  can_cut: [Bool],
  actions: [Action],
  reaches: [Reach],
  band: Int,
  end: Int,
) {
  require are_reaches(can_cut, actions, reaches), 0 <= band < reaches.size
  require 0 <= end < can_cut.size, is_in(can_cut, reaches[band], end)
  decreases band
  claim has_path(can_cut, actions, band, end)

  if band == 0 {
    empty = EdgeChoice { edges: [0] }
    prove is_path(can_cut, actions, empty.edges, band, end)
  } else {
    prove can_end(can_cut, reaches[band - 1], actions[band - 1], end)
    prove every start in 0..can_cut.size {
      if is_in(can_cut, reaches[band - 1], start) and is_within(actions[band - 1], end - start) {
        has_path(can_cut, actions, band, end)
      }
    } by {
      reached_has_path(can_cut, actions, reaches, band - 1, start)
      path_grows(can_cut, actions, band - 1, start, end)
    }
  }
}

proof fn path_grows(can_cut: [Bool], actions: [Action], band: Int, start: Int, end: Int) {
  require 0 <= band < actions.size, has_path(can_cut, actions, band, start)
  require 0 <= end < can_cut.size, can_cut[end], is_within(actions[band], end - start)
  claim has_path(can_cut, actions, band + 1, end)

  prove every path: EdgeChoice {
    if is_path(can_cut, actions, path.edges, band, start) {
      has_path(can_cut, actions, band + 1, end)
    }
  } by {
    longer = EdgeChoice { edges: path.edges + [end] }
    prove is_path(can_cut, actions, longer.edges, band + 1, end)
  }
}

// The band after this one takes all that's left, and any others are empty.
proof fn path_is_completed(can_cut: [Bool], actions: [Action], band: Int, start: Int, end: Int) {
  require has_ends(can_cut), 0 <= band < actions.size, has_path(can_cut, actions, band, start)
  require 0 <= start <= end < can_cut.size, can_cut[end]
  require if band == actions.size - 1 { end == can_cut.size - 1 }
  claim edges_give_size(can_cut, actions, band, end - start)

  prove every path: EdgeChoice {
    if is_path(can_cut, actions, path.edges, band, start) {
      edges_give_size(can_cut, actions, band, end - start)
    }
  } by {
    rest = range_list(band + 1, actions.size).map(_ => can_cut.size - 1)
    whole = EdgeChoice { edges: path.edges + [end] + rest }
    prove meets_limits(can_cut, actions, whole.edges, band)
    prove whole.edges[band] == start and whole.edges[band + 1] == end
  }
}

proof fn sizes_are_complete(
  can_cut: [Bool],
  actions: [Action],
  reaches: [Reach],
  band: Int,
  lowest_end: Int,
  size: Int,
) {
  require has_ends(can_cut), are_reaches(can_cut, actions, reaches)
  require 0 <= band < actions.size, band < reaches.size
  require lowest_end == if band == actions.size - 1 { can_cut.size - 1 } else { 0 }
  claim edges_give_size(can_cut, actions, band, size)
    == has_size(can_cut, reaches[band], lowest_end, size)

  prove every choice: EdgeChoice {
    if meets_limits(can_cut, actions, choice.edges, band) {
      is_band(can_cut, reaches[band], lowest_end, choice.edges[band], choice.edges[band + 1])
    }
  } by {
    edge_is_reached(can_cut, actions, reaches, choice.edges, band, band)
  }

  prove every start in 0..can_cut.size {
    every end in 0..can_cut.size {
      if is_band(can_cut, reaches[band], lowest_end, start, end) {
        edges_give_size(can_cut, actions, band, end - start)
      }
    }
  } by {
    reached_has_path(can_cut, actions, reaches, band, start)
    path_is_completed(can_cut, actions, band, start, end)
  }
}
