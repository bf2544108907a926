// Explains size limits that can't be met, by the nearest sizes that the band could have.

import ./edges { EdgeChoice, has_ends, meets_limits }
import ./inputs { Action, is_within }
import ./problems { Misfit, Problem, Shortfall, is_outside_limits, is_under_minimum }
import ./reach { Reach, are_reaches, can_end, edge_is_reached, is_dead_end, is_in, lowest_end_of }

part proofs/nearest

// Returns the problem with the band at which reachable_edges stopped short.
pub fn refusal(can_cut: [Bool], actions: [Action], reaches: [Reach]) -> Problem {
  proved require has_ends(can_cut), are_reaches(can_cut, actions, reaches)
  proved require is_dead_end(can_cut, actions, reaches)
  claim runs_out(can_cut, actions, result)

  position = reaches.size - 1
  starts = reaches[position]
  lowest_end = lowest_end_of(can_cut, actions, position)
  prove every size: Int {
    edges_give_size(can_cut, actions, position, size) == has_size(can_cut, starts, lowest_end, size)
  } by {
    sizes_are_complete(can_cut, actions, reaches, position, lowest_end, size)
  }

  action = actions[position]
  min_size = action.min_size
  below = largest_below(can_cut, starts, lowest_end, min_size)
  above = smallest_from(can_cut, starts, lowest_end, min_size) else {
    available = below else never
    return :band_too_small(Shortfall { position, action: action.name, min_size, available })
  }

  // That size meets the minimum, so only a maximum can have ruled it out.
  max_size = action.max_size else never
  :no_size_fits(Misfit { position, action: action.name, min_size, max_size, below, above })
}

// The largest size under the limit that a band can have.
fn largest_below(can_cut: [Bool], starts: Reach, lowest_end: Int, limit: Size) -> Int? {
  claim if result is some(size) { size < limit and has_size(can_cut, starts, lowest_end, size) }
  claim every size in 0..limit {
    if has_size(can_cut, starts, lowest_end, size) { result is some(found) and size <= found }
  }

  var largest: Int? = none, start: Int = starts.first
  for end in max(lowest_end, starts.first)..can_cut.size {
    invariant every passed in 0..start {
      if is_in(can_cut, starts, passed) { end - passed >= limit }
    }

    invariant every done in 0..end {
      every from in 0..done + 1 {
        if is_band(can_cut, starts, lowest_end, from, done) and done - from < limit {
          largest is some(size) and done - from <= size
        }
      }
    }

    while start <= end and (end - start >= limit or not starts.has(can_cut, start)) { start += 1 }
    if start <= end and can_cut[end] { largest = max(end - start, largest else 0) }
  }

  largest
}

// The smallest size that a band can have without being under the limit.
fn smallest_from(can_cut: [Bool], starts: Reach, lowest_end: Int, limit: Size) -> Int? {
  proved require has_ends(can_cut), 0 <= lowest_end < can_cut.size
  claim if result is some(size) {
    size >= limit and has_size(can_cut, starts, lowest_end, size)
  }

  claim every size in limit..can_cut.size {
    if has_size(can_cut, starts, lowest_end, size) { result is some(found) and found <= size }
  }

  var smallest: Int? = none, end = lowest_end
  for start in starts.first..can_cut.size - limit {
    invariant lowest_end <= end < can_cut.size
    invariant every passed in lowest_end..end {
      if can_cut[passed] { passed - start < limit }
    }

    invariant every done in 0..start {
      every to in done + limit..can_cut.size {
        if is_band(can_cut, starts, lowest_end, done, to) {
          smallest is some(size) and size <= to - done
        }
      }
    }

    while end - start < limit or not can_cut[end] {
      decreases can_cut.size - end

      end += 1
    }

    if starts.has(can_cut, start) { smallest = min(end - start, smallest else can_cut.size) }
  }

  smallest
}

// The problem gives an action's limits, and the nearest sizes outside them that its band can have.
pub spec fn runs_out(can_cut: [Bool], actions: [Action], problem: Problem) -> Bool {
  match problem {
    :band_too_small(shortfall) => is_under_minimum(actions, shortfall)
      and are_nearest_by_edges(can_cut, actions, shortfall.position, shortfall.available, none)
    :no_size_fits(misfit) => is_outside_limits(actions, misfit)
      and are_nearest_by_edges(can_cut, actions, misfit.position, misfit.below, misfit.above)
    else => false
  }
}

pub spec fn are_nearest_by_edges(
  can_cut: [Bool],
  actions: [Action],
  band: Int,
  below: Int?,
  above: Int?,
) -> Bool {
  (if below is some(size) { edges_give_size(can_cut, actions, band, size) })
    and (if above is some(size) { edges_give_size(can_cut, actions, band, size) })
    and every size in 0..can_cut.size {
      if edges_give_size(can_cut, actions, band, size) {
        (below is some(low) and size <= low) or (above is some(high) and high <= size)
      }
    }
}

// Some edges give a band this size, while the bands before it are within their limits.
pub spec fn edges_give_size(can_cut: [Bool], actions: [Action], band: Int, size: Int) -> Bool {
  0 <= band < actions.size and any choice: EdgeChoice {
    meets_limits(can_cut, actions, choice.edges, band)
      and choice.edges[band + 1] - choice.edges[band] == size
  }
}
