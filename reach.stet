// Finds where each band can end within the size limits, or which action's limits can't be met.

import ./edges { EdgeChoice, has_ends, meets_limits }
import ./inputs { Action, is_within }
import ./problems { Misfit, Problem, Shortfall, is_outside_limits, is_under_minimum }

part proofs/reach

// A set of edges. It has none before `first`, then those that are marked, and then all the rest. So
// a band with no maximum needs no marks, and costs neither time nor memory here. Throughout the
// package, `starts` is the Reach where a band can start.
pub data Reach { first: Size, marks: List<Bool> = [] }

pub fn Reach.has(self, can_cut: [Bool], at: Int) -> Bool {
  claim result == is_in(can_cut, self, at)

  @first <= at < can_cut.size
    and can_cut[at]
    and (at - @first >= @marks.size or @marks[at - @first])
}

// Item n has the edges where band n can start, with every earlier band within its limits. One more
// item has those where the last band can end.
pub fn reachable_edges(can_cut: [Bool], actions: [Action]) -> List<Reach> fails Problem {
  proved require has_ends(can_cut), actions.size > 0
  claim if fails problem { runs_out(can_cut, actions, problem) }
  claim if succeeds {
    result.size == actions.size + 1
      and are_reaches(can_cut, actions, result)
      and is_in(can_cut, result[actions.size], can_cut.size - 1)
  }

  only_zero = Reach { first: 0, marks: List.filled_by(can_cut.size, at => at == 0) }
  var reaches: List<Reach> = [only_zero]
  for band, action in actions {
    invariant reaches.size == band + 1 and are_reaches(can_cut, actions, reaches)

    // The last action has to take all that's left.
    lowest_end = if band == actions.size - 1 { can_cut.size - 1 } else { 0 }
    ends = band_ends(can_cut, reaches[band], action)
    if lowest_from(can_cut, ends, lowest_end) is none {
      prove every size: Int {
        edges_give_size(can_cut, actions, band, size)
          == has_size(can_cut, reaches[band], lowest_end, size)
      } by {
        sizes_are_complete(can_cut, actions, reaches, band, lowest_end, size)
      }

      fail refusal(can_cut, reaches[band], lowest_end, actions, band)
    }

    reaches.push(ends)
  }

  reaches
}

fn lowest_from(can_cut: [Bool], reach: Reach, from: Int) -> Int? {
  claim if result is some(found) { from <= found and is_in(can_cut, reach, found) }
  claim every at in from..(result else can_cut.size) { not is_in(can_cut, reach, at) }

  for at in max(from, reach.first)..can_cut.size {
    if reach.has(can_cut, at) { return at }
  }

  none
}

// Of the starts that leave a band its minimum, the latest is the likeliest to meet its maximum.
fn band_ends(can_cut: [Bool], starts: Reach, action: Action) -> Reach {
  proved require any at in 0..can_cut.size { is_in(can_cut, starts, at) }
  claim are_ends(can_cut, starts, action, result)

  var latest = lowest_from(can_cut, starts, 0) else never
  first = min(latest + action.min_size, can_cut.size)
  var marks = List<Bool>()
  for end in first..can_cut.size {
    invariant marks.size == end - first and is_in(can_cut, starts, latest)
    invariant if end < can_cut.size { latest <= end - action.min_size }
    invariant every later in latest + 1..end - action.min_size { not is_in(can_cut, starts, later) }
    invariant every done in first..end {
      (can_cut[done] and marks[done - first]) == can_end(can_cut, starts, action, done)
    }

    if starts.has(can_cut, end - action.min_size) { latest = end - action.min_size }
    if action.has_room_for(can_cut.size - 1 - latest) { break }
    marks.push(action.has_room_for(end - latest))
  }

  Reach { first, marks }
}

fn refusal(
  can_cut: [Bool],
  starts: Reach,
  lowest_end: Int,
  actions: [Action],
  position: Int,
) -> Problem {
  proved require has_ends(can_cut), 0 <= lowest_end < can_cut.size, 0 <= position < actions.size
  proved require any at in 0..can_cut.size {
    is_band(can_cut, starts, lowest_end, at, can_cut.size - 1)
  }

  proved require every end in lowest_end..can_cut.size {
    not can_end(can_cut, starts, actions[position], end)
  }

  proved require every size: Int {
    edges_give_size(can_cut, actions, position, size) == has_size(can_cut, starts, lowest_end, size)
  }

  claim runs_out(can_cut, actions, result)

  action = actions[position]
  min_size = action.min_size
  below = largest_below(can_cut, starts, lowest_end, min_size)
  above = smallest_from(can_cut, starts, lowest_end, min_size) else {
    available = below else never
    return :band_too_small(Shortfall { position, action: action.name, min_size, available })
  }

  // That size meets the minimum, so only a maximum can have ruled it out.
  max_size = action.max_size else never
  :no_size_fits(Misfit { position, action: action.name, min_size, max_size, below, above })
}

// The largest size under the limit that a band can have.
fn largest_below(can_cut: [Bool], starts: Reach, lowest_end: Int, limit: Size) -> Int? {
  claim if result is some(size) { size < limit and has_size(can_cut, starts, lowest_end, size) }
  claim every size in 0..limit {
    if has_size(can_cut, starts, lowest_end, size) { result is some(found) and size <= found }
  }

  var largest: Int? = none, start: Int = starts.first
  for end in max(lowest_end, starts.first)..can_cut.size {
    invariant every passed in 0..start {
      if is_in(can_cut, starts, passed) { end - passed >= limit }
    }

    invariant every done in 0..end {
      every from in 0..done + 1 {
        if is_band(can_cut, starts, lowest_end, from, done) and done - from < limit {
          largest is some(size) and done - from <= size
        }
      }
    }

    while start <= end and (end - start >= limit or not starts.has(can_cut, start)) { start += 1 }
    if start <= end and can_cut[end] { largest = max(end - start, largest else 0) }
  }

  largest
}

// The smallest size that a band can have without being under the limit.
fn smallest_from(can_cut: [Bool], starts: Reach, lowest_end: Int, limit: Size) -> Int? {
  proved require has_ends(can_cut), 0 <= lowest_end < can_cut.size
  claim if result is some(size) {
    size >= limit and has_size(can_cut, starts, lowest_end, size)
  }

  claim every size in limit..can_cut.size {
    if has_size(can_cut, starts, lowest_end, size) { result is some(found) and found <= size }
  }

  var smallest: Int? = none, end = lowest_end
  for start in starts.first..can_cut.size - limit {
    invariant lowest_end <= end < can_cut.size
    invariant every passed in lowest_end..end {
      if can_cut[passed] { passed - start < limit }
    }

    invariant every done in 0..start {
      every to in done + limit..can_cut.size {
        if is_band(can_cut, starts, lowest_end, done, to) {
          smallest is some(size) and size <= to - done
        }
      }
    }

    while end - start < limit or not can_cut[end] {
      decreases can_cut.size - end

      end += 1
    }

    if starts.has(can_cut, start) { smallest = min(end - start, smallest else can_cut.size) }
  }

  smallest
}

pub spec fn is_in(can_cut: [Bool], reach: Reach, at: Int) -> Bool {
  reach.first <= at < can_cut.size and can_cut[at] and (reach.marks.get(at - reach.first) else true)
}

pub spec fn can_end(can_cut: [Bool], starts: Reach, action: Action, end: Int) -> Bool {
  0 <= end < can_cut.size and can_cut[end] and any start in 0..can_cut.size {
    is_in(can_cut, starts, start) and is_within(action, end - start)
  }
}

pub spec fn are_ends(can_cut: [Bool], starts: Reach, action: Action, ends: Reach) -> Bool {
  every end in 0..can_cut.size {
    is_in(can_cut, ends, end) == can_end(can_cut, starts, action, end)
  }
}

// The first band starts at 0, and each of the others wherever the one before it can end.
pub spec fn are_reaches(can_cut: [Bool], actions: [Action], reaches: [Reach]) -> Bool {
  1 <= reaches.size <= actions.size + 1
    and (every at in 0..can_cut.size { is_in(can_cut, reaches[0], at) == (at == 0) })
    and every band in 0..reaches.size - 1 {
      are_ends(can_cut, reaches[band], actions[band], reaches[band + 1])
    }
}

// The problem gives an action's limits, and the nearest sizes outside them that its band can have.
pub spec fn runs_out(can_cut: [Bool], actions: [Action], problem: Problem) -> Bool {
  match problem {
    :band_too_small(shortfall) => is_under_minimum(actions, shortfall)
      and are_nearest_by_edges(can_cut, actions, shortfall.position, shortfall.available, none)
    :no_size_fits(misfit) => is_outside_limits(actions, misfit)
      and are_nearest_by_edges(can_cut, actions, misfit.position, misfit.below, misfit.above)
    else => false
  }
}

pub spec fn are_nearest_by_edges(
  can_cut: [Bool],
  actions: [Action],
  band: Int,
  below: Int?,
  above: Int?,
) -> Bool {
  (if below is some(size) { edges_give_size(can_cut, actions, band, size) })
    and (if above is some(size) { edges_give_size(can_cut, actions, band, size) })
    and every size in 0..can_cut.size {
      if edges_give_size(can_cut, actions, band, size) {
        (below is some(low) and size <= low) or (above is some(high) and high <= size)
      }
    }
}

// Some edges give a band this size, while the bands before it are within their limits.
pub spec fn edges_give_size(can_cut: [Bool], actions: [Action], band: Int, size: Int) -> Bool {
  0 <= band < actions.size and any choice: EdgeChoice {
    meets_limits(can_cut, actions, choice.edges, band)
      and choice.edges[band + 1] - choice.edges[band] == size
  }
}
