// Finds where each band can end within the size limits, or which action's limits can't be met.
// Throughout, can_cut[at] says whether a band may begin or end at that position.

import ./inputs { Action, Misfit, Problem, Shortfall, is_within }

// A set of edges. It has none before `first`, then those that are marked, and then all the rest. So
// a band with no maximum needs no marks, and costs neither time nor memory here.
pub data Reach { first: Size, marks: List<Bool> = [] }

pub fn Reach.has(self, can_cut: [Bool], at: Int) -> Bool {
  @first <= at < can_cut.size
    and can_cut[at]
    and (at - @first >= @marks.size or @marks[at - @first])
}

// Item n has the edges where band n can start, with every earlier band within its limits. One more
// item has those where the last band can end.
pub fn reachable_edges(can_cut: [Bool], actions: [Action]) -> List<Reach> fails Problem {
  var reaches: List<Reach> = [
    Reach { first: 0, marks: List.filled_by(can_cut.size, at => at == 0) },
  ]
  for band, action in actions {
    // The last action has to take all that's left.
    lowest_end = if band == actions.size - 1 { can_cut.size - 1 } else { 0 }
    ends = band_ends(can_cut, reaches[band], action)
    if lowest_from(can_cut, ends, lowest_end) is none {
      fail refusal(can_cut, reaches[band], lowest_end, action, band)
    }

    reaches.push(ends)
  }

  reaches
}

fn lowest_from(can_cut: [Bool], edges: Reach, from: Int) -> Int? {
  for at in max(from, edges.first)..can_cut.size {
    if edges.has(can_cut, at) { return at }
  }

  none
}

// Of the starts that leave a band its minimum, the latest is the likeliest to meet its maximum.
fn band_ends(can_cut: [Bool], starts: Reach, action: Action) -> Reach {
  var latest = lowest_from(can_cut, starts, 0) else never
  first = min(latest + action.min_size, can_cut.size)
  var marks = List<Bool>()
  for end in first..can_cut.size {
    if starts.has(can_cut, end - action.min_size) { latest = end - action.min_size }
    if action.has_room_for(can_cut.size - 1 - latest) { break }
    marks.push(action.has_room_for(end - latest))
  }

  Reach { first, marks }
}

fn refusal(
  can_cut: [Bool],
  starts: Reach,
  lowest_end: Int,
  action: Action,
  position: Int,
) -> Problem {
  min_size = action.min_size
  below = largest_below(can_cut, starts, lowest_end, min_size)
  above = smallest_from(can_cut, starts, lowest_end, min_size) else {
    available = below else never
    return :band_too_small(Shortfall { position, action: action.name, min_size, available })
  }

  // That size meets the minimum, so only a maximum can have ruled it out.
  max_size = action.max_size else never
  :no_size_fits(Misfit { position, action: action.name, min_size, max_size, below, above })
}

// The largest size under the limit that a band can have.
fn largest_below(can_cut: [Bool], starts: Reach, lowest_end: Int, limit: Size) -> Int? {
  var largest: Int? = none, start = starts.first
  for end in max(lowest_end, starts.first)..can_cut.size {
    while start <= end and (end - start >= limit or not starts.has(can_cut, start)) { start += 1 }
    if start <= end and can_cut[end] { largest = max(end - start, largest else 0) }
  }

  largest
}

// The smallest size that a band can have without being under the limit.
fn smallest_from(can_cut: [Bool], starts: Reach, lowest_end: Int, limit: Size) -> Int? {
  var smallest: Int? = none, end = lowest_end
  for start in starts.first..can_cut.size - limit {
    while end - start < limit or not can_cut[end] { end += 1 }
    if starts.has(can_cut, start) { smallest = min(end - start, smallest else can_cut.size) }
  }

  smallest
}

// A band may always begin before the first example, and end after the last.
pub spec fn has_ends(can_cut: [Bool]) -> Bool {
  can_cut.size > 0 and can_cut[0] and can_cut[can_cut.size - 1]
}

// These edges part all the examples, and the first `count` bands are within their limits.
pub spec fn meets_limits(can_cut: [Bool], actions: [Action], edges: [Int], count: Int) -> Bool {
  edges.size == actions.size + 1
    and edges[0] == 0
    and edges[actions.size] == can_cut.size - 1
    and (every edge in edges { 0 <= edge < can_cut.size and can_cut[edge] })
    and every band, action in actions {
      edges[band] <= edges[band + 1]
        and if band < count { is_within(action, edges[band + 1] - edges[band]) }
    }
}

pub spec fn is_split(can_cut: [Bool], actions: [Action], edges: [Int]) -> Bool {
  meets_limits(can_cut, actions, edges, actions.size)
}

// Any other choice of edges. Unlike a List in code, it has no limit on its size.
pub spec data Rival { edges: List<Int> }
