// Finds where each band can start and end within the size limits.

import ./edges { has_ends, meets_limits }
import ./inputs { Action, is_within }

// A set of edges. It has none before `first`, then those that are marked, and then all the rest. So
// a band with no maximum needs no marks, and costs neither time nor memory here. Throughout the
// package, `starts` is the Reach where a band can start.
pub data Reach { first: Size, marks: List<Bool> = [] }

pub fn Reach.has(self, can_cut: [Bool], at: Int) -> Bool {
  claim result == is_in(can_cut, self, at)

  @first <= at < can_cut.size
    and can_cut[at]
    and (at - @first >= @marks.size or @marks[at - @first])
}

// Item n has the edges where band n can start, with every earlier band within its limits. One more
// item has those where the last band can end. If a band's limits can't be met, the list stops
// short, at that band's item.
pub fn reachable_edges(can_cut: [Bool], actions: [Action]) -> List<Reach> {
  proved require has_ends(can_cut), actions.size > 0
  claim are_reaches(can_cut, actions, result)
  claim if result.size > actions.size {
    is_in(can_cut, result[actions.size], can_cut.size - 1)
  } else {
    is_dead_end(can_cut, actions, result)
  }

  only_zero = Reach { first: 0, marks: List.filled_by(can_cut.size, at => at == 0) }
  var reaches: List<Reach> = [only_zero]
  for band, action in actions {
    invariant reaches.size == band + 1 and are_reaches(can_cut, actions, reaches)

    ends = band_ends(can_cut, reaches[band], action)
    if lowest_from(can_cut, ends, lowest_end_of(can_cut, actions, band)) is none { return reaches }
    reaches.push(ends)
  }

  reaches
}

// The last action has to take all that's left.
pub fn lowest_end_of(can_cut: [Bool], actions: [Action], band: Int) -> Int {
  if band == actions.size - 1 { can_cut.size - 1 } else { 0 }
}

fn lowest_from(can_cut: [Bool], reach: Reach, from: Int) -> Int? {
  claim if result is some(found) { from <= found and is_in(can_cut, reach, found) }
  claim every at in from..(result else can_cut.size) { not is_in(can_cut, reach, at) }

  for at in max(from, reach.first)..can_cut.size {
    if reach.has(can_cut, at) { return at }
  }

  none
}

// Of the starts that leave a band its minimum, the latest is the likeliest to meet its maximum.
fn band_ends(can_cut: [Bool], starts: Reach, action: Action) -> Reach {
  proved require any at in 0..can_cut.size { is_in(can_cut, starts, at) }
  claim are_ends(can_cut, starts, action, result)

  var latest = lowest_from(can_cut, starts, 0) else never
  first = min(latest + action.min_size, can_cut.size)
  var marks = List<Bool>()
  for end in first..can_cut.size {
    invariant marks.size == end - first and is_in(can_cut, starts, latest)
    invariant if end < can_cut.size { latest <= end - action.min_size }
    invariant every later in latest + 1..end - action.min_size { not is_in(can_cut, starts, later) }
    invariant every done in first..end {
      (can_cut[done] and marks[done - first]) == can_end(can_cut, starts, action, done)
    }

    if starts.has(can_cut, end - action.min_size) { latest = end - action.min_size }
    if action.has_room_for(can_cut.size - 1 - latest) { break }
    marks.push(action.has_room_for(end - latest))
  }

  Reach { first, marks }
}

pub spec fn is_in(can_cut: [Bool], reach: Reach, at: Int) -> Bool {
  reach.first <= at < can_cut.size and can_cut[at] and (reach.marks.get(at - reach.first) else true)
}

pub spec fn can_end(can_cut: [Bool], starts: Reach, action: Action, end: Int) -> Bool {
  0 <= end < can_cut.size and can_cut[end] and any start in 0..can_cut.size {
    is_in(can_cut, starts, start) and is_within(action, end - start)
  }
}

pub spec fn are_ends(can_cut: [Bool], starts: Reach, action: Action, ends: Reach) -> Bool {
  every end in 0..can_cut.size {
    is_in(can_cut, ends, end) == can_end(can_cut, starts, action, end)
  }
}

// The first band starts at 0, and each of the others wherever the one before it can end.
pub spec fn are_reaches(can_cut: [Bool], actions: [Action], reaches: [Reach]) -> Bool {
  1 <= reaches.size <= actions.size + 1
    and (every at in 0..can_cut.size { is_in(can_cut, reaches[0], at) == (at == 0) })
    and every band in 0..reaches.size - 1 {
      are_ends(can_cut, reaches[band], actions[band], reaches[band + 1])
    }
}

// The last item's band can start, but either it can't end, or it's the last band and would leave
// examples over.
pub spec fn is_dead_end(can_cut: [Bool], actions: [Action], reaches: [Reach]) -> Bool {
  band = reaches.size - 1
  0 <= band < actions.size
    and (any start in 0..can_cut.size { is_in(can_cut, reaches[band], start) })
    and every end in 0..can_cut.size {
      if can_end(can_cut, reaches[band], actions[band], end) {
        band == actions.size - 1 and end < can_cut.size - 1
      }
    }
}

// No edges that meet the limits are left out.
pub proof fn edge_is_reached(
  can_cut: [Bool],
  actions: [Action],
  reaches: [Reach],
  edges: [Int],
  count: Int,
  band: Int,
) {
  require are_reaches(can_cut, actions, reaches), meets_limits(can_cut, actions, edges, count)
  require 0 <= band <= count, band < reaches.size
  claim is_in(can_cut, reaches[band], edges[band])

  if band > 0 {
    edge_is_reached(can_cut, actions, reaches, edges, count, band - 1)
  }
}
