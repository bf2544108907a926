// Finds a band's cheapest start for every end, in one pass however wide its size limits are.

import ./inputs { Action, is_within }
import ./reach { Reach, is_in }

// Item n is the start with the lowest cost among those that give a band that ends at n a permitted
// size. If several tie it's the lowest, and if there's none it's 0.
pub fn cheapest_starts(can_cut: [Bool], starts: Reach, action: Action, costs: [i128]) -> List<Int> {
  proved require costs.size == can_cut.size, is_within(action, action.min_size)
  claim result.size == costs.size
  claim every end, best in result { is_cheapest(can_cut, starts, action, costs, end, best) }

  if action.max_size is none { return cheapest_so_far(can_cut, starts, action, costs) }

  var best_starts = List.filled(costs.size, 0)

  // The starts that are the cheapest now, or may be once those before them are too far behind. They
  // go from the lowest to the highest, and also from the cheapest to the dearest.
  var queue = Deque<Int>()
  for end in action.min_size..costs.size {
    invariant every done, best in best_starts {
      if done < end { is_cheapest(can_cut, starts, action, costs, done, best) } else { best == 0 }
    }

    invariant is_rising(costs, queue.items())
    invariant every waiting in queue.items() { is_start(can_cut, starts, action, end - 1, waiting) }
    invariant every other in 0..costs.size {
      if is_start(can_cut, starts, action, end - 1, other) {
        is_covered(costs, queue.items(), other)
      }
    }

    if queue.first() is some(oldest) and not action.has_room_for(end - oldest) { queue.pop_front() }

    start = end - action.min_size
    prove every waiting in queue.items() {
      waiting < start and is_start(can_cut, starts, action, end, waiting)
    }

    if starts.has(can_cut, start) { enqueue(edit queue, costs, start) }

    prove is_cheapest(can_cut, starts, action, costs, end, queue.items().first() else 0)
    if queue.first() is some(best) { best_starts[end] = best }
  }

  best_starts
}

// A start that costs more than this later one can never be the cheapest again.
fn enqueue(edit queue: Deque<Int>, costs: [i128], start: Int) {
  proved require 0 <= start < costs.size, is_rising(costs, queue.items())
  proved require every waiting in queue.items() { waiting < start }
  spec before = (old queue).items()
  claim is_rising(costs, queue.items()) and is_covered(costs, queue.items(), start)
  claim every waiting in queue.items() { waiting == start or before.has(waiting) }
  claim every other in 0..costs.size {
    if is_covered(costs, before, other) { is_covered(costs, queue.items(), other) }
  }

  while queue.last() is some(newest) and costs[start] < costs[newest] {
    invariant queue.size <= before.size and queue.items() == before[..queue.size]

    // The new start covers whatever the dropped ones did.
    invariant every at in queue.size..before.size { costs[start] < costs[before[at]] }
    decreases queue.size

    queue.pop_back()
  }

  queue.push_back(start)
}

// With no maximum, no start is ever too far behind, and it's faster to do without the queue.
fn cheapest_so_far(can_cut: [Bool], starts: Reach, action: Action, costs: [i128]) -> List<Int> {
  proved require costs.size == can_cut.size, action.max_size is none
  claim result.size == costs.size
  claim every end, best in result { is_cheapest(can_cut, starts, action, costs, end, best) }

  var best_starts = List.filled(costs.size, 0), best: Int? = none
  for start in 0..costs.size - action.min_size {
    invariant if best is some(found) { 0 <= found < start and is_in(can_cut, starts, found) }
    invariant every other in 0..start {
      if is_in(can_cut, starts, other) { best is some(found) and costs[found] <= costs[other] }
    }

    is_cheaper = if best is some(other) { costs[start] < costs[other] } else { true }
    if is_cheaper and starts.has(can_cut, start) { best = start }
    if best is some(found) { best_starts[start + action.min_size] = found }
  }

  best_starts
}

pub spec fn is_start(can_cut: [Bool], starts: Reach, action: Action, end: Int, start: Int) -> Bool {
  is_in(can_cut, starts, start) and is_within(action, end - start)
}

// If this end has any permitted start, then `best` is one, and none costs less.
pub spec fn is_cheapest(
  can_cut: [Bool],
  starts: Reach,
  action: Action,
  costs: [i128],
  end: Int,
  best: Int,
) -> Bool {
  0 <= best <= end < costs.size and every other in 0..costs.size {
    if is_start(can_cut, starts, action, end, other) {
      is_start(can_cut, starts, action, end, best) and costs[best] <= costs[other]
    }
  }
}

spec fn is_rising(costs: [i128], queue: [Int]) -> Bool {
  (every start in queue { 0 <= start < costs.size }) and every j in 0..queue.size {
    every i in 0..j { queue[i] < queue[j] and costs[queue[i]] <= costs[queue[j]] }
  }
}

// The queue has this start, or a later one that costs no more.
spec fn is_covered(costs: [i128], queue: [Int], start: Int) -> Bool {
  any waiting in queue {
    0 <= start <= waiting < costs.size and costs[waiting] <= costs[start]
  }
}
