// Finds a band's cheapest start for every end, in one pass however wide its size limits are.

import ./inputs { Action, is_within }
import ./reach { Reach }

// Item n is the start with the lowest cost among those that give a band that ends at n a permitted
// size. If several tie it's the lowest, and if there's none it's 0.
pub fn cheapest_starts(can_cut: [Bool], starts: Reach, action: Action, costs: [i128]) -> List<Int> {
  if action.max_size is none { return cheapest_so_far(can_cut, starts, action, costs) }

  var cheapest = List.filled(costs.size, 0)

  // The starts that are the cheapest now, or may be once those before them are too far behind. They
  // go from the lowest to the highest, and also from the cheapest to the dearest.
  var queue = Deque<Int>()
  for end in action.min_size..costs.size {
    if queue.first() is some(oldest) and not action.has_room_for(end - oldest) { queue.pop_front() }

    start = end - action.min_size
    if starts.has(can_cut, start) {
      while queue.last() is some(newest) and costs[start] < costs[newest] { queue.pop_back() }
      queue.push_back(start)
    }

    if queue.first() is some(best) { cheapest[end] = best }
  }

  cheapest
}

// With no maximum, no start is ever too far behind, and it's faster to do without the queue.
fn cheapest_so_far(can_cut: [Bool], starts: Reach, action: Action, costs: [i128]) -> List<Int> {
  var cheapest = List.filled(costs.size, 0), best: Int? = none
  for start in 0..costs.size - action.min_size {
    is_cheaper = if best is some(other) { costs[start] < costs[other] } else { true }
    if is_cheaper and starts.has(can_cut, start) { best = start }
    if best is some(found) { cheapest[start + action.min_size] = found }
  }

  cheapest
}
