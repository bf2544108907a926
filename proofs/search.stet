// Why the edges that are traced back meet the limits, and cost what the last stage says.

part of search

// What the earlier bands cost up to a start, plus what the action costs from there to an end.
spec fn cost_through(
  ranked: [Example],
  action: Action,
  earlier: [i128],
  start: Int,
  end: Int,
) -> Int {
  require 0 <= start < earlier.size

  earlier[start] + cost_before(ranked, action, end) - cost_before(ranked, action, start)
}

// Each end that the band can reach has a start that makes a permitted band.
spec fn are_starts(can_cut: [Bool], starts: Reach, action: Action, best_starts: [Int]) -> Bool {
  best_starts.size == can_cut.size and every end, start in best_starts {
    if can_end(can_cut, starts, action, end) { is_start(can_cut, starts, action, end, start) }
  }
}

// The cost of the bands that are found by following the starts back from an end.
spec fn traced_cost(ranked: [Example], actions: [Action], trail: [List<Int>], end: Int) -> Int {
  action = actions.get(trail.size) else return 0
  latest = trail.last() else return cost_before(ranked, action, end)
  start = latest.get(end) else return 0
  traced_cost(ranked, actions, trail[..trail.size - 1], start)
    + cost_before(ranked, action, end)
    - cost_before(ranked, action, start)
}

spec fn is_trace(trail: [List<Int>], edges: [Int]) -> Bool {
  edges.size == trail.size + 2
    and edges[0] == 0
    and every at in 0..trail.size { trail[at].get(edges[at + 2]) == edges[at + 1] }
}

proof fn trace_has_its_cost(
  ranked: [Example],
  actions: [Action],
  trail: [List<Int>],
  edges: [Int],
  count: Int,
) {
  require is_trace(trail, edges), actions.size == trail.size + 1, 0 <= count <= trail.size
  claim cost_of_bands(ranked, actions, edges, count + 1)
    == traced_cost(ranked, actions, trail[..count], edges[count + 1])

  if count > 0 { trace_has_its_cost(ranked, actions, trail, edges, count - 1) }
}

proof fn trace_is_split(
  can_cut: [Bool],
  actions: [Action],
  reaches: [Reach],
  trail: [List<Int>],
  edges: [Int],
) {
  require is_whole_trace(can_cut, actions, reaches, trail, edges)
  claim is_split(can_cut, actions, edges)

  prove every band in 0..actions.size {
    is_start(can_cut, reaches[band], actions[band], edges[band + 1], edges[band])
  }
}

// The edges follow every band's starts back from the last position, which can be reached.
spec fn is_whole_trace(
  can_cut: [Bool],
  actions: [Action],
  reaches: [Reach],
  trail: [List<Int>],
  edges: [Int],
) -> Bool {
  is_trace(trail, edges)
    and actions.size == trail.size + 1
    and reaches.size == edges.size
    and are_reaches(can_cut, actions, reaches)
    and edges[actions.size] == can_cut.size - 1
    and is_in(can_cut, reaches[actions.size], can_cut.size - 1)
    and every at in 0..trail.size {
      are_starts(can_cut, reaches[at + 1], actions[at + 1], trail[at])
    }
}

// Each position up to the last has a start, which is such a position too.
spec fn are_positions(best_starts: [Int], last: Int) -> Bool {
  best_starts.size == last + 1 and every start in best_starts { 0 <= start <= last }
}

// Item n could be the cost of n examples.
spec fn are_bounded(costs: [i128]) -> Bool {
  every count, cost in costs { is_bounded(cost, count) }
}

proof fn cost_is_bounded(ranked: [Example], action: Action, start: Int, end: Int) {
  require 0 <= start <= end <= ranked.size
  claim is_bounded(
    cost_before(ranked, action, end) - cost_before(ranked, action, start),
    end - start,
  )
}
