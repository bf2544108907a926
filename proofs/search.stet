// Why the edges that are traced back meet the limits, and cost what the last stage says.

part of search

// What the earlier bands cost up to a start, plus what the action costs from there to an end.
spec fn cost_through(
  ranked: [Example],
  action: Action,
  earlier: [i128],
  start: Int,
  end: Int,
) -> Int {
  require 0 <= start < earlier.size

  earlier[start] + cost_before(ranked, action, end) - cost_before(ranked, action, start)
}

// The cost of the bands that are found by following the starts back from an end.
spec fn traced_cost(ranked: [Example], actions: [Action], starts: [List<Int>], end: Int) -> Int {
  action = actions.get(starts.size) else return 0
  latest = starts.last() else return cost_before(ranked, action, end)
  start = latest.get(end) else return 0
  traced_cost(ranked, actions, starts[..starts.size - 1], start)
    + cost_before(ranked, action, end)
    - cost_before(ranked, action, start)
}

spec fn is_trace(starts: [List<Int>], edges: [Int]) -> Bool {
  edges.size == starts.size + 2
    and edges[0] == 0
    and every at in 0..starts.size { starts[at].get(edges[at + 2]) == edges[at + 1] }
}

proof fn trace_has_its_cost(
  ranked: [Example],
  actions: [Action],
  starts: [List<Int>],
  edges: [Int],
  count: Int,
) {
  require is_trace(starts, edges), actions.size == starts.size + 1, 0 <= count <= starts.size
  claim cost_of_bands(ranked, actions, edges, count + 1)
    == traced_cost(ranked, actions, starts[..count], edges[count + 1])

  if count > 0 {
    trace_has_its_cost(ranked, actions, starts, edges, count - 1)
  }
}

// Each position up to the last has a start, which is such a position too.
spec fn are_positions(starts: [Int], last: Int) -> Bool {
  starts.size == last + 1 and every start in starts { 0 <= start <= last }
}

// Item n could be the cost of n examples.
spec fn are_bounded(costs: [i128]) -> Bool {
  every count, cost in costs { is_bounded(cost, count) }
}

proof fn cost_is_bounded(ranked: [Example], action: Action, start: Int, end: Int) {
  require 0 <= start <= end <= ranked.size
  claim is_bounded(
    cost_before(ranked, action, end) - cost_before(ranked, action, start),
    end - start,
  )
}
