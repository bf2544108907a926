// Counts the examples that each action gets, and what they cost.

import ./costs { cost_on, has_costs, is_bounded, price }
import ./inputs { Action, Example }

// The examples that one action gets. Of those, outcome_counts[n] have outcome n.
pub data Band { action: Text, size: Int, outcome_counts: List<Int>, cost: i128 }

pub fn tally(members: [Example], action: Action) -> Band {
  proved require has_costs(action, members)
  claim is_tally(members, action, result) and is_bounded(result.cost, members.size)

  var outcome_counts = List.filled(action.costs.size, 0)
  for example in members { outcome_counts[example.outcome] += 1 }
  Band { action: action.name, size: members.size, outcome_counts, cost: cost_on(action, members) }
}

pub spec fn is_tally(members: [Example], action: Action, band: Band) -> Bool {
  band.action == action.name
    and band.size == members.size
    and band.cost == members.sum(example => price(action, example))
    and band.outcome_counts.size == action.costs.size
    and every outcome, count in band.outcome_counts {
      count == members.count(example => example.outcome == outcome)
    }
}

// Adding up the bands' costs can't overflow at any point along the way.
pub proof fn total_fits(bands: [Band], edges: [Int]) {
  require edges.size == bands.size + 1, edges[0] == 0
  require every at, band in bands { is_bounded(band.cost, edges[at + 1] - edges[at]) }
  claim every count in 0..bands.size + 1 {
    is_bounded(bands[..count].sum(band => band.cost), edges[count])
  }
}
