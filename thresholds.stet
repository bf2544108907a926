// Chooses the cuts that turn a score into ordered actions, at the lowest cost on past examples.

pub module

import ./edges { cut_at }
import ./inputs { rank }
import ./lookup
import ./search { cheapest_edges }

pub type Action = inputs.Action
pub type Example = inputs.Example
pub type Problem = inputs.Problem
pub type Shortfall = inputs.Shortfall
pub type Table = lookup.Table

pub data Fit {
  table: Table,
  cost: i128,         // The total over all the examples.
  bands: List<Band>,  // One for each action.
}

// The examples that one action gets. Of those, outcome_counts[n] have outcome n.
pub data Band { action: Text, size: Int, outcome_counts: List<Int>, cost: i128 }

// Finds the cheapest table that gives each action at least its minimum number of examples. List the
// actions from the lowest scores to the highest. The examples may be in any order.
pub fn fit(examples: [Example], actions: [Action]) -> Fit fails Problem {
  ranked = rank(examples, actions)
  edges = cheapest_edges(ranked, actions)
  cuts = List.filled_by(actions.size - 1, at => cut_at(ranked, edges[at + 1]))
  bands = List.filled_by(actions.size, at => tally(ranked[edges[at]..edges[at + 1]], actions[at]))

  Fit {
    table: Table.of(actions.map(action => action.name), cuts) else panic("the edges are in order"),
    cost: bands.sum(band => band.cost),
    bands,
  }
}

fn tally(members: [Example], action: Action) -> Band {
  var outcome_counts = List.filled(action.costs.size, 0), cost = i128(0)
  for example in members {
    outcome_counts[example.outcome] += 1
    cost += action.costs[example.outcome]
  }

  Band { action: action.name, size: members.size, outcome_counts, cost }
}
