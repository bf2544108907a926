// Chooses the cuts that turn a score into ordered actions, at the lowest cost on past examples.

pub module

import ./edges { cut_at }
import ./inputs { rank }
import ./lookup
import ./search { cheapest_edges }
import ./shifts { shifts_of }

pub type Action = inputs.Action
pub type Example = inputs.Example
pub type Problem = inputs.Problem
pub type Shift = shifts.Shift
pub type Shifts = shifts.Shifts
pub type Shortfall = inputs.Shortfall
pub type Table = lookup.Table

pub data Fit {
  table: Table,
  cost: i128,            // The total over all the examples.
  bands: List<Band>,     // One for each action.
  shifts: List<Shifts>,  // One for each cut.
}

// The examples that one action gets. Of those, outcome_counts[n] have outcome n.
pub data Band { action: Text, size: Int, outcome_counts: List<Int>, cost: i128 }

// Finds the cheapest table that gives each action at least its minimum number of examples. List the
// actions from the lowest scores to the highest. The examples may be in any order.
pub fn fit(examples: [Example], actions: [Action]) -> Fit fails Problem {
  ranked = rank(examples, actions)
  edges = cheapest_edges(ranked, actions)
  cuts = List.filled_by(actions.size - 1, at => cut_at(ranked, edges[at + 1]))
  bands = List.filled_by(actions.size, at => tally(ranked[edges[at]..edges[at + 1]], actions[at]))

  Fit {
    table: Table.of(actions.map(action => action.name), cuts) else panic("the edges are in order"),
    cost: bands.sum(band => band.cost),
    bands,
    shifts: List.filled_by(actions.size - 1, at => shifts_of(ranked, actions, edges, at)),
  }
}

fn tally(members: [Example], action: Action) -> Band {
  var outcome_counts = List.filled(action.costs.size, 0)
  for example in members { outcome_counts[example.outcome] += 1 }
  Band { action: action.name, size: members.size, outcome_counts, cost: action.cost_on(members) }
}
