// The terms in which a fit's claims are stated. They're about the caller's own examples and any
// cuts at all, and know nothing of sorting, edges or the search.

import ./inputs { Action, Example, Shortfall, price }
import ./lookup { are_in_order, is_in_band }

pub spec fn band_size(examples: [Example], cuts: [F64], band: Int) -> Int {
  examples.count(example => is_in_band(example.score, cuts, band))
}

pub spec fn are_outcome_counts(examples: [Example], cuts: [F64], band: Int, counts: [Int]) -> Bool {
  every outcome, count in counts {
    count == examples.count(
      example => is_in_band(example.score, cuts, band) and example.outcome == outcome
    )
  }
}

pub spec fn band_cost(examples: [Example], action: Action, cuts: [F64], band: Int) -> Int {
  examples.sum(example => if is_in_band(example.score, cuts, band) {
    price(action, example)
  } else {
    0
  })
}

pub spec fn total_cost(examples: [Example], actions: [Action], cuts: [F64]) -> Int {
  range_list(0, actions.size).sum(band => band_cost(examples, actions[band], cuts, band))
}

pub spec fn are_permitted(examples: [Example], actions: [Action], cuts: [F64]) -> Bool {
  actions.size == cuts.size + 1
    and are_in_order(cuts)
    and every band, action in actions { band_size(examples, cuts, band) >= action.min_size }
}

// It names an action that needs more examples than the earlier ones can leave it. Since those can
// all be satisfied, it's the first that falls short.
pub spec fn is_shortfall(examples: [Example], actions: [Action], shortfall: Shortfall) -> Bool {
  shortfall.available < shortfall.min_size and any band, action in actions {
    shortfall.action == action.name
      and shortfall.min_size == action.min_size
      and is_most_left(examples, actions[..band], shortfall.available)
  }
}

// Of the cuts that satisfy the earlier actions, some leave this many examples over, and none leave
// more.
pub spec fn is_most_left(examples: [Example], earlier: [Action], count: Int) -> Bool {
  (any choice: Choice {
    satisfy(examples, earlier, choice.cuts)
      and band_size(examples, choice.cuts, earlier.size) == count
  })
    and every choice: Choice {
      if satisfy(examples, earlier, choice.cuts) {
        band_size(examples, choice.cuts, earlier.size) <= count
      }
    }
}

// There's a cut above each of these actions, and each gets its minimum size.
pub spec fn satisfy(examples: [Example], earlier: [Action], cuts: [F64]) -> Bool {
  earlier.size == cuts.size
    and are_in_order(cuts)
    and every band, action in earlier { band_size(examples, cuts, band) >= action.min_size }
}

// Any choice of cuts. Unlike a List in code, it has no limit on its size.
pub spec data Choice { cuts: List<F64> }
