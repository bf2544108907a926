// The terms in which a fit's claims are stated. They're about the caller's own examples and any
// cuts at all, and know nothing of sorting, edges or the search.

import ./inputs { Action, Example, price }
import ./lookup { are_in_order, is_in_band }

pub spec fn band_size(examples: [Example], cuts: [F64], band: Int) -> Int {
  examples.count(example => is_in_band(example.score, cuts, band))
}

pub spec fn band_cost(examples: [Example], action: Action, cuts: [F64], band: Int) -> Int {
  examples.sum(example => if is_in_band(example.score, cuts, band) {
    price(action, example)
  } else {
    0
  })
}

pub spec fn total_cost(examples: [Example], actions: [Action], cuts: [F64]) -> Int {
  range_list(0, actions.size).sum(band => band_cost(examples, actions[band], cuts, band))
}

pub spec fn are_permitted(examples: [Example], actions: [Action], cuts: [F64]) -> Bool {
  actions.size == cuts.size + 1
    and are_in_order(cuts)
    and every band, action in actions { band_size(examples, cuts, band) >= action.min_size }
}
