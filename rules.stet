// The terms in which a fit's claims are stated. They're about the caller's own examples and any
// cuts at all, and know nothing of sorting, edges or the search.

import ./costs { price }
import ./inputs { Action, Example, is_within }
import ./lookup { are_in_order, is_in_band }
import ./problems { Misfit, Shortfall, is_outside_limits, is_under_minimum }
import ./shifts { Shift, Shifts }
import ./steps { holds_multiple, is_multiple, is_on_step }

pub spec fn band_size(examples: [Example], cuts: [F64], band: Int) -> Int {
  examples.count(example => is_in_band(example.score, cuts, band))
}

pub spec fn are_outcome_counts(examples: [Example], cuts: [F64], band: Int, counts: [Int]) -> Bool {
  every outcome, count in counts {
    count == examples.count(
      example => is_in_band(example.score, cuts, band) and example.outcome == outcome
    )
  }
}

pub spec fn band_cost(examples: [Example], action: Action, cuts: [F64], band: Int) -> Int {
  examples.sum(example => if is_in_band(example.score, cuts, band) {
    price(action, example)
  } else {
    0
  })
}

pub spec fn total_cost(examples: [Example], actions: [Action], cuts: [F64]) -> Int {
  range_list(0, actions.size).sum(band => band_cost(examples, actions[band], cuts, band))
}

pub spec fn are_permitted(examples: [Example], actions: [Action], step: F64?, cuts: [F64]) -> Bool {
  satisfy(examples, actions, step, cuts, actions.size)
}

// The cuts make a table on the step, whose first `count` bands are within their limits.
pub spec fn satisfy(
  examples: [Example],
  actions: [Action],
  step: F64?,
  cuts: [F64],
  count: Int,
) -> Bool {
  actions.size == cuts.size + 1
    and are_in_order(cuts)
    and (every cut in cuts { is_on_step(cut, step) })
    and every band, action in actions {
      if band < count { is_within(action, band_size(examples, cuts, band)) }
    }
}

// Cut `at` is shifted as little as the step allows to each side, unless that side has no examples.
pub spec fn are_shifts(
  examples: [Example],
  actions: [Action],
  step: F64?,
  cuts: [F64],
  at: Int,
  reported: Shifts,
) -> Bool {
  cut = cuts.get(at) else return false
  is_down_right = if reported.down is some(down) {
    are_neighbors(examples, step, down.to, cut)
      and is_shift(examples, actions, step, cuts, at, down)
  } else {
    every example in examples { cut <= example.score }
  }

  is_up_right = if reported.up is some(up) {
    are_neighbors(examples, step, cut, up.to) and is_shift(examples, actions, step, cuts, at, up)
  } else {
    every example in examples { example.score < cut }
  }

  is_down_right and is_up_right
}

pub spec fn is_missed_saving(possible: Shift?) -> Bool {
  possible is some(shift) and shift.is_permitted and shift.extra_cost < 0
}

// Some examples lie between these two cuts, and no cut on the step could part those. With no step,
// that means that they all have the same score.
pub spec fn are_neighbors(examples: [Example], step: F64?, low: F64, high: F64) -> Bool {
  has_example(examples, low, high) and every cut: F64 {
    if misses_no_multiple(examples, step) and is_on_step(cut, step) {
      not (has_example(examples, low, cut) and has_example(examples, cut, high))
    }
  }
}

pub spec fn has_example(examples: [Example], low: F64, high: F64) -> Bool {
  any example in examples { low <= example.score < high }
}

// The shift's figures are those that come from running the examples through the shifted cuts.
pub spec fn is_shift(
  examples: [Example],
  actions: [Action],
  step: F64?,
  cuts: [F64],
  at: Int,
  shift: Shift,
) -> Bool {
  after = shifted(cuts, at, shift.to)
  are_in_order(after)
    and is_on_step(shift.to, step)
    and shift.moved == examples.count(example => changes_band(example.score, cuts, after))
    and shift.extra_cost
      == total_cost(examples, actions, after) - total_cost(examples, actions, cuts)
    and shift.is_permitted == are_permitted(examples, actions, step, after)
}

// One cut goes to a new value, and so does any other that's in its way.
pub spec fn shifted(cuts: [F64], at: Int, to: F64) -> [F64] {
  range_list(0, cuts.size).map(other => {
    is_clear = (other < at and cuts[other] <= to) or (other > at and to <= cuts[other])
    if is_clear { cuts[other] } else { to }
  })
}

pub spec fn changes_band(score: F64, before: [F64], after: [F64]) -> Bool {
  any band in 0..before.size + 1 {
    is_in_band(score, before, band) != is_in_band(score, after, band)
  }
}

// The action at its position needs more examples than the earlier ones can leave it. Since those
// can all be satisfied, it's the first whose limits can't be met.
pub spec fn is_shortfall(
  examples: [Example],
  actions: [Action],
  step: F64?,
  shortfall: Shortfall,
) -> Bool {
  is_under_minimum(actions, shortfall)
    and are_nearest_by_cuts(examples, actions, step, shortfall.position, shortfall.available, none)
}

// The same, for an action whose limits lie between the sizes that it can get, or below them all.
pub spec fn is_misfit(examples: [Example], actions: [Action], step: F64?, misfit: Misfit) -> Bool {
  is_outside_limits(actions, misfit)
    and are_nearest_by_cuts(examples, actions, step, misfit.position, misfit.below, misfit.above)
}

// With the earlier bands within their limits, this one can have each size that's given, and none
// between them. If one isn't given, it can have none on that side of the other.
pub spec fn are_nearest_by_cuts(
  examples: [Example],
  actions: [Action],
  step: F64?,
  band: Int,
  below: Int?,
  above: Int?,
) -> Bool {
  (if below is some(size) { cuts_give_size(examples, actions, step, band, size) })
    and (if above is some(size) { cuts_give_size(examples, actions, step, band, size) })
    and every size in 0..examples.size + 1 {
      if misses_no_multiple(examples, step)
          and cuts_give_size(examples, actions, step, band, size) {
        (below is some(low) and size <= low) or (above is some(high) and high <= size)
      }
    }
}

// Some cuts give a band this size, while the bands before it are within their limits.
pub spec fn cuts_give_size(
  examples: [Example],
  actions: [Action],
  step: F64?,
  band: Int,
  size: Int,
) -> Bool {
  any choice: CutChoice {
    satisfy(examples, actions, step, choice.cuts, band)
      and band_size(examples, choice.cuts, band) == size
  }
}

// Whenever a multiple of the step lies between two scores, the package finds one there. That rests
// on how floats are printed and read, which std doesn't prove. So it's tested in steps.tests, and
// the claims that need it say so. With no step, it's simply true.
pub spec fn misses_no_multiple(examples: [Example], step: F64?) -> Bool {
  given_step = step else return true
  every cut: F64 {
    every low in examples {
      every high in examples {
        if low.score < cut <= high.score and is_multiple(cut, given_step) {
          holds_multiple(low.score, high.score, given_step)
        }
      }
    }
  }
}

// Any choice of cuts. Unlike a List in code, it has no limit on its size.
pub spec data CutChoice { cuts: List<F64> }
