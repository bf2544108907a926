// Fits a million examples to ten actions with wide maximums, on a coarse step and on the finest.

import thresholds { Action, Example, Misfit }
import ./million { band_size, shuffled_examples, ten_actions }

fn fits_as(examples: [Example], actions: [Action], step: F64, first_cut: F64, cost: Int) -> Bool {
  fitted = thresholds.fit(examples, actions, step)
  Console.print("step {step}: cuts {fitted.table.cuts}, cost {fitted.cost}")
  fitted.table.cuts == [first_cut, 2.0, 3.0, 4.0, 5.0, 6.0, 7.0, 8.0, 9.0] and fitted.cost == cost
}

fn misfit(examples: [Example], actions: [Action], step: F64) -> Misfit? {
  _ = thresholds.fit(examples, actions, step) catch :no_size_fits(reported) { return reported }
  none
}

fn main() -> u8 {
  examples = shuffled_examples()
  var actions = ten_actions(max_size: 5 * band_size)

  // The second action has to take the rest of the first one's examples, at a cost of 1 each.
  actions[0].max_size = 61_234
  if not fits_as(examples, actions, 1e-14, 0.61234, 38_766) { return 1 }
  if not fits_as(examples, actions, 0.25, 0.5, 50_000) { return 1 }

  // On that step, every size is a multiple of 25,000.
  actions[8].min_size = 480_000
  actions[8].max_size = 490_000
  reported = misfit(examples, actions, 0.25) else return 1
  if reported.position == 8 and reported.below == 475_000 and reported.above == 500_000 {
    0
  } else {
    1
  }
}
