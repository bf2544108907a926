// Fits a million examples to ten actions, where the cheapest cuts are known in advance.

import thresholds
import ./million { band_size, shuffled_examples, ten_actions }

fn main() -> u8 {
  examples = shuffled_examples()
  var actions = ten_actions()

  // This makes the first action take half of the second one's examples, at a cost of 1 each.
  actions[0].min_size = band_size + band_size / 2

  fitted = thresholds.fit(examples, actions)
  Console.print("cuts {fitted.table.cuts}, cost {fitted.cost}")
  expected_cuts = [1.5, 2.0, 3.0, 4.0, 5.0, 6.0, 7.0, 8.0, 9.0]
  if fitted.table.cuts == expected_cuts and fitted.cost == band_size / 2 { 0 } else { 1 }
}
