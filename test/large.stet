// Fits a million examples to ten actions, where the cheapest cuts are known in advance.

import random
import thresholds { Action, Example }

const band_count = 10
const band_size = 100_000

// Each tenth of the scores has its own outcome, and only its own action is free.
fn main() -> u8 {
  var examples = List.filled_by(band_count * band_size, at => {
    Example { score: (F64(at) + 0.5) / F64(band_size), outcome: at / band_size }
  })

  var rng = random.new(1)
  rng.shuffle(edit examples)
  var actions = List.filled_by(band_count, band => {
    Action { name: "{band}", costs: List.filled_by(band_count, outcome => (outcome - band).abs()) }
  })

  // This makes the first action take half of the second one's examples, at a cost of 1 each.
  actions[0].min_size = band_size + band_size / 2

  fitted = thresholds.fit(examples, actions)
  Console.print("cuts {fitted.table.cuts}, cost {fitted.cost}")
  expected_cuts = [1.5, 2.0, 3.0, 4.0, 5.0, 6.0, 7.0, 8.0, 9.0]
  if fitted.table.cuts == expected_cuts and fitted.cost == band_size / 2 { 0 } else { 1 }
}
