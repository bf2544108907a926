// The input that large.stet and large_limits.stet share. Each tenth of the scores has its own
// outcome, and only its own action is free, so the cheapest cuts are known in advance.

import random
import thresholds { Action, Example }

const band_count = 10
pub const band_size = 100_000

pub fn shuffled_examples() -> List<Example> {
  var examples = List.filled_by(band_count * band_size, at => {
    Example { score: (F64(at) + 0.5) / F64(band_size), outcome: at / band_size }
  })

  var rng = random.new(1)
  rng.shuffle(edit examples)
  examples
}

pub fn ten_actions(max_size: Size? = none) -> List<Action> {
  List.filled_by(band_count, band => {
    costs = List.filled_by(band_count, outcome => (outcome - band).abs())
    Action { name: "{band}", costs, max_size }
  })
}
