// Prints the sheet for a hundred thousand actions, with a cut that needs the most places there are.

import thresholds { Action, Example }

const action_count = 100_000

fn main() -> u8 {
  examples = [Example { score: 0.0, outcome: 0 }, Example { score: 5e-324, outcome: 0 }]
  var actions = List.filled_by(action_count, at => Action { name: "{at}", costs: [-1] })
  actions[0].min_size = 1
  actions[action_count - 1].min_size = 1

  sheet = thresholds.fit(examples, actions).sheet(15)
  Console.print("the sheet has {sheet.size} bytes")

  cut = "0.{"0".repeat(323)}5"
  var expected = List.filled_by(action_count, at => "{at}: unused")
  expected[0] = "0: below {cut}, size 1, cost -1"
  expected[action_count - 1] = "{action_count - 1}: {cut} and above, size 1, cost -1"
  expected.push("total: size 2, cost -2")
  if sheet == expected.join("\n") { 0 } else { 1 }
}
