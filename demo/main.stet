// Decides which payments to accept, review and reject, from a made-up history of risk scores.

import random
import thresholds { Action, Example, Shift }

type Outcome = honest | fraud

fn past_payments() -> List<Example> {
  var rng = random.new(1)
  List.filled_by(2000, _ => {
    risk = rng.float() * rng.float()
    outcome: Outcome = if rng.float() < risk * risk { :fraud } else { :honest }
    Example { score: risk, outcome: Int(outcome) }
  })
}

fn print_shift(direction: Str, possible: Shift?) {
  shift = possible else return
  warning = if shift.is_permitted { "" } else { " (leaves a band too small)" }
  Console.print(
    "  {direction} to {shift.to}: moves {shift.moved}, adds {shift.extra_cost}{warning}"
  )
}

fn main() {
  // Costs are in dollars, for an honest payment and then for a fraud.
  actions = [
    Action { name: "accept", costs: [0, 80] },
    Action { name: "review", costs: [6, 14], min_size: 100 },
    Action { name: "reject", costs: [30, 0], min_size: 50 },
  ]

  fitted = thresholds.fit(past_payments(), actions)
  Console.print("total cost: {fitted.cost}")
  for band in fitted.bands {
    frauds = band.outcome_counts[Int(Outcome.fraud)]
    Console.print("{band.action}: {band.size} payments, {frauds} frauds, cost {band.cost}")
  }

  for at, cut in fitted.table.cuts {
    Console.print("{actions[at + 1].name} from {cut}")
    print_shift("down", fitted.shifts[at].down)
    print_shift("up", fitted.shifts[at].up)
  }

  if fitted.table.action_for(0.5) is some(action) { Console.print("a risk of 0.5: {action}") }
}
