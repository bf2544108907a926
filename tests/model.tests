// Compares the package with a model that tries every set of cuts, and shares none of its code.

import random
import thresholds { Action, Band, Example, Shift, fit }

// Scores are the whole numbers below this. With so few, they often tie.
const score_count = 7
const outcome_count = 3

data Case { examples: List<Example>, actions: List<Action> }

fn random_case(edit rng: random.Rng) -> Case {
  var examples = List<Example>(), actions = List<Action>()
  for _ in 0..=rng.below(14) {
    examples.push(Example { score: F64(rng.below(score_count)), outcome: rng.below(outcome_count) })
  }

  for at in 0..=rng.below(5) {
    costs = List.filled_by(outcome_count, _ => rng.below(7) - 2)
    min_size = if rng.below(2) == 0 { 0 } else { rng.below(4) }
    actions.push(Action { name: "action {at}", costs, min_size })
  }

  Case { examples, actions }
}

fn random_cases(seed: u64) -> List<Case> {
  var rng = random.new(seed)
  List.filled_by(20, _ => random_case(edit rng))
}

// Every way to place this many cuts in order.
fn all_cuts(count: Int) -> List<List<F64>> {
  if count == 0 { return [[]] }
  var longer = List<List<F64>>()
  for cuts in all_cuts(count - 1) {
    for next in 0..=score_count {
      if cuts.all(cut => cut <= F64(next)) { longer.push(cuts + [F64(next)]) }
    }
  }

  longer
}

fn band_of(cuts: [F64], example: Example) -> Int { cuts.count(cut => cut <= example.score) }

fn Case.bands(self, cuts: [F64]) -> List<Band> {
  var bands = @actions.map(action => {
    Band { action: action.name, size: 0, outcome_counts: List.filled(outcome_count, 0), cost: 0 }
  })

  for example in @examples {
    at = band_of(cuts, example)
    bands[at].size += 1
    bands[at].outcome_counts[example.outcome] += 1
    bands[at].cost += @actions[at].costs[example.outcome]
  }

  bands
}

fn Case.cost(self, cuts: [F64]) -> Int {
  @examples.sum(example => @actions[band_of(cuts, example)].costs[example.outcome])
}

fn Case.permits(self, cuts: [F64]) -> Bool {
  every at, action in @actions {
    @examples.count(example => band_of(cuts, example) == at) >= action.min_size
  }
}

test "a fit has the lowest of the cheapest permitted cuts, if any are permitted" (seed: u64) {
  for case in random_cases(seed) {
    permitted = all_cuts(case.actions.size - 1).filter(cuts => case.permits(cuts))
    if permitted.is_empty() {
      expect fit(case.examples, case.actions) fails :band_too_small(_)
      continue
    }

    fitted = fit(case.examples, case.actions)
    cuts = fitted.table.cuts
    expect case.permits(cuts)
    expect fitted.cost == case.cost(cuts) and fitted.bands == case.bands(cuts)
    expect permitted.all(other => case.cost(other) >= fitted.cost)
    for tied in permitted.filter(other => case.cost(other) == fitted.cost) {
      expect case.examples.all(example => band_of(cuts, example) >= band_of(tied, example))
    }
  }
}

test "the order of the examples makes no difference" (seed: u64) {
  for case in random_cases(seed) {
    fitted = fit(case.examples, case.actions) catch :band_too_small(_) { continue }
    expect fit(case.examples.reversed(), case.actions) == fitted
  }
}

// Makes the shift, and runs the examples through the new cuts. Only those that have the nearest
// score on that side should move.
fn Case.check_shift(self, cuts: [F64], at: Int, reported: Shift?, nearest: F64?) {
  expect (reported is none) == (nearest is none)
  shift = reported else return

  var shifted = copy cuts
  shifted[at] = shift.to
  for lower in 0..at { shifted[lower] = min(cuts[lower], shift.to) }
  for higher in at + 1..cuts.size { shifted[higher] = max(cuts[higher], shift.to) }

  moved = @examples.filter(example => band_of(shifted, example) != band_of(cuts, example))
  expect moved == @examples.filter(example => example.score == nearest)
  expect shift.moved == moved.size
  expect shift.extra_cost == @cost(shifted) - @cost(cuts)
  expect shift.is_permitted == @permits(shifted)
  expect shift.extra_cost >= 0 or not shift.is_permitted
}

test "each shift does what it says" (seed: u64) {
  for case in random_cases(seed) {
    fitted = fit(case.examples, case.actions) catch :band_too_small(_) { continue }
    cuts = fitted.table.cuts
    scores = case.examples.map(example => example.score)
    expect fitted.shifts.size == cuts.size
    for at, shifts in fitted.shifts {
      case.check_shift(cuts, at, shifts.down, scores.filter(score => score < cuts[at]).max())
      case.check_shift(cuts, at, shifts.up, scores.filter(score => score >= cuts[at]).min())
    }
  }
}
