// Refuses bad input, before any other work is done.

import ./inputs { Action, Example, is_within }
import ./problems { Problem }
import ./steps { is_countable, is_exact }

// Fails with the first flaw that it finds. Callers rely on the order of these checks.
pub fn check_input(examples: [Example], actions: [Action], step: F64?) fails Problem {
  claim succeeds == is_valid(examples, actions, step)
  claim never (fails :band_too_small(_) | :no_size_fits(_))
  claim if fails problem { is_flaw(examples, actions, step, problem) }

  first = actions.first() else fail :no_actions
  if examples.is_empty() { fail :no_examples }

  // A cost that was left out would move the later ones to the wrong outcomes.
  outcomes = first.costs.size
  if actions.find_where(action => action.costs.size != outcomes) is some(at) {
    fail :uneven_costs(at)
  }

  for at, example in examples {
    if not example.score.is_finite() { fail :score_not_finite(at) }
    if not (0 <= example.outcome < outcomes) { fail :unknown_outcome(at) }
  }

  if actions.find_where(action => not action.has_room_for(action.min_size)) is some(at) {
    fail :max_below_min(at)
  }

  if step is some(given_step) {
    if not (1e-15 <= given_step <= 1e15) { fail :step_out_of_range }
    if not (is_exact(given_step, given_step)
        and examples.all(example => is_exact(example.score, given_step))) {
      fail :step_too_fine
    }
  }
}

pub spec fn is_valid(examples: [Example], actions: [Action], step: F64?) -> Bool {
  actions.size > 0
    and examples.size > 0
    and (every action in actions { action.costs.size == actions[0].costs.size })
    and (every action in actions { is_within(action, action.min_size) })
    and (if step is some(given_step) {
      is_in_range(given_step) and not is_too_fine(examples, given_step)
    })
    and every example in examples {
      example.score.is_finite() and 0 <= example.outcome < actions[0].costs.size
    }
}

// The input really has this flaw, at the position that's given.
pub spec fn is_flaw(examples: [Example], actions: [Action], step: F64?, problem: Problem) -> Bool {
  match problem {
    :no_actions => actions.size == 0
    :no_examples => examples.size == 0
    :uneven_costs(at) => 0 <= at < actions.size and actions[at].costs.size != actions[0].costs.size
    :score_not_finite(at) => 0 <= at < examples.size and not examples[at].score.is_finite()
    :unknown_outcome(at) => 0 <= at < examples.size
      and every action in actions { action.costs.get(examples[at].outcome) is none }
    :max_below_min(at) =>
      actions.find_where(action => action.max_size is some(most) and most < action.min_size) == at
    :step_out_of_range => step is some(given_step) and not is_in_range(given_step)
    :step_too_fine =>
      step is some(given_step) and is_in_range(given_step) and is_too_fine(examples, given_step)
    :band_too_small(_) | :no_size_fits(_) => false
  }
}

pub spec fn is_in_range(step: F64) -> Bool { 1e-15 <= step <= 1e15 }

pub spec fn is_too_fine(examples: [Example], step: F64) -> Bool {
  not is_countable(step, step) or any example in examples { not is_countable(example.score, step) }
}
