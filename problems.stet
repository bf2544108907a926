// The reasons that a fit may be refused, and their wording.

import ./inputs { Action }

pub type Problem =
  | no_actions
  | no_examples
  | uneven_costs(Int)      // The action at this position has more or fewer costs than the first.
  | score_not_finite(Int)  // This case and the next hold the position of an example.
  | unknown_outcome(Int)
  | max_below_min(Int)  // This holds the position of an action.
  | step_out_of_range
  | step_too_fine
  | band_too_small(Shortfall)
  | no_size_fits(Misfit)

// The first action whose minimum size can't be met. Even if the actions before it take as few
// examples as they can, only `available` are left. Two actions may have the same name, so use
// `position` to find this one among those that were declared.
pub data Shortfall { position: Int, action: Text, min_size: Int, available: Int }

// The first action whose limits can't be met, though it could get more than its maximum. With the
// earlier actions within their limits, `below` is the largest size under its minimum that it could
// get, if there is one, and `above` is the smallest over its maximum.
pub data Misfit {
  position: Int,
  action: Text,
  min_size: Int,
  max_size: Int,
  below: Int?,
  above: Int,
}

Problem is Shown {
  fn text(self) -> Text {
    match self {
      :no_actions => "there are no actions to choose from"
      :no_examples => "there are no examples to fit"
      :uneven_costs(at) => "action {at} doesn't have the same number of costs as action 0"
      :score_not_finite(at) => "example {at} has a score that isn't finite"
      :unknown_outcome(at) => "example {at} has an outcome that no cost is given for"
      :max_below_min(at) => "action {at} has a maximum size that's below its minimum"
      :step_out_of_range => "the step isn't a number from 1e-15 to 1e15"
      :step_too_fine =>
        "the step is too fine to be exact: it or a score is 10^15 or more units from 0, "
          + "where a unit is the place of the step's last nonzero digit"
      :band_too_small(Shortfall { position, action, min_size, available }) =>
        "action {position} ({action}) needs a band of at least {min_size}, "
          + "but can get at most {available}"
      :no_size_fits(Misfit { position, action, min_size, max_size, below, above }) => {
        nearest = if below is some(size) {
          "sizes that it can get are {size} and {above}"
        } else {
          "size that it can get is {above}"
        }

        "action {position} ({action}) needs a band of at least {min_size} and at most {max_size}, "
          + "but the nearest {nearest}"
      }
    }
  }
}

// The shortfall describes the action at its position, and gives a size that's too small for it.
pub spec fn is_under_minimum(actions: [Action], shortfall: Shortfall) -> Bool {
  action = actions.get(shortfall.position) else return false
  shortfall.action == action.name
    and shortfall.min_size == action.min_size
    and shortfall.available < shortfall.min_size
}

pub spec fn is_outside_limits(actions: [Action], misfit: Misfit) -> Bool {
  action = actions.get(misfit.position) else return false
  misfit.action == action.name
    and misfit.min_size == action.min_size
    and (action.max_size is some(most) and misfit.max_size == most)
    and (if misfit.below is some(below) { below < misfit.min_size })
    and misfit.max_size < misfit.above
}
