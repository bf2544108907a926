// The example that the tests share: six payments, and a desk that accepts, reviews or rejects each.

import ./inputs { Action, Example }

pub const honest = 0
pub const fraud = 1

pub fn examples_of(pairs: [(F64, Int)]) -> List<Example> {
  pairs.map(((score, outcome)) => Example { score, outcome })
}

// These are README.md's examples. They're out of order, so that a fit has to sort them.
pub fn payments() -> List<Example> {
  examples_of([
    (0.93, fraud),
    (0.04, honest),
    (0.58, honest),
    (0.36, fraud),
    (0.27, honest),
    (0.64, fraud),
  ])
}

pub data Limits { min_size: Size = 0, max_size: Size? = none }

pub fn at_least(min_size: Size) -> Limits { Limits { min_size } }

pub fn at_most(max_size: Size?) -> Limits { Limits { max_size } }

fn Limits.action(self, name: Str, costs: [Int]) -> Action {
  Action { name, costs, min_size: @min_size, max_size: @max_size }
}

pub fn desk(
  accept: Limits = Limits {},
  review: Limits = Limits {},
  reject: Limits = Limits {},
) -> List<Action> {
  [
    accept.action("accept", [0, 10]),
    review.action("review", [2, 2]),
    reject.action("reject", [7, 0]),
  ]
}

pub fn accept_or_reject() -> List<Action> { desk().filter(action => action.name != "review") }

// An action of which only the size limits matter.
pub fn limited(min_size: Size, max_size: Size? = none) -> Action {
  Action { name: "any", costs: [0, 0], min_size, max_size }
}

// Each | is a position where a band may end.
pub fn gaps(picture: Str) -> List<Bool> { picture.bytes.map(mark => mark == '|') }
