import ./inputs { Action, Example }

pub const good = 0
pub const bad = 1

pub fn examples_of(pairs: [(F64, Int)]) -> List<Example> {
  pairs.map(((score, outcome)) => Example { score, outcome })
}

// Accept, review and reject, with these minimum sizes.
pub fn triage(accept: Size = 0, review: Size = 0, reject: Size = 0) -> List<Action> {
  [
    Action { name: "accept", costs: [0, 10], min_size: accept },
    Action { name: "review", costs: [2, 2], min_size: review },
    Action { name: "reject", costs: [7, 0], min_size: reject },
  ]
}

// An action of which only the size limits matter.
pub fn limited(min_size: Size, max_size: Size? = none) -> Action {
  Action { name: "any", costs: [0, 0], min_size, max_size }
}
