// The examples and actions that a caller supplies.

// A past score and its true result. Outcomes are numbered from 0, in any way that the caller likes.
pub data Example { score: F64, outcome: Int }

// Taking this action on an example costs costs[example.outcome], and a gain is a negative cost. Its
// band has to hold at least min_size examples, and no more than max_size if it has one.
pub data Action { name: Text, costs: List<Int>, min_size: Size = 0, max_size: Size? = none }

internal fn Action.has_room_for(self, size: Int) -> Bool {
  if @max_size is some(most) { size <= most } else { true }
}

// Returns the examples from the lowest score to the highest.
pub fn rank(examples: [Example]) -> List<Example> {
  proved require every example in examples { example.score.is_finite() }
  claim is_permutation(result, examples) and is_ranked(result)

  examples.sorted_by(example => example.score)
}

pub spec fn is_ranked(examples: [Example]) -> Bool {
  every j in 0..examples.size {
    examples[j].score.is_finite() and every i in 0..j { examples[i].score <= examples[j].score }
  }
}

pub spec fn is_within(action: Action, size: Int) -> Bool {
  action.min_size <= size and not (action.max_size is some(most) and size > most)
}
