// The table that turns a score into an action.

// Action i takes the scores from cuts[i - 1] up to, but not including, cuts[i]. An action that
// takes no scores lies between two equal cuts, or beyond an infinite one.
pub type Table { pub readonly actions: List<Text>, pub readonly cuts: List<F64> }
  claim @actions.size == @cuts.size + 1 and are_in_order(@cuts)

Table is Equal

// Builds a table from its parts, such as ones that were saved. Returns none unless there's one cut
// between each two actions, and the cuts are in order.
pub fn Table.of(take actions: List<Text>, take cuts: List<F64>) -> Table? {
  claim (result is not none) == (old actions.size == old cuts.size + 1 and are_in_order(old cuts))
  claim if result is some(made) {
    made.actions == old actions and identical(made.cuts, old cuts)
  }

  if actions.size != cuts.size + 1 { return none }
  for at, cut in cuts {
    if cut.is_nan() or (at > 0 and cut < cuts[at - 1]) { return none }
  }

  Table { actions, cuts }
}

// Returns the position of a score's action, or none if the score is NaN or infinite.
pub fn Table.band_of(self, score: F64) -> Int? {
  claim (result is not none) == score.is_finite()
  claim if result is some(found) {
    0 <= found < @actions.size
      and every band in 0..@actions.size { is_in_band(score, @cuts, band) == (band == found) }
  }

  if not score.is_finite() { return none }
  @cuts.partition_point(cut => cut <= score)
}

// Returns the name of a score's action, or none if the score is NaN or infinite.
pub fn Table.action_for(self, score: F64) -> Str? {
  claim if @band_of(score) is some(band) { result == @actions[band] } else { result is none }

  @actions[try @band_of(score)]
}

pub spec fn are_in_order(cuts: [F64]) -> Bool {
  every j in 0..cuts.size {
    not cuts[j].is_nan() and every i in 0..j { cuts[i] <= cuts[j] }
  }
}

pub spec fn is_in_band(score: F64, cuts: [F64], band: Int) -> Bool {
  0 <= band <= cuts.size
    and (band == 0 or cuts[band - 1] <= score)
    and (band == cuts.size or score < cuts[band])
}

// Equal scores get the same action, and a higher score never gets an earlier one.
pub proof fn actions_follow_scores(lookup: Table, low: F64, high: F64) {
  claim if low == high { lookup.band_of(low) == lookup.band_of(high) }
  claim if low <= high
      and lookup.band_of(low) is some(first)
      and lookup.band_of(high) is some(second) {
    first <= second
  }
}
