import random
import ./helpers { limited }

test "a cheap start is given up when the band would be too large" {
  can_cut = List.filled(6, true)
  costs: List<i128> = [1, 3, 2, 2, 9, 9]
  expect cheapest_starts(can_cut, Reach { first: 0 }, limited(0), costs) == [0, 0, 0, 0, 0, 0]
  expect cheapest_starts(can_cut, Reach { first: 0 }, limited(0, 2), costs) == [0, 0, 0, 2, 2, 3]
}

test "it agrees with a search of every start" (seed: u64) {
  var rng = random.new(seed)
  positions = List.filled_by(60, at => at)
  can_cut = positions.map(_ => rng.below(4) > 0)
  costs = positions.map(at => i128(at / 4 + rng.below(5)))
  starts = Reach {
    first: rng.below(5),
    marks: List.filled_by(rng.below(60), _ => rng.below(3) > 0),
  }

  least = rng.below(10)
  most: Size? = if rng.below(3) > 0 { least + rng.below(30) } else { none }

  for end, found in cheapest_starts(can_cut, starts, limited(least, most), costs) {
    permitted =
      positions.filter(at => starts.has(can_cut, at) and least <= end - at <= (most else end))
    expect found == (permitted.sorted_by(at => costs[at]).first() else 0)
  }
}
