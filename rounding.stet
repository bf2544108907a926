// Finds a round number to stand in the gap between two scores.

import ./decimals { max_digits, printed_in_full }

// Returns the roundest number that's above low and no higher than high. That's 0 if it fits, or
// else a multiple of the largest round unit among … 10, 5, 1, 0.5, 0.1 … that has one there. If
// several fit, it's the middle one, which leaves room for new scores on both sides.
pub fn roundest_between(low: F64, high: F64) -> F64 {
  require low < high
  claim low < result <= high

  if low < 0.0 <= high { return 0.0 }

  // A gap with an infinite end has no largest round unit, so nothing in it is roundest.
  printed_low = printed_in_full(low) else return high
  printed_high = printed_in_full(high) else return high

  finest = max(printed_low.exponent, printed_high.exponent)
  for place in reverse finest..finest + max_digits {
    // The round unit is unit_digit * 10^place.
    for unit_digit in [5, 1] {
      first = printed_low.whole_units(place).floor_div(unit_digit) + 1
      last = printed_high.whole_units(place).floor_div(unit_digit)
      if first > last { continue }

      // A decimal that's only just above low may still be read as low.
      middle = F64.from_decimal((first + last).floor_div(2) * unit_digit, place)
      if low < middle <= high { return middle }
    }
  }

  high
}
