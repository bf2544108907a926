// Finds a round number to stand in the gap between two scores.

// Any F64 can be written with this many significant digits.
const max_digits = 17
const digits_limit = 10.pow(max_digits)

// No F64 has a digit this many places from the decimal point.
const exponent_limit = 500

// The decimal that a number prints as, which is digits * 10^exponent. Working on this keeps the
// arithmetic exact. In floats, 0.3 / 0.1 is less than 3.
type Printed { digits: Int, exponent: Int }
  where -digits_limit < digits < digits_limit and -exponent_limit <= exponent <= exponent_limit

// Returns the roundest number that's above low and no higher than high. That's 0 if it fits, or
// else a multiple of the largest possible step among … 10, 5, 1, 0.5, 0.1 …. If several multiples
// fit, it's the middle one, which leaves room for new scores on both sides.
pub fn roundest_between(low: F64, high: F64) -> F64 {
  require low < high
  claim low < result <= high

  if low < 0.0 <= high { return 0.0 }

  // A gap with an infinite end has no largest step, so nothing in it is roundest.
  printed_low = printed_in_full(low) else return high
  printed_high = printed_in_full(high) else return high

  finest = max(printed_low.exponent, printed_high.exponent)
  for exponent in reverse finest..finest + max_digits {
    for step in [5, 1] {
      first = printed_low.whole_units(exponent).floor_div(step) + 1
      last = printed_high.whole_units(exponent).floor_div(step)
      if first > last { continue }

      // A decimal that's only just above low may still be read as low.
      middle = F64.from_decimal((first + last).floor_div(2) * step, exponent)
      if low < middle <= high { return middle }
    }
  }

  high
}

// Divides a number, as it's printed, by 10^place and rounds down. Returns none if the number isn't
// finite, or the answer would have more than max_digits digits.
pub fn whole_units(number: F64, place: Int) -> Int? {
  require -exponent_limit <= place <= exponent_limit
  claim if result is some(units) { -digits_limit < units < digits_limit }

  printed = try printed_in_full(number)
  if printed.exponent <= place { printed.whole_units(place) } else { none }
}

// Pads the digits with zeros until there are max_digits of them. Any coarser unit is then reached
// by dividing, which can't overflow. Returns none if the number isn't finite.
fn printed_in_full(number: F64) -> Printed? {
  (shortest, shortest_exponent) = try number.decimal_digits()
  if shortest == 0 { return Printed { digits: 0, exponent: -exponent_limit } }

  var digits = shortest, exponent = shortest_exponent
  for _ in 1..max_digits {
    if digits.abs() * 10 >= digits_limit { break }
    digits *= 10
    exponent -= 1
  }

  Printed { digits, exponent }
}

// Divides by 10^unit_exponent, rounding down.
fn Printed.whole_units(self, unit_exponent: Int) -> Int {
  require @exponent <= unit_exponent < exponent_limit + max_digits
  claim -digits_limit < result < digits_limit

  // Dropping more digits than the number has gives the same answer, and the divisor might not fit.
  dropped = min(unit_exponent - @exponent, max_digits)
  @digits.floor_div(10.pow(dropped))
}
