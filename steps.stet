// Finds the multiples of a step. Steps and scores count as the decimals that they print as.

import ./decimals { digits_limit, max_digits, place_limit, printed_in_full }
import ./rounding { roundest_between }

// An F64 prints any decimal with this many digits as it was written.
const exact_digits = 15

// Whether a number is less than 10^15 units from 0. A unit is the place of the step's last nonzero
// digit.
pub fn is_exact(number: F64, step: F64) -> Bool {
  claim result == is_countable(number, step)

  (digits, exponent) = number.decimal_digits() else return false
  (_, place) = step.decimal_digits() else return false

  // No number prints with more than max_digits digits, and a higher power might not fit.
  room = min(exact_digits + place - exponent, max_digits)
  digits == 0 or (room > 0 and digits.abs() < 10.pow(room))
}

// Returns the multiple that's in the middle of those above low and no higher than high, or none if
// there are none. All three numbers have to pass is_exact, or it may miss one.
pub fn middle_multiple(low: F64, high: F64, step: F64) -> F64? {
  claim if result is some(cut) { low < cut <= high and is_multiple(cut, step) }

  (stride, place) = try step.decimal_digits()
  if stride <= 0 { return none }
  first = (try whole_steps(low, stride, place)) + 1
  last = try whole_steps(high, stride, place)
  if first > last { return none }

  // Exact numbers always pass this check. It's here because nothing is proved about from_decimal.
  middle = F64.from_decimal((first + last).floor_div(2) * stride, place)
  if low < middle <= high and divides(step, middle) { middle } else { none }
}

// Divides a number by a step of stride * 10^place, rounding down. Returns none if the number isn't
// finite, or has more than max_digits digits down to that place.
fn whole_steps(number: F64, stride: Int, place: Int) -> Int? {
  require stride > 0, place <= place_limit
  claim if result is some(count) { -digits_limit < count < digits_limit }

  printed = try printed_in_full(number)
  if printed.exponent <= place { printed.whole_units(place).floor_div(stride) } else { none }
}

// Returns a gap's round cut if that's a multiple, or else its middle multiple if it has any.
pub fn multiple_between(low: F64, high: F64, step: F64) -> F64? {
  claim (result is not none) == holds_multiple(low, high, step)
  claim if result is some(cut) { low < cut <= high and is_multiple(cut, step) }

  middle = try middle_multiple(low, high, step)
  round = roundest_between(low, high)
  if divides(step, round) { round } else { middle }
}

// Whether a number that passes is_exact is a multiple of the step.
fn divides(step: F64, number: F64) -> Bool {
  claim if result { is_multiple(number, step) }

  (digits, exponent) = number.decimal_digits() else return false
  (stride, place) = step.decimal_digits() else return false
  zeros = exponent - place
  digits == 0
    or (stride > 0 and 0 <= zeros < exact_digits and i128(digits) * 10.pow(zeros) % stride == 0)
}

// This is |number| < 10^15 units, with both sides divided by the number's own power of ten.
pub spec fn is_countable(number: F64, step: F64) -> Bool {
  opaque
  (digits, exponent) = number.decimal_digits() else return false
  (_, place) = step.decimal_digits() else return false
  digits.abs() < 10.power(max(15 + place - exponent, 0))
}

pub spec fn is_on_step(cut: F64, step: F64?) -> Bool {
  if step is some(given_step) and cut.is_finite() { is_multiple(cut, given_step) } else { true }
}

// The number prints as a whole multiple of the step. Printed digits never end in 0, so one whose
// last digit is in a lower place than the step's can't be.
pub spec fn is_multiple(number: F64, step: F64) -> Bool {
  opaque
  (digits, exponent) = number.decimal_digits() else return false
  (stride, place) = step.decimal_digits() else return false
  digits == 0
    or (stride > 0 and exponent >= place and digits * 10.power(exponent - place) % stride == 0)
}

// The package finds a multiple in this gap.
pub spec fn holds_multiple(low: F64, high: F64, step: F64) -> Bool {
  opaque
  middle_multiple(low, high, step) is not none
}
