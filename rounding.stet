// Finds a round number to stand in the gap between two scores.

// Any F64 can be written with this many significant digits.
const max_digits = 17

// Returns the roundest number that's above low and no higher than high. That's 0 if it fits, or
// else a multiple of the largest possible step among … 10, 5, 1, 0.5, 0.1 …. If several multiples
// fit, it's the middle one, which leaves room for new scores on both sides.
pub fn roundest_between(low: F64, high: F64) -> F64 {
  require low.is_finite(), high.is_finite(), low < high
  claim low < result <= high

  if low < 0.0 <= high { return 0.0 }

  leading = leading_exponent(max(low.abs(), high.abs()))
  for place in 0..max_digits {
    exponent = leading - place
    for step in [5, 1] {
      first = whole_units(low, exponent).floor_div(step) + 1
      last = whole_units(high, exponent).floor_div(step)
      if first > last { continue }

      // A decimal that's only just above low may still be read as low.
      middle = F64.from_decimal((first + last).floor_div(2) * step, exponent)
      if low < middle <= high { return middle }
    }
  }

  high
}

// The power of ten that a number's first digit stands for.
fn leading_exponent(number: F64) -> Int {
  (digits, exponent) = as_printed(number)
  exponent + "{digits.abs()}".size - 1
}

// Divides by 10^unit_exponent, rounding down.
fn whole_units(number: F64, unit_exponent: Int) -> Int {
  (digits, exponent) = as_printed(number)
  if digits == 0 { return 0 }
  if exponent >= unit_exponent { return digits * 10.pow(exponent - unit_exponent) }

  // Dropping more digits than the number has gives the same answer, and the divisor might not fit.
  digits.floor_div(10.pow(min(unit_exponent - exponent, max_digits)))
}

// Working on the printed digits keeps the arithmetic exact. In floats, 0.3 / 0.1 is less than 3.
fn as_printed(number: F64) -> (Int, Int) {
  number.decimal_digits() else panic("a finite number has digits")
}
