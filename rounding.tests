import random

test "the largest round unit that fits is chosen" {
  expect roundest_between(0.27, 0.34) == 0.3
  expect roundest_between(0.31, 0.39) == 0.35
  expect roundest_between(0.301, 0.339) == 0.32
  expect roundest_between(0.31, 0.33) == 0.32
  expect roundest_between(0.12, 0.93) == 0.5
  expect roundest_between(0.93, 1.4) == 1.0
  expect roundest_between(612.0, 688.0) == 650.0
  expect roundest_between(-0.34, -0.27) == -0.3
  expect roundest_between(-7.0, 9000.0) == 0.0
  expect roundest_between(1e-300, 1.5e300) == 1e300
  expect roundest_between(0.0, 1.2e-300) == 1e-300
}

test "a cut may equal the higher score, but not the lower one" {
  expect roundest_between(0.29, 0.3) == 0.3
  expect roundest_between(0.3, 0.31) == 0.31
  expect roundest_between(-0.3, -0.29) == -0.29
  expect roundest_between(50.0, 51.0) == 51.0
  expect roundest_between(-1.0, -0.0).bits() == 0
}

test "a gap with an infinite end is cut at zero, or else at its top" {
  expect roundest_between(-F64.infinity(), 0.27) == 0.0
  expect roundest_between(-F64.infinity(), -0.27) == -0.27
  expect roundest_between(0.27, F64.infinity()) == F64.infinity()
}

test "neighboring floats are told apart" {
  low = each(0.0, 0.3, 1.0, -1.0, 1e23, 5e-324, -5e-324, -F64.max_value())
  high = low.nextafter(F64.infinity())
  expect roundest_between(low, high) == high
}

test "any two floats have a cut between them" (a: u64, b: u64) {
  (x, y) = (F64.from_bits(a), F64.from_bits(b))
  if not x.is_finite() or not y.is_finite() or x == y { return }
  expect min(x, y) < roundest_between(min(x, y), max(x, y)) <= max(x, y)
}

test "floats that are close together have a cut between them, at every magnitude" {
  for exponent in -323..=308 {
    for digit in [-3, -1, 1, 3] {
      middle = F64.from_decimal(digit, exponent)
      if not middle.is_finite() { continue }  // 3e308 is too large for an F64.
      (low, high) = (middle.nextafter(-F64.infinity()), middle.nextafter(F64.infinity()))
      expect roundest_between(low, high) == middle
      expect roundest_between(middle, high) == high
    }
  }
}

test "it agrees with a search of every thousandth in the gap" (start: i16, width: u8) {
  (low, high) = (Int(start), Int(start) + 1 + Int(width))
  gap = List.filled_by(high - low, at => low + 1 + at)
  for round_unit in [10_000, 5000, 1000, 500, 100, 50, 10, 5, 1] {
    multiples = gap.filter(thousandths => thousandths % round_unit == 0)
    if multiples.is_empty() { continue }
    middle = multiples[(multiples.size - 1) / 2]
    expect roundest_between(F64(low) / 1000.0, F64(high) / 1000.0) == F64(middle) / 1000.0
    return
  }
}

test "a gap ends at its scores as they're printed" {
  // 0.9999999999999995 is a rounder way to write the higher score, but it's beyond the gap.
  expect roundest_between(0.999999999999999, 0.9999999999999994) == 0.9999999999999992
}

fn digit_count(number: F64) -> Int {
  (digits, _) = number.decimal_digits() else panic("the number is finite")
  "{digits.abs()}".size
}

test "no float in a narrow gap prints with fewer digits than the cut" (seed: u64) {
  var rng = random.new(seed)
  for _ in 0..100 {
    start = rng.below(Int(F64.max_value().bits()) - 20)
    sign = if rng.below(2) == 0 { 1.0 } else { -1.0 }
    floats = List.filled_by(2 + rng.below(18), at => sign * F64.from_bits(u64(start + at))).sorted()
    cut = roundest_between(floats[0], floats[floats.size - 1])
    expect floats[1..].all(other => digit_count(other) >= digit_count(cut))
  }
}
