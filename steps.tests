import random

test "a gap's round cut is kept if it's a multiple, and otherwise the middle one is taken" {
  expect multiple_between(0.27, 0.36, 0.01) == 0.3
  expect multiple_between(0.27, 0.36, 0.04) == 0.32
  expect multiple_between(0.27, 0.35, 0.04) == 0.28
  expect multiple_between(-0.35, -0.27, 0.04) == -0.32
  expect multiple_between(612.0, 688.0, 20.0) == 640.0
  expect multiple_between(-1.0, 900.0, 7.0)?.bits() == 0
}

test "a multiple may equal the higher score, but not the lower one" {
  expect multiple_between(0.29, 0.3, 0.1) == 0.3
  expect multiple_between(-0.31, -0.3, 0.1) == -0.3
  expect multiple_between(0.3, 0.39, 0.1) is none
  expect multiple_between(0.3, 0.1 + 0.2, 0.1) is none
  expect multiple_between(-5e-324, -0.0, 1e15)?.bits() == 0
  expect multiple_between(0.0, 5e-324, 1e-15) is none
}

test "numbers are exact until they're 10^15 units from 0, whatever the unit" {
  for place in -29..=15 {
    step = F64.from_decimal(25, place)
    for sign in [-1, 1] {
      limit = F64.from_decimal(sign, place + 15)
      expect not is_exact(limit, step) and is_exact(limit.nextafter(0.0), step)
    }

    expect is_exact(0.0, step) and is_exact(5e-324, step) and not is_exact(F64.max_value(), step)
  }
}

// The floats on either side of a multiple print as decimals on either side of it.
test "no multiple is missed, even in the narrowest gap, at any place and size" (seed: u64) {
  var rng = random.new(seed)
  for place in -29..=15 {
    stride = rng.below(10.pow(rng.below(15))) * 10 + 1 + rng.below(9)
    most = (10.pow(15) - 1) / stride
    count = [0, 1, most, rng.below(most), rng.below(min(most, 1000))][rng.below(5)]
    units = count * stride * [-1, 1][rng.below(2)]
    step = "{stride}e{place}".to_float() else panic("it's a number")
    multiple = "{units}e{place}".to_float() else panic("it's a number")

    expect multiple_between(multiple.nextafter(-F64.infinity()), multiple, step) == multiple
    expect multiple_between(multiple, multiple.nextafter(F64.infinity()), step) is none
  }
}

test "it agrees with a search of every unit in the gap" (seed: u64) {
  var rng = random.new(seed)
  for place in -15..=12 {
    start = rng.below(9 * 10.pow(rng.below(15))) * [-1, 1][rng.below(2)]
    (width, stride) = (1 + rng.below(200), 1 + rng.below(120))
    (low, high) = (F64.from_decimal(start, place), F64.from_decimal(start + width, place))
    multiples = List
      .filled_by(width, at => start + 1 + at)
      .filter(units => units % stride == 0)
      .map(units => F64.from_decimal(units, place))

    chosen = multiples.find(roundest_between(low, high)) else ((multiples.size - 1) / 2)
    expect multiple_between(low, high, F64.from_decimal(stride, place)) == multiples.get(chosen)
  }
}
