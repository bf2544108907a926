test "a number is padded to the places that are given" {
  expect written(0.3, 2) == "0.30"
  expect written(0.05, 2) == "0.05"
  expect written(-0.003, 4) == "-0.0030"
  expect written(-12.5, 1) == "-12.5"
  expect written(600.0, 2) == "600.00"
  expect written(600.0, 0) == "600"
}

test "a number has no stray digits and no exponent" {
  expect written(1234.3, 15) == "1234.300000000000000"
  expect written(1e23, 2) == "100000000000000000000000.00"
  expect written(1e-7, 7) == "0.0000001"
  expect written(F64.max_value(), 0) == "17976931348623157" + "0".repeat(292)
  expect written(-5e-324, 324) == "-0." + "0".repeat(323) + "5"
}

test "zero has no minus sign" {
  zero = each(0.0, -0.0)
  expect written(zero, 2) == "0.00" and written(zero, 0) == "0"
}

test "a number that isn't finite isn't written, and needs no places" {
  number = each(F64.infinity(), -F64.infinity(), 0.0 / 0.0)
  expect written(number, 2) is none and places_for([number], 0) == 0
}

test "places are added only for a number that needs them" {
  expect places_for([], 2) == 2
  expect places_for([0.5, 0.25, 1e23], 2) == 2
  expect places_for([0.5, -0.372, 0.25], 2) == 3
  expect places_for([5e-324], 15) == 324
}

test "any finite number reads back as itself" (bits: u64, extra: u8) {
  number = F64.from_bits(bits)
  if not number.is_finite() { return }
  places = places_for([number], extra % 16)
  text = written(number, places) else panic("it's finite")
  expect text.to_float() == number

  (whole, fraction) = text.trim_prefix("-").cut('.')
  expect whole == "0" or not whole.starts_with("0")
  expect (fraction is none) == (places == 0) and (fraction else "").size == places
  expect "{whole}{fraction else ""}".bytes.all(byte => byte.is_digit())
}
