// Writes numbers in full, as the decimals that they print as. F64.to_fixed won't do, since it shows
// the stray digits of a float's binary value, and rounds.

// No F64 has a digit this many places from the decimal point.
pub type Places = Int where 0 <= it <= 400

// Returns the fewest places, and at least `least`, that show each finite number in full.
pub fn places_for(numbers: [F64], least: Places) -> Places {
  claim result >= least and every number in numbers { fits_in(number, result) }
  claim result == least or any number in numbers { not fits_in(number, result - 1) }

  var places = least
  for number in numbers {
    if number.decimal_digits() is some((_, exponent)) { places = max(places, -exponent) }
  }

  places
}

// Writes a number with no exponent, padded with zeros to this many places. Returns none if it isn't
// finite.
pub fn written(number: F64, places: Places) -> Text? {
  proved require fits_in(number, places)

  (digits, exponent) = try number.decimal_digits()
  sign = if digits < 0 { "-" } else { "" }
  units = "{digits.abs()}{"0".repeat(exponent + places)}".pad_start(places + 1, '0')
  point = if places == 0 { "" } else { "." }
  "{sign}{units.first_bytes(units.size - places)}{point}{units.last_bytes(places)}"
}

// The number prints with no digit beyond this many places.
pub spec fn fits_in(number: F64, places: Int) -> Bool {
  if number.decimal_digits() is some((_, exponent)) { -exponent <= places }
}
