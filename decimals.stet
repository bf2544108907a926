// Works with numbers as the decimals that they print as, which keeps the arithmetic exact. In
// floats, 0.3 / 0.1 is less than 3. A decimal is digits * 10^exponent, and a digit's place is its
// power of ten.

// Any F64 can be written with this many significant digits.
pub const max_digits = 17
pub const digits_limit = 10.pow(max_digits)

// No F64 has a digit this many places from the decimal point.
pub const place_limit = 400

// Padding a number with zeros moves its last digit down by fewer than max_digits places.
const lowest_padded_place = -place_limit - max_digits

// A count of digits after the decimal point.
pub type Places = Int where 0 <= it <= place_limit

// The decimal that a number prints as.
pub type Printed { digits: Int, pub readonly exponent: Int }
  where -digits_limit < digits < digits_limit and lowest_padded_place <= exponent <= place_limit

// Pads the digits with zeros until there are max_digits of them. Any coarser unit is then reached
// by dividing, which can't overflow. Returns none if the number isn't finite.
pub fn printed_in_full(number: F64) -> Printed? {
  (shortest, shortest_exponent) = try number.decimal_digits()
  if shortest == 0 { return Printed { digits: 0, exponent: lowest_padded_place } }

  var digits = shortest, exponent = shortest_exponent
  for _ in 1..max_digits {
    if digits.abs() * 10 >= digits_limit { break }
    digits *= 10
    exponent -= 1
  }

  Printed { digits, exponent }
}

// Divides by 10^place, rounding down.
pub fn Printed.whole_units(self, place: Int) -> Int {
  require @exponent <= place < place_limit + max_digits
  claim -digits_limit < result < digits_limit

  // Dropping more digits than the number has gives the same answer, and the divisor might not fit.
  dropped = min(place - @exponent, max_digits)
  @digits.floor_div(10.pow(dropped))
}

// Returns the fewest places, and at least `least`, that show each finite number in full.
pub fn places_for(numbers: [F64], least: Places) -> Places {
  claim result >= least and every number in numbers { fits_in(number, result) }
  claim result == least or any number in numbers { not fits_in(number, result - 1) }

  var places = least
  for number in numbers {
    if number.decimal_digits() is some((_, exponent)) { places = max(places, -exponent) }
  }

  places
}

// Writes a number with no exponent, padded with zeros to this many places. Returns none if it isn't
// finite. F64.to_fixed won't do, since it shows a float's stray binary digits, and rounds.
pub fn written(number: F64, places: Places) -> Text? {
  proved require fits_in(number, places)

  (digits, exponent) = try number.decimal_digits()
  sign = if digits < 0 { "-" } else { "" }
  units = "{digits.abs()}{"0".repeat(exponent + places)}".pad_start(places + 1, '0')
  point = if places == 0 { "" } else { "." }
  "{sign}{units.first_bytes(units.size - places)}{point}{units.last_bytes(places)}"
}

// The number prints with no digit beyond this many places.
pub spec fn fits_in(number: F64, places: Int) -> Bool {
  if number.decimal_digits() is some((_, exponent)) { -exponent <= places }
}
