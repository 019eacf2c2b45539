// Reads and writes decimal numbers exactly. A float could round a range's end past the value that
// it has to cover.

part proofs/numeral

import big
import ./notation { are_digits, is_plain, is_readable_number, number_in, spells }

// A number's value is `units` divided by 10 to the power `places`.
internal data Numeral { units: big.Integer, places: Size }

// The most digits that a number may have, and the largest exponent. Without a limit, a cell as
// short as "1e999999999" would fill the memory.
pub const max_digits = big.max_decimal_digits

// The most decimal places that a number which was read can have.
pub const max_places = 2 * max_digits

// Reads a number such as "42", "-0.5", ".5" or "1.2e-3", which may have spaces around it.
internal fn Numeral.read(cell: Str) -> Numeral? {
  claim (result is not none) == is_readable_number(cell.trim())
  claim if result is some(numeral) { numeral.places <= max_places }
  claim if result is some(numeral) { spells(cell.trim(), numeral.units.value(), numeral.places) }

  (mantissa, exponent_text) = cell.trim().lower_ascii().cut('e')
  exponent = try (exponent_text else "0").to_int()
  if not -max_digits <= exponent <= max_digits { return none }

  (whole, after_point) = mantissa.cut('.')
  fraction = after_point else ""
  if not fraction.bytes.all(byte => byte.is_digit()) { return none }
  units = try big.Integer.parse_decimal(whole + fraction, max_digits)

  places = fraction.size - exponent
  if places >= 0 { return Numeral { units, places } }
  Numeral { units: shifted(units, -places), places: 0 }
}

// Returns the number as a count of smaller units.
internal fn Numeral.units_at(self, places: Size) -> big.Integer {
  require places >= @places
  claim result.value() == @units.value() * pow10(places - @places)

  shifted(@units, places - @places)
}

// Multiplies by 10 to the power `places`.
internal fn shifted(units: big.Integer, places: Size) -> big.Integer {
  claim result.value() == units.value() * pow10(places)

  proof powers_of_ten_agree(places)
  units.mul(big.Integer.from_int(10).pow(places))
}

// Writes the number in the shortest way that has no exponent, so that equal numbers look the same.
internal fn Numeral.written(self) -> Text {
  claim spells(result, @units.value(), @places) and is_plain(result)

  digits = @units.magnitude.decimal().pad_start(@places + 1, '0')
  point = digits.size - @places
  var end = digits.size
  while end > point and digits[end - 1] == '0' { end -= 1 }

  sign = if @units.negative { "-" } else { "" }
  text = if end == point {
    "{sign}{digits[..point]}"
  } else {
    "{sign}{digits[..point]}.{digits[point..end]}"
  }

  // Neither the zeros that were added nor those that were dropped change the value.
  spec magnitude = @units.magnitude.value()
  prove value_of_digits(digits, 10) == magnitude by {
    leading_zeros_add_nothing(digits.size - decimal(magnitude).size, decimal(magnitude))
  }

  proof trailing_zeros_scale(digits, end)
  proof plain_text_reads(text, sign, digits.bytes[..end], point)
  text
}
