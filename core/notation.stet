// Terms for claims about what a number's text means. They use none of the code that reads or writes
// numbers.

// Its value is `units` divided by 10 to the power `places`, which may be negative. It was written
// with this many digits, and this exponent.
pub spec data Number { units: Int, places: Int, digit_count: Int, exponent: Int }

// The number that a text stands for: a sign, digits with a point among them, and an exponent. Only
// the digits have to be there.
pub spec fn number_in(text: [u8]) -> Number? {
  (mantissa, exponent_text) = text.map(byte => byte.lower_ascii()).cut('e')
  exponent = try parsed_int(exponent_text else "0")
  (whole, after_point) = mantissa.cut('.')
  fraction = after_point else ""
  if not are_digits(fraction) { return none }

  Number {
    units: try parsed_int(whole + fraction),
    places: fraction.size - exponent,
    digit_count: whole.size + fraction.size - Int(whole.starts_with("-") or whole.starts_with("+")),
    exponent,
  }
}

pub spec fn are_digits(text: [u8]) -> Bool {
  every byte in text { '0' <= byte <= '9' }
}

// Whether a text has nothing but spaces. Claims use this in place of `Str.is_blank`, which is code,
// and so can't be given a proof's text of any size.
pub spec fn is_blank(text: [u8]) -> Bool {
  every char in utf8_chars(text) { is_blank_char(char) }
}

// Whether a text is a number within the limits that README.md gives.
pub spec fn is_readable_number(text: [u8]) -> Bool {
  number_in(text) is some(number)
    and number.digit_count <= 5000
    and -5000 <= number.exponent <= 5000
}

// Whether a text's value is exactly `units` divided by 10 to the power `places`.
pub spec fn spells(text: [u8], units: Int, places: Int) -> Bool {
  number_in(text) is some(number)
    and number.places <= places
    and number.units * pow10(places - number.places) == units
}

// Whether a text has a digit after any point, and doesn't begin with one. A number like that can't
// be confused with the ".." of a range.
pub spec fn is_plain(text: [u8]) -> Bool {
  every at, byte in text {
    if byte == '.' { 0 < at < text.size - 1 and text[at + 1] != '.' }
  }
}

// The two ends of a range such as "20..24". A number by itself is both.
pub spec fn ends_of(range: [u8]) -> ([u8], [u8]) {
  at = range_list(0, range.size - 1).find_where(at => range[at] == '.' and range[at + 1] == '.')
    else return (range, range)
  (range[..at], range[at + 2..])
}

// Whether both texts are numbers, and the first is no greater than the second.
pub spec fn is_at_most(a: [u8], b: [u8]) -> Bool {
  number_in(a) is some(first) and number_in(b) is some(second) and {
    places = max(first.places, second.places)
    first.units * pow10(places - first.places) <= second.units * pow10(places - second.places)
  }
}

// Whether both texts can be read as numbers, and have the same value.
pub spec fn is_same_number(a: [u8], b: [u8]) -> Bool {
  is_readable_number(a) and is_readable_number(b) and is_at_most(a, b) and is_at_most(b, a)
}

pub spec fn is_in_range(number: [u8], range: [u8]) -> Bool {
  (low, high) = ends_of(range)
  is_at_most(low, number) and is_at_most(number, high)
}

pub proof fn plain_ends_read_back(low: [u8], high: [u8]) {
  require is_plain(low)
  claim ends_of(low) == (low, low)
  claim ends_of(low + ".." + high) == (low, high)

  range = low + ".." + high

  // No two points in a row begin inside `low`.
  prove every at in 0..low.size { range[at] != '.' or range[at + 1] != '.' }
  prove range_list(0, range.size - 1)[low.size] == low.size

  // So the first two are the ones just after it.
  prove range_list(0, range.size - 1).find_where(at => range[at] == '.' and range[at + 1] == '.')
    == low.size
}

pub proof fn units_keep_order(a: [u8], a_units: Int, b: [u8], b_units: Int, places: Int) {
  require spells(a, a_units, places), spells(b, b_units, places), a_units <= b_units
  claim is_at_most(a, b)

  if number_in(a) is some(first) and number_in(b) is some(second) {
    common = max(first.places, second.places)
    pow10_of_sum(common - first.places, places - common)
    pow10_of_sum(common - second.places, places - common)
  }
}

pub proof fn same_numbers_have_same_units(
  a: [u8],
  a_units: Int,
  b: [u8],
  b_units: Int,
  places: Int,
) {
  require spells(a, a_units, places), spells(b, b_units, places)
  claim (is_at_most(a, b) and is_at_most(b, a)) == (a_units == b_units)

  if number_in(a) is some(first) and number_in(b) is some(second) {
    common = max(first.places, second.places)
    pow10_of_sum(common - first.places, places - common)
    pow10_of_sum(common - second.places, places - common)
  }
}

pub proof fn smaller_units_spell_too(text: [u8], units: Int, places: Int, more_places: Int) {
  require spells(text, units, places), places <= more_places
  claim spells(text, units * pow10(more_places - places), more_places)

  if number_in(text) is some(number) { pow10_of_sum(places - number.places, more_places - places) }
}

pub proof fn a_blank_is_no_number(cell: Str) {
  claim if is_blank(cell) { number_in(cell.trim()) is none }

  if number_in(cell.trim()) is not none {
    prove any byte in cell.trim() { '0' <= byte <= '9' }
    prove any byte in cell.bytes { '0' <= byte <= '9' }
  }
}
