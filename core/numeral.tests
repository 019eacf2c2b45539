fn rewritten(cell: Str) -> Text? { (try Numeral.read(cell)).written() }

test "the usual spellings are read, and written in one way" {
  for (cell, written) in [
    ("42", "42"),
    ("+042", "42"),
    (" 42.00 ", "42"),
    ("4200", "4200"),
    ("42.", "42"),
    ("-0.50", "-0.5"),
    (".05", "0.05"),
    ("-.5", "-0.5"),
    ("-0.0", "0"),
    ("1.2e-3", "0.0012"),
    ("1.25E+1", "12.5"),
    ("12e3", "12000"),
  ] {
    expect rewritten(cell) == written
  }
}

test "anything else is refused" {
  cell =
    each("", "-", ".", "e5", "1e", "1e1.5", "1.2.3", ".-5", "--1", "1,000", "1 2", "NaN", "inf")
  expect Numeral.read(cell) is none
}

test "no digit is lost, where a float or an Int would lose some" {
  cell = each("9007199254740993", "-123456789012345678901234567890.000000000000000000001")
  expect rewritten(cell) == cell
}

test "a number may be as long as the limit, and no longer" {
  expect rewritten("1e5000") == "1" + "0".repeat(5000)
  expect rewritten("1e-5000") == "0." + "0".repeat(4999) + "1"
  expect rewritten("9".repeat(5000)) == "9".repeat(5000)
  expect Numeral.read(each("1e5001", "1e-5001", "1e-9223372036854775808")) is none
  expect Numeral.read("9".repeat(5001)) is none
}

test "what's written reads back as the same number" (units: Int, places: u8) {
  numeral = Numeral { units: big.Integer.from_int(units), places }
  expect Numeral.read(numeral.written())?.units_at(places) == numeral.units
}

test "no text makes the reader panic" (cell: Text) { _ = rewritten(cell) }
