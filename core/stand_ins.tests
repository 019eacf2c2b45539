test "stand-ins and cells are trimmed, and then compared exactly" {
  cells: List<Str> = ["NA", "\tNA ", "na", "N A", "NA\u{a0}", "refused"]
  expect match_categories(cells, [" refused\n", "NA"]) == [1, 1, none, none, none, 0]
  expect match_numbers(cells, [" refused\n", "NA"]) == [1, 1, none, none, none, 0]
}

test "a number matches its other spellings, but only in a column of numbers" {
  cells: List<Str> = ["999", "+0999.00", "9.99E2", "99900e-2", "-999", "99.9", "9990"]
  expect match_numbers(cells, [each("999", "999.000", " .999e3 ")])
    == [0, 0, 0, 0, none, none, none]
  expect match_categories(cells, ["999"]) == [0, none, none, none, none, none, none]
  expect match_numbers(["-0.0", "0e5"], ["0"]) == [0, 0]
}

test "numbers that a float can't tell apart don't match" {
  expect match_numbers(["999.000000000000000000001", "1e-5000"], ["999", "0"]) == [none, none]
}

test "the first match wins, even over one that's spelled as the cell is" {
  expect match_numbers(["9.0", "NA"], ["NA", "9", "9.0", " NA"]) == [1, 0]
  expect match_categories(["9.0", "NA"], ["NA", "9", "9.0", " NA"]) == [2, 0]
}

test "a blank in the list is ignored, going by what's blank in that kind of column" {
  cells: List<Str> = ["", " ", "\u{a0}", "NA"]
  expect match_numbers(cells, ["", " ", "\u{a0}", "NA"]) == [none, none, none, 3]
  expect match_categories(cells, ["", " ", "\u{a0}", "NA"]) == [none, none, 2, 3]
}

test "a stand-in that's too large to be read as a number only matches its own spelling" {
  expect match_numbers(["1e9999", "1E9999"], ["1e9999"]) == [0, none]
}

test "nothing matches an empty list" {
  expect match_numbers(["1", "NA"], []) == [none, none]
  expect match_categories(["1", "NA"], []) == [none, none]
}
