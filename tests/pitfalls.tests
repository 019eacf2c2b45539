// Answers that follow the rules but may surprise a table's keeper. README.md warns of each.

import crowds { Blended, Field, Hierarchy, Limit, Method }
import ./helpers { loses, rows_of }

fn one_column(cells: [Str], method: Method, min_size: Int = 2) -> Blended {
  crowds.blend(["x"], rows_of(cells), [Field { column: "x", method }], min_size)
}

test "a name is one category at every level of a hierarchy" {
  places = Hierarchy.of(rows_of(["Atlanta,Georgia,USA", "Austin,Texas,USA", "Tbilisi,Georgia"]))
  blended = one_column(["Tbilisi", "Austin"], :ancestor(places))
  expect blended.rows == rows_of(["USA", "USA"]) and loses(blended, [1.0])
}

test "withholding for a limit takes the last rows, so a sorted table gains a trend" {
  rows: List<List<Text>> =
    List.filled_by(12, at => ["{20 + at}", if at % 2 == 0 { "flu" } else { "none" }])
  fields = [Field { column: "age", method: :range }]
  limits = [Limit { column: "illness", percent: 25, harmless: ["none"] }]
  limited = crowds.blend_with_limits(["age", "illness"], rows, fields, 2, limits)

  expect limited.blended.withheld == [4, 6, 8, 10] and limited.withheld_for_limits == [4, 6, 8, 10]
  expect limited.blended.rows.map(row => row[0])
    == ["20..25", "20..25", "22..31", "20..25", "20..25", "22..31", "22..31", "22..31"]
  expect loses(limited.blended, [7.0 / 11.0, 0.0])
}

test "an average can round a rare value away" {
  blended = one_column(["1"] + List<Str>.filled(999, "0"), :average, min_size: 200)
  expect blended.rows == List.filled(1000, ["0"]) and loses(blended, [995.0 / 999.0])
}

test "an unlisted stand-in lowers the distortion" {
  ages: List<Str> = ["20", "24", "56", "60", "999", "999"]
  blended = one_column(ages, :range)
  expect blended.rows == rows_of(["20..24", "20..24", "56..60", "56..60", "999", "999"])
  expect loses(blended, [8.0 / 2937.0]) and loses(one_column(ages[..4], :range), [0.1])
}
